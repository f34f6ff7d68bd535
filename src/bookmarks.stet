// Bookmarks, and the file that keeps them between runs.
import io
import json { Json }
import ./play { Play }

// A bookmark has a sentence's text and not its position, so that editing the script can't move it
// to other words. `repeat` is how many times the speaker has already said the same in that scene.
pub data Bookmark { citation: Text, text: Text, repeat: Size }

data Saved { bookmarks: List<Bookmark> }

Saved is Json { is_saved = true }

fn is_twin(play: Play, number: Size, text: Str, citation: Str) -> Bool {
  sentence = play.sentences[number]
  sentence.span.text_in(play.script) == text and play.citation(sentence.speech) == citation
}

// The sentences that have this text and citation.
fn twins(play: Play, text: Str, citation: Str) -> List<Size> {
  claim every number in 0..play.sentences.size {
    result.has(number) == is_twin(play, number, text, citation)
  }

  claim every at, twin in result {
    twin < play.sentences.size and every earlier in 0..at { result[earlier] < twin }
  }

  var found = List<Size>()
  for number in 0..play.sentences.size {
    if is_twin(play, number, text, citation) { found.push(number) }
  }

  found
}

pub fn Bookmark.new(play: Play, sentence: Size) -> Bookmark {
  // It leads back to this very sentence, even if the speaker repeats it.
  claim result.sentence_in(play) == sentence

  text = play.sentences[sentence].span.text_in(play.script)
  citation = play.citation(play.sentences[sentence].speech)
  repeat = twins(play, text, citation).find(sentence) else panic("a sentence is its own twin")
  Bookmark { citation, text, repeat }
}

// The bookmarked sentence, or none if the script no longer has it.
pub fn Bookmark.sentence_in(self, play: Play) -> Size? {
  claim if result is some(found) {
    play.sentences[found].span.text_in(play.script) == @text
      and play.citation(play.sentences[found].speech) == @citation
  }

  twins(play, @text, @citation).get(@repeat)
}

// No other bookmark leads to a sentence, so removing its own one unmarks it.
pub proof fn is_only_bookmark(play: Play, bookmark: Bookmark, sentence: Size) {
  claim if bookmark.sentence_in(play) == sentence { bookmark == Bookmark.new(play, sentence) }
}

pub type Change = add(Bookmark) | remove(Bookmark)

pub fn apply(edit bookmarks: List<Bookmark>, change: Change) {
  claim if change is :add(added) { bookmarks.has(added) }
  claim if change is :remove(removed) { not bookmarks.has(removed) }

  // No bookmark is lost unless it's the one that's removed.
  claim every kept in old bookmarks { change == :remove(kept) or bookmarks.has(kept) }
  claim every kept in bookmarks { change == :add(kept) or (old bookmarks).has(kept) }

  match change {
    :add(added) => _ = bookmarks.push_unique(added)
    :remove(removed) => bookmarks.retain(bookmark => bookmark != removed)
  }
}

pub fn load(path: Path) -> List<Bookmark> {
  contents = io.read(path) catch io.Error { reason: :missing, .. } { return [] }
  json.decode_saved<Saved>(contents).bookmarks
}

// Changes what the file holds now, so that two windows on one play keep each other's bookmarks.
pub fn save(path: Path, change: Change) {
  io.update(path, contents => {
    var saved = if contents is some(text) {
      json.decode_saved<Saved>(text)
    } else {
      Saved { bookmarks: [] }
    }

    apply(edit saved.bookmarks, change)
    json.encode(saved).into_bytes()
  })
}
