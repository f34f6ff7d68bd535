// Bookmarks, and the file that keeps them between runs.
import io
import json { Json }
import ./play { Play }

// A bookmark has a sentence's text and not its position, so that editing the script can't move it
// to other words. `repeat` is how many times the speaker has already said the same in that scene.
pub data Bookmark { citation: Text, text: Text, repeat: Size }

data Saved { bookmarks: List<Bookmark> }

Saved is Json { is_saved = true }

// The sentences that have this text and citation.
fn twins(play: Play, text: Str, citation: Str) -> List<Size> {
  var found = List<Size>()
  for number, sentence in play.sentences {
    if sentence.span.text_in(play.script) == text and play.citation(sentence.speech) == citation {
      found.push(number)
    }
  }

  found
}

pub fn Bookmark.new(play: Play, sentence: Size) -> Bookmark {
  text = play.sentences[sentence].span.text_in(play.script)
  citation = play.citation(play.sentences[sentence].speech)
  Bookmark { citation, text, repeat: twins(play, text, citation).count(twin => twin < sentence) }
}

// The bookmarked sentence, or none if the script no longer has it.
pub fn Bookmark.sentence_in(self, play: Play) -> Size? {
  claim if result is some(found) {
    play.sentences[found].span.text_in(play.script) == @text
      and play.citation(play.sentences[found].speech) == @citation
  }

  twins(play, @text, @citation).get(@repeat)
}

pub type Change = add(Bookmark) | remove(Bookmark)

pub fn apply(edit bookmarks: List<Bookmark>, change: Change) {
  claim if change is :add(added) { bookmarks.has(added) }
  claim if change is :remove(removed) { not bookmarks.has(removed) }

  // No bookmark is lost unless it's the one that's removed.
  claim every kept in old bookmarks { change == :remove(kept) or bookmarks.has(kept) }

  match change {
    :add(added) => _ = bookmarks.push_unique(added)
    :remove(removed) => bookmarks.retain(bookmark => bookmark != removed)
  }
}

pub fn load(path: Path) -> List<Bookmark> {
  contents = io.read(path) catch io.Error { reason: :missing, .. } { return [] }
  json.decode_saved<Saved>(contents).bookmarks
}

// Changes what the file holds now, so that two windows on one play keep each other's bookmarks.
pub fn save(path: Path, change: Change) {
  io.update(path, contents => {
    var saved = if contents is some(text) {
      json.decode_saved<Saved>(text)
    } else {
      Saved { bookmarks: [] }
    }

    apply(edit saved.bookmarks, change)
    json.encode(saved).into_bytes()
  })
}
