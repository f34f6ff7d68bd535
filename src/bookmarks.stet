// Bookmarks, and the file that keeps them between runs.
import format { Flat }
import io
import json { Json }
import system
import ./play { Play }

// A bookmark has a sentence's text and not its position, so that editing the script can't move it
// to other words. `repeat` is how many times the speaker has already said the same in that scene.
pub data Bookmark { citation: Text, text: Text, repeat: Size }

// Scripts with one file name share a file of bookmarks, so each has the absolute path of the script
// that it was made on. Older ones have none.
data Entry { bookmark: Flat<Bookmark>, made_on: Text? = none }

data Saved { bookmarks: List<Entry> }

Saved is Json { is_saved = true }

fn is_twin(play: Play, number: Size, text: Str, citation: Str) -> Bool {
  sentence = play.sentences[number]
  sentence.span.text_in(play.script) == text and play.citation(sentence.speech) == citation
}

// The sentences that have this text and citation.
fn twins(play: Play, text: Str, citation: Str) -> List<Size> {
  claim every number in 0..play.sentences.size {
    result.has(number) == is_twin(play, number, text, citation)
  }

  claim every at, twin in result {
    twin < play.sentences.size and every earlier in 0..at { result[earlier] < twin }
  }

  var found = List<Size>()
  for number in 0..play.sentences.size {
    if is_twin(play, number, text, citation) { found.push(number) }
  }

  found
}

pub fn Bookmark.new(play: Play, sentence: Size) -> Bookmark {
  // It leads back to this very sentence, even if the speaker repeats it.
  claim result.sentence_in(play) == sentence

  text = play.sentences[sentence].span.text_in(play.script)
  citation = play.citation(play.sentences[sentence].speech)
  repeat = twins(play, text, citation).find(sentence) else panic("a sentence is its own twin")
  Bookmark { citation, text, repeat }
}

// The bookmarked sentence, or none if the script no longer has it.
pub fn Bookmark.sentence_in(self, play: Play) -> Size? {
  claim if result is some(found) {
    play.sentences[found].span.text_in(play.script) == @text
      and play.citation(play.sentences[found].speech) == @citation
  }

  twins(play, @text, @citation).get(@repeat)
}

// No other bookmark leads to a sentence, so removing its own one unmarks it.
pub proof fn is_only_bookmark(play: Play, bookmark: Bookmark, sentence: Size) {
  claim if bookmark.sentence_in(play) == sentence { bookmark == Bookmark.new(play, sentence) }
}

pub type Change = add(Bookmark) | remove(Bookmark)

pub fn apply(edit bookmarks: List<Bookmark>, change: Change) {
  claim if change is :add(added) { bookmarks.has(added) }
  claim if change is :remove(removed) { not bookmarks.has(removed) }

  // No bookmark is lost unless it's the one that's removed.
  claim every kept in old bookmarks { change == :remove(kept) or bookmarks.has(kept) }
  claim every kept in bookmarks { change == :add(kept) or (old bookmarks).has(kept) }

  match change {
    :add(added) => _ = bookmarks.push_unique(added)
    :remove(removed) => bookmarks.retain(bookmark => bookmark != removed)
  }
}

// `others` has the paths of the other scripts that are still there.
fn Saved.shown_in(self, play: Play, others: Set<Text>) -> List<Entry> {
  // A script shows every bookmark whose sentence it has, and flags all but other scripts' own.
  claim every entry in @bookmarks {
    has_sentence = entry.bookmark.value.sentence_in(play) is not none
    is_anothers = others.any(path => entry.made_on == path)
    result.has(entry) == (has_sentence or not is_anothers)
  }

  @bookmarks.filter(entry => {
    entry.bookmark.value.sentence_in(play) is not none
      or not (entry.made_on is some(path) and others.has(path))
  })
}

fn Saved.apply(edit self, change: Change, made_on: Text?, shown: [Entry]) {
  claim if change is :add(added) { @bookmarks.has(Entry { bookmark: Flat(added), made_on }) }

  // Nothing is lost but a bookmark that the script shows, and that was removed there.
  claim every entry in old @bookmarks {
    @bookmarks.has(entry) != (shown.has(entry) and change == :remove(entry.bookmark.value))
  }

  match change {
    :add(added) => _ = @bookmarks.push_unique(Entry { bookmark: Flat(added), made_on })
    :remove(removed) =>
      @bookmarks.retain(entry => entry.bookmark.value != removed or not shown.has(entry))
  }
}

fn is_other_file(path: Path, script_path: Path) -> Bool {
  // One that can't be looked at may well be there, so its bookmarks are left alone.
  (io.stat(path) is some(found)
      and found.kind is :file
      and not io.is_same_file(path, script_path)) catch _ {
    true
  }
}

// Those of the saved paths that still lead to a file other than `script_path`.
pub fn other_script_paths(paths: [Text], script_path: Path) -> Set<Text> {
  var others = Set.of(paths)
  others.retain(other => is_other_file(system.any_path(other), script_path))
  others
}

fn load_shown(path: Path, script_path: Path, play: Play) -> List<Entry> {
  contents = io.read(path) catch io.Error { reason: :missing, .. } { return [] }
  saved = json.decode_saved<Saved>(contents)
  saved.shown_in(
    play,
    other_script_paths(saved.bookmarks.filter_map(entry => entry.made_on), script_path),
  )
}

// The bookmarks in the file at `path` that a script shows. Two scripts may have made the same one.
pub fn load(path: Path, script_path: Path, play: Play) -> List<Bookmark> {
  Set.of(load_shown(path, script_path, play).map(entry => entry.bookmark.value)).keys()
}

// Changes what the file holds now, so that two windows on one play keep each other's bookmarks.
pub fn save(path: Path, script_path: Path, play: Play, change: Change) {
  // A pipe has no path, and nor has a script that was moved while it was open.
  made_on: Text? = io.real_path(script_path) catch _ { none }
  shown = load_shown(path, script_path, play)
  io.update(path, contents => {
    var saved = if contents is some(text) {
      json.decode_saved<Saved>(text)
    } else {
      Saved { bookmarks: [] }
    }

    saved.apply(change, made_on, shown)
    json.encode(saved).into_bytes()
  })
}
