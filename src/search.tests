import ./play { Play }
import ./samples
import ./words as spelling

fn terms_in(play: Play, text: Str) -> List<Size> {
  spelling.split(text).map(word => samples.term_in(play, word) else panic("{word} isn't spoken"))
}

fn hits(script: Str, phrase: Str, near: Str = "", speaker: Size? = none) -> List<Size> {
  play = Play.new(script)
  find(play.words, Query {
    family: samples.family_in(play, phrase),
    neighbors: terms_in(play, near),
    speaker,
  }).map(hit => hit.start)
}

test "only whole spoken words are found, in any case" {
  expect hits("BLOOD: Blood, bloody [blood] blood's BLOOD.", "blood") == [0, 3]
}

test "a phrase doesn't run from one speech into the next" {
  expect hits("ANN: To-morrow, and to\nBOB: morrow, to morrow, to", "to-morrow") == [0, 5]
}

test "a neighbor is at most five words away, on either side" {
  script = "ANN: a b c d e f word g h i j k l"
  expect hits(script, "word", near: each("b", "k", "b k")) == [6]
  expect hits(script, "word", near: each("a", "l", "b l", "word")).is_empty()
}

test "a neighbor is in the same speech, and directions take no room" {
  script = "ANN: red [she waits for a very long time] hand\nBOB: hand hand"
  expect hits(script, "hand", near: "red") == [1]
  expect hits(script, "hand", near: "hand") == [2, 3]
}

test "a speaker and a neighbor narrow together" {
  script = "ANN: red hand\nBOB: hand\nBOB: red hand"
  expect hits(script, "hand", speaker: 1) == [2, 4]
  expect hits(script, "hand", near: "red", speaker: 1) == [4]
}

test "neighbors are counted from each use's own first and last words, and may be of the family" {
  script = "ANN: a b c d e f my hand g h i j k l\nBOB: a b c d e f hand g h i j k l\nEVE: hand hand"
  expect hits(script, "hand + my hand", near: each("b", "k")) == [6, 20]
  expect hits(script, "hand + my hand", near: each("a", "l", "my")).is_empty()
  expect hits(script, "hand + my hand", near: "hand") == [27, 28]
}
