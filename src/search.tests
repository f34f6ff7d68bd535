import ./play { Play }
import ./words as spelling

fn terms_in(play: Play, text: Str) -> List<Size> {
  spelling.split(text).map(word => play.find_term(word) else panic("{word} isn't spoken"))
}

fn hits(script: Str, phrase: Str, near: Str = "", speaker: Size? = none) -> List<Size> {
  play = Play.new(script)
  find(play.words, Query {
    phrase: terms_in(play, phrase),
    neighbors: terms_in(play, near),
    speaker,
  })
}

test "only whole spoken words are found, in any case" {
  expect hits("BLOOD: Blood, bloody [blood] blood's BLOOD.", "blood") == [0, 3]
}

test "a phrase doesn't run from one speech into the next" {
  expect hits("ANN: To-morrow, and to\nBOB: morrow, to morrow, to", "to-morrow") == [0, 5]
}

test "a neighbor is at most five words away, on either side" {
  script = "ANN: a b c d e f word g h i j k l"
  expect hits(script, "word", near: each("b", "k", "b k")) == [6]
  expect hits(script, "word", near: each("a", "l", "b l", "word")).is_empty()
}

test "a neighbor is in the same speech, and directions take no room" {
  script = "ANN: red [she waits for a very long time] hand\nBOB: hand hand"
  expect hits(script, "hand", near: "red") == [1]
  expect hits(script, "hand", near: "hand") == [2, 3]
}

test "a speaker and a neighbor narrow together" {
  script = "ANN: red hand\nBOB: hand\nBOB: red hand"
  expect hits(script, "hand", speaker: 1) == [2, 4]
  expect hits(script, "hand", near: "red", speaker: 1) == [4]
}
