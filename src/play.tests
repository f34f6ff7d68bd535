import ./samples

fn count_of(play: Play, word: Str) -> Size {
  play.terms[samples.term_in(play, word) else return 0].count
}

test "the sample's speakers" {
  expect samples.macbeth().speakers == [
    "FIRST WITCH", "SECOND WITCH", "THIRD WITCH", "ALL", "LADY MACBETH", "MACBETH", "DOCTOR",
    "GENTLEWOMAN",
  ]
}

test "labels, directions and headings aren't counted" {
  play = samples.macbeth()
  for word in ["enter", "exeunt", "witch", "scene", "shakespeare", "doctor"] {
    expect count_of(play, word) == 0
  }

  expect count_of(play, "Macbeth") == 1 and count_of(play, "thunder") == 1
}

test "a speaker is the same in any case" {
  expect Play.new("ANN: One.\nBOB: Two.\nAnn: Three.").words.map(word => word.speaker) == [0, 1, 0]
}

test "a word leads to its sentence and its citation" {
  play = samples.macbeth()
  word = play.words.find_where(each => each.term == samples.term_in(play, "perfumes"))
    else panic("it's there")
  sentence = play.sentences[play.sentence_of(word)]
  expect sentence.span.text_in(play.script).starts_with("Here’s the smell of the blood still")
  expect play.citation(sentence.speech) == "Act 5, Scene 1, LADY MACBETH"
}

test "an exact match is suggested first, and then the commonest" {
  play = Play.new("ANN: Bloods, bloody, bloody blood, no.")
  expect play.terms_starting_with(" Blood").map(term => play.terms[term].key)
    == ["blood", "bloody", "bloods"]
  expect play.terms_starting_with("").size == 4
}
