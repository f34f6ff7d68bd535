import ./readings { play_of, quoted }
import ./samples

fn printed(script: Str, marked: [Size]) -> Text {
  play = Play.new(script)
  sheet(play, passages(play, Set.of(marked)))
}

test "a quotation keeps its spelling, spacing and line endings" {
  expect printed("ACT II\r\nSCENE III\r\nZOË: ’Tis  _so_,\t[sighs] \r\n   CURSÈD sir! No.", [0])
    == "’Tis  _so_,\t[sighs] \r\n   CURSÈD sir!\n    -- Act 2, Scene 3, ZOË\n\n"
}

test "sentences are joined only if they follow each other in one speech" {
  expect printed("ACT 1\nANN: One. Two. Three. Four.\nBOB: Five.", [4, 3, 1, 0])
    == "One. Two.\n    -- Act 1, ANN\n\nFour.\n    -- Act 1, ANN\n\nFive.\n    -- Act 1, BOB\n\n"
}

// Finds a citation as a reader would, by looking back up the page.
fn citation_by_eye(before: Str) -> Text {
  numbers = ["", "I", "II", "III", "IV", "V"]
  var act = 0, scene = 0, speaker = ""
  for line in before.lines() {
    match line.cut('.').0.words().list() {
      ["ACT", number] => act = numbers.find(number) else panic("it has five acts")
      ["SCENE", number] => scene = numbers.find(number) else panic("none has more scenes")
      [_, ..] if line == line.upper_ascii() => speaker = line.trim_suffix(".")
      else => {}
    }
  }

  "Act {act}, Scene {scene}, {speaker}"
}

test "every sentence of the sample prints as it's written, under its own citation" {
  play = samples.macbeth()
  script = samples.macbeth_script()
  var position = 0
  for number in 0..play.sentences.size {
    text = sheet(play, passages(play, Set.of([Size(number)])))
    (quotation, citation) = text.cut_text("\n    -- ")
    position += script[position..].bytes.find_bytes(quotation) else panic("{quotation} isn't there")
    expect citation == "{citation_by_eye(script[..position])}\n\n"
  }
}

test "a direction on a line of its own doesn't cut a quotation in two" {
  play = play_of(
    "ACT I // ANN. / I did not / [She kneels.] / kill the king. / [She rises.] / Spare me."
      + " // BOB. / Go."
  )
  expect quoted(play, each("king", "did"))
    == ["I did not / [She kneels.] / kill the king. -- Act 1, ANN"]
  expect quoted(play, "spare") == ["Spare me. -- Act 1, ANN"]
  expect quoted(play, "kneels").is_empty()
}

test "nor does a direction that wraps over three lines" {
  sentence = "I did not [she rises, and crosses / slowly to the window, where she stands"
    + " / looking out] kill the king."
  expect quoted(play_of("ACT I // ANN. {sentence} // BOB. Go."), "king")
    == ["{sentence} -- Act 1, ANN"]
}

test "a caption isn't a speaker" {
  play = play_of(
    "ACT I // Setting: A dark kitchen. // Time: Late at night. // At Rise: Ann is washing a knife."
      + " // ANN: It is so dark in here tonight. // BOB: Put the knife down. // ANN: No."
  )
  expect quoted(play, "knife") == ["Put the knife down. -- Act 1, BOB"]
  expect quoted(play, each("night", "kitchen")).is_empty()
  expect (play.words.size, play.speakers.size) == (12, 2)
}

test "Time speaks if he enters" {
  play = play_of(
    "ACT IV // [Enter Time.] // Time: I try all. // Ann: Go on."
      + " // Time: I slide over sixteen years."
  )
  expect quoted(play, "slide") == ["I slide over sixteen years. -- Act 4, Time"]
  expect (play.words.size, play.speakers.size) == (10, 2)
}

test "a setting that begins with a number gives no scene" {
  play = play_of(
    "ACT I // SCENE: 1692. A bedroom in Salem. // ANN: Who is there?"
      + " // ACT II // SCENE: SIX MONTHS LATER // BOB: I am home."
      + " // ACT III // SCENE: 10 Downing Street. // ANN: Good morning."
      + " // ACT IV // SCENE: 1 // BOB: Good evening."
      + " // SCENE 2: 10 Downing Street. // ANN: Good night."
  )
  expect quoted(play, "there") == ["Who is there? -- Act 1, ANN"]
  expect quoted(play, "home") == ["I am home. -- Act 2, BOB"]
  expect quoted(play, "morning") == ["Good morning. -- Act 3, ANN"]
  expect quoted(play, "evening") == ["Good evening. -- Act 4, Scene 1, BOB"]
  expect quoted(play, "night") == ["Good night. -- Act 4, Scene 2, ANN"]
  expect quoted(play, each("salem", "months", "downing")).is_empty()
  expect (play.words.size, play.speakers.size) == (12, 2)
}
