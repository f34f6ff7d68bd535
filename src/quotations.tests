import ./samples

fn printed(script: Str, marked: [Size]) -> Text {
  play = Play.new(script)
  sheet(play, passages(play, Set.of(marked)))
}

test "a quotation keeps its spelling, spacing and line endings" {
  expect printed("ACT II\r\nSCENE III\r\nZOË: ’Tis  _so_,\t[sighs] \r\n   CURSÈD sir! No.", [0])
    == "’Tis  _so_,\t[sighs] \r\n   CURSÈD sir!\n    -- Act 2, Scene 3, ZOË\n\n"
}

test "sentences are joined only if they follow each other in one speech" {
  expect printed("ACT 1\nANN: One. Two. Three. Four.\nBOB: Five.", [4, 3, 1, 0])
    == "One. Two.\n    -- Act 1, ANN\n\nFour.\n    -- Act 1, ANN\n\nFive.\n    -- Act 1, BOB\n\n"
}

// Finds a citation as a reader would, by looking back up the page.
fn citation_by_eye(before: Str) -> Text {
  numbers = ["", "I", "II", "III", "IV", "V"]
  var act = 0, scene = 0, speaker = ""
  for line in before.lines() {
    match line.cut('.').0.words().list() {
      ["ACT", number] => act = numbers.find(number) else panic("it has five acts")
      ["SCENE", number] => scene = numbers.find(number) else panic("none has more scenes")
      [_, ..] if line == line.upper_ascii() => speaker = line.trim_suffix(".")
      else => {}
    }
  }

  "Act {act}, Scene {scene}, {speaker}"
}

test "every sentence of the sample prints as it's written, under its own citation" {
  play = samples.macbeth()
  script = samples.macbeth_script()
  var position = 0
  for number in 0..play.sentences.size {
    text = sheet(play, passages(play, Set.of([Size(number)])))
    (quotation, citation) = text.cut_text("\n    -- ")
    position += script[position..].bytes.find_bytes(quotation) else panic("{quotation} isn't there")
    expect citation == "{citation_by_eye(script[..position])}\n\n"
  }
}
