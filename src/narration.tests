import ./editions { PlainRole }
import ./readings { play_of, quoted, summary }
import ./samples
import ./screens { finds_nothing, screen_after, speakers_of }

test "a paragraph with \"oh\" may be narration, but one with \"yourself\" is speech" {
  play = play_of(
    "ACT I // ANN. It is late. // Oh, the rain has stopped. // BOB. It is cold."
      + " // Warm yourself by the fire."
  )
  expect play.words.size == 11
  expect quoted(play, "rain").is_empty()
  expect quoted(play, "fire") == ["Warm yourself by the fire. -- Act 1, BOB"]
}

// A paragraph with no label, and the words that it adds if it's more of the speech before it.
table Paragraph | written: Str                  | spoken: Str                 | could_narrate: Bool {
  short         | "The rain has stopped."       | " the rain has stopped"     | true
  long          | "It is\nlate,\nand\n  cold."  | " it is late and cold"      | true
  qualified     | "It is [by now] late."        | " it is late"               | true
  question      | "Is it\nlate?"                | " is it late"               | false
  exclamation   | "So late!"                    | " so late"                  | false
  first_person  | "It is late,\nand we’ve won." | " it is late and we've won" | false
  second_person | "Please yourself."            | " please yourself"          | false
  indented      | "    It is late."             | " it is late"               | false
  bracketed     | "[It is\nlate.]"              | ""                          | false
  parenthesized | "(Pause.)"                    | ""                          | false
}

test "narration adds nothing to a speech, and every other paragraph still does" (
  has_capitals: Bool,
  has_colons: Bool,
  has_crlf: Bool,
  turns: List<(PlainRole, Bool, List<Paragraph>)>,
) {
  (ann, mark) = (if has_capitals { "ANN" } else { "Ann" }, if has_colons { ":" } else { "." })
  var script = "ACT I\n\n{ann}{mark} Go on.\n\n{ann}{mark} Go on.", expected = List<Text>()
  expected += ["1 {ann}: go on", "1 {ann}: go on"]
  for (role, has_direction, paragraphs) in turns {
    name: Text = if has_capitals { role.title.upper_ascii() } else { role.title }
    script.add("\n\n{name}{mark} {if has_direction { "[Rising.] " } else { "" }}It is so.")
    var speech = "1 {name}: it is so", follows_enclosed = false
    for paragraph in paragraphs {
      script.add("\n\n{paragraph.written}")
      if follows_enclosed or not paragraph.could_narrate { speech.add(paragraph.spoken) }
      follows_enclosed = paragraph is :bracketed | :parenthesized
    }

    expected.push(speech)
  }

  expect summary(script.replace("\n", if has_crlf { "\r\n" } else { "\n" })) == expected
}

test "narration between speeches adds to nobody's counts" {
  script = samples.pygmalion
  expect screen_after("", script).contains("24 words, spoken by 3 speakers")
  expect finds_nothing(each("ostrich", "hearthrug"), script)
  expect screen_after("you\r", script).contains(`3 uses of "you"`)
  expect speakers_of("You", script) == ["HIGGINS 166.7 2/12", "MRS. PEARCE 125.0 1/8"]
}

// The last speech of a script in Shaw's layout that ends like this.
fn last_speech(ending: Str) -> Text {
  speeches = summary("MRS. GREY [rising] One.\n\nANN. Two.\n\nANN. Now.\n\n{ending}")
  speeches[speeches.size - 1]
}

test "narration may begin with a name, a bracket or an entrance" {
  paragraph = each(
    "MRS. GREY returns to the hearthrug.",
    "It is late.\nMRS. GREY returns to the hearthrug.",
    "[Later] It is late.",
    "Enter Bob.\nIt is late.",
    "Enter Bob.\n\nIt is late.",
    "[Later] It is late. [Dusk]\n\nIt is cold.",
  )
  expect last_speech("BOB. Go.\n\n{paragraph}") == " BOB: go"
  expect last_speech("BOB. Go. [He waits.]\n\nIt is late.") == " BOB: go"
  expect last_speech("DR. It is late.") == " DR: it is late"
}

test "a speech goes on after a paragraph in brackets, however that's written" {
  direction = each("_[He waits.]_", "[He waits].", "[Exit Ann.", "[He waits.\n\nShe goes.]")
  expect last_speech("BOB. Go.\n\n{direction}\n\nIt is late.") == " BOB: go it is late"
}

test "a paragraph is speech after one in brackets, or with its label repeated" {
  expect finds_nothing("rain", "{samples.pygmalion}\n\nThe rain has stopped.")
  script = "{samples.pygmalion}\n\n{each("[She waits.]\n\n", "LIZA. ")}The rain has stopped."
  expect speakers_of("Rain", script) == ["LIZA 125.0 1/8"]
}

test "a label with no speech yet gets the next paragraph, and just that one" {
  label = each("BOB.", "BOB [rising]", "BOB (rising).", "BOB.\n\nEnter Ann.")
  expect last_speech("{label}\n\nIt is late.\n\nIt is cold.") == " BOB: it is late"
}

test "any word for the speaker or the hearer keeps a paragraph in its speech" {
  word = each("I'd", "myself", "ours", "let's", "you've", "d'you", "yours", "thou'rt", "thyself")
  expect last_speech("BOB. Go.\n\nSo {word} go.") == " BOB: go so {word.lower_ascii()} go"
}

test "there's no narration unless speeches are spaced, and most begin on their label's line" {
  before =
    each("ANN.\nOne.\n\nANN. Two.\n\nANN [rising]\nNow.\n\n", "ANN. One.\nANN. Two.\nANN. Now.\n")
  expect summary("{before}BOB. Go.\n\nIt is late.")[3] == " BOB: go it is late"
}

test "a direction before or beside each label doesn't hide the layout" {
  script = "ANN [rising\nslowly] One.\n\n[A pause.]\n\nBOB [rising\ntoo] Two.\n\nIt is late."
  expect summary(script) == [" ANN: one", " BOB: two"]
}

test "a prologue with no label isn't narration" {
  expect summary("PROLOGUE\n\nTwo houses.\n\nOne grudge.\n\nACT I\n\nANN. One.\n\nBOB. Two.")[0]
    == "Pro Prologue: two houses one grudge"
  expect summary("PROLOGUE\n\nANN. One.\n\nIt is late.\n\nBOB. Two.")[0] == "Pro ANN: one"
}
