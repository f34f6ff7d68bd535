import ./editions { PlainRole }
import ./readings { play_of, quoted, summary }
import ./samples

test "a speech goes on after a direction, and ends with its scene" {
  script = """
    ACT I
    SCENE I. A hall.
    A fire is burning.

    NORA (calling): Torvald! [She waits,
    and listens.] Come here.

    (A door slams.)

    Are you there?  Exit.

    SCENE II
    The same, later.
    HELMER: Nora?
    THE END
    Printed in Leeds.
    """
  expect summary(script) == ["1.1 NORA: torvald come here are you there", "1.2 HELMER: nora"]
}

test "a prologue with no label is spoken by the Prologue" {
  expect summary("THE PROLOGUE\n\n[Enter Chorus.]\nTwo households\n\nACT 1\nSAMPSON  Gregory")
    == ["Pro Prologue: two households", "1 SAMPSON: gregory"]
}

test "an excerpt may begin before any heading" {
  expect summary("ANN: One.\nSCENE 2\nBOB: Two.") == [" ANN: one", "2 BOB: two"]
  expect summary("").is_empty()
}

test "one script may have single spaces, line numbers, a caption and a label after a direction" {
  play = play_of(
    "ACT I // ANN Who is there?   5 // JUROR NO. 8 'Tis I.   10 // [Enter Ann.] ANN Come in."
      + " // Time: Later. // JUROR NO. 8 I did not / [He kneels.] / kill him.   15"
  )
  expect (play.words.size, play.speakers.size) == (12, 2)
  expect quoted(play, "come") == ["Come in. -- Act 1, ANN"]
  expect quoted(play, "kill") == ["I did not / [He kneels.] / kill him. -- Act 1, JUROR NO. 8"]
  expect quoted(play, each("later", "8", "10")).is_empty()
}

test "one script may have a caption, long names, manners and a note, with no blank lines" {
  play = play_of(
    "ACT I / Setting: A court. / P.C. JONES: Stand up. / LIEUT. KAFFEE - rising: I object."
      + " / P.C. JONES, to Kaffee: Be quiet. / THE END / Note: a copy."
  )
  expect (play.words.size, play.speakers.size) == (6, 2)
  expect quoted(play, "object") == ["I object. -- Act 1, LIEUT. KAFFEE"]
  expect quoted(play, "quiet") == ["Be quiet. -- Act 1, P.C. JONES"]
  expect quoted(play, each("court", "kaffee", "copy")).is_empty()
}

test "any jumble of a script's parts can be read" (choices: List<u8>) {
  _ = summary(samples.jumble(choices))
}

// A paragraph with no label, and the words that it adds if it's more of the speech before it.
table Paragraph | written: Str                  | spoken: Str                 | could_narrate: Bool {
  short         | "The rain has stopped."       | " the rain has stopped"     | true
  long          | "It is\nlate,\nand\n  cold."  | " it is late and cold"      | true
  qualified     | "It is [by now] late."        | " it is late"               | true
  question      | "Is it\nlate?"                | " is it late"               | false
  exclamation   | "So late!"                    | " so late"                  | false
  first_person  | "It is late,\nand we’ve won." | " it is late and we've won" | false
  second_person | "Please yourself."            | " please yourself"          | false
  indented      | "    It is late."             | " it is late"               | false
  bracketed     | "[It is\nlate.]"              | ""                          | false
  parenthesized | "(Pause.)"                    | ""                          | false
}

test "narration adds nothing to a speech, and every other paragraph still does" (
  has_capitals: Bool,
  has_colons: Bool,
  has_crlf: Bool,
  turns: List<(PlainRole, Bool, List<Paragraph>)>,
) {
  (ann, mark) = (if has_capitals { "ANN" } else { "Ann" }, if has_colons { ":" } else { "." })
  var script = "ACT I\n\n{ann}{mark} Go on.\n\n{ann}{mark} Go on.", expected = List<Text>()
  expected += ["1 {ann}: go on", "1 {ann}: go on"]
  for (role, has_direction, paragraphs) in turns {
    name: Text = if has_capitals { role.title.upper_ascii() } else { role.title }
    script.add("\n\n{name}{mark} {if has_direction { "[Rising.] " } else { "" }}It is so.")
    var speech = "1 {name}: it is so", follows_enclosed = false
    for paragraph in paragraphs {
      script.add("\n\n{paragraph.written}")
      if follows_enclosed or not paragraph.could_narrate { speech.add(paragraph.spoken) }
      follows_enclosed = paragraph is :bracketed | :parenthesized
    }

    expected.push(speech)
  }

  expect summary(script.replace("\n", if has_crlf { "\r\n" } else { "\n" })) == expected
}

// The last speech of a script in Shaw's layout that ends like this.
fn last_speech(ending: Str) -> Text {
  speeches = summary("MRS. GREY [rising] One.\n\nANN. Two.\n\nANN. Now.\n\n{ending}")
  speeches[speeches.size - 1]
}

test "narration may begin with a name, a bracket or an entrance" {
  paragraph = each(
    "MRS. GREY returns to the hearthrug.",
    "It is late.\nMRS. GREY returns to the hearthrug.",
    "[Later] It is late.",
    "Enter Bob.\nIt is late.",
    "Enter Bob.\n\nIt is late.",
    "[Later] It is late. [Dusk]\n\nIt is cold.",
  )
  expect last_speech("BOB. Go.\n\n{paragraph}") == " BOB: go"
  expect last_speech("BOB. Go. [He waits.]\n\nIt is late.") == " BOB: go"
  expect last_speech("DR. It is late.") == " DR: it is late"
}

test "a speech goes on after a paragraph in brackets, however that's written" {
  direction = each("_[He waits.]_", "[He waits].", "[Exit Ann.", "[He waits.\n\nShe goes.]")
  expect last_speech("BOB. Go.\n\n{direction}\n\nIt is late.") == " BOB: go it is late"
}

test "a label with no speech yet gets the next paragraph, and just that one" {
  label = each("BOB.", "BOB [rising]", "BOB (rising).", "BOB.\n\nEnter Ann.")
  expect last_speech("{label}\n\nIt is late.\n\nIt is cold.") == " BOB: it is late"
}

test "any word for the speaker or the hearer keeps a paragraph in its speech" {
  word = each("I'd", "myself", "ours", "let's", "you've", "d'you", "yours", "thou'rt", "thyself")
  expect last_speech("BOB. Go.\n\nSo {word} go.") == " BOB: go so {word.lower_ascii()} go"
}

test "there's no narration unless speeches are spaced, and most begin on their label's line" {
  before =
    each("ANN.\nOne.\n\nANN. Two.\n\nANN [rising]\nNow.\n\n", "ANN. One.\nANN. Two.\nANN. Now.\n")
  expect summary("{before}BOB. Go.\n\nIt is late.")[3] == " BOB: go it is late"
}

test "a direction before or beside each label doesn't hide the layout" {
  script = "ANN [rising\nslowly] One.\n\n[A pause.]\n\nBOB [rising\ntoo] Two.\n\nIt is late."
  expect summary(script) == [" ANN: one", " BOB: two"]
}

test "a prologue with no label isn't narration" {
  expect summary("PROLOGUE\n\nTwo houses.\n\nOne grudge.\n\nACT I\n\nANN. One.\n\nBOB. Two.")[0]
    == "Pro Prologue: two houses one grudge"
  expect summary("PROLOGUE\n\nANN. One.\n\nIt is late.\n\nBOB. Two.")[0] == "Pro ANN: one"
}

test "Time speaks however a direction has him enter" {
  entrance = each(
    "[Time enters.]",
    "(Time and Ann enter.)",
    "Time enters with his glass.",
    "At Rise: Time enters.",
  )
  expect summary("ACT 4\n\n{entrance}\n\nTime: I try all.\n\nAnn: Go on.")
    == ["4 Time: i try all", "4 Ann: go on"]
}

test "a caption is no label even where the speech before it has no stop" {
  expect summary("Ann: Go on\nTime: the next day\nBob: No") == [" Ann: go on", " Bob: no"]
}

test "nobody says a setting, whatever mark comes before it" {
  setting = "SCENE{each(": ", ". ", ", ", ".—", " - ", "—")}{each("10 Downing Street.", "A room.")}"
  expect summary("ACT I\n\nANN.\nGo. [Exit.]\n\n{setting}\n\nBOB.\nNo.")
    == ["1 ANN: go", "1 BOB: no"]
}

test "speech or narration that's like a newly read label or setting is left as it is" {
  (mark, between, line, speech) = each(
    (" ", "\n\n", "BOB Go on.\nBBC News.", "go on bbc news"),
    (" ", "\n\n", "BOB Go on.\n\nANN “accidentally” drops the tray.", "go on"),
    (" ", "\n\n", "BOB Go on.\n\nANN - alone now - sits down.", "go on"),
    (": ", "\n", "BOB: Go on.\nP.S.: I love you.", "go on p s i love you"),
    (": ", "\n", "BOB: Go on.\nSCENE - what a word!", "go on scene what a word"),
  )
  script = ["ANN{mark}Who is it?", "ANN{mark}It is I.", line].join(between)
  expect summary(script)[2..] == [" BOB: {speech}"]
}
