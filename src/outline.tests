import ./readings { play_of, quoted, summary }
import ./samples

test "a speech goes on after a direction, and ends with its scene" {
  script = """
    ACT I
    SCENE I. A hall.
    A fire is burning.

    NORA (calling): Torvald! [She waits,
    and listens.] Come here.

    (A door slams.)

    Are you there?  Exit.

    SCENE II
    The same, later.
    HELMER: Nora?
    THE END
    Printed in Leeds.
    """
  expect summary(script) == ["1.1 NORA: torvald come here are you there", "1.2 HELMER: nora"]
}

test "a prologue with no label is spoken by the Prologue" {
  expect summary("THE PROLOGUE\n\n[Enter Chorus.]\nTwo households\n\nACT 1\nSAMPSON  Gregory")
    == ["Pro Prologue: two households", "1 SAMPSON: gregory"]
}

test "an excerpt may begin before any heading" {
  expect summary("ANN: One.\nSCENE 2\nBOB: Two.") == [" ANN: one", "2 BOB: two"]
  expect summary("").is_empty()
}

test "the script that README.md calls safe to copy is read as it's meant" {
  script = """
    ACT I

    SCENE 1

    [A kitchen at night. Enter Ann and Bob.]

    ANN: Who is at the door?

    BOB: [He listens.] Only the wind.
    It has blown all night.

    SCENE 2

    ANN: The wind has stopped.
    """
  expect summary(script) == [
    "1.1 ANN: who is at the door",
    "1.1 BOB: only the wind it has blown all night",
    "1.2 ANN: the wind has stopped",
  ]
}

test "one script may have single spaces, line numbers, a caption and a label after a direction" {
  play = play_of(
    "ACT I // ANN Who is there?   5 // JUROR NO. 8 'Tis I.   10 // [Enter Ann.] ANN Come in."
      + " // Time: Later. // JUROR NO. 8 I did not / [He kneels.] / kill him.   15"
  )
  expect (play.words.size, play.speakers.size) == (12, 2)
  expect quoted(play, "come") == ["Come in. -- Act 1, ANN"]
  expect quoted(play, "kill") == ["I did not / [He kneels.] / kill him. -- Act 1, JUROR NO. 8"]
  expect quoted(play, each("later", "8", "10")).is_empty()
}

test "one script may have a caption, long names, manners and a note, with no blank lines" {
  play = play_of(
    "ACT I / Setting: A court. / P.C. JONES: Stand up. / LIEUT. KAFFEE - rising: I object."
      + " / P.C. JONES, to Kaffee: Be quiet. / THE END / Note: a copy."
  )
  expect (play.words.size, play.speakers.size) == (6, 2)
  expect quoted(play, "object") == ["I object. -- Act 1, LIEUT. KAFFEE"]
  expect quoted(play, "quiet") == ["Be quiet. -- Act 1, P.C. JONES"]
  expect quoted(play, each("court", "kaffee", "copy")).is_empty()
}

test "any jumble of a script's parts can be read" (choices: List<u8>) {
  _ = summary(samples.jumble(choices))
}
