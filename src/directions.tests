import ./captions
import ./readings { play_of, quoted }

fn bracketed(text: Str) -> List<Str> {
  in_brackets(text, Span.of(text)).map(part => part.text_in(text))
}

fn parenthesized(text: Str) -> List<Str> {
  among_parentheses(text, in_parentheses(text, Span.of(text))).map(part => part.text_in(text))
}

test "brackets may nest, cross lines or be left open" {
  expect bracketed("a [b [c] d] e [f\ng] h] i") == ["[b [c] d]", "[f\ng]"]
  expect bracketed("Away! [Exit.\r\nStay. [Aside] Fool.") == ["[Exit.", "[Aside]"]
}

test "parentheses are directions in a modern play" {
  expect parenthesized("Yes (softly). No. (She nods.) Well (as if to say, who, me?) no")
    == ["(softly)", "(She nods.)", "(as if to say, who, me?)"]
}

test "Shakespeare's parentheses are spoken" {
  text = "our valiant Hamlet\n(For so this side of our known world esteem'd him)\n"
    + "Did slay (as it doth well appear) this Fortinbras. (Aside) Hush."
  expect parenthesized(text) == ["(Aside)"]
}

test "parentheses with \"oh\" are spoken, but those with \"yourself\" may be a direction" {
  play = play_of(
    "ACT I // ANN: It is (oh dear) late. // BOB: It is (bracing yourself) cold."
      + " // ANN: It is (if I may say so) dark."
  )
  expect play.words.size == 16
  expect quoted(play, "dear") == ["It is (oh dear) late. -- Act 1, ANN"]
  expect quoted(play, "yourself").is_empty()
}

test "entrances, exits and effects need no brackets" {
  line = each(
    "Enter Ross and Angus.",
    " _Re-enter Lady Macbeth._",
    "Enter a messenger",
    "Enter Hamlet [reading].",
    "ENTER HAMLET",
    "Exit.",
    "Lady Macbeth exits.",
    "They exit.",
    "Exeunt all but Hamlet",
    "Thunder and lightning. Enter three Witches.",
    "Knocking within",
    "CURTAIN.",
    "THE END",
    "END OF ACT I",
  )
  expect is_cue(line)
}

test "speech may use the words of the stage" {
  line = each(
    "",
    "Enter our gates; dispose of us and ours,",
    "Enter the castle and be done.",
    "Enter, sir, the castle of Macbeth.",
    "enter Paris by night",
    "They have their exits and their entrances,",
    "Silence.",
    "SILENCE!",
    "TIME.",
    "ANN: He enters.",
    "ANN  He enters.",
    "Who enters?",
    "BELL.",
    "[Aside] Glamis, and Thane of Cawdor",
    "Knock, knock, knock!",
  )
  expect not is_cue(line) and not captions.is_caption(line)
}

test "an exit may end a line of speech" {
  expect trailing_exit("I go.   Exit Servant.") == 8
  expect trailing_exit("Take Exit Nine.") is none
  expect trailing_exit("Take Exit Nine.   Exit Servant.") == 18
  expect trailing_exit("No. Exit is a word I hate.  Exit.") == 28
  expect not is_cue("and dies.   Exit Servant.") and is_cue("and trumpets. Enter Ross.")
}

table Mark | written: Str {
  open     | "["
  close    | "]"
  letter   | "a"
  newline  | "\n"
}

// Whether the bracket at `open` encloses an offset, by counting the brackets after it.
fn encloses(marks: [Mark], open: Size, offset: Size) -> Bool {
  var depth = 0
  for at in open..marks.size {
    depth += Int(marks[at] is :open) - Int(marks[at] is :close)
    if depth == 0 { return offset <= at }
  }

  not marks[open..offset + 1].has(:newline)
}

test "all that's in brackets is found, and nothing else" (marks: List<Mark>) {
  text = marks.map(mark => mark.written).join("")
  found = in_brackets(text, Span.of(text))
  for offset in 0..marks.size {
    expect found.any(part => part.has(offset))
      == any open in 0..=offset { marks[open] is :open and encloses(marks, open, offset) }
  }
}

test "a direction says who enters" {
  expect entrants("[_Enter Justice Silence, Time and the Author._]")
    == ["silence", "time", "author"]
  expect entrants("(Thunder. The AUTHOR enters.)") == ["author"]
  expect entrants("Enter Ariel, with Music and Song. Silence.") == ["ariel"]
}
