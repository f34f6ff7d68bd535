import ./directions
import ./readings { play_of, quoted }

fn sentences_of(speech: Str) -> List<Str> {
  whole = Span.of(speech)
  spoken = span.without(whole, directions.in_brackets(speech, whole))
  split(speech, words.locate(speech, spoken)).map(sentence => sentence.text_in(speech))
}

test "a sentence keeps its punctuation and its line breaks" {
  expect sentences_of(" Out, damned spot! out,\r\n  I say! ’Tis time. “Go.” Non ?\n")
    == ["Out, damned spot! out,\r\n  I say!", "’Tis time.", "“Go.”", "Non ?"]
}

test "an abbreviation doesn't end a sentence" {
  expect sentences_of("Ask Mrs. Linde, M.P. for Leeds.").size == 1
}

test "a direction is quoted only if it interrupts the sentence" {
  expect sentences_of("[Aside.] It is [he stops.] Done. [Exit.] No.")
    == ["It is [he stops.] Done.", "No."]
}

test "a blank line ends a sentence" {
  expect sentences_of("And falls on th’ other—\n\n[Enter.]\n\nhow now")
    == ["And falls on th’ other—", "how now"]
}

test "every spoken word is in exactly one sentence" (choices: List<u8>) {
  scraps = "Aé|b| |.|!|’|_|“|\n|[|]".split('|').list()
  speech = choices.map(choice => scraps[choice % scraps.size]).join("")
  whole = Span.of(speech)
  spoken = span.without(whole, directions.in_brackets(speech, whole))
  found = split(speech, words.locate(speech, spoken))
  for word in spoken.flat_map(part => words.find(speech, part)) {
    expect found.count(sentence => sentence.contains(word)) == 1
  }
}

table Direction | written: Str {
  inline        | " [She stops.] "
  own_line      | "\n[She stops. Why?]\n"
  own_stop      | "\n  [She stops].\n"
  two           | "\n[She stops.]\n[She kneels.]\n"
  wrapped       | " [She rises,\nand goes.\nShe stops.] "
  spread        | "\n[\nShe stops.\n]\n"
}

table Break | before: Str | after: Str {
  plain     | "not"       | "kill"
  verse     | "not,"      | "Kill"
  dash      | "not—"      | "kill"
  ellipsis  | "not..."    | "...kill"
  cry       | "not!"      | "kill"
  title     | "Mrs."      | "Grey"
  hour      | "5 p.m."    | "kill"
}

test "a direction of any length is in the sentence that it interrupts, and never between two" (
  has_crlf: Bool,
  turns: List<(List<(Break, Direction)>, Direction)>,
) {
  newline = if has_crlf { "\r\n" } else { "\n" }
  expected = turns.map(((breaks, _)) => {
    middle = breaks.map(((at, direction)) => " {at.before}{direction.written}{at.after}")
    "I did{middle.join("")} today.".replace("\n", newline)
  })

  var speech = ""
  for at, (_, direction) in turns {
    speech.add(expected[at] + direction.written.replace("\n", newline))
  }

  expect sentences_of(speech) == expected.map(sentence => sentence[..])
}

test "a sentence ends before a line of direction, however the next begins" {
  (first, next) = each(("I go.", "’tis late."), ("I go!", "12 men came."), ("I go…", "Stay."))
  expect sentences_of("{first}\n[She rises.]\n{next}") == [first, next]
  expect sentences_of("I go [she rises{each(",\nand\ngoes]. ", "].\n[Exit Bob.]\n")}Stay.")
    == ["I go", "Stay."]
}

test "a blank line ends a sentence beside a direction or inside one" {
  between = each("\n[Sits.]\n \n", "\r\r[Sits.]\r", " [Sits.\n\nRises.] ", "\n* * *\n", "\n\u{c}\n")
  expect sentences_of("I did not{between}kill") == ["I did not", "kill"]
}

test "a direction on a line of its own doesn't cut a quotation in two" {
  play = play_of(
    "ACT I // ANN. / I did not / [She kneels.] / kill the king. / [She rises.] / Spare me."
      + " // BOB. / Go."
  )
  expect quoted(play, each("king", "did"))
    == ["I did not / [She kneels.] / kill the king. -- Act 1, ANN"]
  expect quoted(play, "spare") == ["Spare me. -- Act 1, ANN"]
  expect quoted(play, "kneels").is_empty()
}

test "nor does a direction that wraps over three lines" {
  sentence = "I did not [she rises, and crosses / slowly to the window, where she stands"
    + " / looking out] kill the king."
  expect quoted(play_of("ACT I // ANN. {sentence} // BOB. Go."), "king")
    == ["{sentence} -- Act 1, ANN"]
}
