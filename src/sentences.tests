import ./directions

fn sentences_of(speech: Str) -> List<Str> {
  whole = Span { start: 0, end: speech.size }
  spoken = span.without(whole, directions.in_brackets(speech, whole))
  split(speech, words.locate(speech, spoken)).map(sentence => sentence.text_in(speech))
}

test "a sentence keeps its punctuation and its line breaks" {
  expect sentences_of(" Out, damned spot! out,\r\n  I say! ’Tis time. “Go.” Non ?\n")
    == ["Out, damned spot! out,\r\n  I say!", "’Tis time.", "“Go.”", "Non ?"]
}

test "an abbreviation doesn't end a sentence" {
  expect sentences_of("Ask Mrs. Linde, M.P. for Leeds.").size == 1
}

test "a direction is quoted only if it interrupts the sentence" {
  expect sentences_of("[Aside.] It is [he stops.] Done. [Exit.] No.")
    == ["It is [he stops.] Done.", "No."]
}

test "a blank line ends a sentence" {
  expect sentences_of("And falls on th’ other—\n\n[Enter.]\n\nhow now")
    == ["And falls on th’ other—", "how now"]
}

test "every spoken word is in exactly one sentence" (choices: List<u8>) {
  scraps = "Aé|b| |.|!|’|_|“|\n|[|]".split('|').list()
  speech = choices.map(choice => scraps[choice % scraps.size]).join("")
  whole = Span { start: 0, end: speech.size }
  spoken = span.without(whole, directions.in_brackets(speech, whole))
  found = split(speech, words.locate(speech, spoken))
  for word in spoken.flat_map(part => words.find(speech, part)) {
    expect found.count(sentence => sentence.contains(word)) == 1
  }
}
