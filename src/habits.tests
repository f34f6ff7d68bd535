fn sighting_in(line: Str, position: Position) -> Sighting {
  Sighting { at: 0, candidate: labels.parse(line) else panic("{line} has no candidate"), position }
}

// Whether a line is a label, in a spaced script whose labels look like `usual`.
fn is_accepted(usual: Str, line: Str, position: Position) -> Bool {
  habits = Habits.of([sighting_in(usual, :after_blank)]) else panic("there's a candidate")
  habits.accepts(sighting_in(line, position))
}

test "a spoken name isn't a label" {
  expect not is_accepted("HORATIO.", "Horatio.", each(:after_blank, :mid_paragraph))
  expect not is_accepted("Nora. Hello.", "Nora. Then he left.", :mid_paragraph)
  expect not is_accepted("NORA. Hello.", "MONEY. That is all.", :mid_paragraph)
  expect not is_accepted("NORA. Hello.", "NORA. She is tired.]", :in_brackets)
}

test "a label survives a missing blank line or a change of form" {
  expect is_accepted("NORA. Hello.", "NORA. Again.", :mid_paragraph)
  expect is_accepted("NORA: Hello.", "MAID: Madam?", :mid_paragraph)
  expect is_accepted("NORA: Hello.", "Nora: Again.", :mid_paragraph)
  expect is_accepted("NORA: Hello.", "MAID.", :after_blank)
  expect is_accepted("MACBETH", "First Witch", :after_blank)
}

test "a name before one space has to be a speaker's" {
  expect is_accepted("LEAR", "LEAR Blow, winds.", :after_blank)
  expect not is_accepted("LEAR", "NOT Cordelia.", :after_blank)
}
