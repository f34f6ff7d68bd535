// The name in a line's label, and what's left of the line.
fn split_label(line: Str) -> (Text, Text)? {
  candidate = try parse(line)
  (candidate.name, line[candidate.size..].trim())
}

fn candidate_in(line: Str) -> Candidate { parse(line) else panic("{line} has no candidate") }

// Whether a line is a label, in a spaced script whose labels look like `usual`.
fn is_accepted(usual: Str, line: Str, position: Position) -> Bool {
  habits = Habits.of([(candidate_in(usual), :after_blank)]) else panic("there's a candidate")
  habits.accepts(candidate_in(line), position)
}

test "a name ends in a period, a colon or a gap" {
  line =
    each("NORA. Yes.", "NORA: Yes.", "NORA : Yes.", "  NORA\tYes.", "NORA  Yes.", "_NORA_. Yes.")
  expect split_label(line) == ("NORA", "Yes.")
  expect split_label(each("First Witch", "First Witch.", "First Witch:")) == ("First Witch", "")
}

test "a name may have several words" {
  name = each("MRS. LINDE", "2 WITCH", "MACBETH, LENNOX", "ROSS and ANGUS", "Duke of York", "ZOË")
  expect split_label("{name}. O, I die.") == (name, "O, I die.")
}

test "a direction beside a name isn't part of it" {
  expect split_label("NORA (softly): Yes.") == ("NORA", "(softly): Yes.")
  expect split_label("HIGGINS [rising and") == ("HIGGINS", "[rising and")
}

test "ordinary speech has no candidate" {
  line = each(
    "",
    "Yes. I think so.",
    "I. And you?",
    "Listen: it rings.",
    "Nora is here.",
    "“Nora.”",
    "12.",
  )
  expect parse(line) is none
}

test "a spoken name isn't a label" {
  expect not is_accepted("HORATIO.", "Horatio.", each(:after_blank, :mid_paragraph))
  expect not is_accepted("Nora. Hello.", "Nora. Then he left.", :mid_paragraph)
  expect not is_accepted("NORA. Hello.", "MONEY. That is all.", :mid_paragraph)
  expect not is_accepted("NORA. Hello.", "NORA. She is tired.]", :in_brackets)
}

test "a label survives a missing blank line or a change of form" {
  expect is_accepted("NORA. Hello.", "NORA. Again.", :mid_paragraph)
  expect is_accepted("NORA: Hello.", "MAID: Madam?", :mid_paragraph)
  expect is_accepted("NORA: Hello.", "Nora: Again.", :mid_paragraph)
  expect is_accepted("NORA: Hello.", "MAID.", :after_blank)
  expect is_accepted("MACBETH", "First Witch", :after_blank)
}

test "one space is enough after a name in capitals" {
  speech = each("To be.", "I die.", "I’ll go.", "O God!")
  expect split_label("KING LEAR {speech}") == ("KING LEAR", speech)
  expect is_accepted("LEAR", "LEAR Blow, winds.", :after_blank)
  expect not is_accepted("LEAR", "NOT Cordelia.", :after_blank)
}

test "a label may have a role or a manner in lower case" {
  expect split_label("Old man: Hm.") == ("Old man", "Hm.")
  expect split_label("NURSE, calling: Juliet!") == ("NURSE", "Juliet!")
}
