// The name in a line's label, and what's left of the line.
fn split_label(line: Str) -> (Text, Text)? {
  candidate = try parse(line)
  (candidate.name, line[candidate.size..].trim())
}

test "a name ends in a period, a colon or a gap" {
  line =
    each("NORA. Yes.", "NORA: Yes.", "NORA : Yes.", "  NORA\tYes.", "NORA  Yes.", "_NORA_. Yes.")
  expect split_label(line) == ("NORA", "Yes.")
  expect split_label(each("First Witch", "First Witch.", "First Witch:")) == ("First Witch", "")
}

test "a name may have several words" {
  name = each("MRS. LINDE", "2 WITCH", "MACBETH, LENNOX", "ROSS and ANGUS", "Duke of York", "ZOË")
  expect split_label("{name}. O, I die.") == (name, "O, I die.")
}

test "a direction beside a name isn't part of it" {
  expect split_label("NORA (softly): Yes.") == ("NORA", "(softly): Yes.")
  expect split_label("HIGGINS [rising and") == ("HIGGINS", "[rising and")
}

test "ordinary speech has no candidate" {
  line = each(
    "",
    "Yes. I think so.",
    "I. And you?",
    "Listen: it rings.",
    "Nora is here.",
    "“Nora.”",
    "12.",
  )
  expect parse(line) is none
}

test "one space is enough after a name in capitals" {
  speech = each("To be.", "I die.", "I’ll go.", "O God!")
  expect split_label("KING LEAR {speech}") == ("KING LEAR", speech)
}

test "a label may have a role or a manner in lower case" {
  expect split_label("Old man: Hm.") == ("Old man", "Hm.")
  expect split_label("NURSE, calling: Juliet!") == ("NURSE", "Juliet!")
}
