import ./editions { Book, Edition, Printing, Turn, plain_turn, readings_of }
import ./readings { summary }

// The name in a line's label, and what's left of the line.
fn split_label(line: Str) -> (Text, Text)? {
  candidate = try parse(line)
  (candidate.name, line[candidate.size..].trim())
}

test "a name ends in a period, a colon or a gap" {
  line =
    each("NORA. Yes.", "NORA: Yes.", "NORA : Yes.", "  NORA\tYes.", "NORA  Yes.", "_NORA_. Yes.")
  expect split_label(line) == ("NORA", "Yes.")
  expect split_label(each("First Witch", "First Witch.", "First Witch:")) == ("First Witch", "")
}

test "a name may have several words" {
  name = each("MRS. LINDE", "2 WITCH", "MACBETH, LENNOX", "ROSS and ANGUS", "Duke of York", "ZOË")
  expect split_label("{name}. O, I die.") == (name, "O, I die.")
}

test "a direction beside a name isn't part of it" {
  expect split_label("NORA (softly): Yes.") == ("NORA", "(softly): Yes.")
  expect split_label("HIGGINS [rising and") == ("HIGGINS", "[rising and")
}

test "ordinary speech has no candidate" {
  line = each(
    "",
    "Yes. I think so.",
    "I. And you?",
    "Listen: it rings.",
    "Nora is here.",
    "“Nora.”",
    "12.",
  )
  expect parse(line) is none
}

test "one space is enough after a name in capitals" {
  speech = each("To be.", "I die.", "I’ll go.", "O God!")
  expect split_label("KING LEAR {speech}") == ("KING LEAR", speech)
}

test "a label may have a role or a manner in lower case" {
  expect split_label("Old man: Hm.") == ("Old man", "Hm.")
  expect split_label("NURSE, calling: Juliet!") == ("NURSE", "Juliet!")
}

test "a direction in a label isn't spoken" {
  expect summary("ANN (O.S.): Go.") == [" ANN: go"]
  script = "_Nora (busy opening some parcels)_. Yes.\n\n_Helmer_ _(calls out)_. Is that my lark?"
  expect summary("_Nora_. Go.\n\n{script}")
    == [" Nora: go", " Nora: yes", " Helmer: is that my lark"]
}

test "whatever is in parentheses beside a name is a direction" {
  edition = each(Edition.all)
  wording = each("O.S.", "busy with the parcels", "as if to say, who, me?", "who is\nat my door")
  turns = [plain_turn, Turn { ..plain_turn, role: :common_word }, plain_turn]
  book = Book.new(Printing { edition }, turns)
  name = edition.spell("Will")
  for form in [" (#)", "(#)", " (_#_)", " _(#)_", ", (#)"] {
    script = book.script.replace(name, name + form.replace("#", wording))
    expect readings_of(script) == book.readings
  }
}

test "parentheses after a label may still be spoken" {
  edition = each(Edition.all)
  if edition.after == " " { return }  // There, they're beside the name.
  book = Book.new(Printing { edition }, [plain_turn])
  found = readings_of(book.script.replace("Blood will", "(If I may say so) blood will"))
  expect found.map(reading => reading.words) == ["if i may say so blood will have blood"]
}
