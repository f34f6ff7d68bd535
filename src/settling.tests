import ./editions { Book, Printing, Turn, plain_turn, readings_of }
import ./play { Play }
import ./readings { summary }

test "speech may begin with a speaker's title" {
  name = each("Mrs. Grey", "MRS. GREY")
  between = each("\n", "\n\n[A pause.]\n\n")
  expect summary("{name}. One.{between}{name} is my name.") == [" {name}: one mrs grey is my name"]
}

test "narration may begin with a whole name, and a label with one may follow a direction" {
  name = each("JUROR NO. 8", "P.C. JONES", "LIEUT. KAFFEE")
  script = "ANN: Who?\n\n{name}: I.\n\n{name} goes to the door.\n\n[Later.] {name}: Go.\n\nANN: No."
  expect summary(script) == [" ANN: who", " {name}: i", " {name}: go", " ANN: no"]
}

test "a label may follow a direction on its line" {
  script =
    "ANN: It is open.\n\n[Enter Carl.] CARL: The bridge is down.\n\nANN: Is it?\n\nCARL: Yes."
  expect summary(script)
    == [" ANN: it is open", " CARL: the bridge is down", " ANN: is it", " CARL: yes"]
}

table Lead | written: Str {
  entrance | "[Enter Will.] "
  unspaced | "[A bell: ding]"
  italic   | "_[Exit Ann.]_  "
  several  | "[Thunder.] [He takes the [bloody] knife]. "
  wrapped  | "[Enter Will,\nrunning, with\na knife.] "
}

test "a direction before a label changes neither who speaks nor what's said" (
  printing: Printing,
  lead: Lead,
  first: Turn,
  second: Turn,
) {
  set_time_limit(120s)
  edition = printing.edition
  if not edition.has_capitals { return }

  // The second speaker has a plain label too.
  turns = [first, second, Turn { ..plain_turn, role: second.role }, plain_turn]
  book = Book.new(printing, turns)
  at = Play.new(book.script).speeches[1 + 2 * first.misleading_lines()].label.start
  direction =
    lead.written.replace("\n", printing.newline.written).replace(" ", printing.space.written)
  script = book.script[..at] + direction + book.script[at..]
  expect readings_of(script) == book.readings
}

test "a label after a direction may have a manner" {
  manner = each(", aside", ", out of\nbreath", " (out of breath)")
  found = readings_of("ANN: Who?\n\n[Enter Will.] WILL{manner}: I.\n\nWill: Go.\n\nANN: No.")
  expect found.map(reading => (reading.citation.cut(',').1 else "", reading.words[..]))
    == [(" ANN", "who"), (" WILL", "i"), (" Will", "go"), (" ANN", "no")]
}

test "what follows a direction is speech, unless it's a known name in capitals at a line's start" {
  line = each(
    "[Calling.] EVE: you",
    "[Calling.] Will: you",
    "[Calling.] WILL, you",
    "(Calling.) WILL: you",
    "So [calling] WILL: you",
    "So [calling\nout] WILL: you",
  )
  found = readings_of("WILL: Go.\n\nWill: Go.\n\nANN: Who?\n{line} come.")
  expect found[2..].all(reading => reading.citation.ends_with("ANN"))
  expect found.last() is some(last) and last.words.ends_with("you come")
}
