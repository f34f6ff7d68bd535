import ./editions { Edition, Printing, Role, Turn, expect_reads_back, plain_turn, readings_of }
import ./readings { summary }

fn sighting_in(line: Str, position: Position) -> Sighting {
  Sighting { at: 0, candidate: labels.parse(line) else panic("{line} has no candidate"), position }
}

// Whether a line is a label, in a spaced script whose labels look like `usual`.
fn is_accepted(usual: Str, line: Str, position: Position) -> Bool {
  habits = Habits.of([sighting_in(usual, :after_blank)]) else panic("there's a candidate")
  habits.accepts(sighting_in(line, position))
}

test "a spoken name isn't a label" {
  expect not is_accepted("HORATIO.", "Horatio.", each(:after_blank, :mid_paragraph))
  expect not is_accepted("Nora. Hello.", "Nora. Then he left.", :mid_paragraph)
  expect not is_accepted("NORA. Hello.", "MONEY. That is all.", :mid_paragraph)
  expect not is_accepted("NORA. Hello.", "NORA. She is tired.]", :in_brackets)
}

test "a label survives a missing blank line or a change of form" {
  expect is_accepted("NORA. Hello.", "NORA. Again.", :mid_paragraph)
  expect is_accepted("NORA: Hello.", "MAID: Madam?", :mid_paragraph)
  expect is_accepted("NORA: Hello.", "Nora: Again.", :mid_paragraph)
  expect is_accepted("NORA: Hello.", "MAID.", :after_blank)
  expect is_accepted("MACBETH", "First Witch", :after_blank)
}

test "a name before one space has to be a speaker's" {
  expect is_accepted("LEAR", "LEAR Blow, winds.", :after_blank)
  expect not is_accepted("LEAR", "NOT Cordelia.", :after_blank)
}

test "a new speaker is found where a blank line is missing" {
  expect summary("ANN. Who?\nBOB. Nay.\n\nANN.\nMURDER.\n\nANN. He.\n\nANN. Go.")[..3]
    == [" ANN: who", " BOB: nay", " ANN: murder"]
}

test "where labels are in italics, a short sentence that isn't is speech" {
  script = "_Ann_. Who comes?\n\n_Bob_. Not yet.\n\n[A pause.]\n\n"
  expect summary("{script}Tomorrow.")[1..] == [" Bob: not yet tomorrow"]
  expect summary("{script}Ann. Go on.")[1..] == [" Bob: not yet", " Ann: go on"]
}

test "names in a direction that wraps don't decide what labels look like" {
  expect summary("Eve: Look. [She turns to\nANN. Then to\nBOB. They go.] Now.")
    == [" Eve: look now"]
}

test "a name of one letter doesn't decide that labels are in capitals" {
  expect summary("K: Who?\nAnn: I.\nK: Go.\nBob: No.")
    == [" K: who", " Ann: i", " K: go", " Bob: no"]
}

test "whoever has most of the speeches, the others keep theirs" {
  (edition, lead, other) = (each(Edition.all), each(Role.all), Role.ann)
  for roles in [[lead, other, lead, lead], [other, lead, lead, lead]] {
    expect_reads_back(Printing { edition }, roles.map(role => Turn { ..plain_turn, role }))
  }
}

test "repeating the label settles a paragraph that's ambiguous" {
  (paragraph, guessed) = each(("Tomorrow. We go.", "Act 1, Tomorrow"), ("The music dies.", ""))
  before = "ACT 1\n\nAnn.  Who knocks?\n\nEnter Bob.\n\nBob.  It is I.\n\n[A pause.]\n\n"
  expect readings_of(before + paragraph)[2..].map(reading => reading.citation).join("; ") == guessed
  settled = readings_of("{before}Bob.  {paragraph}")[2..]
  expect settled.map(reading => reading.text).join(" ") == paragraph
  expect settled.all(reading => reading.citation == "Act 1, Bob")
}
