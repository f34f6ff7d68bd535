import ./editions { Book, Edition, Printing, Reading, Reply, Turn, plain_turn, readings_of }
import ./play { Play }
import ./readings { play_of, quoted, summary }

test "a juror's number is part of the name" {
  juror = each("JUROR NO.", "NO.")
  play = play_of(
    "ACT I // FOREMAN: Who votes guilty? // {juror} 3: The boy is a killer."
      + " // {juror} 8: I have a doubt."
  )
  expect quoted(play, "doubt") == ["I have a doubt. -- Act 1, {juror} 8"]
  expect quoted(play, "killer") == ["The boy is a killer. -- Act 1, {juror} 3"]
  expect quoted(play, "8").is_empty()
  expect (play.words.size, play.speakers.size) == (12, 3)
}

test "a label may have initials, a rank, two numbered names, or a manner after a dash" {
  play = play_of(
    "ACT I // SARAH: Who is it? // P.C. JONES: We have a warrant. // HALE: Let them in."
      + " // CMDR. GALLOWAY: Open the door."
      + " // HALE - he is a little embarrassed: I hope I do not startle you."
      + " // WITCH 1: When? // WITCH 2: Soon. // WITCH 1, WITCH 2: Fair is foul."
      + " // SARAH: NO. I say this: go."
  )
  expect quoted(play, "warrant") == ["We have a warrant. -- Act 1, P.C. JONES"]
  expect quoted(play, "door") == ["Open the door. -- Act 1, CMDR. GALLOWAY"]
  expect quoted(play, "startle") == ["I hope I do not startle you. -- Act 1, HALE"]
  expect quoted(play, "foul") == ["Fair is foul. -- Act 1, WITCH 1, WITCH 2"]
  expect quoted(play, "go") == ["I say this: go. -- Act 1, SARAH"]
  expect quoted(play, each("jones", "embarrassed")).is_empty()
  expect (play.words.size, play.speakers.size) == (30, 7)
}

table Title | written: Str {
  nothing   | ""
  plain     | "OLD "
  rank      | "CMDR. "
  rare_rank | "LIEUT. "
  ranks     | "ASST. COMM. "
  initials  | "P.C. "
  with_i    | "D.I. "
  unspaced  | "MR."
  owner     | "JAMES' "
}

table Surname | written: Str {
  plain       | "JONES"
  hyphenated  | "SMITH-JONES"
  numbered    | "WITCH 2"
  juror       | "JUROR NO. 8"
  number      | "NO. 3"
}

table Beside | written: Str {
  nothing    | ""
  direction  | " (rising)"
  evident    | ", rising"
  comma      | ", with a cry of\nthe soul"
  dash       | " - he is a little embarrassed"
  long_dash  | "—softly"
  typed_dash | "--to Ann, who\nis there"
}

type Names = List<(Title, Surname)> where 1 <= it.size <= 2

test "a speech belongs to all of the name before its colon" (
  is_spaced: Bool,
  turns: List<(Names, Beside, Reply)>,
) {
  var speeches: List<Text> = ["ACT I", "ANN: Go."], expected: List<Text> = ["1 ANN: go"]
  for (names, beside, reply) in turns {
    name = names.map(((title, surname)) => "{title.written}{surname.written}").join(", ")
    speeches.push("{name}{beside.written}: {reply.written()}")
    expected.push("1 {name}: {reply.spoken()}")
  }

  script = speeches.join("\n\n")
  expect summary(if is_spaced { script } else { script.replace("\n\n", "\n") }) == expected
}

test "a name with a period or a number is whole in other layouts too" {
  (name, mark) = each(
    ("J.B.", ": "),
    ("JUROR No. 8", ": "),
    ("MR. & MRS. GREY", ": "),
    ("Juror No. 8", ": "),
    ("P.C. Jones", ": "),
    ("Cmdr. Galloway", ": "),
    ("JUROR NO. 3, JUROR NO. 8, JUROR NO. 9", ": "),
    ("WITCH 1, WITCH 2, and WITCH 3", ": "),
    ("JUROR NO. 8", ". "),
    ("P.C. JONES", ".\n"),
    ("WITCH 1, WITCH 2", ". "),
    ("JUROR NO. 8", "\t"),
    ("JUROR NO. 8", " "),
    ("P.C. JONES", " "),
  )
  expect summary("ANN{mark}Who is it?\n\n{name}{mark}It is I.\n\nANN{mark}Go on.")
    == [" ANN: who is it", " {name}: it is i", " ANN: go on"]
}

test "speech or a manner before a colon isn't part of a name" {
  (mark, line, speech) = each(
    (".", "ANN. WARNING: go.", " ANN: warning go"),
    (".", "EVE. NO: go.", " EVE: no go"),
    (":", "ANN. WARNING: go.", " ANN: warning go"),
    (":", "ANN, V.O.: Go.", " ANN: go"),
    (":", "GUARD 2, OFFSTAGE: Go.", " GUARD 2: go"),
    (":", "Rule No. 1: never tell me.", " BOB: now rule no 1 never tell me"),
    (":", "BOB: I live at\nNO. 8: Go.", " BOB: i live at no 8 go"),
    (":", "LONDON - 10:30 at night.", " BOB: now"),
    (":", "SETTING - A room: dark.", " BOB: now"),
  )
  script = "ANN{mark} One.\n\nANN{mark} Two.\n\nBOB{mark} Now.\n\n{line}"
  expect summary(script).last() == speech
}

test "P.S. is no name" {
  expect summary("ANN: Who is it?\nANN: It is I.\nBOB: Go on.\nP.S.: I love you.")[2..]
    == [" BOB: go on p s i love you"]
}

test "where labels are short for names, an initial and a word are one name" {
  script = """
    ACT III. Scene I.

    K. Hen. Once more unto the breach.
    Exe. We come.
    K. Hen. Follow your spirit.
    West. We follow.
    K. Cha. We yield the town.
    Exe. It is ours.
    """
  expect summary(script) == [
    "3.1 K. Hen: once more unto the breach",
    "3.1 Exe: we come",
    "3.1 K. Hen: follow your spirit",
    "3.1 West: we follow",
    "3.1 K. Cha: we yield the town",
    "3.1 Exe: it is ours",
  ]
}

table Courtier | title: Str {
  henry        | "K. Hen"
  charles      | "K. Cha"
  isabel       | "Q. Isa"
  clifford     | "O. Clif"
  emile        | "É. Zoë"
  exeter       | "Exe"
}

// Only their marks and spacing are used here, and not their capitals.
type PeriodEdition = Edition where it is :crowded | :shaw | :hanging | :gutenberg | :italic | :ibsen

test "whoever has an initial keeps their own speeches, however many they have" (
  edition: PeriodEdition,
  turns: List<(Courtier, Reply)>,
) {
  // One label like "Exe." shows the script's habit, and so does a name that comes twice.
  first = turns.first()?.0 else :exeter
  all_turns = [(first, Reply.plain)] + turns
  speeches = all_turns.map(((who, reply)) => {
    "{edition.before}{who.title}{edition.after}{reply.written().replace("\n\n", edition.between)}"
  })

  expect summary("K. Henry the Fifth\n\nACT I\n\n{speeches.join(edition.between)}")
    == all_turns.map(((who, reply)) => "1 {who.title}: {reply.spoken()}")
}

test "an initial that's a label by itself anywhere is never part of a longer name" {
  (alone, spoken) = each(("K. I never did.", "i never did"), ("K.\nNever.", "never"))
  speeches: List<Text> = ["Exe. When?", "K. Tomorrow. We go.", "Q. Isa. So.", "Exe. Go."]
  found: List<Text> = [" Exe: when", " K: tomorrow we go", " Q. Isa: so", " Exe: go"]
  at = each(0..=4)
  expect summary((speeches[..at] + [alone] + speeches[at..]).join("\n\n"))
    == found[..at] + [" K: {spoken}"] + found[at..]
}

test "an initial takes no word where labels don't look like Exe., or in mid-sentence" {
  expect summary("ANN. When?\n\nK. Tomorrow.\n\nK. Never.")
    == [" ANN: when", " K: tomorrow", " K: never"]
  expect summary("A. Yes.\n\nB. No.") == [" A: yes", " B: no"]
  expect summary("Exe. Go.\n\nK. Hen. Go.\n\nExe. I saw\nJ. Smith. And\nK. too.")
    == [" Exe: go", " K. Hen: go", " Exe: i saw j smith and k too"]
}

test "a label may have a word in lower case, if it opens two paragraphs" {
  script = """
    ACT I

    ANN: Who is there?

    Police officer: Open the door.

    ANN: It is open.

    Police officer: Thank you, madam.
    """
  expect summary(script) == [
    "1 ANN: who is there",
    "1 Police officer: open the door",
    "1 ANN: it is open",
    "1 Police officer: thank you madam",
  ]
}

const phrases: List<Text> = [
  "Police officer", "The old nurse", "Second little Pig", "Mrs. Linde’s maid", "Sister-in-law",
  "Good wife", "Élève timide",
]

// The officer speaks in place of Will, between Ann's speeches.
fn with_officer(edition: Edition, speeches: Size) -> Book {
  turn = Turn { ..plain_turn, role: :common_word }
  Book.new(
    Printing { edition },
    [plain_turn] + List.filled(speeches, [turn, plain_turn]).flat_map(pair => pair),
  )
}

test "two or three words and a colon are a label, if they open two paragraphs" {
  (edition, name) = (each(Edition.miller, :markdown, :handout), each(phrases))
  will = edition.spell("Will")
  book = with_officer(edition, 3)
  (before, after) = book.script.cut_text("\n\n{edition.before}{will}")

  // Once it's known, it's a label wherever any other name would be.
  for (gap, beside) in [
    ("\n\n", ""),
    ("\n", ""),
    ("\n\n", " (knocking)"),
    ("\n\n", ", in a rage"),
  ] {
    script = "{before}{gap}{edition.before}{will}{beside}{after else ""}".replace(will, name)
    expect readings_of(script) == book.readings.map(reading => Reading {
      ..reading,
      citation: reading.citation.replace(will, name),
    })
  }
}

test "words and a colon are no label if they come once, are too many, or labels have no colon" {
  (edition, speeches, opening) = each(
    (Edition.miller, 1, "Hear this: I"),
    (Edition.miller, 2, "Hear this my lord: I"),
    (Edition.miller, 2, "hear this: I"),
    (Edition.miller, 2, "Hear, then: I"),
    (Edition.miller, 2, "[Hear this: I]"),
    (Edition.miller, 2, "Go!\nHear this: I"),
    (Edition.shaw, 2, "Hear this: I"),
    (Edition.wilde, 2, "Hear this: I"),
  )
  will = edition.spell("Will")
  script = with_officer(edition, speeches).script.replace(will + edition.after, "{opening} ")
  expect readings_of(script).all(reading => reading.citation.upper_ascii().ends_with(", ANN"))
}

test "a script's only labels may have words in lower case" {
  script = "First voice: One.\n\nSecond voice: Two.\n\n".repeat(2)
  expect Play.new(script).speakers == ["First voice", "Second voice"]
}

test "a phrase that goes on with a sentence after a direction opens no paragraph" {
  speech = "We saw,\n(Pause.)\nAnd yet BLOOD: I,\nEnter Ann.\nAnd yet BLOOD: two?"
  expect summary("Ann: {speech}") == [" Ann: we saw and yet blood i and yet blood two"]
}

test "a speech that says \"Hear this:\" often doesn't decide that labels end in a colon" {
  script = "ACT 1\n\n{each("ANN\t", "Ann. ")}Go.{"\nEnter Bob.\nHear this: he is dead.".repeat(2)}"
  expect Play.new(script).speakers.size == 1
}
