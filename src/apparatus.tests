import ./editions {
  Book, Edition, Lookalike, Printing, Role, Turn, plain_turn, readings_around, readings_of,
}
import ./readings { summary }
import ./screens { finds_nothing, screen_after, speakers_of }

test "before the first act, a chorus speaks and a cast list doesn't" {
  expect summary("ANN: a baker\n\nCHORUS: Behold.\n\nACT I\nANN: Hello.")
    == [" CHORUS: behold", "1 ANN: hello"]
}

test "a play's first heading may be its epilogue's" {
  expect summary("ANN: Who?\n\nBOB: I.\n\nEPILOGUE\n\nANN: He left.")
    == [" ANN: who", " BOB: i", "Epi ANN: he left"]
}

const contents = "Contents\n\nACT I\nPrologue.\nScene I. A field.\n\nACT II\nScene I. A hall.\n\n"

test "a prologue between the contents and the first act is spoken" {
  expect summary("{contents}PROLOGUE\n\nCHORUS.\nO for a Muse!\n\nACT I\n\nELY.\nBut how?")
    == ["Pro CHORUS: o for a muse", "1 ELY: but how"]
}

test "a cast list doesn't take the dialogue that follows it" {
  dialogue = "ANN: Who?\n\nBOB: I.\n\nANN: Go.\n\nSCENE 2\n\nANN: So."
  expect summary("CHARACTERS\nANN, a baker\n\n{dialogue}")
    == [" ANN: who", " BOB: i", " ANN: go", "2 ANN: so"]
  expect summary("SCENE 1\n\nBOB: Now.\n\nCAST:\nYes!\n\n{dialogue}").size == 6
}

const short_cast = "Dramatis Personæ\n\nANN, a baker.\nCHORUS.\n\n"

table Preface | written: Text {
  nothing     | ""
  title       | "A play in verse\n\n"
  cast        | short_cast
  listed      | contents
  both        | contents + short_cast
}

// The headings before and after a play's first speeches, and where those speeches are.
table Start | before: Str                | after: Str | place: Str {
  act       | "ACT I\n\n"                | "ACT II"   | "Act 1"
  prologue  | "PROLOGUE\n\n"             | "ACT I"    | "Prologue"
  induction | "INDUCTION\n\nSCENE I\n\n" | "ACT I"    | "Induction, Scene 1"
  chorus    | "Enter Chorus.\n\n"        | "ACT I"    | "No act or scene"
  one_act   | ""                         | "EPILOGUE" | "No act or scene"
  excerpt   | ""                         | "SCENE 2"  | "No act or scene"
  unheaded  | ""                         | ""         | "No act or scene"
}

test "every speech is found, whatever comes before the play and however it starts" {
  (edition, front, start) = (each(Edition.all), each(Preface.all), each(Start.all))

  // Contents list an act that's there, and a chorus with no heading has to look unlike a title.
  if front is :listed | :both and start is :one_act | :excerpt | :unheaded { return }
  if start is :chorus and not edition.after.has('.') and not edition.after.has(':') { return }

  var book = Book { printing: Printing { edition } }
  book.write(front.written + start.before)
  role: Role = if start is :chorus { :chorus } else { :ann }
  for _ in 0..3 { book.write_speech(Turn { role, first: :known(:knocking) }) }
  book.write("{start.after}\n\n")
  book.write_speech(plain_turn)

  found = readings_of(book.script)
  expect found.map(reading => reading.text) == book.readings.map(reading => reading.text)
  expect found[..3].all(reading => reading.citation.starts_with(start.place))
}

test "nothing after THE END is spoken, until another heading" (
  printing: Printing,
  turns: List<Turn>,
  notes: List<Lookalike>,
  edition: Edition,
  role: Role,
) {
  set_time_limit(120s)

  // The notes may look like another edition's speeches, and outnumber the play's.
  var book = Book.new(Printing { ..printing, matter: :bare }, [plain_turn] + turns)
  var afterword = Book { printing: Printing { edition } }
  for note in notes {
    if note is not :act | :scene | :epilogue { afterword.write("{note.written}\n\n") }
    afterword.write_speech(Turn { ..plain_turn, role })
  }

  book.write("{each("THE END", "  THE END.", "_The End_")}\n{afterword.script}\n")
  expect readings_of(book.script) == book.readings
  book.divide(:new_act)
  book.write_speech(plain_turn)
  expect readings_of(book.script) == book.readings
}

test "a note after THE END isn't spoken" {
  script = """
    ACT I

    ANN: Who is there?

    Police officer: Open the door.

    ANN: It is open.

    Police officer: Thank you, madam.

    [Enter Carl.] CARL: The bridge is down.

    ANN: Is it?

    CARL: Yes.

    THE END

    Source: a library copy.
    """
  expect screen_after("", script).contains("19 words, spoken by 3 speakers")
  for word in ["officer", "carl", "library"] { expect finds_nothing(word, script) }
  expect speakers_of("Door", script) == ["Police offic… 166.7 1/6"]
  expect screen_after("door\r", script).contains("Act 1, Police officer ")
  expect speakers_of("Bridge", script) == ["CARL 200.0 1/5"]
}

test "another play's prologue may follow THE END" {
  script = "ACT 5, SCENE 1\n\nANN. Go.\n\nTHE END\n\nPROLOGUE\nTwo houses.\n\nACT 1\n\nBOB. Now."
  expect readings_of(script).map(reading => reading.citation)
    == ["Act 5, Scene 1, ANN", "Prologue, Prologue", "Act 1, BOB"]
}

test "speech or a direction about the end doesn't end the play" {
  between = each(
    "\nThe end\nis near.\n\n",
    "\n\nTHE END IS NEAR\n\n",
    "\n\nTHE END!\n\n",
    "\n\nEND OF ACT II\n\n",
    "\n\n[THE END]\n\n",
    "\n\n(A card says\nTHE END\nin red.)\n\n",
  )
  expect readings_around(each(Edition.all), between)
      .count(reading => reading.words == "blood will have blood")
    == 3
}
