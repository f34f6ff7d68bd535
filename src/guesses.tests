import ./editions { Book, Edition, Lookalike, Printing, Reading, Turn, plain_turn, readings_of }
import ./readings { summary }

table letter(kind: Kind) -> Str {
  :blank      => " "
  :heading(_) => "H"
  :label(_)   => "L"
  :direction  => "D"
  :apparatus  => "A"
  :text       => "t"
}

// Each line of `marked` is the letter of its kind, a bar and a line of a script.
fn check(marked: Str) {
  script = marked.lines().map(line => line[2..]).join(each("\n", "\r\n", "\r"))
  found = classify(script).map(line => "{letter(line.kind)}|{line.span.text_in(script)}")
  expect found.join("\n") == marked
}

test "Project Gutenberg's Shakespeare" {
  check("""
    A|Title: Hamlet
    A|*** START OF THE PROJECT GUTENBERG EBOOK HAMLET ***
    A|ACT I
    A|Scene I. Elsinore.
    A|Dramatis Personæ
    A|HAMLET.
    H|ACT I
     |
    L|BARNARDO.
    t|Horatio.
     |
    D| Enter Claudius King of Denmark, Gertrude the Queen, Hamlet,
    D|Lords and Attendants.
     |
    L|PROLOGUE.
    t|For us, and for our tragedy.
     |
    D| The cock crows.
     |
    t|The time is out of joint.
    A|*** END OF THE PROJECT GUTENBERG EBOOK HAMLET ***
    A|LICENSE.
    """)
}

test "a script with no blank lines and no brackets" {
  check("""
    t|MACBETH
    t|by William Shakespeare
    H|SCENE I. A desert place.
    D|Thunder and lightning. Enter three Witches
    L|First Witch
    t|Where the place?
    L|MACBETH
    t|Speak.
    D|Knocking within
    t|Whence is that knocking?
    D|Exeunt
    """)
}

test "abbreviated names that only their indent sets off" {
  check("""
    L|  Hor. Hail to your lordship!
    L|  Ham. I am glad to see you well.
    t|    Horatio. Or I do forget myself.
    L|  Hor. The same, my lord.
    """)
}

test "wrapped prose" {
  check("""
    L|Algernon. I have invented an invalid called
    t|Bunbury. He is invaluable. [Turns to
    t|Lane. Sits.]
     |
    L|Lane. Yes, sir.
    """)
}

test "a cast list in a script with no headings" {
  check("""
    A|CHARACTERS:
    A|ANN: a baker
     |
    L|ANN: Hello.
    A|THE END
    """)
}

test "nothing is guessed where every direction is enclosed" {
  check("""
    L|ANN: Wait.
    t|[She listens.]
     |
    t|The thunder has stopped.
    """)
}

test "a speech may come a blank line after its label" {
  check("""
    L|ANN.
     |
    t|The thunder has stopped.
    """)
}

test "a byte-order mark isn't part of the first line" {
  expect classify("\u{feff}ACT I")[0].kind is :heading(_)
}

test "a no-break space doesn't hide a heading or a label" {
  script = "Act 1\u{a0}\n\nANN: One.\n\n\u{a0}BOB: Two.\n\nLADY\u{a0}GREY\u{a0}: Three."
  expect summary(script) == ["1 ANN: one", "1 BOB: two", "1 LADY GREY: three"]
}

test "nothing in square brackets begins or ends a speech" {
  direction = each(
    "[He turns to\nANN: she weeps.]",
    "[He waits.\n\nANN: still at the window.]",
    "[A card says\nTHE END\nin red.]",
  )
  expect summary("ANN: One.\n\nBOB: Two. {direction} Three.") == [" ANN: one", " BOB: two three"]
}

test "a bracket that's left open doesn't reach a stray one in a later speech" {
  expect summary("ANN. One. [Exit.\n\nBOB. Two.]") == [" ANN: one", " BOB: two"]
  expect summary("ANN. One. [Sits.\n\nBOB. Two.\n\nANN. Go.]").size == 3
  expect summary("ANN. One. [Sits.\n\nSCENE 2\n\nBOB. Two.]") == [" ANN: one", "2 BOB: two"]
}

test "a direction in square brackets may have any line in it" {
  (edition, lookalike) = (each(Edition.all), each(Lookalike.all))
  is_heading = lookalike is :act | :scene | :epilogue

  // A heading that opens a paragraph shows that a bracket was left open.
  for before in ["She sees\n", "She sees.\n", if is_heading { "" } else { "She sees.\n\n" }] {
    for after in ["", "\nand so on"] {
      book = Book.new(Printing { edition }, [
        plain_turn,
        Turn { ..plain_turn, more: [(:bracketed, :known(:knocking))] },
        plain_turn,
      ])
      script = book.script.replace("He waits. Will she come?", before + lookalike.written + after)
      expect readings_of(script) == book.readings
    }
  }
}

test "a character may have the name of a direction" {
  script = "Enter Shallow and Silence.\n\nSHALLOW.\nHow now?\n\nSILENCE.\nGood morrow."
  expect summary(script) == [" SHALLOW: how now", " SILENCE: good morrow"]
  expect summary("ANN: Go.\n\n[Enter Time, the Chorus.]\n\nTIME: I try all.")
    == [" ANN: go", " TIME: i try all"]
}

table Character | title: Str        | in_capitals: Str {
  silence       | "Silence"         | "SILENCE"
  time          | "Time"            | "TIME"
  thunder       | "Thunder"         | "THUNDER"
  song          | "Song"            | "SONG"
  author        | "Author"          | "AUTHOR"
  help          | "Help"            | "HELP"
  initial       | "M. Jourdain"     | "M. JOURDAIN"
  initials      | "J. B. Priestley" | "J. B. PRIESTLEY"
  middle        | "John F. Kennedy" | "JOHN F. KENNEDY"
  rank          | "Gen. Burgoyne"   | "GEN. BURGOYNE"
  friar         | "Fr. Lawrence"    | "FR. LAWRENCE"
  scottish      | "MacDuff"         | "MacDUFF"
  french        | "LeBeau"          | "LeBEAU"
}

test "a character who enters has their own speeches, whatever they're called" {
  (edition, character) = (each(Edition.all), each(Character.all))

  // "M. Jourdain. Go." could as well be M's speech.
  if not edition.has_capitals and not edition.after.has(':') and character.title.has('.') { return }

  name = if edition.has_capitals { character.in_capitals } else { character.title }
  turn = Turn { ..plain_turn, role: :common_word }
  book = Book.new(Printing { edition }, [
    Turn { ..plain_turn, closing: :sounds },
    turn,
    plain_turn,
    turn,
  ])
  will = edition.spell("Will")
  for entrance in ["Enter Ann and #.", "[Enter #, with a drum.]", "[_Enter Old\n#._]"] {
    script = book.script
      .replace("Flourish. Enter Lady Grey and Lords.", entrance.replace("#", character.title))
      .replace(will, name)
    expect readings_of(script) == book.readings.map(reading => Reading {
      ..reading,
      citation: reading.citation.replace(will, name),
    })
  }
}

test "a word of the stage is a direction unless someone of that name enters" {
  edition = each(Edition.all)
  book = Book.new(Printing { edition }, [Turn { ..plain_turn, closing: :sounds }, plain_turn])
  cue = each("SILENCE.", "THUNDER", "TIME: The next day.")
  script = book.script.replace("Lords.", "Lords in silence. Thunder.\n{cue}")
  expect readings_of(script) == book.readings
}
