import ./editions {
  Book, Edition, Heading, Printing, Turn, plain_turn, readings_around, readings_of,
}
import ./readings { summary }

fn title_after(lines: [Str]) -> Text {
  var place = Place {}
  for line in lines {
    place = place.after(parse(line) else panic("{line} isn't a heading"))
  }

  place.title()
}

test "an act's number may be written in any usual way" {
  line = each("ACT IV", "Act 4", "  ACT FOUR.", "THE FOURTH ACT", "## Act iv", "ACT IV The Garden")
  expect parse(line) == Place { act: 4 }
}

test "a scene's heading may describe it, or name its act" {
  expect parse("SCENE XIV. A heath.") == Place { scene: 14 }
  expect parse("Scene 2 — The kitchen") == Place { scene: 2 }
  expect parse(each("Act 2, Scene 3", "Scene 2.3", "ACT II. SCENE III. A hall."))
    == Place { act: 2, scene: 3 }
}

test "speech that begins like a heading isn't one" {
  line = each(
    "",
    "Ⅳ",
    "Act",
    "Act one part, and I another",
    "act two.",
    "Act first.",
    "Scene individable, or poem unlimited.",
    "Prologue to the omen coming on",
    "PROLOGUE. For us, and for our tragedy",
    "The first act of kindness",
    "The second act. That was the worst.",
  )
  expect parse(line) is none
}

test "a scene stays in its act, and a new act has no scene yet" {
  expect title_after(["ACT I", "SCENE I", "SCENE II"]) == "Act 1, Scene 2"
  expect title_after(["ACT I", "SCENE II", "ACT II"]) == "Act 2"
  expect title_after([]) == "No act or scene"
}

test "prologues, inductions and epilogues" {
  expect title_after(["THE PROLOGUE"]) == "Prologue"
  expect title_after(["ACT II", "PROLOGUE"]) == "Act 2, Prologue"
  expect title_after(["ACT II", "PROLOGUE", "SCENE I"]) == "Act 2, Scene 1"
  expect title_after(["INDUCTION", "SCENE I", "SCENE II"]) == "Induction, Scene 2"
  expect title_after(["ACT V", "SCENE I", "EPILOGUE"]) == "Epilogue"
  expect Place { section: :induction, scene: 2 }.short_title() == "Ind.2"
}

test "a number may have two words, or follow the word that it counts" {
  expect parse("SCENE TWENTY-ONE") == Place { scene: 21 }
  expect parse("SCENE THIRTY") == Place { scene: 30 }
  expect parse(each("ACT SECOND.", "Act the Second")) == Place { act: 2 }
}

const units = words.keys("""
  one first two second three third four fourth five fifth six sixth seven seventh eight eighth
  nine ninth ten tenth eleven eleventh twelve twelfth thirteen thirteenth fourteen fourteenth
  fifteen fifteenth sixteen sixteenth seventeen seventeenth eighteen eighteenth nineteen nineteenth
  """)
const round_numbers = words.keys("""
  twenty twentieth thirty thirtieth forty fortieth fifty fiftieth sixty sixtieth
  seventy seventieth eighty eightieth ninety ninetieth
  """)

fn in_words(number: Int, is_ordinal: Bool, joint: Str) -> Text {
  word: Text = if number < 20 {
    units[(number - 1) * 2 + Int(is_ordinal)]
  } else if number % 10 == 0 {
    round_numbers[(number / 10 - 2) * 2 + Int(is_ordinal)]
  } else {
    return in_words(number / 10 * 10, false, joint)
      + joint
      + in_words(number % 10, is_ordinal, joint)
  }

  word[..1].upper_ascii() + word[1..]
}

fn in_roman(number: Int) -> Text {
  for (value, letters) in [
    (90, "XC"),
    (50, "L"),
    (40, "XL"),
    (10, "X"),
    (9, "IX"),
    (5, "V"),
    (4, "IV"),
    (1, "I"),
  ] {
    if number >= value { return letters + in_roman(number - value) }
  }

  ""
}

test "every number below 100 reads as itself, however it's written" {
  (kind, joint, ending) = (each("Act", "Scene"), each("-", " "), each("", ".", ". One year later."))
  for number in 1..100 {
    expected = if kind == "Act" { Place { act: number } } else { Place { scene: number } }
    ordinal = in_words(number, true, joint)
    forms: List<Text> = [
      "{kind} {number}",
      "{kind} {in_roman(number)}",
      "{kind} {in_words(number, false, joint)}",
      "{kind} {ordinal}",
      "{kind} the {ordinal}",
      "{ordinal} {kind}",
      "The {ordinal} {kind}",
    ]
    for form in forms {
      expect parse(form + ending) == expected
      expect parse((form + ending).upper_ascii()) == expected
      if kind == "Act" {
        expect parse("{form}, Scene the {ordinal}") == Place { act: number, scene: number }
      }
    }
  }
}

test "a title after a comma may begin with a scene" {
  line = each("Act 2, Scene 1 The Garden", "Act 2, Sc. 1 The Garden", "Act 2 , First Scene of Love")
  expect parse(line, is_paragraph: true) == Place { act: 2, scene: 1 }
  expect parse(line) is none
}

fn spellings(number: Int) -> List<Text> {
  ordinal = in_words(number, true, "-")
  ["{number}", in_roman(number), in_words(number, false, "-"), ordinal, "The {ordinal}"]
}

test "after a mark, a number is the scene's only if it's set off from what follows" {
  (act, mark) = (each("", "ACT II. "), each(": ", ":", ". ", ".—", " - "))
  settings = [
    " Downing Street.", " MONTHS LATER", "-ROOM FLAT", ":30 at night", ".30 p.m.", ", High St.",
  ]
  titles = ["", ".", ". A bedroom.", ": 10 Downing Street", " - A bedroom", "—A bedroom", " (1692)"]
  for number in 1..100 {
    for spelled in spellings(number) {
      for setting in settings {
        expect parse("{act}SCENE{mark}{spelled}{setting}") == parse("{act}SCENE{mark}A bedroom.")
      }

      for title in titles {
        expect parse("{act}SCENE{mark}{spelled}{title}")?.scene == number
      }
    }
  }
}

test "after a mark, a year is no scene's number" {
  expect parse("SCENE: {each("1692", "1692.", "1692. Salem.", "476 - Rome")}") is none
  expect parse("SCENE: 120") == Place { scene: 120 }
  expect parse("SCENE: 3.2") == Place { act: 3, scene: 2 }
}

test "a heading may have a title after a comma, say Sc., or be in square brackets" {
  script = """
    Act 1, The Kitchen

    ANN: The kettle is on.

    BOB: Good.

    Act 2, The Garden

    ANN: The roses are out.

    [Scene 2]

    BOB: The frost has come.

    Act III, Sc. 4

    ANN: The thaw is here.
    """
  expect summary(script) == [
    "1 ANN: the kettle is on",
    "1 BOB: good",
    "2 ANN: the roses are out",
    "2.2 BOB: the frost has come",
    "3.4 ANN: the thaw is here",
  ]
}

// A line, and where the next speech is if that line is a heading in Act 2, Scene 1.
table Signpost  | written: Str                     | place: Str {
  titled        | "Act 3, The Garden"              | "Act 3"
  titled_scene  | "Scene Two, a room: night"       | "Act 2, Scene 2"
  titled_both   | "**Act III, Sc. 4, Ann’s Room**" | "Act 3, Scene 4"
  shortened     | "Act III, Sc. 4"                 | "Act 3, Scene 4"
  in_capitals   | "ACT III. SC. IV. A heath."      | "Act 3, Scene 4"
  described     | "ACT III, Sc. 4 A heath"         | "Act 3, Scene 4"
  in_lower_case | "Act III sc.iv"                  | "Act 3, Scene 4"
  bracketed     | "[ACT III]"                      | "Act 3"
  spelled_out   | "  [Scene Twenty-One.]"          | "Act 2, Scene 21"
  in_italics    | "[_Sc. 2_]"                      | "Act 2, Scene 2"
}

test "a heading in any form leads to its place, and nobody says it" {
  (edition, signpost) = (each(Edition.all), each(Signpost.all))
  is_titled = signpost is :titled | :titled_scene | :titled_both

  // A speech may break off just before it.
  for before in if is_titled { ["\n\n", ",\n\n"] } else { [edition.between, ",\n"] } {
    after = if is_titled { "\n\n" } else { edition.between }
    found = readings_around(edition, before + signpost.written + after)
    expect found.map(reading => reading.words) == List.filled(3, "blood will have blood")
    expect found.map(reading => reading.citation.cut_last(',').0)
      == ["Act 2, Scene 1", "Act 2, Scene 1", signpost.place]
  }
}

test "speech or a direction that's nearly a heading leaves the place as it is" {
  edition = each(Edition.all)
  nearly = [
    "\n\nAct 3, I think.\n\n",
    "\n\nAct 3, was it?\n\n",
    "\n\nAct 3, at last! The Garden\n\n",
    "\nAct 3, The Garden\n\n",
    "\n\nAct 3, The Garden\nwas dull\n\n",
    "\n\nSC. I will go\n\n",
    " [Scene 3]\n\n",
    "\n\n[Scene 3] I go\n\n",
    "\n\n[Scene 3 begins.]\n\n",
    "\n\n[Scene 3. A heath.]\n\n",
    "\n\n[Act 3, Scene 3]\n\n",
    "\n\n[Epilogue]\n\n",
    "\n\n[[Scene 3]]\n\n",
    "\n\n[A card says\n[Scene 3]\nin red.]\n\n",
    "\n\n[A card says:\n\n[Scene 3]\n\nIt falls.]\n\n",
    "\n\n(A card says\n[Scene 3]\nin red.)\n\n",
  ]
  for between in nearly {
    found = readings_around(edition, between)
    expect found.all(reading => reading.citation.starts_with("Act 2, Scene 1, "))
  }
}

test "a direction that names another act isn't a heading" {
  expect summary("ACT III\n\n[The room is as it was in\nAct I. It is evening.]\n\nANN. Go.")
    == ["3 ANN: go"]
}

test "speech that names an act isn't a heading" {
  script = "ACT III\n\nANN. I fell asleep in the middle of\nAct II. Did you?\n\nBOB. No."
  expect summary(script) == ["3 ANN: i fell asleep in the middle of act ii did you", "3 BOB: no"]
  expect summary("ACT I\n\nANN.\nAct two. Places!\n\nANN.\nGo.")
    == ["1 ANN: act two places", "1 ANN: go"]
}

test "a speech or a direction may go on with the words of a heading" {
  edition = each(Edition.all)
  heading = each("Act II.", "Act two—at last.", "Scene 3: the storm.", "Second Act.", "Epilogue.")
  book = Book.new(Printing { edition }, [
    plain_turn,
    Turn { ..plain_turn, first: :known(:going) },
    plain_turn,
  ])
  openings = [
    "",
    "We met in\n",
    "It was a long play and the house was warm, and we all slept through\n",
    "(The room is just as it\nwas in\n",
  ]
  for opening in openings {
    is_direction = opening.starts_with("(")
    written = "{opening}{heading}{if is_direction { ")" } else { "" }} I go."
    found = readings_of(book.script.replace("I go.", written))
    expect found.all(reading => reading.citation == book.readings[0].citation)
    expect found[1..found.size - 1].map(reading => reading.words).join(" ")
      == words.keys(if is_direction { "I go." } else { written }).join(" ")
  }
}

test "a heading may come straight after a speech, however that ends" {
  (edition, heading) = (each(Edition.all), each(Heading.all))
  turns = [plain_turn, Turn { ..plain_turn, division: :new_scene }]
  book = Book.new(Printing { edition, heading }, turns)
  for ending in ["blood.\n", "blood\n", "blood—\n", "blood.\nExeunt\n"] {
    found = readings_of(book.script.replace("blood.{edition.between}", ending))
    expect found.map(reading => reading.citation) == book.readings.map(reading => reading.citation)
  }
}

test "a Prologue who speaks within a scene doesn't end it" {
  edition = each(Edition.all)
  book = Book.new(Printing { edition }, [
    plain_turn,
    plain_turn,
    Turn { ..plain_turn, role: :chorus },
    plain_turn,
  ])
  script = book.script.replace("Chorus", "Prologue").replace("CHORUS", "PROLOGUE")
  found = readings_of(script.replace("\nBlood will", each("\nBlood will", "\n\nBlood will")))
  expect found.map(reading => reading.citation.upper_ascii())
    == ["ANN", "ANN", "PROLOGUE", "ANN"].map(name => "ACT 2, SCENE 1, {name}")
}

test "the Prologue of a play within the play may have a blank line after his label" {
  script = "ACT 3\n\nSCENE 2\n\nHAMLET\n\nHush.\n\nPROLOGUE\n\nFor us.\n\nHAMLET\n\nIs this all?"
  expect summary(script) == ["3.2 HAMLET: hush", "3.2 PROLOGUE: for us", "3.2 HAMLET: is this all"]
}
