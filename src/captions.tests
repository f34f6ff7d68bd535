import ./editions { Book, Edition, Printing, plain_turn, readings_of }
import ./readings { play_of, quoted, summary }

test "a caption has a colon, is a title by itself, or is SCENE and another mark" {
  expect is_caption(each("SETTING: A kitchen.", "At rise: Night.", "_TIME_", "SCENE. A room."))
  expect not is_caption(each("TIME.", "Time", "Lighting: Dim.", "SCENE - what a word!"))
}

test "a caption isn't a speaker" {
  play = play_of(
    "ACT I // Setting: A dark kitchen. // Time: Late at night. // At Rise: Ann is washing a knife."
      + " // ANN: It is so dark in here tonight. // BOB: Put the knife down. // ANN: No."
  )
  expect quoted(play, "knife") == ["Put the knife down. -- Act 1, BOB"]
  expect quoted(play, each("night", "kitchen")).is_empty()
  expect (play.words.size, play.speakers.size) == (12, 2)
}

table Caption | title: Str {
  setting     | "Setting"
  time        | "Time"
  place       | "Place"
  scene       | "Scene"
  at_rise     | "At Rise"
  in_lower    | "At rise"
  the_time    | "The Time"
}

// `before` and `after` go around a caption's title.
table Lettering | before: Str | after: Str {
  plain         | ""          | ": "
  spaced        | "  "        | " :  "
  bold          | "**"        | "**: "
  italic        | "_"         | ":_ "
}

table Setting | written: Str {
  room        | "A dark kitchen."
  action      | "Ann is washing a knife."
  hour        | "10:30 at night."
  year        | "1692. A bedroom in Salem."
  later       | "SIX MONTHS LATER"
  qualified   | "A kitchen [dark]."
  wrapped     | "A dark kitchen,\nwith a knife in the sink."
  below       | "\nA kitchen with a knife in the sink."
}

test "a caption changes neither who speaks nor what's said, however it's written" (
  edition: Edition,
  // Each says whether it's in capitals, and whether it comes between the speeches or before them.
  written: List<(Caption, Bool, Lettering, Setting, Bool)>,
) {
  var book = Book.new(Printing { edition }, [])
  for is_later in [false, true] {
    for (caption, in_capitals, lettering, setting, comes_later) in written {
      if comes_later != is_later { continue }
      title: Text = if in_capitals { caption.title.upper_ascii() } else { caption.title }
      book.write("{lettering.before}{title}{lettering.after}{setting.written}{edition.between}")
    }

    book.write_speech(plain_turn)
  }

  expect readings_of(book.script) == book.readings
}

test "a caption is no label even where the speech before it has no stop" {
  expect summary("Ann: Go on\nTime: the next day\nBob: No") == [" Ann: go on", " Bob: no"]
}

test "a speech may go on with the words of a caption" {
  speech =
    each("I have one foe, and it is\nTime: he takes all.", "What do I lack?\nPlace: that is all.")
  book = Book.new(Printing { edition: each(Edition.all) }, [plain_turn, plain_turn, plain_turn])

  // There it would be a label, and nobody of that name enters.
  if book.printing.edition is :casual { return }
  (before, after) = book.script.cut_text("Blood will have blood.")
  found = readings_of(before + speech + (after else ""))
  expect found[..found.size - 2].map(reading => reading.words).join(" ")
    == words.keys(speech).join(" ")
}

test "Time speaks if he enters" {
  play = play_of(
    "ACT IV // [Enter Time.] // Time: I try all. // Ann: Go on."
      + " // Time: I slide over sixteen years."
  )
  expect quoted(play, "slide") == ["I slide over sixteen years. -- Act 4, Time"]
  expect (play.words.size, play.speakers.size) == (10, 2)
}

test "Time speaks however a direction has him enter" {
  entrance = each(
    "[Time enters.]",
    "(Time and Ann enter.)",
    "Time enters with his glass.",
    "At Rise: Time enters.",
  )
  expect summary("ACT 4\n\n{entrance}\n\nTime: I try all.\n\nAnn: Go on.")
    == ["4 Time: i try all", "4 Ann: go on"]
}

test "nobody says a setting, whatever mark comes before it" {
  setting = "SCENE{each(": ", ". ", ", ", ".—", " - ", "—")}{each("10 Downing Street.", "A room.")}"
  expect summary("ACT I\n\nANN.\nGo. [Exit.]\n\n{setting}\n\nBOB.\nNo.")
    == ["1 ANN: go", "1 BOB: no"]
}

test "a setting that begins with a number gives no scene" {
  play = play_of(
    "ACT I // SCENE: 1692. A bedroom in Salem. // ANN: Who is there?"
      + " // ACT II // SCENE: SIX MONTHS LATER // BOB: I am home."
      + " // ACT III // SCENE: 10 Downing Street. // ANN: Good morning."
      + " // ACT IV // SCENE: 1 // BOB: Good evening."
      + " // SCENE 2: 10 Downing Street. // ANN: Good night."
  )
  expect quoted(play, "there") == ["Who is there? -- Act 1, ANN"]
  expect quoted(play, "home") == ["I am home. -- Act 2, BOB"]
  expect quoted(play, "morning") == ["Good morning. -- Act 3, ANN"]
  expect quoted(play, "evening") == ["Good evening. -- Act 4, Scene 1, BOB"]
  expect quoted(play, "night") == ["Good night. -- Act 4, Scene 2, ANN"]
  expect quoted(play, each("salem", "months", "downing")).is_empty()
  expect (play.words.size, play.speakers.size) == (12, 2)
}

test "speech that's like a setting is left as it is" {
  expect summary("ANN: Who is it?\nANN: It is I.\nBOB: Go on.\nSCENE - what a word!")[2..]
    == [" BOB: go on scene what a word"]
}
