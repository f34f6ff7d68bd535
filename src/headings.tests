fn title_after(lines: [Str]) -> Text {
  var place = Place {}
  for line in lines {
    place = place.after(parse(line) else panic("{line} isn't a heading"))
  }

  place.title()
}

test "an act's number may be written in any usual way" {
  line = each("ACT IV", "Act 4", "  ACT FOUR.", "THE FOURTH ACT", "## Act iv", "ACT IV The Garden")
  expect parse(line) == Place { act: 4 }
}

test "a scene's heading may describe it, or name its act" {
  expect parse("SCENE XIV. A heath.") == Place { scene: 14 }
  expect parse("Scene 2 — The kitchen") == Place { scene: 2 }
  expect parse(each("Act 2, Scene 3", "Scene 2.3", "ACT II. SCENE III. A hall."))
    == Place { act: 2, scene: 3 }
}

test "speech that begins like a heading isn't one" {
  line = each(
    "",
    "Ⅳ",
    "Act",
    "Act one part, and I another",
    "act two.",
    "Act first.",
    "Scene individable, or poem unlimited.",
    "Prologue to the omen coming on",
    "PROLOGUE. For us, and for our tragedy",
    "The first act of kindness",
    "The second act. That was the worst.",
  )
  expect parse(line) is none
}

test "a scene stays in its act, and a new act has no scene yet" {
  expect title_after(["ACT I", "SCENE I", "SCENE II"]) == "Act 1, Scene 2"
  expect title_after(["ACT I", "SCENE II", "ACT II"]) == "Act 2"
  expect title_after([]) == "No act or scene"
}

test "prologues, inductions and epilogues" {
  expect title_after(["THE PROLOGUE"]) == "Prologue"
  expect title_after(["ACT II", "PROLOGUE"]) == "Act 2, Prologue"
  expect title_after(["ACT II", "PROLOGUE", "SCENE I"]) == "Act 2, Scene 1"
  expect title_after(["INDUCTION", "SCENE I", "SCENE II"]) == "Induction, Scene 2"
  expect title_after(["ACT V", "SCENE I", "EPILOGUE"]) == "Epilogue"
  expect Place { section: :induction, scene: 2 }.short_title() == "Ind.2"
}

test "a number may have two words, or follow the word that it counts" {
  expect parse("SCENE TWENTY-ONE") == Place { scene: 21 }
  expect parse("SCENE THIRTY") == Place { scene: 30 }
  expect parse(each("ACT SECOND.", "Act the Second")) == Place { act: 2 }
}

const units = words.keys("""
  one first two second three third four fourth five fifth six sixth seven seventh eight eighth
  nine ninth ten tenth eleven eleventh twelve twelfth thirteen thirteenth fourteen fourteenth
  fifteen fifteenth sixteen sixteenth seventeen seventeenth eighteen eighteenth nineteen nineteenth
  """)
const round_numbers = words.keys("""
  twenty twentieth thirty thirtieth forty fortieth fifty fiftieth sixty sixtieth
  seventy seventieth eighty eightieth ninety ninetieth
  """)

fn in_words(number: Int, is_ordinal: Bool, joint: Str) -> Text {
  word: Text = if number < 20 {
    units[(number - 1) * 2 + Int(is_ordinal)]
  } else if number % 10 == 0 {
    round_numbers[(number / 10 - 2) * 2 + Int(is_ordinal)]
  } else {
    return in_words(number / 10 * 10, false, joint)
      + joint
      + in_words(number % 10, is_ordinal, joint)
  }

  word[..1].upper_ascii() + word[1..]
}

fn in_roman(number: Int) -> Text {
  for (value, letters) in [
    (90, "XC"),
    (50, "L"),
    (40, "XL"),
    (10, "X"),
    (9, "IX"),
    (5, "V"),
    (4, "IV"),
    (1, "I"),
  ] {
    if number >= value { return letters + in_roman(number - value) }
  }

  ""
}

test "every number below 100 reads as itself, however it's written" {
  (kind, joint, ending) = (each("Act", "Scene"), each("-", " "), each("", ".", ". One year later."))
  for number in 1..100 {
    expected = if kind == "Act" { Place { act: number } } else { Place { scene: number } }
    ordinal = in_words(number, true, joint)
    forms: List<Text> = [
      "{kind} {number}",
      "{kind} {in_roman(number)}",
      "{kind} {in_words(number, false, joint)}",
      "{kind} {ordinal}",
      "{kind} the {ordinal}",
      "{ordinal} {kind}",
      "The {ordinal} {kind}",
    ]
    for form in forms {
      expect parse(form + ending) == expected
      expect parse((form + ending).upper_ascii()) == expected
      if kind == "Act" {
        expect parse("{form}, Scene the {ordinal}") == Place { act: number, scene: number }
      }
    }
  }
}

test "a title after a comma may begin with a scene" {
  line = each("Act 2, Scene 1 The Garden", "Act 2, Sc. 1 The Garden", "Act 2 , First Scene of Love")
  expect parse(line, is_paragraph: true) == Place { act: 2, scene: 1 }
  expect parse(line) is none
}

fn spellings(number: Int) -> List<Text> {
  ordinal = in_words(number, true, "-")
  ["{number}", in_roman(number), in_words(number, false, "-"), ordinal, "The {ordinal}"]
}

test "after a mark, a number is the scene's only if it's set off from what follows" {
  (act, mark) = (each("", "ACT II. "), each(": ", ":", ". ", ".—", " - "))
  settings = [
    " Downing Street.", " MONTHS LATER", "-ROOM FLAT", ":30 at night", ".30 p.m.", ", High St.",
  ]
  titles = ["", ".", ". A bedroom.", ": 10 Downing Street", " - A bedroom", "—A bedroom", " (1692)"]
  for number in 1..100 {
    for spelled in spellings(number) {
      for setting in settings {
        expect parse("{act}SCENE{mark}{spelled}{setting}") == parse("{act}SCENE{mark}A bedroom.")
      }

      for title in titles {
        expect parse("{act}SCENE{mark}{spelled}{title}")?.scene == number
      }
    }
  }
}

test "after a mark, a year is no scene's number" {
  expect parse("SCENE: {each("1692", "1692.", "1692. Salem.", "476 - Rome")}") is none
  expect parse("SCENE: 120") == Place { scene: 120 }
  expect parse("SCENE: 3.2") == Place { act: 3, scene: 2 }
}
