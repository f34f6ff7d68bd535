fn title_after(lines: [Str]) -> Text {
  var place = Place {}
  for line in lines {
    place = place.after(parse(line) else panic("{line} isn't a heading"))
  }

  place.title()
}

test "an act's number may be written in any usual way" {
  line = each("ACT IV", "Act 4", "  ACT FOUR.", "THE FOURTH ACT", "## Act iv", "ACT IV The Garden")
  expect parse(line) == Place { act: 4 }
}

test "a scene's heading may describe it, or name its act" {
  expect parse("SCENE XIV. A heath.") == Place { scene: 14 }
  expect parse("Scene 2 — The kitchen") == Place { scene: 2 }
  expect parse(each("Act 2, Scene 3", "Scene 2.3", "ACT II. SCENE III. A hall."))
    == Place { act: 2, scene: 3 }
}

test "speech that begins like a heading isn't one" {
  line = each(
    "",
    "Act",
    "Act one part, and I another",
    "act two.",
    "Scene individable, or poem unlimited.",
    "Prologue to the omen coming on",
    "PROLOGUE. For us, and for our tragedy",
    "The first act of kindness",
    "The second act. That was the worst.",
  )
  expect parse(line) is none
}

test "a scene stays in its act, and a new act has no scene yet" {
  expect title_after(["ACT I", "SCENE I", "SCENE II"]) == "Act 1, Scene 2"
  expect title_after(["ACT I", "SCENE II", "ACT II"]) == "Act 2"
  expect title_after([]) == "No act or scene"
}

test "prologues, inductions and epilogues" {
  expect title_after(["THE PROLOGUE"]) == "Prologue"
  expect title_after(["ACT II", "PROLOGUE"]) == "Act 2, Prologue"
  expect title_after(["ACT II", "PROLOGUE", "SCENE I"]) == "Act 2, Scene 1"
  expect title_after(["INDUCTION", "SCENE I", "SCENE II"]) == "Induction, Scene 2"
  expect title_after(["ACT V", "SCENE I", "EPILOGUE"]) == "Epilogue"
  expect Place { section: :induction, scene: 2 }.short_title() == "Ind.2"
}

test "a number may have two words, or follow the word that it counts" {
  expect parse("SCENE TWENTY-ONE") == Place { scene: 21 }
  expect parse("SCENE THIRTY") == Place { scene: 30 }
  expect parse(each("ACT SECOND.", "Act the Second")) == Place { act: 2 }
}
