import ./samples { family_in }

// Where each use starts and ends.
fn uses(script: Str, typed: Str) -> List<(Size, Size)> {
  family_in(Play.new(script), typed).uses.map(hit => (hit.start, hit.end))
}

fn missing(typed: Str) -> List<Text> {
  play = samples.macbeth()
  family_in(play, typed).missing_parts(play).map(part => part.typed)
}

test "a star finds every spoken word that begins that way" {
  script = "BLOOD: Blood, bloody [bloodily] lifeblood blood’s bloo."
  expect uses(script, "blood*") == [(0, 1), (1, 2), (3, 4)]
  expect uses(script, "blood + bloo") == [(0, 1), (4, 5)]
}

test "a phrase with stars stays in one speech" {
  expect uses("ANN: Mine eyes, my\nBOB: eye, my eye, my", "m* eye*") == [(0, 2), (4, 6)]
}

test "a match is one use, however many parts find it" {
  expect uses("ANN: blood bloody", "BLOOD + blood*+blood") == [(0, 1), (1, 2)]
}

test "a match inside a longer one isn't a use, at its start, its middle or its end" {
  inner = each("a", "b", "c", "a b", "b c", "a + b + c")
  expect uses("ANN: a b c", each("a b c + {inner}", "{inner} + a b c")) == [(0, 3)]
}

test "matches that partly overlap each count" {
  expect uses("ANN: a b c", "a b + b c + b") == [(0, 2), (1, 3)]
  expect uses("ANN: come come come go come", "come come + come") == [(0, 2), (1, 3), (4, 5)]
}

test "a part is missing only if nobody says it" {
  expect missing("dagger* + Knife + blade + murk + exeunt* + bed blood")
    == ["Knife", "murk", "exeunt*", "bed blood"]
  expect missing("to bed + bed").is_empty()
}

test "forms are in order of their uses, and ties go by first use" {
  (typed, expected) = each(
    ("blood*", "blood 13, bloody 1"),
    ("BLOOD + blood*+blood", "blood 13, bloody 1"),
    ("hand*", "hand 8, hands 4, handle 1"),
    ("hand + hands + my hand*", "hand 5, my hand 3, hands 3, my hands 1"),
    ("come come + come", "come come 3, come 2"),
    ("to bed + bed", "to bed 5"),
    ("dagger* + knife + blade +", "dagger 2, daggers 2, blade 1"),
  )
  play = samples.macbeth()
  expect family_in(play, typed).forms
      .map(form => "{form.spelling(play)} {form.hit_count}")
      .join(", ")
    == expected
}

test "case and punctuation don't distinguish forms" {
  play = Play.new("ANN: To-morrow, to morrow. TO, [low] morrow! O’er o'er")
  expect family_in(play, "to m* + o*").forms.map(form => (form.spelling(play), form.hit_count))
    == [("to morrow", 3), ("o'er", 2)]
}
