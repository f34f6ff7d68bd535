import ./editions { ColonEdition, PlainRole, Reply, Role }
import ./readings { summary }
import ./samples
import ./screens { finds_nothing, screen_after, speakers_of }
import ./words

// A manner's words include some that could pass for a name, a label or a direction.
const first_words: List<Text> = [
  "softly", "to", "his", "shiny-eyed", "Lady Grey", "exits", "you", "(so)",
]

// Straight after the comma, a speaker's name would make a joint label.
const later_words: List<Text> = first_words + ["Ann", "Mrs. Grey"]

table Joint  | written: Str {
  space      | " "
  comma      | ", "
  wrap       | "\n"
  comma_wrap | ",\n"
}

type Manner = List<(Joint, u8)>

// Writes what comes between a name and its colon, which may be nothing.
fn written(manner: Manner) -> Text {
  var text = ""
  for (joint, choice) in manner {
    text += if text.is_empty() {
      ",{joint.written.trim_prefix(",")}{first_words[choice % first_words.size]}"
    } else {
      "{joint.written}{later_words[choice % later_words.size]}"
    }
  }

  text
}

test "a manner changes neither who speaks nor what's said" (
  edition: ColonEdition,
  has_crlf: Bool,
  turns: List<(u8, Manner, Reply)>,
) {
  titles: List<Text> = ["Ann", "Mrs. Grey", "First Witch", "Duke of York"]
  names = titles.map(title => edition.spell(title))
  var speeches = List<Text>(), expected = List<Text>()
  for (choice, manner, reply) in turns {
    name = names[choice % names.size]
    speeches.push("{name}{written(manner)}: {reply.written()}")
    expected.push("1 {name}: {reply.spoken()}")

    // Only a name in capitals does without a plain label.
    if not edition.has_capitals {
      speeches.push("{name}: Amen.")
      expected.push("1 {name}: amen")
    }
  }

  script = "ACT I\n\n{speeches.join(edition.between)}"
  expect summary(script.replace("\n", if has_crlf { "\r\n" } else { "\n" })) == expected
}

test "a name in capitals needs no other label, and its manner may have any words" {
  manner = each(
    "with a cry",
    "Quietly",
    "Betty, Mercy and Ann watching",
    "MRS. GREY beside him",
    "35, a farmer",
    "he rises. Exit Ann",
    "[a note: see below] rising",
    "turning to\nANN",
    "turning to Mrs.\nGREY",
    "as\nAnn exits\nslowly",
  )
  expect summary("MR. GREY, {manner}: Time flies: go.") == [" MR. GREY: time flies go"]
}

test "a manner may run on to a line that looks like another speaker's label" {
  expect summary("ANN: One.\n\nBOB, eyeing {each("poor", "(as ever)")}\n{each("Ann", "ANN")}: Two.")
    == [" ANN: one", " BOB: two"]
  expect summary("Ann, eyeing\nBob: One.\n\n[Exit.]\n\nAnn: Two.") == [" Ann: one", " Ann: two"]
}

test "a joint label keeps all its names, with a manner or without" {
  name = each("MACBETH, LENNOX", "ROSS, ANGUS, and LENNOX", "ROSS and ANGUS")
  expect summary("{name}{each("", ", both at once")}: What?") == [" {name}: what"]
  expect summary("ANN: Go.\n\nBOB, Ann: No.") == [" ANN: go", " BOB, Ann: no"]
  expect summary("ANN: Go.\n\nBOB, Ann beside him: No.") == [" ANN: go", " BOB: no"]
}

test "a name that isn't in capitals needs a plain label that's spelled the same" {
  other = each("", "BOB: No.\n\n", "Bob, in terror: No.\n\n", "Ann: I told\nBob: no.\n\n")
  line = each("Bob, hear this: go!", "Bob, truly: go!")
  speeches = summary("Bob: a baker\n\nACT I\n\n{other}Ann: One.\n\nAnn: Two.\n\n{line}")
  expect speeches[speeches.size - 1].starts_with("1 Ann: two bob")
}

test "a name in capitals has a manner only where a speech could begin" {
  before = "BOB: One.\n\nANN: Two.\n\nANN: I call"
  expect summary("{before}{each(".", "—", ". [Exit.]")}\nBOB, in a rage: Go.")[2..]
    == [" ANN: i call", " BOB: go"]
  expect summary("{before}\nBOB, in a rage: go.")[2..] == [" ANN: i call bob in a rage go"]
  expect summary("{before} [to him.\nBOB, in a rage: sits.]")[2..] == [" ANN: i call"]
}

test "a manner doesn't take the next speech's colon" {
  between = each(".\n", "--\n", "\n", "\n\n", ".\n[Exit.]\n")
  expect summary("ANN: One.\nANN: Two.\nANN: Now.\nJOHN, come here{between}BOB: Go.")[2..]
    == [" ANN: now john come here", " BOB: go"]
}

test "a script whose labels don't end in a colon has only the evident manners" {
  expect summary("ANN. One.\n\nANN. Two.\n\nBOB, hear this: go!\n\nNURSE, calling: Ann!")
    == [" ANN: one", " ANN: two bob hear this go", " NURSE: ann"]
}

test "a cast list isn't taken for labels with manners" {
  expect summary("ANN, a baker: aged forty\n\nACT I\n\nANN: Hello.") == ["1 ANN: hello"]
}

test "a short and evident manner needs no blank line where a script has none" {
  script = """
    ACT II
    Orgon: Mariane, come here.
    Mariane: Yes, father.
    Dorine: A likely story.
    Orgon: Hold your tongue.
    Dorine, aside: What a fool he is.
    Orgon: Be silent.
    Dorine, hear this: I am master.
    """
  expect summary(script) == [
    "2 Orgon: mariane come here",
    "2 Mariane: yes father",
    "2 Dorine: a likely story",
    "2 Orgon: hold your tongue",
    "2 Dorine: what a fool he is",
    "2 Orgon: be silent dorine hear this i am master",
  ]
}

test "with no blank lines, an evident manner changes neither who speaks nor what's said" {
  (role, reply, mark) = (each(Role.ann, :lady, :witch), each(Reply.all), each(":", "."))
  if reply.written().contains("\n\n") { return }
  for manner in ["aside", "to Bob", "softly", "calling after him", "aside, to the Duke"] {
    for ending in [".", "?", "—", "", ". [Sits.]"] {
      with_manner = "Bob{mark} Now{ending}\n{role.title}, {manner}: {reply.written()}"
      script = "ACT I\nBob{mark} One.\n{with_manner}\n{role.title}{mark} Two.\nBob{mark} Go."
      expect summary(script) == [
        "1 Bob: one",
        "1 Bob: now",
        "1 {role.title}: {reply.spoken()}",
        "1 {role.title}: two",
        "1 Bob: go",
      ]
    }
  }
}

test "in mid-speech, a manner needs to be evident, a plain label, and no blank lines" {
  (between, plain, line) = each(
    ("\n", "Ann", "Ann, hear this: go."),
    ("\n", "Ann", "Ann, truly and with all my heart: go."),
    ("\n", "Eve", "Ann, truly: go."),
    ("\n", "ANN", "Ann, truly: go."),
    ("\n", "Ann, aside", "Ann, truly: go."),
    ("\n\n", "Ann", "Ann, truly: go."),
  )
  speeches = ["ACT I", "Bob: One.", "{plain}: Two.", "Bob: Three.", "Bob: Now.\n{line}"]
  expect summary(speeches.join(between)).last() == "1 Bob: now {words.keys(line).join(" ")}"
}

test "a dash begins a manner just where a comma would" (
  edition: ColonEdition,
  turns: List<(PlainRole, Manner, Reply)>,
) {
  speeches = turns.map(((role, manner, reply)) => {
    // A manner may name Lady Grey, and if she spoke, a comma would make that a joint label.
    title = role.title.replace("Lady", "Mrs.")
    name = edition.spell(title)

    // Only a name in capitals does without a plain label.
    plain = if edition.has_capitals { "" } else { "{name}: Amen.{edition.between}" }
    plain
      + "{name}{written(manner).strip_prefix(",").map(rest => "~{rest}") else ""}: {reply.written()}"
  })

  script = "ACT I\n\n{speeches.join(edition.between)}"
  expect summary(script.replace("~", each(" -", " –", "—", "--")))
    == summary(script.replace("~", ","))
}

test "a manner may begin on the line after its dash, unless that's the next speech" {
  expect summary("FIRST WITCH -\nLady Grey: Go.") == [" FIRST WITCH: go"]
  expect summary("ANN: One.\nANN: Two.\nJOHN—\nBOB: Go.")[1..] == [" ANN: two john", " BOB: go"]
}

test "a label's manner isn't spoken, and its name gets the speech" {
  script = samples.crucible.replace("get ", each("get ", "get\n"))
  expect screen_after("", script).contains("29 words, spoken by 5 speakers")
  for word in ["craning", "Betty", "Putnam", "breath", "soul"] {
    expect finds_nothing(word, script)
  }

  expect speakers_of("Bid", script) == ["SUSANNA 142.9 1/7"]
  expect speakers_of("Marvel", script) == ["MRS. PUTNAM 250.0 1/4"]
}

test "a name that isn't in capitals has a manner only where it opens a paragraph" {
  script = """
    Parris: Out of here!

    Abigail: I will go.

    Parris, in terror: Stay with me.

    Abigail: Very well. But,
    Parris, hear this: I never lied.
    """
  expect finds_nothing("terror", script)
  expect speakers_of("Stay", script) == ["Parris 166.7 1/6"]
  expect speakers_of(each("Lied", "Parris"), script) == ["Abigail 83.3 1/12"]
}
