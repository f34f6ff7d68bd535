import ./words

// A line for each speech, with its place, its speaker and its spoken words.
fn summary(script: Str) -> List<Text> {
  parsed = parse(script)
  parsed.speeches.map(speech => {
    spoken = speech.spoken.flat_map(part => words.keys(part.text_in(script)))
    "{parsed.scenes[speech.scene].place.short_title()} {speech.name}: {spoken.join(" ")}"
  })
}

test "a speech goes on after a direction, and ends with its scene" {
  script = """
    ACT I
    SCENE I. A hall.
    A fire is burning.

    NORA (calling): Torvald! [She waits,
    and listens.] Come here.

    (A door slams.)

    Are you there?  Exit.

    SCENE II
    The same, later.
    HELMER: Nora?
    THE END
    Printed in Leeds.
    """
  expect summary(script) == ["1.1 NORA: torvald come here are you there", "1.2 HELMER: nora"]
}

test "a prologue with no label is spoken by the Prologue" {
  expect summary("THE PROLOGUE\n\n[Enter Chorus.]\nTwo households\n\nACT 1\nSAMPSON  Gregory")
    == ["Pro Prologue: two households", "1 SAMPSON: gregory"]
}

test "an excerpt may begin before any heading" {
  expect summary("ANN: One.\nSCENE 2\nBOB: Two.") == [" ANN: one", "2 BOB: two"]
  expect summary("").is_empty()
}

table Edition | before_name: Str | after_name: Str | between: Str | has_capitals: Bool {
  gutenberg   | ""               | ".\n"           | "\n\n"       | true
  shaw        | ""               | ". "            | "\n\n"       | true
  wilde       | ""               | ".  "           | "\n\n"       | false
  ibsen       | "_"              | "_. "           | "\r\n\r\n"   | false
  folger      | ""               | "  "            | "\n\n"       | true
  moby        | ""               | "\t"            | "\n\n"       | true
  web         | ""               | "\n"            | "\n"         | true
  typed       | ""               | ": "            | "\n"         | true
  casual      | ""               | ": "            | "\n"         | false
}

table Role | title: Str {
  ann      | "Ann"
  lady     | "Lady Grey"
  witch    | "First Witch"
}

table Saying  | written: Str                                         | spoken: Str {
  plain       | "Blood will have blood."                             | "blood will have blood"
  verse       | "Go to Ann,\nAnd say we enter."                      | "go to ann and say we enter"
  aside       | "[Aside, in blood.] Act now!"                        | "act now"
  paused      | "It is (wiping the blood) done."                     | "it is done"
  interrupted | "Who knocks?\n\nEnter Ann with blood.\n\nIs it you?" | "who knocks is it you"
  leaving     | "Yes. I go.\n\n[Exit Ann.]"                          | "yes i go"
}

data Turn { role: Role, saying: Saying, begins_scene: Bool }

test "a play reads the same in every edition" (edition: Edition, turns: List<Turn>) {
  var script = "A PLAY\n\nACT II\n\nSCENE 1\n\n", expected = List<Text>(), scene = 1
  for turn in turns {
    if turn.begins_scene {
      scene += 1
      script.add("SCENE {scene}. A field of blood.{edition.between}")
    }

    name: Text = if edition.has_capitals { turn.role.title.upper_ascii() } else { turn.role.title }
    script.add(
      "{edition.before_name}{name}{edition.after_name}{turn.saying.written}{edition.between}"
    )
    expected.push("2.{scene} {name}: {turn.saying.spoken}")
  }

  expect summary(script) == expected
}

const scraps =
  "\n|\n\n|\r| |.|:|[|]|(|)|_|é|’|ANN|Bob|ACT I|SCENE 2|PROLOGUE|CAST|THE|Exit|Enter ".split('|')
    .map(scrap => "{scrap}")

test "any jumble of a script's parts can be read" (choices: List<u8>) {
  _ = summary(choices.map(choice => scraps[choice % scraps.size]).join(""))
}

test "a new speaker is found where a blank line is missing" {
  expect summary("ANN. Who?\nBOB. Nay.\n\nANN.\nMURDER.\n\nANN. He.\n\nANN. Go.")[..3]
    == [" ANN: who", " BOB: nay", " ANN: murder"]
}

test "before the first act, a chorus speaks and a cast list doesn't" {
  expect summary("ANN: a baker\n\nCHORUS: Behold.\n\nACT I\nANN: Hello.")
    == [" CHORUS: behold", "1 ANN: hello"]
}

// A manner's words include some that could pass for a name, a label or a direction.
const manner_words: List<Text> = [
  "softly", "to", "his", "shiny-eyed", "Ann", "Lady Grey", "Mrs. Grey", "exits", "you", "(so)",
]

table Joint  | written: Str {
  space      | " "
  comma      | ", "
  wrap       | "\n"
  comma_wrap | ",\n"
}

type Manner = List<(Joint, u8)>

// Writes what comes between a name and its colon, which may be nothing.
fn written(manner: Manner) -> Text {
  var text = ""
  for (joint, choice) in manner {
    text.add(if text.is_empty() { ",{joint.written.trim_prefix(",")}" } else { joint.written })
    text.add(manner_words[choice % manner_words.size])
  }

  text
}

table Style | between: Str | has_capitals: Bool {
  spaced    | "\n\n"       | true
  unspaced  | "\n"         | true
  casual    | "\n\n"       | false
}

test "a manner changes neither who speaks nor what's said" (
  style: Style,
  has_crlf: Bool,
  turns: List<(u8, Manner, Saying)>,
) {
  titles: List<Text> = ["Ann", "Mrs. Grey", "First Witch", "Duke of York"]
  names = titles.map(title => if style.has_capitals { title.upper_ascii() } else { title })
  var speeches = List<Text>(), expected = List<Text>()
  for (choice, manner, saying) in turns {
    name = names[choice % names.size]
    speeches.push("{name}{written(manner)}: {saying.written}")
    expected.push("1 {name}: {saying.spoken}")

    // Only a name in capitals does without a plain label.
    if not style.has_capitals {
      speeches.push("{name}: Amen.")
      expected.push("1 {name}: amen")
    }
  }

  script = "ACT I\n\n{speeches.join(style.between)}"
  expect summary(script.replace("\n", if has_crlf { "\r\n" } else { "\n" })) == expected
}
