// The lines that begin an act or a scene, and the place in the play that they lead to.
import ./span { Span }
import ./words

pub table Section | title: Str  | short_title: Str {
  prologue        | "Prologue"  | "Pro"
  induction       | "Induction" | "Ind"
  epilogue        | "Epilogue"  | "Epi"
}

// A place in the play. A heading is one too, with just the parts that it names.
pub data Place { act: Int? = none, section: Section? = none, scene: Int? = none }

// The place that a heading leads to from this one.
pub fn Place.after(self, heading: Place) -> Place {
  if heading.act is not none { return heading }
  match heading.section {
    // An act may open with a prologue of its own.
    some(:prologue) if @scene is none => Place { ..heading, act: @act }
    some(_) => heading
    // Of the sections, only an induction is divided into scenes.
    none if @section == :induction => Place { ..heading, section: :induction }
    none => Place { ..heading, act: @act }
  }
}

// As in "Act 1, Scene 5".
pub fn Place.title(self) -> Text {
  var parts = List<Text>()
  if @act is some(act) { parts.push("Act {act}") }
  if @section is some(section) { parts.push(section.title) }
  if @scene is some(scene) { parts.push("Scene {scene}") }
  if parts.is_empty() { "No act or scene" } else { parts.join(", ") }
}

// As in "1.5".
pub fn Place.short_title(self) -> Text {
  var parts = List<Text>()
  if @act is some(act) { parts.push("{act}") }
  if @section is some(section) { parts.push(section.short_title) }
  if @scene is some(scene) { parts.push("{scene}") }
  parts.join(".")
}

const cardinals = words.keys(
  "one two three four five six seven eight nine ten eleven twelve thirteen fourteen fifteen "
    + "sixteen seventeen eighteen nineteen twenty"
)

const ordinals = words.keys("first second third fourth fifth sixth seventh eighth ninth tenth")
const roman_tens: List<Text> = ["", "x", "xx", "xxx", "xl", "l", "lx", "lxx", "lxxx", "xc"]
const roman_units: List<Text> = ["", "i", "ii", "iii", "iv", "v", "vi", "vii", "viii", "ix"]
const numerals = List.filled_by(100, n => "{roman_tens[n / 10]}{roman_units[n % 10]}")

fn parse_number(key: Text) -> Int? {
  key.to_int() else numerals.find(key) else cardinals.find(key).map(index => index + 1)
}

fn numbered(kind: Str, number: Int) -> Place? {
  match kind {
    "act" => Place { act: number }
    "scene" => Place { scene: number }
    else => none
  }
}

// Reads "act two", "second act" or "prologue" from the first words, and says how many it took.
fn parse_part(keys: [Text]) -> (Place, Size)? {
  if Section.from_name(try keys.first()) is some(section) { return (Place { section }, 1) }
  [first, second, ..] = keys else return none
  if ordinals.find(first) is some(index) { return (try numbered(second, index + 1), 2) }
  (try numbered(first, try parse_number(second)), 2)
}

// Reads a line such as "ACT I", "Act 2, Scene 3" or "SCENE IV. A heath."
pub fn parse(line: Str) -> Place? {
  text = line.trim_chars(ascii_set(" \t#*=_"))
  if not words.is_capitalized(text) { return none }

  spans = words.find(text, Span { start: 0, end: text.size })
  keys = spans.first_items(5).map(word => words.key(word.text_in(text)))
  skipped = if keys.first() == "the" { 1 } else { 0 }
  (part, size) = try parse_part(keys[skipped..])
  var heading = part, used = skipped + size
  if part.scene is none and parse_part(keys[used..]) is some((next, 2)) and next.scene is not none {
    heading.scene = next.scene
    used += 2
  } else if spans.get(used) is some(number)
      and text[spans[used - 1].end..number.start] == "."
      and keys[used].to_int() is some(scene) {
    heading = Place { act: part.act else part.scene, scene }  // as in "Scene 3.2"
    used += 1
  }

  if not words.is_capitalized(spans[skipped].text_in(text)) { return none }
  end = spans[used - 1].end
  if can_follow_heading(text[end..], words.is_in_capitals(text[..end]), heading) {
    heading
  } else {
    none
  }
}

// Speech can begin with a heading's words too, as in "Act one part, and I another".
fn can_follow_heading(rest: Str, is_in_capitals: Bool, heading: Place) -> Bool {
  if rest is "" | "." | ":" { return true }

  // "PROLOGUE. For us, and for our tragedy" is a speech.
  if heading.act is none and heading.scene is none { return false }
  is_in_capitals or [".", ":", "-", "–", "—", "(", "["].any(mark => rest.trim().starts_with(mark))
}
