// The lines that begin an act or a scene, and the place in the play that they lead to.
import ./punctuation { decoration, emphasis }
import ./span { Span }
import ./words

pub table Section | title: Str  | short_title: Str {
  prologue        | "Prologue"  | "Pro"
  induction       | "Induction" | "Ind"
  epilogue        | "Epilogue"  | "Epi"
}

// A place in the play. A heading is one too, with just the parts that it names.
pub data Place { act: Int? = none, section: Section? = none, scene: Int? = none }

// The place that a heading leads to from this one.
pub fn Place.after(self, heading: Place) -> Place {
  if heading.act is not none { return heading }
  match heading.section {
    // An act may open with a prologue of its own.
    some(:prologue) if @scene is none => Place { ..heading, act: @act }
    some(_) => heading
    // Of the sections, only an induction is divided into scenes.
    none if @section == :induction => Place { ..heading, section: :induction }
    none => Place { ..heading, act: @act }
  }
}

// As in "Act 1, Scene 5".
pub fn Place.title(self) -> Text {
  var parts = List<Text>()
  if @act is some(act) { parts.push("Act {act}") }
  if @section is some(section) { parts.push(section.title) }
  if @scene is some(scene) { parts.push("Scene {scene}") }
  if parts.is_empty() { "No act or scene" } else { parts.join(", ") }
}

// As in "1.5".
pub fn Place.short_title(self) -> Text {
  var parts = List<Text>()
  if @act is some(act) { parts.push("{act}") }
  if @section is some(section) { parts.push(section.short_title) }
  if @scene is some(scene) { parts.push("{scene}") }
  parts.join(".")
}

const small_cardinals = words.keys("""
  one two three four five six seven eight nine ten eleven twelve thirteen fourteen fifteen sixteen
  seventeen eighteen nineteen
  """)
const small_ordinals = words.keys("""
  first second third fourth fifth sixth seventh eighth ninth tenth eleventh twelfth thirteenth
  fourteenth fifteenth sixteenth seventeenth eighteenth nineteenth
  """)
const tens = words.keys("twenty thirty forty fifty sixty seventy eighty ninety")
const cardinals = spell_numbers(small_cardinals, tens)
const ordinals = spell_numbers(small_ordinals, tens.map(ten => "{ten.trim_suffix("y")}ieth"))

// The numbers from 1 to 99, given the words for those below 20 and for the multiples of ten.
fn spell_numbers(small: [Text], round: [Text]) -> List<Text> {
  var spelled: List<Text> = copy small
  for at, ten in tens {
    spelled.push(round[at])
    spelled += small[..9].map(unit => "{ten} {unit}")
  }

  spelled
}

const roman_tens: List<Text> = ["", "x", "xx", "xxx", "xl", "l", "lx", "lxx", "lxxx", "xc"]
const roman_units: List<Text> = ["", "i", "ii", "iii", "iv", "v", "vi", "vii", "viii", "ix"]
const numerals = List.filled_by(100, n => "{roman_tens[n / 10]}{roman_units[n % 10]}")

fn parse_number(key: Text) -> Int? {
  key.to_int() else numerals.find(key) else cardinals.find(key).map(index => index + 1)
}

fn numbered(kind: Str, number: Int) -> Place? {
  match kind {
    "act" => Place { act: number }
    "scene" => Place { scene: number }
    else => none
  }
}

// As many as "Act the Twenty-First, Scene the Twenty-First" has.
const max_heading_words = 8

// The first words of a line, taking a number such as "twenty-one" as one. "Sc." keeps its period.
fn find_terms(text: Str) -> List<Span> {
  var terms = List<Span>()
  for word in words.spans(text).first_items(max_heading_words) {
    if terms.last() is some(last) and is_compound(text, last, word) {
      terms[terms.size - 1].end = word.end
    } else if is_short_for_scene(text[word.start..].first_bytes(3)) {
      terms.push(Span { ..word, end: word.end + 1 })
    } else {
      terms.push(word)
    }
  }

  terms
}

fn is_compound(text: Str, first: Span, second: Span) -> Bool {
  if not tens.has(words.key(first.text_in(text))) { return false }
  key = term_key(text[first.start..second.end])
  text[first.end..second.start] is " " | "-" and (cardinals.has(key) or ordinals.has(key))
}

fn is_short_for_scene(term: Str) -> Bool { term.equals_no_case_ascii("sc.") }

fn term_key(term: Str) -> Text {
  if is_short_for_scene(term) { "scene" } else { words.keys(term).join(" ") }
}

// Reads "act two", "second act", "Act the Second" or "prologue" from the first terms, and says how
// many it took.
fn parse_part(terms: [Str]) -> (Place, Size)? {
  keys = terms.first_items(3).map(term_key)
  if Section.from_name(try keys.first()) is some(section) { return (Place { section }, 1) }
  [first, second, ..] = keys else return none
  if ordinals.find(first) is some(index) { return (try numbered(second, index + 1), 2) }
  if parse_number(second) is some(number) { return (try numbered(first, number), 2) }

  // It needs a capital, since someone may say "Act first."
  last = if second == "the" { 2 } else { 1 }
  if not words.is_capitalized(try terms.get(last)) { return none }
  (try numbered(first, (try ordinals.find(keys[last])) + 1), last + 1)
}

// Whether these terms begin a setting, as in "SCENE: 10 Downing Street", and give no scene. After
// such a mark, a scene's number ends its line, or has a mark of its own before its title.
fn is_setting(text: Str, terms: [Span], part: Place) -> Bool {
  number = part.scene else return false
  between = text[terms[0].end..terms[1].start]
  has_mark = punctuation.has_dash_or(between, ":.,")
  if term_key(terms[0].text_in(text)) != "scene" or not has_mark { return false }

  // It may be a year, and "SCENE: 3.2" has its act too.
  rest = text[terms[terms.size - 1].end..].trim_start_chars(emphasis).trim_suffix(".")
  if rest is "" | ":" or rest.strip_prefix(".")?.to_int() is not none { return number >= 1000 }

  // These are within a word in "10:30" and "TWO-ROOM FLAT".
  is_joined = [".", ":", "-", "–"].any(mark => {
    rest.strip_prefix(mark) is some(next) and not words.split(next.first_chars(1)).is_empty()
  })

  number >= 100 or is_joined or not punctuation.is_set_off(rest)
}

// Reads a line such as "ACT I", "Act 2, Scene 3" or "SCENE IV. A heath." `is_paragraph` says
// whether it's a paragraph by itself.
pub fn parse(line: Str, is_paragraph: Bool = false) -> Place? {
  text = line.trim_chars(decoration)
  if not words.is_capitalized(text) { return none }

  spans = find_terms(text)
  terms = spans.map(term => term.text_in(text))
  skipped = if words.key(try terms.first()) == "the" { 1 } else { 0 }
  (part, size) = try parse_part(terms[skipped..])
  if is_setting(text, spans[skipped..skipped + size], part) { return none }
  var heading = part, used = skipped + size
  if part.scene is none
      and parse_part(terms[used..]) is some((next, next_size))
      and next.scene is not none
      and not is_setting(text, spans[used..used + next_size], next) {
    heading.scene = next.scene
    used += next_size
  } else if spans.get(used) is some(number)
      and text[spans[used - 1].end..number.start] == "."
      and terms[used].to_int() is some(scene) {
    heading = Place { act: part.act else part.scene, scene }  // as in "Scene 3.2"
    used += 1
  }

  if not words.is_capitalized(terms[skipped]) { return none }
  end = spans[used - 1].end

  // "SC. I will go" is a speech, but "ACT I, Sc. 2 A heath" needs no more capitals than it has.
  first_end = spans[skipped + size - 1].end
  is_sure = if is_short_for_scene(terms[skipped]) {
    words.is_in_capitals(text[..end]) and terms[used..].first_items(1).all(words.is_capitalized)
  } else if terms[..used].any(is_short_for_scene) {
    can_follow_heading(text[first_end..], words.is_in_capitals(text[..first_end]), part)
  } else {
    words.is_in_capitals(text[..end])
  }

  is_titled = is_paragraph and [first_end, end].any(at => is_title_after_comma(text[at..]))
  if can_follow_heading(text[end..], is_sure or is_titled, heading) { heading } else { none }
}

// Reads a line such as "[Scene 2]", which has only the word, its number and perhaps a period.
pub fn parse_bracketed(line: Str) -> Place? {
  inside = try line.trim_chars(decoration).strip_prefix("[")?.strip_suffix("]")
  text = inside.trim_chars(decoration).trim_suffix(".").trim_chars(decoration)
  if not words.is_capitalized(text) { return none }

  terms = find_terms(text).map(term => term.text_in(text))
  (heading, size) = try parse_part(terms)
  has_no_more = terms[..size].join("").replace(" ", "") == text.replace(" ", "")
  if heading.section is none and has_no_more { heading } else { none }
}

// The period of "Sc." ends no sentence.
fn has_stop(text: Str) -> Bool {
  text.bytes.count(mark => mark is '.' | '!' | '?')
    > find_terms(text).count(term => is_short_for_scene(term.text_in(text)))
}

// As in "Act 2, The Garden".
fn is_title_after_comma(rest: Str) -> Bool {
  rest.trim_start().starts_with(",") and not words.split(rest).is_empty() and not has_stop(rest)
}

// Whether a line that reads as a heading could as well be the end of a sentence, as "Act II."
// could.
pub fn could_be_spoken(line: Str) -> Bool {
  not words.is_in_capitals(words.split(line)[0]) and has_stop(line)
}

// Speech can begin with a heading's words too, as in "Act one part, and I another".
fn can_follow_heading(rest: Str, is_sure: Bool, heading: Place) -> Bool {
  if rest is "" | "." | ":" { return true }

  // "PROLOGUE. For us, and for our tragedy" is a speech.
  if heading.act is none and heading.scene is none { return false }
  is_sure or punctuation.is_set_off(rest)
}
