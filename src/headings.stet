// Finds the lines that begin an act or a scene.
import ./apparatus
import ./captions
import ./labels
import ./layout { Line }
import ./places { Place, Section }
import ./punctuation { decoration }
import ./span { Span }
import ./wording
import ./words

const small_cardinals = words.keys("""
  one two three four five six seven eight nine ten eleven twelve thirteen fourteen fifteen sixteen
  seventeen eighteen nineteen
  """)
const small_ordinals = words.keys("""
  first second third fourth fifth sixth seventh eighth ninth tenth eleventh twelfth thirteenth
  fourteenth fifteenth sixteenth seventeenth eighteenth nineteenth
  """)
const tens = words.keys("twenty thirty forty fifty sixty seventy eighty ninety")
const cardinals = spell_numbers(small_cardinals, tens)
const ordinals = spell_numbers(small_ordinals, tens.map(ten => "{ten.trim_suffix("y")}ieth"))

// The numbers from 1 to 99, given the words for those below 20 and for the multiples of ten.
fn spell_numbers(small: [Text], round: [Text]) -> List<Text> {
  var spelled: List<Text> = copy small
  for at, ten in tens {
    spelled.push(round[at])
    spelled += small[..9].map(unit => "{ten} {unit}")
  }

  spelled
}

const roman_tens: List<Text> = ["", "x", "xx", "xxx", "xl", "l", "lx", "lxx", "lxxx", "xc"]
const roman_units: List<Text> = ["", "i", "ii", "iii", "iv", "v", "vi", "vii", "viii", "ix"]
const numerals = List.filled_by(100, n => "{roman_tens[n / 10]}{roman_units[n % 10]}")

fn parse_number(key: Text) -> Int? {
  key.to_int() else numerals.find(key) else cardinals.find(key).map(index => index + 1)
}

fn numbered(kind: Str, number: Int) -> Place? {
  match kind {
    "act" => Place { act: number }
    "scene" => Place { scene: number }
    else => none
  }
}

// As many as "Act the Twenty-First, Scene the Twenty-First" has.
const max_heading_words = 8

// The first words of a line, taking a number such as "twenty-one" as one. "Sc." keeps its period.
fn find_terms(text: Str) -> List<Span> {
  var terms = List<Span>()
  for word in words.spans(text).first_items(max_heading_words) {
    if terms.last() is some(last) and is_compound(text, last, word) {
      terms[terms.size - 1].end = word.end
    } else if is_short_for_scene(text[word.start..].first_bytes(3)) {
      terms.push(Span { ..word, end: word.end + 1 })
    } else {
      terms.push(word)
    }
  }

  terms
}

fn is_compound(text: Str, first: Span, second: Span) -> Bool {
  if not tens.has(words.key(first.text_in(text))) { return false }
  key = term_key(text[first.start..second.end])
  text[first.end..second.start] is " " | "-" and (cardinals.has(key) or ordinals.has(key))
}

fn is_short_for_scene(term: Str) -> Bool { term.equals_no_case_ascii("sc.") }

fn term_key(term: Str) -> Text {
  if is_short_for_scene(term) { "scene" } else { words.keys(term).join(" ") }
}

// Reads "act two", "second act", "Act the Second" or "prologue" from the first terms, and says how
// many it took.
fn parse_part(terms: [Str]) -> (Place, Size)? {
  keys = terms.first_items(3).map(term_key)
  if Section.from_name(try keys.first()) is some(section) { return (Place { section }, 1) }
  [first, second, ..] = keys else return none
  if ordinals.find(first) is some(index) { return (try numbered(second, index + 1), 2) }
  if parse_number(second) is some(number) { return (try numbered(first, number), 2) }

  // It needs a capital, since someone may say "Act first."
  last = if second == "the" { 2 } else { 1 }
  if not words.is_capitalized(try terms.get(last)) { return none }
  (try numbered(first, (try ordinals.find(keys[last])) + 1), last + 1)
}

// Whether the terms that read as this part of a heading begin a caption instead.
fn begins_caption(text: Str, terms: [Span], part: Place) -> Bool {
  number = part.scene else return false
  (before, after) = (text[terms[0].end..terms[1].start], text[terms[terms.size - 1].end..])
  term_key(terms[0].text_in(text)) == "scene"
    and captions.number_begins_setting(before, number, after)
}

// Reads a line such as "ACT I", "Act 2, Scene 3" or "SCENE IV. A heath." `is_paragraph` says
// whether it's a paragraph by itself.
pub fn parse(line: Str, is_paragraph: Bool = false) -> Place? {
  text = line.trim_chars(decoration)
  if not words.is_capitalized(text) { return none }

  spans = find_terms(text)
  terms = spans.map(term => term.text_in(text))
  skipped = if words.key(try terms.first()) == "the" { 1 } else { 0 }
  (part, size) = try parse_part(terms[skipped..])
  if begins_caption(text, spans[skipped..skipped + size], part) { return none }
  var heading = part, used = skipped + size
  if part.scene is none
      and parse_part(terms[used..]) is some((next, next_size))
      and next.scene is not none
      and not begins_caption(text, spans[used..used + next_size], next) {
    heading.scene = next.scene
    used += next_size
  } else if spans.get(used) is some(number)
      and text[spans[used - 1].end..number.start] == "."
      and terms[used].to_int() is some(scene) {
    heading = Place { act: part.act else part.scene, scene }  // as in "Scene 3.2"
    used += 1
  }

  if not words.is_capitalized(terms[skipped]) { return none }
  end = spans[used - 1].end

  // "SC. I will go" is a speech, but "ACT I, Sc. 2 A heath" needs no more capitals than it has.
  first_end = spans[skipped + size - 1].end
  is_sure = if is_short_for_scene(terms[skipped]) {
    words.is_in_capitals(text[..end]) and terms[used..].first_items(1).all(words.is_capitalized)
  } else if terms[..used].any(is_short_for_scene) {
    can_follow_heading(text[first_end..], words.is_in_capitals(text[..first_end]), part)
  } else {
    words.is_in_capitals(text[..end])
  }

  is_titled = is_paragraph and [first_end, end].any(at => is_title_after_comma(text[at..]))
  if can_follow_heading(text[end..], is_sure or is_titled, heading) { heading } else { none }
}

// Reads a line such as "[Scene 2]", which has only the word, its number and perhaps a period.
fn parse_bracketed(line: Str) -> Place? {
  inside = try line.trim_chars(decoration).strip_prefix("[")?.strip_suffix("]")
  text = inside.trim_chars(decoration).trim_suffix(".").trim_chars(decoration)
  if not words.is_capitalized(text) { return none }

  terms = find_terms(text).map(term => term.text_in(text))
  (heading, size) = try parse_part(terms)
  has_no_more = terms[..size].join("").replace(" ", "") == text.replace(" ", "")
  if heading.section is none and has_no_more { heading } else { none }
}

// The period of "Sc." ends no sentence.
fn has_stop(text: Str) -> Bool {
  text.bytes.count(mark => mark is '.' | '!' | '?')
    > find_terms(text).count(term => is_short_for_scene(term.text_in(text)))
}

// As in "Act 2, The Garden".
fn is_title_after_comma(rest: Str) -> Bool {
  rest.trim_start().starts_with(",") and not words.split(rest).is_empty() and not has_stop(rest)
}

// Whether a line that reads as a heading could as well be the end of a sentence, as "Act II."
// could.
fn could_be_spoken(line: Str) -> Bool {
  not words.is_in_capitals(words.split(line)[0]) and has_stop(line)
}

// Speech can begin with a heading's words too, as in "Act one part, and I another".
fn can_follow_heading(rest: Str, is_sure: Bool, heading: Place) -> Bool {
  if rest is "" | "." | ":" { return true }

  // "PROLOGUE. For us, and for our tragedy" is a speech.
  if heading.act is none and heading.scene is none { return false }
  is_sure or punctuation.is_set_off(rest)
}

// "[Scene 2]" is a heading, unless it's part of a longer direction.
pub fn mark_bracketed(script: Str, edit lines: [Line], enclosed: [Span]) {
  for edit line in lines {
    heading = parse_bracketed(line.span.text_in(script)) else continue
    if not line.begins_inside(enclosed) { line.kind = :heading(heading) }
  }
}

// A speech or a direction may name an act, and happen to do so at the start of a line.
pub fn unmark_spoken(script: Str, edit lines: [Line]) {
  var label_counts = Map<Text, Int>()
  for line in lines {
    if line.kind is :label(label) and label.stands_out() { label_counts.increment(label.name) }
  }

  // The first heading may follow a title, which looks like one label and needs no period.
  var has_heading = false, labels_seen = 0
  for at in 0..lines.size {
    if lines[at].kind is :label(_) { labels_seen += 1 }
    if lines[at].kind is not :heading(_) { continue }
    is_spoken = (has_heading or labels_seen > 1)
      and could_be_spoken(lines[at].span.text_in(script))
      and calls_for_more(script, lines[at - 1], label_counts)
    if is_spoken { lines[at].kind = :text } else { has_heading = true }
  }
}

// Whether a line breaks off in mid-sentence, or is just the label of someone who speaks elsewhere.
fn calls_for_more(script: Str, line: Line, label_counts: Map<Text, Int>) -> Bool {
  if line.kind is :label(label) and script[line.body_start()..line.span.end].is_blank() {
    return (label_counts.get(label.name) else 0) > 1
  }

  line.kind is :label(_) | :text and wording.evidently_breaks_off(line.span.text_in(script))
}

// In a play within the play, the Prologue is a speaker, and the scene goes on.
pub fn mark_prologue_speakers(script: Str, edit lines: [Line]) {
  var last_label: Size? = none
  for at in 0..lines.size {
    if lines[at].kind is :label(_) { last_label = at }
    if apparatus.is_the_end(script, lines[at]) { last_label = none }
    :heading(heading) = lines[at].kind else continue
    is_speaker = heading == Place { section: :prologue }
      and last_label is some(previous)
      and has_speech(lines, at, previous)
    if is_speaker and labels.parse(lines[at].span.text_in(script)) is some(candidate) {
      lines[at].kind = :label(candidate)
    } else {
      last_label = none
    }
  }
}

// Whether speech follows line `at` as it follows a label. A heading has a blank line after it too,
// so that counts only if the previous label had one, and the dialogue goes on.
fn has_speech(lines: [Line], at: Size, previous_label: Size) -> Bool {
  match lines[at + 1..].first_items(2).map(line => line.kind) {
    [:text, ..] => true
    [:blank, :text] => {
      next = layout.run_end(lines, at + 1, kind => kind is :label(_) | :heading(_))
      lines[previous_label + 1].kind is :blank and lines.get(next)?.kind is some(:label(_))
    }
    else => false
  }
}
