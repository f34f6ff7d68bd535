// Finding speaker labels. One line can't show whether "Horatio." names a speaker or is spoken, so
// this finds candidates, and then judges each by the habits of the whole script.
import ./span { Span }
import ./words

// What sets a name off from its speech. `gap` is a line break, a tab, two spaces or a direction.
type Ending = period | colon | gap | space

data Form { is_in_capitals: Bool, ending: Ending }

// The start of a line that looks like a label. `size` is how many of the line's bytes it takes.
pub type Candidate { pub readonly name: Text, pub readonly size: Size, form: Form, indent: Size }

// What comes before a candidate's line. A break is a heading or a direction.
pub type Position = after_blank | after_break | after_sentence | mid_paragraph | in_brackets

const emphasis = ascii_set("_*")
const max_name_words = 8
const particles = words.keys("and of the de la du van von")
const roles = words.keys("man woman boy girl lord lady witch citizen servant soldier guard")
const interjections = words.keys("""
  i o oh ah yes no ay nay well now so look listen come hark wait stop why what good never nothing
  ok okay help remember farewell title author
  """)

// Whether what's between two words keeps them in one name.
fn joins_name(previous: Str, between: Str) -> Bool {
  match between {
    " " | "-" | " & " | "/" | " #" => true
    ", " => words.is_in_capitals(previous)
    ". " => words.is_abbreviation(previous) or previous.to_int() is not none
    else => false
  }
}

fn is_name_word(word: Str) -> Bool { words.is_capitalized(word) or word[0].is_digit() }

fn is_name_in_capitals(name: Str) -> Bool {
  words.split(name).all(word => {
    words.is_in_capitals(word.trim_prefix("Mc")) or word[0].is_digit() or particles.has(word)
  })
}

// True of the words between the name and the colon in "NURSE, calling:" or "ORGON, to Dorine:".
fn is_manner(text: Str) -> Bool {
  keys = words.keys(text)
  1 <= keys.size <= 4
    and (keys[0] is "to" | "aside" or keys[0].ends_with("ing") or keys[0].ends_with("ly"))
}

// Reads what follows a name, and says how much of it belongs to the label.
fn parse_ending(after_name: Str) -> (Ending, Size)? {
  rest = after_name.trim_start_chars(emphasis)
  taken = after_name.size - rest.size
  if rest.starts_with(".") and not rest.starts_with("..") { return (:period, taken + 1) }
  if rest.trim_start().strip_prefix(":") is some(speech) {
    return (:colon, after_name.size - speech.size)
  }

  if rest.strip_prefix(", ")?.cut(':') is some((manner, some(speech))) and is_manner(manner) {
    return (:colon, after_name.size - speech.size)
  }

  if rest.strip_prefix(" ") is some(speech) and words.is_capitalized(speech) {
    return (:space, taken)
  }

  // A direction may come before the mark, as in "NORA (softly): Yes."
  direction = rest.trim_prefix(",").trim_start()
  if direction.starts_with("[") or direction.starts_with("(") {
    closer = if direction.starts_with("[") { "]" } else { ")" }
    return match direction.cut_text(closer).1?.get(0) {
      some('.') => (:period, taken)
      some(':') => (:colon, taken)
      else => (:gap, taken)
    }
  }

  if rest.is_blank() or rest.starts_with("\t") or rest.starts_with("  ") {
    (:gap, taken)
  } else {
    none
  }
}

pub fn parse(line: Str) -> Candidate? {
  indent = line.size - line.trim_start().size
  spans = words.find(line, Span { start: 0, end: line.size })
  start = (try spans.first()).start
  if not line[..start].trim().trim_chars(emphasis).is_empty() { return none }

  // The longest name wins, so that "MRS. LINDE." isn't taken for "MRS."
  var longest: Candidate? = none
  for index, word in spans.first_items(max_name_words) {
    text = word.text_in(line)
    if index > 0 {
      previous = spans[index - 1]
      if not joins_name(previous.text_in(line), line[previous.end..word.start]) { break }
      if particles.has(text) { continue }
    }

    if not is_name_word(text) and not (index > 0 and roles.has(text)) { break }
    name = line[start..word.end]
    if name.to_int() is not none or interjections.has(words.key(name)) { continue }
    (ending, size) = parse_ending(line[word.end..]) else continue
    form = Form { is_in_capitals: is_name_in_capitals(name), ending }

    // Only its capitals set a name off from one space, and the I of "HAMLET I die" is spoken.
    if ending is :space
        and (not form.is_in_capitals
          or text is "I" | "O" | "A"
          or words.key(text).starts_with("i'")) {
      continue
    }

    longest = Candidate { name, size: word.end + size, form, indent }
  }

  longest
}

// How a script writes its labels.
pub type Habits {
  form: Form,
  indent: Size,
  // Whether blank lines separate its speeches.
  is_spaced: Bool,
  // The names that appear in the usual form, where a speech would begin.
  names: Set<Text>,
}

fn commonest<T: Key + Copy + Owned>(items: [T]) -> T? {
  var counts = Map<T, Int>()
  for item in items { counts.increment(item) }
  counts.entry_list().max_by(entry => entry.value)?.key
}

pub fn Habits.of(found: [(Candidate, Position)]) -> Habits? {
  form = try commonest(found.map(((candidate, _)) => candidate.form))
  usual = found.filter(((candidate, _)) => candidate.form == form)
  spaced = usual.count(((_, position)) => position is :after_blank)
  unspaced = usual.count(((_, position)) => position is :after_sentence | :mid_paragraph)
  is_spaced = spaced > 0 and spaced >= unspaced
  sure = usual.filter(((_, position)) => may_begin_speech(position, is_spaced))
  Habits {
    form,
    indent: try commonest(usual.map(((candidate, _)) => candidate.indent)),
    is_spaced,
    names: Set.of(sure.map(((candidate, _)) => words.key(candidate.name))),
  }
}

table may_begin_speech(position: Position, is_spaced: Bool) -> Bool {
  :after_blank or :after_break      | _     => true
  :after_sentence or :mid_paragraph | false => true
  _                                 | _     => false
}

pub fn Habits.is_usual(self, candidate: Candidate) -> Bool { candidate.form == @form }

// Whether a candidate is in the script's usual form, and that form couldn't be a title's.
pub fn Habits.is_unmistakable(self, candidate: Candidate) -> Bool {
  @is_usual(candidate) and @form.ending is :period | :colon
}

pub fn Habits.accepts(self, candidate: Candidate, position: Position) -> Bool {
  form = candidate.form
  is_known = @names.has(words.key(candidate.name))
  may_begin = may_begin_speech(position, @is_spaced)
  opens_paragraph = position is :after_blank | :after_break
  if form.is_in_capitals and form.ending is :colon and (form == @form or is_known) { return true }
  if position is :in_brackets { return false }
  if form.is_in_capitals and form.ending == @form.ending {
    return may_begin or is_known or position is :after_sentence
  }

  match form.ending {
    :space => may_begin and is_known
    _ if form.is_in_capitals => opens_paragraph or (may_begin and is_known)
    :colon =>
      @form.ending is :colon and (is_known or opens_paragraph or (may_begin and form == @form))
    :gap => may_begin and (@form.ending is :gap or (is_known and not @form.is_in_capitals))
    // Any short sentence looks like this form, so only its indent can set it off within a
    // paragraph.
    :period => form == @form and (opens_paragraph or (may_begin and candidate.indent == @indent))
  }
}
