// Finding speaker labels. One line can't show whether "Horatio." names a speaker or is spoken, so
// this finds candidates, and then judges each by the habits of the whole script.
import ./directions
import ./span { Span }
import ./words

// What sets a name off from its speech. `gap` is a line break, a tab, two spaces or a direction.
pub type Ending = period | colon | gap | space

data Form { is_in_capitals: Bool, ending: Ending }

// The start of a line that looks like a label.
pub type Candidate {
  pub readonly name: Text,
  // How many bytes it takes, from the start of its line. A manner may take it past that line's end.
  pub readonly size: Size,
  form: Form,
  indent: Size,
  // Whether it says how the line is spoken, as "PROCTOR, with a cry:" does.
  pub readonly has_manner: Bool,
  is_emphasized: Bool,
  // Whether the rest of the script has to confirm its name, which is then as sure as one in
  // capitals.
  is_confirmed: Bool = false,
}

// What comes before a candidate's line. A break is a heading or a direction.
pub type Position = after_blank | after_break | after_sentence | mid_paragraph | in_brackets

const emphasis = ascii_set("_*")
const max_name_words = 8
const max_phrase_words = 3
const particles = words.keys("and of the de la du van von")
const roles = words.keys("man woman boy girl lord lady witch citizen servant soldier guard")
const ranks = words.keys("adm cpl det fr gen gov insp maj pvt sen sr")
const prefixes = words.split("De Di Du Fitz La Le Mac Mc Van").map(prefix => "{prefix}")
const linking_words = words.keys("and at behind beside for from of on over the to toward with")
const interjections = words.keys("""
  i o oh ah yes no ay nay well now so look listen come hark wait stop why what good never nothing
  ok okay help remember farewell title author
  """)

// Whether what's between two words keeps them in one name. `name` is that name so far, and ends
// with the word `previous`.
fn joins_name(name: Str, previous: Str, between: Str, next: Str) -> Bool {
  match between {
    " " | "-" | " & " | "/" | " #" => true
    ", " => words.is_in_capitals(previous)
    ". " => words.is_abbreviation(previous)
      or ends_in_ordinal(name)
      or (is_initial_or_rank(previous) and not interjections.has(words.key(next)))
    else => false
  }
}

fn is_initial(word: Str) -> Bool {
  word.char_count() == 1 and words.is_capitalized(word) and word != "I"
}

// Each may be a whole label too, as in "K. Who knocks?" or "Sen. Hail!"
fn is_initial_or_rank(word: Str) -> Bool { is_initial(word) or ranks.has(words.key(word)) }

fn has_initial_or_rank(name: Str) -> Bool {
  name.words().any(part => part.strip_suffix(".") is some(word) and is_initial_or_rank(word))
}

// Whether a label with this name could be the start of a longer name, as "MRS." or "M." could.
pub fn is_title(name: Str) -> Bool { words.is_abbreviation(name) or is_initial_or_rank(name) }

// The period in "1. WITCH" is part of the name, but the one in "GUARD 2. Yes." ends it.
fn ends_in_ordinal(name: Str) -> Bool {
  parts = name.words().list()
  begins_name = parts.get(parts.size - 2)
      .map(link => link == "&" or link.ends_with(",") or particles.has(words.key(link)))
    else true
  begins_name and parts.last()?.to_int() is not none
}

fn is_name_word(word: Str) -> Bool { words.is_capitalized(word) or word[0].is_digit() }

fn is_name_in_capitals(name: Str) -> Bool {
  words.split(name).all(word => {
    words.is_in_capitals(word)
      or prefixes.any(prefix => words.is_in_capitals(word.trim_prefix(prefix)))
      or word[0].is_digit()
      or particles.has(word)
  })
}

// True of the words between the name and the colon in "NURSE, calling:" or "ORGON, to Dorine:".
// These show a manner even in a script whose other labels don't end in a colon.
fn is_evident_manner(text: Str) -> Bool {
  keys = words.keys(text)
  1 <= keys.size <= 4
    and (keys[0] is "to" | "aside" or keys[0].ends_with("ing") or keys[0].ends_with("ly"))
}

// Reads what follows a name on its line, and says how much of it belongs to the label.
fn parse_ending(after_name: Str, below: Str) -> (Ending, Size)? {
  rest = after_name.trim_start_chars(emphasis)
  taken = after_name.size - rest.size
  if rest.starts_with(".") and not rest.starts_with("..") { return (:period, taken + 1) }
  if rest.trim_start().strip_prefix(":") is some(speech) {
    return (:colon, after_name.size - speech.size)
  }

  if rest.strip_prefix(", ")?.cut(':') is some((manner, some(speech)))
      and is_evident_manner(manner) {
    return (:colon, after_name.size - speech.size)
  }

  if rest.strip_prefix(" ") is some(speech) and words.is_capitalized(speech) {
    return (:space, taken)
  }

  // A direction may come before the mark, as in "NORA (softly): Yes."
  direction = rest.trim_prefix(",").trim_start().trim_start_chars(emphasis)
  if direction.starts_with("[") or direction.starts_with("(") {
    closer = if direction.starts_with("[") { "]" } else { ")" }
    after = direction.cut_text(closer).1 else below.cut_text(closer).1 else ""
    return match after.trim_start_chars(emphasis).get(0) {
      some('.') => (:period, taken)
      some(':') => (:colon, taken)
      else => (:gap, taken)
    }
  }

  if rest.is_blank() or rest.starts_with("\t") or rest.starts_with("  ") {
    (:gap, taken)
  } else {
    none
  }
}

pub fn indent(line: Str) -> Size { line.size - line.trim_start().size }

fn is_emphasized(line: Str) -> Bool {
  line.trim_start().bytes.first() is some(mark) and emphasis.has(mark)
}

// The names that a line could begin with, from the shortest, each with its last word. An
// interjection, or a phrase such as "Police officer", is a name only if it's one of `characters`.
fn leading_names(line: Str, characters: Set<Text>) -> List<(Span, Str)> {
  var names = List<(Span, Str)>()
  spans = words.find(line, Span { start: 0, end: line.size })
  start = (spans.first() else return names).start
  if not line[..start].trim().trim_chars(emphasis).is_empty() { return names }

  var is_phrase = false
  for index, word in spans.first_items(max_name_words) {
    text = word.text_in(line)
    if index > 0 {
      previous = spans[index - 1]
      if not joins_name(
        line[start..previous.end],
        previous.text_in(line),
        line[previous.end..word.start],
        text,
      ) {
        break
      }

      if particles.has(text) { continue }
    }

    is_phrase = is_phrase or not (is_name_word(text) or (index > 0 and roles.has(text)))
    if is_phrase and (index == 0 or index >= max_phrase_words) { break }
    name = line[start..word.end]
    key = words.key(name)
    if name.to_int() is not none
        or ((is_phrase or interjections.has(key)) and not characters.has(key)) {
      continue
    }

    names.push((Span { start, end: word.end }, text))
  }

  names
}

// The I of "HAMLET I die" is spoken, though it's in capitals.
fn is_always_capital(word: Str) -> Bool {
  word is "I" | "O" | "A" or words.key(word).starts_with("i'")
}

// `below` is the next few lines, in which a direction beside the name may close.
pub fn parse(line: Str, below: Str = "", characters: Set<Text> = Set()) -> Candidate? {
  // The longest name wins, so that "MRS. LINDE." isn't taken for "MRS."
  var longest: Candidate? = none
  for (found, last_word) in leading_names(line, characters) {
    name = found.text_in(line)
    (ending, size) = parse_ending(line[found.end..], below) else continue
    form = Form { is_in_capitals: is_name_in_capitals(name), ending }

    // Only its capitals set a name off from one space.
    if ending is :space and (not form.is_in_capitals or is_always_capital(last_word)) { continue }

    // "K. HENRY." and "M. Jourdain:" are labels, but "K. Tomorrow." is K's speech.
    is_sure = ending is :colon or (form.is_in_capitals and ending is not :space)
    if not is_sure and has_initial_or_rank(name) { continue }

    has_manner = line[found.end..found.end + size].has(',')
    longest = Candidate {
      name,
      size: found.end + size,
      form,
      indent: indent(line),
      has_manner,
      is_emphasized: is_emphasized(line),
    }
  }

  longest
}

// Whether this could be what a speaker says after one space, as "exits with a torch" couldn't. What
// begins with a digit or a loose mark needs a name that's known.
fn may_be_speech(text: Str, is_known: Bool) -> Bool {
  first = words.find(text, Span { start: 0, end: text.size }).first() else return is_known
  (marks, word) = (text[..first.start].trim_chars(emphasis), first.text_in(text))
  match marks {
    "" => words.is_capitalized(word) or (is_known and word[0].is_digit())
    "'" | "’" | "‘" | "..." | "…" | "—" | "--" => true
    "& " => false
    else => is_known or (words.is_capitalized(word) and not marks.has(' '))
  }
}

// Whether what follows this label begins as "NO, I won't" does, with a word that's seldom a name's.
pub fn Candidate.precedes_interjection(self, line: Str) -> Bool {
  words.split(line[@size..]).first() is some(word)
    and (is_always_capital(word) or interjections.has(words.key(word)))
}

// Whether its name could go on, as the one in "LADY MACBETH, alone" does.
pub fn Candidate.precedes_capitals(self, line: Str) -> Bool {
  words.is_capitalized(line[@size..].trim_start())
    and words.split(line[@size..]).first() is some(word)
    and words.is_in_capitals(word)
    and not is_always_capital(word)
}

// Reads a line as if one space set off its label, so "GRAVEDIGGER Yes." isn't all a name.
// `speakers` has the names that are known so far.
pub fn parse_before_space(
  line: Str,
  below: Str,
  characters: Set<Text>,
  speakers: Set<Text>,
) -> Candidate? {
  var longest: Candidate? = none
  for (found, last_word) in leading_names(line, characters) {
    name = found.text_in(line)
    if not is_name_in_capitals(name) { break }
    if words.key(name) == name { continue }  // The "3rd" of "3rd Lord" has no capitals.
    is_known = speakers.has(words.key(name))
    is_exclaimed = longest is some(shorter) and shorter.precedes_interjection(line)
    if longest is some(shorter) and speakers.has(words.key(shorter.name)) {
      if is_exclaimed { break }
      if not is_known { continue }
    }

    rest = line[found.end..].trim_start_chars(emphasis)
    ending = parse_ending(rest, below).map(((mark, _)) => mark)
    is_spoken = match ending {
      // A direction may begin the speech.
      some(:gap) => not (rest.is_blank() or rest.starts_with("\t") or rest.starts_with("  "))
      some(:period | :colon) => false
      else => rest.strip_prefix(" ") is some(speech) and may_be_speech(speech, is_known)
    }

    if is_spoken {
      if is_always_capital(last_word) and ending != :gap { continue }
      longest = Candidate {
        name,
        size: line.size - rest.size,
        form: Form { is_in_capitals: true, ending: :space },
        indent: indent(line),
        has_manner: false,
        is_emphasized: is_emphasized(line),
      }
    } else if is_known
        or ending == :gap
        or (not is_exclaimed and (ending is not none or narrates(line, name))) {
      longest = none  // All of this is a name, as in "LADY MACBETH exits slowly."
    }
  }

  longest
}

fn narrates(line: Str, name: Str) -> Bool {
  directions.narrates(line, Set.of(words.keys(name))) and not directions.sounds_spoken(line)
}

// Reads a label such as "K. Hen.", which `parse` takes for K's.
pub fn parse_initial_and_word(line: Str, below: Str) -> Candidate? {
  text = line.trim_start().trim_start_chars(emphasis)
  initial = text.first_chars(1)
  rest = try text[initial.size..].strip_prefix(". ")
  word = try words.split(rest).first()
  after = try rest.strip_prefix(word)
  (:period, size) = try parse_ending(after, below) else return none
  if not is_initial(initial) or not words.is_capitalized(word) or is_name_in_capitals(word) {
    return none
  }

  Candidate {
    name: "{initial}. {word}",
    size: line.size - after.size + size,
    form: Form { is_in_capitals: false, ending: :period },
    indent: indent(line),
    has_manner: false,
    is_emphasized: is_emphasized(line),
    is_confirmed: true,
  }
}

// Reads a label of two or three words and a colon, of which only the first needs a capital.
pub fn parse_phrase(line: Str, below: Str) -> Candidate? {
  (opening, some(_)) = line.cut_in(ascii_set(":([")) else return none
  name = opening.cut(',').0.trim().trim_chars(emphasis).trim().trim_chars(emphasis)
  if not words.is_capitalized(name) or words.is_in_capitals(name) { return none }
  if not 2 <= words.split(name).size <= max_phrase_words { return none }

  found = try parse(line, below, Set.of([words.key(name)]))
  if found.name == name and found.form.ending is :colon {
    Candidate { ..found, is_confirmed: true }
  } else {
    none
  }
}

pub fn Candidate.with_size(self, size: Size) -> Candidate { Candidate { ..self, size } }

pub fn Candidate.is_in_capitals(self) -> Bool { @form.is_in_capitals }

pub fn Candidate.ending(self) -> Ending { @form.ending }

// Whether it looks more like a label than a short sentence such as "Tomorrow." does.
pub fn Candidate.stands_out(self) -> Bool { @form.is_in_capitals or @form.ending is :colon }

pub fn Candidate.is_plain_with_colon(self) -> Bool { @form.ending is :colon and not @has_manner }

// Speech can look like a label with a manner, as "Parris, hear this:" does.
fn Candidate.needs_plain_label(self) -> Bool { @has_manner and not @form.is_in_capitals }

// Whether a comma in this name is between names, as it isn't in "PARRIS, Betty" or "PARRIS, 45".
fn joins_only_names(name: Str) -> Bool {
  not name.has(',')
    or (is_name_in_capitals(name) and name.split(',').all(part => part.trim().to_int() is none))
}

// The last word of a line that breaks off in the middle of a sentence.
fn open_end(line: Str) -> Str? {
  last = try words.find(line, Span { start: 0, end: line.size }).last()
  (word, marks) = (last.text_in(line), line[last.end..].trim())
  is_finished = marks.chars.any(mark => mark is '.' | '!' | '?' | '…' | '-' | '–' | '—' | ']')
  if not is_finished or (marks == "." and words.is_abbreviation(word)) { word } else { none }
}

// How a script writes its labels.
pub type Habits {
  form: Form,
  indent: Size,
  // Whether blank lines separate its speeches, and whether they don't. A script shows neither if
  // each of its labels follows a heading or a direction.
  is_spaced: Bool,
  is_unspaced: Bool,
  // The names that are confirmed, or appear in the usual form, where a speech would begin.
  names: Set<Text>,
  // Those of them that appear in italics or bold, if most labels do.
  emphasized_names: Set<Text>? = none,
}

fn commonest<T: Key + Copy + Owned>(items: [T]) -> T? {
  var counts = Map<T, Int>()
  for item in items { counts.increment(item) }
  counts.entry_list().max_by(entry => entry.value)?.key
}

fn commonest_form(found: [(Candidate, Position)]) -> Form? {
  form = try commonest(found.map(((candidate, _)) => candidate.form))

  // A name such as "K" is in capitals in any script, so it can't show the habit by itself.
  names = names_of(found.filter(((candidate, _)) => candidate.form == form)).keys()
  is_one_initial = names is [only] and only.char_count() == 1
  plain = Form { ..form, is_in_capitals: false }
  if is_one_initial and found.any(((candidate, _)) => candidate.form == plain) {
    plain
  } else {
    form
  }
}

pub fn Habits.of(found: [(Candidate, Position)]) -> Habits? {
  // A direction that wraps may have a name at the start of a line.
  unenclosed = found.filter(((_, position)) => position is not :in_brackets)
  form = try (commonest_form(unenclosed) else commonest_form(found))
  usual = found.filter(((candidate, _)) => candidate.form == form)
  spaced = usual.count(((_, position)) => position is :after_blank)
  unspaced = usual.count(((_, position)) => position is :after_sentence | :mid_paragraph)
  is_spaced = spaced > 0 and spaced >= unspaced
  sure = usual.filter(((candidate, position)) => {
    may_begin_speech(position, is_spaced) and not candidate.needs_plain_label()
  })

  confirmed = found.filter(((candidate, position)) => {
    candidate.is_confirmed and may_begin_speech(position, is_spaced)
  })

  emphasized = sure.filter(((candidate, _)) => candidate.is_emphasized)
  Habits {
    form,
    indent: try commonest(usual.map(((candidate, _)) => candidate.indent)),
    is_spaced,
    is_unspaced: unspaced > spaced,
    names: names_of(sure + confirmed),
    emphasized_names: if emphasized.size * 2 > sure.size { names_of(emphasized) } else { none },
  }
}

fn names_of(found: [(Candidate, Position)]) -> Set<Text> {
  Set.of(found.map(((candidate, _)) => words.key(candidate.name)))
}

// The habits of a script like The Crucible, for trying whether a script has manners.
pub fn Habits.with_colons() -> Habits {
  Habits {
    form: Form { is_in_capitals: true, ending: :colon },
    indent: 0,
    is_spaced: true,
    is_unspaced: false,
    names: Set(),
  }
}

pub fn Habits.has_colons(self) -> Bool { @form.ending is :colon }

pub fn Habits.has_single_spaces(self) -> Bool { @form.ending is :space }

pub fn Habits.has_gaps(self) -> Bool { @form.ending is :gap }

// Whether its labels look like "Exe." or "Jack."
pub fn Habits.looks_like_sentences(self) -> Bool {
  @form.ending is :period and not @form.is_in_capitals
}

table may_begin_speech(position: Position, is_spaced: Bool) -> Bool {
  :after_blank or :after_break      | _     => true
  :after_sentence or :mid_paragraph | false => true
  _                                 | _     => false
}

pub fn Habits.is_usual(self, candidate: Candidate) -> Bool { candidate.form == @form }

// Whether a candidate is in the script's usual form, and that form couldn't be a title's.
pub fn Habits.is_unmistakable(self, candidate: Candidate) -> Bool {
  @is_usual(candidate) and @form.ending is :period | :colon
}

pub fn Habits.accepts(self, candidate: Candidate, position: Position) -> Bool {
  form = candidate.form
  is_known = @names.has(words.key(candidate.name))
  may_begin = may_begin_speech(position, @is_spaced)
  opens_paragraph = position is :after_blank | :after_break
  if form.is_in_capitals and form.ending is :colon and (form == @form or is_known) { return true }
  if position is :in_brackets { return false }

  if candidate.needs_plain_label() { return false }  // The other labels decide these.
  if (form.is_in_capitals or candidate.is_confirmed) and form.ending == @form.ending {
    return may_begin or is_known or position is :after_sentence
  }

  match form.ending {
    :space => may_begin and is_known
    _ if form.is_in_capitals => opens_paragraph or (may_begin and is_known)
    :colon =>
      @form.ending is :colon and (is_known or opens_paragraph or (may_begin and form == @form))
    :gap => may_begin and (@form.ending is :gap or (is_known and not @form.is_in_capitals))
    // Any short sentence looks like this form, so it needs the script's italics, and within a
    // paragraph its indent.
    :period => form == @form
      and (candidate.is_emphasized or (@emphasized_names?.has(words.key(candidate.name)) else true))
      and (opens_paragraph or (may_begin and candidate.indent == @indent))
  }
}

// "Dorine, aside:" needn't open a paragraph in a script that has none. The candidate is from
// `parse`, which reads only an evident manner.
pub fn Habits.accepts_evident_manner(
  self,
  candidate: Candidate,
  position: Position,
  plain_names: Set<Text>,
) -> Bool {
  @is_unspaced
    and candidate.needs_plain_label()
    and position is not :in_brackets
    and plain_names.has(candidate.name)
}

// Reads a name and a comma as the start of a label, which a colon ends after `size` bytes.
pub fn Habits.parse_with_manner(self, line: Str, size: Size) -> Candidate? {
  if not line.first_bytes(size).has(',') { return none }
  (found, _) = try leading_names(line, @names).last_where(((each, _)) => {
    line[each.end..].trim_start_chars(emphasis).starts_with(",")
      and joins_only_names(each.text_in(line))
  })

  name = found.text_in(line)

  // What follows the comma in "MACBETH, LENNOX:" is another speaker.
  is_joint = parse(line) is some(plain)
    and plain.name.size > name.size
    and plain.is_plain_with_colon()
    and (plain.form.is_in_capitals or @names.has(words.key(plain.name[name.size + 1..].trim())))
  if is_joint { return none }

  form = Form { is_in_capitals: is_name_in_capitals(name), ending: :colon }
  Candidate {
    name,
    size,
    form,
    indent: indent(line),
    has_manner: true,
    is_emphasized: is_emphasized(line),
  }
}

// `previous` is the line before, and `plain_names` has the names in the script's plain labels, as
// they're spelled.
pub fn Habits.accepts_manner(
  self,
  candidate: Candidate,
  position: Position,
  previous: Str,
  plain_names: Set<Text>,
) -> Bool {
  if candidate.needs_plain_label() {
    return position is :after_blank | :after_break and plain_names.has(candidate.name)
  }

  may_begin_speech(position, @is_spaced)
    or (position is not :in_brackets and open_end(previous) is none)
}

// Whether a manner could run on from this line to the next, though that looks like a label or a
// direction. "SUSANNA, turning to" does run on to "BETTY:", but "BETTY, come here." doesn't.
pub fn Habits.may_run_on(self, line: Str, next_label: Candidate?) -> Bool {
  last_word = open_end(line) else return false

  // With no blank lines to end speeches, it takes more to overrule a label of the usual form.
  is_sure = @is_unspaced and next_label is some(label) and @is_usual(label)
  not is_sure or linking_words.has(last_word) or words.is_abbreviation(last_word)
}
