// Finding speaker labels. One line can't show whether "Horatio." names a speaker or is spoken, so
// this finds candidates, and then judges each by the habits of the whole script.
import ./directions
import ./punctuation { emphasis }
import ./wording
import ./words

// What sets a name off from its speech. `gap` is a line break, a tab, two spaces or a direction.
pub type Ending = period | colon | gap | space

data Form { is_in_capitals: Bool, ending: Ending }

// How well a name's words hold together. An evident name, such as "JUROR NO. 8", needs the script's
// form of label. A doubtful one, such as "LIEUT. KAFFEE", looks just like a label and its speech.
type Bond = sure | evident | doubtful

fn weaker(first: Bond, second: Bond) -> Bond {
  if Int(first) > Int(second) { first } else { second }
}

// The start of a line that looks like a label.
pub type Candidate {
  pub readonly name: Text,
  // How many bytes it takes, from the start of its line. A manner may take it past that line's end.
  pub readonly size: Size,
  form: Form,
  indent: Size,
  // Whether it says how the line is spoken, as "PROCTOR, with a cry:" does.
  pub readonly has_manner: Bool,
  is_emphasized: Bool,
  // Whether the rest of the script has to confirm its name, which is then as sure as one in
  // capitals.
  is_confirmed: Bool = false,
  bond: Bond = :sure,
}

// What comes before a candidate's line. A break is a heading or a direction.
pub type Position = after_blank | after_break | after_sentence | mid_paragraph | in_brackets

const max_name_words = 8
const max_phrase_words = 3
const particles = words.keys("and of the de la du van von")
const roles = words.keys("man woman boy girl lord lady witch citizen servant soldier guard")
const prefixes = words.split("De Di Du Fitz La Le Mac Mc Van").map(prefix => "{prefix}")
const interjections = words.keys("""
  i o oh ah yes no ay nay well now so look listen come hark wait stop why what good never nothing
  ok okay help remember farewell title author
  """)

// Whether what's between two words keeps them in one name. `name` is that name so far, and ends
// with the word `previous`.
fn joins_name(name: Str, previous: Str, between: Str, next: Str) -> Bool {
  match between {
    " " | "-" | " & " | "/" | " #" => true
    ", " => words.is_in_capitals(previous)
    ". " => words.is_title(previous)
      or ends_in_ordinal(name)
      or (is_initial_or_rank(previous) and not interjections.has(words.key(next)))
    else => false
  }
}

// The same, for the marks that may be in a name but may also end it.
fn loose_bond(name: Str, previous: Str, between: Str, next: Str) -> Bond? {
  match between {
    "." | ". " if words.key(previous) == "no" and next[0].is_digit() => :evident
    "." if is_letter(previous) and is_letter(next) => :evident
    ". " if previous == "I" and name.has('.') => :evident
    "." | ". " => :doubtful
    ", " if previous[0].is_digit() and words.is_in_capitals(name) => {
      if name.starts_with("{next} ") { :evident } else { :doubtful }
    }
    ". & " if words.is_title(previous) => :evident
    "' " | "’ " if words.key(previous).ends_with("s") => :evident
    else => none
  }
}

fn is_letter(word: Str) -> Bool { word.char_count() == 1 and words.is_capitalized(word) }

fn is_initial(word: Str) -> Bool { is_letter(word) and word != "I" }

// Each may be a whole label too, as in "K. Who knocks?" or "Sen. Hail!"
fn is_initial_or_rank(word: Str) -> Bool { is_initial(word) or words.is_possible_title(word) }

fn has_initial_or_rank(name: Str) -> Bool {
  name.words().any(part => part.strip_suffix(".") is some(word) and is_initial_or_rank(word))
}

// Whether a label with this name could be the start of a longer name, as "MRS." or "M." could.
pub fn may_begin_longer_name(name: Str) -> Bool { words.is_title(name) or is_initial_or_rank(name) }

// The period in "1. WITCH" is part of the name, but the one in "GUARD 2. Yes." ends it.
fn ends_in_ordinal(name: Str) -> Bool {
  parts = name.words().list()
  begins_name = parts.get(parts.size - 2)
      .map(link => link == "&" or link.ends_with(",") or particles.has(words.key(link)))
    else true
  begins_name and parts.last()?.to_int() is not none
}

fn is_name_word(word: Str) -> Bool { words.is_capitalized(word) or word[0].is_digit() }

fn is_name_in_capitals(name: Str) -> Bool {
  words.split(name).all(word => {
    words.is_in_capitals(word)
      or prefixes.any(prefix => words.is_in_capitals(word.trim_prefix(prefix)))
      or word[0].is_digit()
      or particles.has(word)
  })
}

// True of the words between the name and the colon in "NURSE, calling:" or "ORGON, to Dorine:".
// These show a manner even in a script whose other labels don't end in a colon.
fn is_evident_manner(text: Str) -> Bool {
  keys = words.keys(text)
  1 <= keys.size <= 4
    and (keys[0] is "to" | "aside" or keys[0].ends_with("ing") or keys[0].ends_with("ly"))
}

// What follows the dash in "HALE - softly:", as a hyphen in "JEAN-PAUL:" isn't one.
fn after_dash(after_name: Str) -> Str? {
  rest = after_name.trim_start()
  for dash in ["--", "—", "–", "- "] {
    if rest.strip_prefix(dash) is some(manner) { return manner }
  }

  after_name.strip_prefix(" -")
}

fn begins_manner(after_name: Str) -> Bool {
  rest = after_name.trim_start_chars(emphasis)
  rest.starts_with(",") or after_dash(rest) is not none
}

// Reads what follows a name on its line, and says how much of it belongs to the label.
fn parse_ending(after_name: Str, below: Str) -> (Ending, Size)? {
  rest = after_name.trim_start_chars(emphasis)
  taken = after_name.size - rest.size
  if rest.starts_with(".") and not rest.starts_with("..") { return (:period, taken + 1) }
  if rest.trim_start().strip_prefix(":") is some(speech) {
    return (:colon, after_name.size - speech.size)
  }

  if (rest.strip_prefix(", ") else after_dash(rest))?.cut(':') is some((manner, some(speech)))
      and is_evident_manner(manner) {
    return (:colon, after_name.size - speech.size)
  }

  if rest.strip_prefix(" ") is some(speech) and words.is_capitalized(speech) {
    return (:space, taken)
  }

  // A direction may come before the mark, as in "NORA (softly): Yes."
  direction = (after_dash(rest) else rest.trim_prefix(",")).trim_start().trim_start_chars(emphasis)
  if direction.starts_with("[") or direction.starts_with("(") {
    closer = if direction.starts_with("[") { "]" } else { ")" }
    after = direction.cut_text(closer).1 else below.cut_text(closer).1 else ""
    return match after.trim_start_chars(emphasis).get(0) {
      some(':') => (:colon, taken)
      _ if after_dash(rest) is not none => none
      some('.') => (:period, taken)
      else => (:gap, taken)
    }
  }

  if rest.is_blank() or rest.starts_with("\t") or rest.starts_with("  ") {
    (:gap, taken)
  } else {
    none
  }
}

pub fn indent(line: Str) -> Size { line.size - line.trim_start().size }

fn is_emphasized(line: Str) -> Bool {
  line.trim_start().bytes.first() is some(mark) and emphasis.has(mark)
}

// A name that a line could begin with, and where it ends.
data Name { text: Str, last_word: Str, end: Size, bond: Bond }

// The period after "J.B." is part of the name, and the one in "SMITH JR.:" doesn't end its label.
fn Name.with_period(self, line: Str) -> Name? {
  bond = weaker(@bond, :evident)
  if not line[@end..].starts_with(".") { return none }
  if is_letter(@last_word) and @text.ends_with(".{@last_word}") {
    return Name { ..self, text: line[@end - @text.size..@end + 1], end: @end + 1, bond }
  }

  if line[@end..].starts_with(".:") { Name { ..self, end: @end + 1, bond } } else { none }
}

// Whether a loose name ends as "ANN. NO" does, in speech, or as "GUARD 2, ASIDE" does, in a manner.
fn Name.runs_too_far(self, characters: Set<Text>) -> Bool {
  if @bond is :doubtful and not @text.ends_with(".") and is_interjection(@last_word) { return true }
  if @text is "P.S" | "P.S." { return true }
  (_, some(last)) = @text.cut_last(',') else return false
  (is_letter(@last_word) or is_evident_manner(last) or directions.has_stage_word(last))
    and not characters.has(words.key(last.trim()))
}

// The names that a line could begin with, from the shortest. An interjection, a phrase such as
// "Police officer", or a name with a bond that's weaker than `weakest` has to be in `characters`.
fn leading_names(line: Str, characters: Set<Text>, weakest: Bond) -> List<Name> {
  var names = List<Name>()
  spans = words.spans(line)
  start = (spans.first() else return names).start
  if not line[..start].trim().trim_chars(emphasis).is_empty() { return names }

  // "JUROR NO. 3, JUROR NO. 8, JUROR NO. 9" needs more words than other names do.
  var is_phrase = false, bond = Bond.sure
  for index, word in spans.first_items(2 * max_name_words) {
    text = word.text_in(line)
    if index > 0 {
      previous = spans[index - 1]
      (name, between) = (line[start..previous.end], line[previous.end..word.start])
      if not joins_name(name, previous.text_in(line), between, text) {
        bond = weaker(bond, loose_bond(name, previous.text_in(line), between, text) else break)
      }

      if characters.is_empty() and weaker(bond, weakest) != weakest { break }
      if index >= max_name_words and bond is :sure { break }
      if particles.has(text) { continue }
    }

    is_phrase = is_phrase or not (is_name_word(text) or (index > 0 and roles.has(text)))
    if is_phrase and (index == 0 or index >= max_phrase_words or bond is not :sure) { break }
    name = Name { text: line[start..word.end], last_word: text, end: word.end, bond }
    key = words.key(name.text)
    if name.text.to_int() is not none
        or ((is_phrase or interjections.has(key)) and not characters.has(key)) {
      continue
    }

    names.push(name)
    if name.with_period(line) is some(longer) { names.push(longer) }
  }

  names.retain(name => {
    name.bond is :sure
      or characters.has(words.key(name.text))
      or (weaker(name.bond, weakest) == weakest and not name.runs_too_far(characters))
  })

  names
}

// The I of "HAMLET I die" is spoken, though it's in capitals.
fn is_always_capital(word: Str) -> Bool {
  word is "I" | "O" | "A" or words.key(word).starts_with("i'")
}

fn is_interjection(word: Str) -> Bool {
  is_always_capital(word) or interjections.has(words.key(word))
}

// `below` is the next few lines, in which a direction beside the name may close.
pub fn parse(line: Str, below: Str = "", characters: Set<Text> = Set()) -> Candidate? {
  parse_longest(line, below, characters, :sure)
}

fn parse_longest(line: Str, below: Str, characters: Set<Text>, weakest: Bond) -> Candidate? {
  // The longest name wins, so that "MRS. LINDE." isn't taken for "MRS."
  var longest: Candidate? = none
  for found in leading_names(line, characters, weakest) {
    name = found.text
    (ending, size) = parse_ending(line[found.end..], below) else continue
    form = Form { is_in_capitals: is_name_in_capitals(name), ending }

    // Only its capitals set a name off from one space.
    if ending is :space and (not form.is_in_capitals or is_always_capital(found.last_word)) {
      continue
    }

    // "K. HENRY." and "M. Jourdain:" are labels, but "K. Tomorrow." is K's speech.
    is_sure = ending is :colon or (form.is_in_capitals and ending is not :space)
    if not is_sure and (found.bond is not :sure or has_initial_or_rank(name)) { continue }
    if ending is not :colon and (found.bond is :doubtful or name.ends_with(".")) { continue }

    longest = Candidate {
      name,
      size: found.end + size,
      form,
      indent: indent(line),
      has_manner: begins_manner(line[found.end..found.end + size]),
      is_emphasized: is_emphasized(line),
      bond: found.bond,
    }
  }

  longest
}

// Reads a label such as "JUROR NO. 8:", which `parse` cuts short or misses.
pub fn parse_whole_name(line: Str, below: Str, speakers: Set<Text>) -> Candidate? {
  found = try parse_longest(line, below, speakers, :doubtful)

  // "Rule No. 1: never lie" is speech.
  is_spoken = not found.form.is_in_capitals and words.begins_in_lower_case(line[found.size..])
  if found.bond is :sure or is_spoken { none } else { found }
}

// Whether this could be what a speaker says after one space, as "exits with a torch" couldn't. What
// begins with a digit or a loose mark needs a name that's known.
fn may_be_speech(text: Str, is_known: Bool) -> Bool {
  first = words.spans(text).first() else return is_known
  (marks, word) = (text[..first.start].trim_chars(emphasis), first.text_in(text))
  match marks.trim() {
    "" => words.is_capitalized(word) or (is_known and word[0].is_digit())
    "'" | "’" | "‘" | "..." | "…" => true
    "—" | "--" if not marks.has(' ') => true
    "&" => false
    _ if words.begins_in_lower_case(word) => is_known and wording.sounds_spoken(text)
    else => is_known or (words.is_capitalized(word) and not marks.has(' '))
  }
}

// Whether what follows this label begins as "NO, I won't" does, with a word that's seldom a name's.
pub fn Candidate.precedes_interjection(self, line: Str) -> Bool {
  words.split(line[@size..]).first() is some(word) and is_interjection(word)
}

// Whether its name could go on, as the one in "LADY MACBETH, alone" does.
pub fn Candidate.precedes_capitals(self, line: Str) -> Bool {
  words.is_capitalized(line[@size..].trim_start())
    and words.split(line[@size..]).first() is some(word)
    and words.is_in_capitals(word)
    and not is_always_capital(word)
}

// Reads a line as if one space set off its label, so "GRAVEDIGGER Yes." isn't all a name.
// `speakers` has the names that are known so far.
pub fn parse_before_space(
  line: Str,
  below: Str,
  characters: Set<Text>,
  speakers: Set<Text>,
) -> Candidate? {
  var longest: Candidate? = none
  for found in leading_names(line, characters, :evident) {
    name = found.text
    if not is_name_in_capitals(name) { break }
    if words.key(name) == name { continue }  // The "3rd" of "3rd Lord" has no capitals.
    is_known = speakers.has(words.key(name))
    is_exclaimed = longest is some(shorter) and shorter.precedes_interjection(line)
    if longest is some(shorter) and speakers.has(words.key(shorter.name)) {
      if is_exclaimed { break }
      if not is_known { continue }
    }

    rest = line[found.end..].trim_start_chars(emphasis)
    ending = parse_ending(rest, below).map(((mark, _)) => mark)
    is_spoken = match ending {
      // A direction may begin the speech.
      some(:gap) => not (rest.is_blank() or rest.starts_with("\t") or rest.starts_with("  "))
      some(:period | :colon) => false
      else => rest.strip_prefix(" ") is some(speech) and may_be_speech(speech, is_known)
    }

    if is_spoken {
      if is_always_capital(found.last_word) and ending != :gap { continue }
      longest = Candidate {
        name,
        size: line.size - rest.size,
        form: Form { is_in_capitals: true, ending: :space },
        indent: indent(line),
        has_manner: false,
        is_emphasized: is_emphasized(line),
      }
    } else if is_known
        or ending == :gap
        or (not is_exclaimed and (ending is not none or is_narration_about(line, name))) {
      longest = none  // All of this is a name, as in "LADY MACBETH exits slowly."
    }
  }

  longest
}

fn is_narration_about(line: Str, name: Str) -> Bool {
  directions.has_name_and_verb(line, Set.of(words.keys(name))) and not wording.sounds_spoken(line)
}

// Reads a label such as "K. Hen.", which `parse` takes for K's.
pub fn parse_initial_and_word(line: Str, below: Str) -> Candidate? {
  text = line.trim_start().trim_start_chars(emphasis)
  initial = text.first_chars(1)
  rest = try text[initial.size..].strip_prefix(". ")
  word = try words.split(rest).first()
  after = try rest.strip_prefix(word)
  (:period, size) = try parse_ending(after, below) else return none
  if not is_initial(initial) or not words.is_capitalized(word) or is_name_in_capitals(word) {
    return none
  }

  Candidate {
    name: "{initial}. {word}",
    size: line.size - after.size + size,
    form: Form { is_in_capitals: false, ending: :period },
    indent: indent(line),
    has_manner: false,
    is_emphasized: is_emphasized(line),
    is_confirmed: true,
  }
}

// Reads a label of two or three words and a colon, of which only the first needs a capital.
pub fn parse_phrase(line: Str, below: Str) -> Candidate? {
  (opening, some(_)) = line.cut_in(ascii_set(":([")) else return none
  name = opening.cut(',').0.trim().trim_chars(emphasis).trim().trim_chars(emphasis)
  if not words.is_capitalized(name) or words.is_in_capitals(name) { return none }
  if not 2 <= words.split(name).size <= max_phrase_words { return none }

  found = try parse(line, below, Set.of([words.key(name)]))
  if found.name == name and found.form.ending is :colon {
    Candidate { ..found, is_confirmed: true }
  } else {
    none
  }
}

pub fn Candidate.with_size(self, size: Size) -> Candidate { Candidate { ..self, size } }

pub fn Candidate.is_in_capitals(self) -> Bool { @form.is_in_capitals }

pub fn Candidate.is_doubtful(self) -> Bool { @bond is :doubtful }

pub fn Candidate.ending(self) -> Ending { @form.ending }

// Whether it looks more like a label than a short sentence such as "Tomorrow." does.
pub fn Candidate.stands_out(self) -> Bool { @form.is_in_capitals or @form.ending is :colon }

pub fn Candidate.is_plain_with_colon(self) -> Bool { @form.ending is :colon and not @has_manner }

// Speech can look like a label with a manner, as "Parris, hear this:" does.
fn Candidate.needs_plain_label(self) -> Bool { @has_manner and not @form.is_in_capitals }

// Whether a comma in this name is between names, as it isn't in "PARRIS, Betty" or "PARRIS, 45".
fn joins_only_names(name: Str) -> Bool {
  not name.has(',')
    or (is_name_in_capitals(name) and name.split(',').all(part => part.trim().to_int() is none))
}

// How a script writes its labels.
pub type Habits {
  form: Form,
  indent: Size,
  // Whether blank lines separate its speeches, and whether they don't. A script shows neither if
  // each of its labels follows a heading or a direction.
  is_spaced: Bool,
  is_unspaced: Bool,
  // The names that are confirmed, or appear in the usual form, where a speech would begin.
  names: Set<Text>,
  // Those of them that appear in italics or bold, if most labels do.
  emphasized_names: Set<Text>? = none,
}

fn commonest<T: Key + Copy + Owned>(items: [T]) -> T? {
  var counts = Map<T, Int>()
  for item in items { counts.increment(item) }
  counts.entry_list().max_by(entry => entry.value)?.key
}

fn commonest_form(found: [(Candidate, Position)]) -> Form? {
  form = try commonest(found.map(((candidate, _)) => candidate.form))

  // A name such as "K" is in capitals in any script, so it can't show the habit by itself.
  names = names_of(found.filter(((candidate, _)) => candidate.form == form)).keys()
  is_one_initial = names is [only] and only.char_count() == 1
  plain = Form { ..form, is_in_capitals: false }
  if is_one_initial and found.any(((candidate, _)) => candidate.form == plain) {
    plain
  } else {
    form
  }
}

pub fn Habits.of(found: [(Candidate, Position)]) -> Habits? {
  // A direction that wraps may have a name at the start of a line.
  unenclosed = found.filter(((_, position)) => position is not :in_brackets)
  form = try (commonest_form(unenclosed) else commonest_form(found))
  usual = found.filter(((candidate, _)) => candidate.form == form)
  spaced = usual.count(((_, position)) => position is :after_blank)
  unspaced = usual.count(((_, position)) => position is :after_sentence | :mid_paragraph)
  is_spaced = spaced > 0 and spaced >= unspaced
  sure = usual.filter(((candidate, position)) => {
    may_begin_speech(position, is_spaced) and not candidate.needs_plain_label()
  })

  confirmed = found.filter(((candidate, position)) => {
    candidate.is_confirmed and may_begin_speech(position, is_spaced)
  })

  emphasized = sure.filter(((candidate, _)) => candidate.is_emphasized)
  Habits {
    form,
    indent: try commonest(usual.map(((candidate, _)) => candidate.indent)),
    is_spaced,
    is_unspaced: unspaced > spaced,
    names: names_of(sure + confirmed),
    emphasized_names: if emphasized.size * 2 > sure.size { names_of(emphasized) } else { none },
  }
}

fn names_of(found: [(Candidate, Position)]) -> Set<Text> {
  Set.of(found.map(((candidate, _)) => words.key(candidate.name)))
}

// The habits of a script like The Crucible, for trying whether a script has manners.
pub fn Habits.with_colons() -> Habits {
  Habits {
    form: Form { is_in_capitals: true, ending: :colon },
    indent: 0,
    is_spaced: true,
    is_unspaced: false,
    names: Set(),
  }
}

pub fn Habits.has_colons(self) -> Bool { @form.ending is :colon }

pub fn Habits.has_single_spaces(self) -> Bool { @form.ending is :space }

pub fn Habits.has_gaps(self) -> Bool { @form.ending is :gap }

// Whether its labels look like "Exe." or "Jack."
pub fn Habits.looks_like_sentences(self) -> Bool {
  @form.ending is :period and not @form.is_in_capitals
}

table may_begin_speech(position: Position, is_spaced: Bool) -> Bool {
  :after_blank or :after_break      | _     => true
  :after_sentence or :mid_paragraph | false => true
  _                                 | _     => false
}

pub fn Habits.may_begin_speech(self, position: Position) -> Bool {
  may_begin_speech(position, @is_spaced)
}

pub fn Habits.is_usual(self, candidate: Candidate) -> Bool { candidate.form == @form }

// Whether a candidate is in the script's usual form, and that form couldn't be a title's.
pub fn Habits.is_unmistakable(self, candidate: Candidate) -> Bool {
  @is_usual(candidate) and @form.ending is :period | :colon
}

pub fn Habits.accepts(self, candidate: Candidate, position: Position) -> Bool {
  form = candidate.form
  is_known = @names.has(words.key(candidate.name))
  may_begin = may_begin_speech(position, @is_spaced)
  opens_paragraph = position is :after_blank | :after_break
  if form.is_in_capitals and form.ending is :colon and (form == @form or is_known) { return true }
  if position is :in_brackets { return false }

  if candidate.needs_plain_label() { return false }  // The other labels decide these.
  if (form.is_in_capitals or candidate.is_confirmed) and form.ending == @form.ending {
    return may_begin or is_known or position is :after_sentence
  }

  match form.ending {
    :space => may_begin and is_known
    _ if form.is_in_capitals => opens_paragraph or (may_begin and is_known)
    :colon =>
      @form.ending is :colon and (is_known or opens_paragraph or (may_begin and form == @form))
    :gap => may_begin and (@form.ending is :gap or (is_known and not @form.is_in_capitals))
    // Any short sentence looks like this form, so it needs the script's italics, and within a
    // paragraph its indent.
    :period => form == @form
      and (candidate.is_emphasized or (@emphasized_names?.has(words.key(candidate.name)) else true))
      and (opens_paragraph or (may_begin and candidate.indent == @indent))
  }
}

// "Dorine, aside:" needn't open a paragraph in a script that has none. The candidate is from
// `parse`, which reads only an evident manner.
pub fn Habits.accepts_evident_manner(
  self,
  candidate: Candidate,
  position: Position,
  plain_names: Set<Text>,
) -> Bool {
  @is_unspaced
    and candidate.needs_plain_label()
    and position is not :in_brackets
    and plain_names.has(candidate.name)
}

// "LIEUT. KAFFEE" is one name, but "ANN. WARNING" isn't if ANN is a speaker.
fn Habits.rules_out(self, name: Str, bond: Bond) -> Bool {
  bond is :doubtful and not @names.has(words.key(name)) and @names.has(words.key(name.cut('.').0))
}

// The candidate is from `parse_whole_name`.
pub fn Habits.accepts_whole_name(self, candidate: Candidate, position: Position) -> Bool {
  if candidate.form.ending != @form.ending or position is :in_brackets { return false }
  @names.has(words.key(candidate.name))
    or (may_begin_speech(position, @is_spaced)
      and (candidate.bond is :evident or candidate.form.is_in_capitals)
      and not @rules_out(candidate.name, candidate.bond))
}

// Reads a name and a comma or a dash as the start of a label, which a colon ends after `size`
// bytes.
pub fn Habits.parse_with_manner(self, line: Str, size: Size) -> Candidate? {
  label = line.first_bytes(size)
  if not punctuation.has_dash_or(label, ",") { return none }
  found = try leading_names(line, @names, :doubtful).last_where(each => {
    begins_manner(line[each.end..])
      and joins_only_names(each.text)
      and not @rules_out(each.text, each.bond)
  })

  name = found.text
  is_caption = directions.captions.has(name) and after_dash(line[found.end..]) is not none

  // What follows the comma in "MACBETH, LENNOX:" is another speaker.
  is_joint = parse_longest(line, "", @names, :doubtful) is some(plain)
    and plain.name.size > name.size
    and plain.is_plain_with_colon()
    and (plain.form.is_in_capitals or @names.has(words.key(plain.name[name.size + 1..].trim())))
  if is_joint or (is_caption and not @names.has(words.key(name))) { return none }

  form = Form { is_in_capitals: is_name_in_capitals(name), ending: :colon }
  Candidate {
    name,
    size,
    form,
    indent: indent(line),
    has_manner: true,
    is_emphasized: is_emphasized(line),
    bond: found.bond,
  }
}

// `previous` is the line before, and `plain_names` has the names in the script's plain labels, as
// they're spelled.
pub fn Habits.accepts_manner(
  self,
  candidate: Candidate,
  position: Position,
  previous: Str,
  plain_names: Set<Text>,
) -> Bool {
  if candidate.needs_plain_label() {
    return position is :after_blank | :after_break and plain_names.has(candidate.name)
  }

  may_begin_speech(position, @is_spaced)
    or (position is not :in_brackets and wording.last_word_if_unstopped(previous) is none)
}

// Whether a manner could run on from this line to the next, though that looks like a label or a
// direction. "SUSANNA, turning to" does run on to "BETTY:", but "BETTY, come here." doesn't.
pub fn Habits.may_run_on(self, line: Str, next_label: Candidate?) -> Bool {
  before_dash = leading_names(line, @names, :doubtful).last_where(name => {
    after_dash(line[name.end..].trim_start_chars(emphasis)) is some(rest) and rest.is_blank()
  })

  last_word = before_dash?.last_word else wording.last_word_if_unstopped(line) else return false

  // With no blank lines to end speeches, it takes more to overrule a label of the usual form.
  is_sure = @is_unspaced and next_label is some(label) and @is_usual(label)
  not is_sure or wording.leads_to_name(last_word)
}
