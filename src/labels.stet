// Finding speaker labels. One line can't show whether "Horatio." names a speaker or is spoken, so
// this finds candidates, and then judges each by the habits of the whole script.
import ./directions
import ./names { Name, Roster, Trust }
import ./punctuation { emphasis }
import ./wording
import ./words

// What sets a name off from its speech. `gap` is a line break, a tab, two spaces or a direction.
pub type Ending = period | colon | gap | space

pub data Form { is_in_capitals: Bool, ending: Ending }

// The start of a line that looks like a label.
pub type Candidate {
  pub readonly name: Text,
  pub readonly trust: Trust,
  // How many bytes it takes, from the start of its line. A manner may take it past that line's end.
  pub readonly size: Size,
  pub readonly form: Form,
  pub readonly indent: Size,
  // Whether it says how the line is spoken, as "PROCTOR, with a cry:" does.
  pub readonly has_manner: Bool,
  pub readonly is_emphasized: Bool,
}

pub fn Candidate.new(line: Str, name: Name, ending: Ending, size: Size) -> Candidate {
  Candidate {
    name: name.text,
    trust: name.trust,
    size,
    form: Form { is_in_capitals: names.is_in_capitals(name.text), ending },
    indent: indent(line),
    has_manner: begins_manner(line[name.end..min(size, line.size)]),
    is_emphasized: line.trim_start().bytes.first() is some(mark) and emphasis.has(mark),
  }
}

// What comes before a candidate's line. A break is a heading or a direction.
pub type Position = after_blank | after_break | after_sentence | mid_paragraph | in_brackets

// What follows the dash in "HALE - softly:", as a hyphen in "JEAN-PAUL:" isn't one.
fn after_dash(after_name: Str) -> Str? {
  rest = after_name.trim_start()
  for dash in ["--", "—", "–", "- "] {
    if rest.strip_prefix(dash) is some(manner) { return manner }
  }

  after_name.strip_prefix(" -")
}

fn begins_manner(after_name: Str) -> Bool {
  rest = after_name.trim_start_chars(emphasis)
  rest.starts_with(",") or after_dash(rest) is not none
}

// Reads what follows a name on its line, and says how much of it belongs to the label.
fn parse_ending(after_name: Str, below: Str) -> (Ending, Size)? {
  rest = after_name.trim_start_chars(emphasis)
  taken = after_name.size - rest.size
  if rest.starts_with(".") and not rest.starts_with("..") { return (:period, taken + 1) }
  if rest.trim_start().strip_prefix(":") is some(speech) {
    return (:colon, after_name.size - speech.size)
  }

  if (rest.strip_prefix(", ") else after_dash(rest))?.cut(':') is some((manner, some(speech)))
      and wording.is_evident_manner(manner) {
    return (:colon, after_name.size - speech.size)
  }

  if rest.strip_prefix(" ") is some(speech) and words.is_capitalized(speech) {
    return (:space, taken)
  }

  // A direction may come before the mark, as in "NORA (softly): Yes."
  direction = (after_dash(rest) else rest.trim_prefix(",")).trim_start().trim_start_chars(emphasis)
  if direction.starts_with("[") or direction.starts_with("(") {
    closer = if direction.starts_with("[") { "]" } else { ")" }
    after = direction.cut_text(closer).1 else below.cut_text(closer).1 else ""
    return match after.trim_start_chars(emphasis).get(0) {
      some(':') => (:colon, taken)
      _ if after_dash(rest) is not none => none
      some('.') => (:period, taken)
      else => (:gap, taken)
    }
  }

  if rest.is_blank() or rest.starts_with("\t") or rest.starts_with("  ") {
    (:gap, taken)
  } else {
    none
  }
}

pub fn indent(line: Str) -> Size { line.size - line.trim_start().size }

// `below` is the next few lines, in which a direction beside the name may close. `known` and
// `least` say which names are read, as they do in `names.leading`.
pub fn parse(
  line: Str,
  below: Str = "",
  known: Roster = Roster {},
  least: Trust = :sure,
) -> Candidate? {
  // The longest name wins, so that "MRS. LINDE." isn't taken for "MRS."
  for name in reverse names.leading(line, known, least) {
    (ending, taken) = parse_ending(line[name.end..], below) else continue
    if can_end(name, ending) { return Candidate.new(line, name, ending, name.end + taken) }
  }

  none
}

// Whether an ending is enough to show where this name stops.
fn can_end(name: Name, ending: Ending) -> Bool {
  if ending is :colon { return true }
  if name.trust is :doubtful or name.text.ends_with(".") { return false }

  // "K. HENRY." is a label, but "K. Tomorrow." is K's speech.
  is_simple = name.trust is :sure and not names.may_hold_label(name.text)
  if ending is not :space { return is_simple or names.is_in_capitals(name.text) }

  // Only its capitals set a name off from one space.
  is_simple and names.is_in_capitals(name.text) and not names.is_always_capital(name.last_word)
}

// Reads a label such as "JUROR NO. 8:", which `parse` cuts short or misses.
pub fn parse_whole_name(line: Str, below: Str, speakers: Roster) -> Candidate? {
  found = try parse(line, below, speakers, :doubtful)

  // "Rule No. 1: never lie" is speech.
  is_spoken = not found.form.is_in_capitals and words.begins_in_lower_case(line[found.size..])
  if found.trust is :sure or is_spoken { none } else { found }
}

// Whether this could be what a speaker says after one space, as "exits with a torch" couldn't. What
// begins with a digit or a loose mark needs a name that's known.
fn may_be_speech(text: Str, is_known: Bool) -> Bool {
  first = words.spans(text).first() else return is_known
  (marks, word) = (text[..first.start].trim_chars(emphasis), first.text_in(text))
  match marks.trim() {
    "" => words.is_capitalized(word) or (is_known and word[0].is_digit())
    "'" | "’" | "‘" | "..." | "…" => true
    "—" | "--" if not marks.has(' ') => true
    "&" => false
    _ if words.begins_in_lower_case(word) => is_known and wording.sounds_spoken(text)
    else => is_known or (words.is_capitalized(word) and not marks.has(' '))
  }
}

// Whether what follows this label begins as "NO, I won't" does, with a word that's seldom a name's.
pub fn Candidate.precedes_interjection(self, line: Str) -> Bool {
  words.split(line[@size..]).first() is some(word) and names.is_seldom_in_name(word)
}

// Whether its name could go on, as the one in "LADY MACBETH, alone" does.
pub fn Candidate.precedes_capitals(self, line: Str) -> Bool {
  words.is_capitalized(line[@size..].trim_start())
    and words.split(line[@size..]).first() is some(word)
    and words.is_in_capitals(word)
    and not names.is_always_capital(word)
}

// Reads a line as if one space set off its label, so "GRAVEDIGGER Yes." isn't all a name.
// `speakers` has the names that are known so far.
pub fn parse_before_space(line: Str, below: Str, known: Roster, speakers: Roster) -> Candidate? {
  var longest: Candidate? = none
  for found in names.leading(line, known, :evident) {
    name = found.text
    if not names.is_in_capitals(name) { break }
    if words.key(name) == name { continue }  // The "3rd" of "3rd Lord" has no capitals.
    is_known = speakers.has(name)
    is_exclaimed = longest is some(shorter) and shorter.precedes_interjection(line)
    if longest is some(shorter) and speakers.has(shorter.name) {
      if is_exclaimed { break }
      if not is_known { continue }
    }

    rest = line[found.end..].trim_start_chars(emphasis)
    ending = parse_ending(rest, below).map(((mark, _)) => mark)
    is_spoken = match ending {
      // A direction may begin the speech.
      some(:gap) => not (rest.is_blank() or rest.starts_with("\t") or rest.starts_with("  "))
      some(:period | :colon) => false
      else => rest.strip_prefix(" ") is some(speech) and may_be_speech(speech, is_known)
    }

    if is_spoken {
      if names.is_always_capital(found.last_word) and ending != :gap { continue }
      longest = Candidate.new(line, found, :space, line.size - rest.size)
    } else if is_known
        or ending == :gap
        or (not is_exclaimed and (ending is not none or is_narration_about(line, name))) {
      longest = none  // All of this is a name, as in "LADY MACBETH exits slowly."
    }
  }

  longest
}

fn is_narration_about(line: Str, name: Str) -> Bool {
  directions.has_name_and_verb(line, Set.of(words.keys(name))) and not wording.sounds_spoken(line)
}

// Reads a label such as "K. Hen.", which `parse` takes for K's.
pub fn parse_initial_and_word(line: Str, below: Str) -> Candidate? {
  text = line.trim_start().trim_start_chars(emphasis)
  initial = text.first_chars(1)
  rest = try text[initial.size..].strip_prefix(". ")
  word = try words.split(rest).first()
  after = try rest.strip_prefix(word)
  (:period, size) = try parse_ending(after, below) else return none
  if not names.is_initial(initial) or not words.is_capitalized(word) or names.is_in_capitals(word) {
    return none
  }

  end = line.size - after.size
  name = Name { text: line[line.size - text.size..end], last_word: word, end, trust: :confirmed }
  Candidate.new(line, name, :period, end + size)
}

// Reads a label of two or three words and a colon, of which only the first needs a capital.
pub fn parse_phrase(line: Str, below: Str) -> Candidate? {
  (opening, some(_)) = line.cut_in(ascii_set(":([")) else return none
  name = opening.cut(',').0.trim().trim_chars(emphasis).trim().trim_chars(emphasis)
  if not words.is_capitalized(name) or words.is_in_capitals(name) { return none }
  if not 2 <= words.split(name).size <= names.max_phrase_words { return none }

  found = try parse(line, below, Roster.of([name]))
  if found.name == name and found.form.ending is :colon {
    Candidate { ..found, trust: found.trust.once_confirmed() }
  } else {
    none
  }
}

pub fn Candidate.with_size(self, size: Size) -> Candidate { Candidate { ..self, size } }

pub fn Candidate.is_in_capitals(self) -> Bool { @form.is_in_capitals }

pub fn Candidate.ending(self) -> Ending { @form.ending }

// Whether it looks more like a label than a short sentence such as "Tomorrow." does.
pub fn Candidate.stands_out(self) -> Bool { @form.is_in_capitals or @form.ending is :colon }

pub fn Candidate.is_plain_with_colon(self) -> Bool { @form.ending is :colon and not @has_manner }

// Speech can look like a label with a manner, as "Parris, hear this:" does.
fn Candidate.needs_plain_label(self) -> Bool { @has_manner and not @form.is_in_capitals }

// Whether a comma in this name is between names, as it isn't in "PARRIS, Betty" or "PARRIS, 45".
fn joins_only_names(name: Str) -> Bool {
  not name.has(',')
    or (names.is_in_capitals(name) and name.split(',').all(part => part.trim().to_int() is none))
}

// How a script writes its labels.
pub type Habits {
  form: Form,
  indent: Size,
  // Whether blank lines separate its speeches, and whether they don't. A script shows neither if
  // each of its labels follows a heading or a direction.
  is_spaced: Bool,
  is_unspaced: Bool,
  // The names that are confirmed, or appear in the usual form, where a speech would begin.
  speakers: Roster,
  // Those of them that appear in italics or bold, if most labels do.
  emphasized_speakers: Roster? = none,
}

fn commonest<T: Key + Copy + Owned>(items: [T]) -> T? {
  var counts = Map<T, Int>()
  for item in items { counts.increment(item) }
  counts.entry_list().max_by(entry => entry.value)?.key
}

fn commonest_form(found: [(Candidate, Position)]) -> Form? {
  form = try commonest(found.map(((candidate, _)) => candidate.form))

  // A name such as "K" is in capitals in any script, so it can't show the habit by itself.
  keys = names_of(found.filter(((candidate, _)) => candidate.form == form)).keys.keys()
  is_one_initial = keys is [only] and only.char_count() == 1
  plain = Form { ..form, is_in_capitals: false }
  if is_one_initial and found.any(((candidate, _)) => candidate.form == plain) {
    plain
  } else {
    form
  }
}

pub fn Habits.of(found: [(Candidate, Position)]) -> Habits? {
  // A direction that wraps may have a name at the start of a line.
  unenclosed = found.filter(((_, position)) => position is not :in_brackets)
  form = try (commonest_form(unenclosed) else commonest_form(found))
  usual = found.filter(((candidate, _)) => candidate.form == form)
  spaced = usual.count(((_, position)) => position is :after_blank)
  unspaced = usual.count(((_, position)) => position is :after_sentence | :mid_paragraph)
  is_spaced = spaced > 0 and spaced >= unspaced
  sure = usual.filter(((candidate, position)) => {
    may_begin_speech(position, is_spaced) and not candidate.needs_plain_label()
  })

  confirmed = found.filter(((candidate, position)) => {
    candidate.trust.is_confirmed() and may_begin_speech(position, is_spaced)
  })

  emphasized = sure.filter(((candidate, _)) => candidate.is_emphasized)
  Habits {
    form,
    indent: try commonest(usual.map(((candidate, _)) => candidate.indent)),
    is_spaced,
    is_unspaced: unspaced > spaced,
    speakers: names_of(sure + confirmed),
    emphasized_speakers: if emphasized.size * 2 > sure.size { names_of(emphasized) } else { none },
  }
}

fn names_of(found: [(Candidate, Position)]) -> Roster {
  Roster.of(found.map(((candidate, _)) => candidate.name))
}

// The habits of a script like The Crucible, for trying whether a script has manners.
pub fn Habits.with_colons() -> Habits {
  Habits {
    form: Form { is_in_capitals: true, ending: :colon },
    indent: 0,
    is_spaced: true,
    is_unspaced: false,
    speakers: Roster {},
  }
}

pub fn Habits.has_colons(self) -> Bool { @form.ending is :colon }

pub fn Habits.has_single_spaces(self) -> Bool { @form.ending is :space }

pub fn Habits.has_gaps(self) -> Bool { @form.ending is :gap }

// Whether its labels look like "Exe." or "Jack."
pub fn Habits.looks_like_sentences(self) -> Bool {
  @form.ending is :period and not @form.is_in_capitals
}

table may_begin_speech(position: Position, is_spaced: Bool) -> Bool {
  :after_blank or :after_break      | _     => true
  :after_sentence or :mid_paragraph | false => true
  _                                 | _     => false
}

pub fn Habits.may_begin_speech(self, position: Position) -> Bool {
  may_begin_speech(position, @is_spaced)
}

pub fn Habits.is_usual(self, candidate: Candidate) -> Bool { candidate.form == @form }

// Whether a candidate is in the script's usual form, and that form couldn't be a title's.
pub fn Habits.is_unmistakable(self, candidate: Candidate) -> Bool {
  @is_usual(candidate) and @form.ending is :period | :colon
}

pub fn Habits.accepts(self, candidate: Candidate, position: Position) -> Bool {
  form = candidate.form
  is_known = @speakers.has(candidate.name)
  may_begin = may_begin_speech(position, @is_spaced)
  opens_paragraph = position is :after_blank | :after_break
  if form.is_in_capitals and form.ending is :colon and (form == @form or is_known) { return true }
  if position is :in_brackets { return false }

  if candidate.needs_plain_label() { return false }  // The other labels decide these.
  if (form.is_in_capitals or candidate.trust.is_confirmed()) and form.ending == @form.ending {
    return may_begin or is_known or position is :after_sentence
  }

  match form.ending {
    :space => may_begin and is_known
    _ if form.is_in_capitals => opens_paragraph or (may_begin and is_known)
    :colon =>
      @form.ending is :colon and (is_known or opens_paragraph or (may_begin and form == @form))
    :gap => may_begin and (@form.ending is :gap or (is_known and not @form.is_in_capitals))
    // Any short sentence looks like this form, so it needs the script's italics, and within a
    // paragraph its indent.
    :period => form == @form
      and (candidate.is_emphasized or (@emphasized_speakers?.has(candidate.name) else true))
      and (opens_paragraph or (may_begin and candidate.indent == @indent))
  }
}

// "Dorine, aside:" needn't open a paragraph in a script that has none. The candidate is from
// `parse`, which reads only an evident manner.
pub fn Habits.accepts_evident_manner(
  self,
  candidate: Candidate,
  position: Position,
  plain_names: Set<Text>,
) -> Bool {
  @is_unspaced
    and candidate.needs_plain_label()
    and position is not :in_brackets
    and plain_names.has(candidate.name)
}

// "LIEUT. KAFFEE" is one name, but "ANN. WARNING" isn't if ANN is a speaker.
fn Habits.rules_out(self, name: Str, trust: Trust) -> Bool {
  trust is :doubtful and not @speakers.has(name) and @speakers.has(name.cut('.').0)
}

// The candidate is from `parse_whole_name`.
pub fn Habits.accepts_whole_name(self, candidate: Candidate, position: Position) -> Bool {
  if candidate.form.ending != @form.ending or position is :in_brackets { return false }
  @speakers.has(candidate.name)
    or (may_begin_speech(position, @is_spaced)
      and (candidate.trust is :evident or candidate.form.is_in_capitals)
      and not @rules_out(candidate.name, candidate.trust))
}

// Reads a name and a comma or a dash as the start of a label, which a colon ends after `size`
// bytes.
pub fn Habits.parse_with_manner(self, line: Str, size: Size) -> Candidate? {
  label = line.first_bytes(size)
  if not punctuation.has_dash_or(label, ",") { return none }
  found = try names.leading(line, @speakers, :doubtful).last_where(each => {
    begins_manner(line[each.end..])
      and joins_only_names(each.text)
      and not @rules_out(each.text, each.trust)
  })

  name = found.text
  is_caption = directions.captions.has(name) and after_dash(line[found.end..]) is not none

  // What follows the comma in "MACBETH, LENNOX:" is another speaker.
  is_joint = parse(line, "", @speakers, :doubtful) is some(plain)
    and plain.name.size > name.size
    and plain.is_plain_with_colon()
    and (plain.form.is_in_capitals or @speakers.has(plain.name[name.size + 1..].trim()))
  if is_joint or (is_caption and not @speakers.has(name)) { return none }

  Candidate.new(line, found, :colon, size)
}

// `previous` is the line before, and `plain_names` has the names in the script's plain labels, as
// they're spelled.
pub fn Habits.accepts_manner(
  self,
  candidate: Candidate,
  position: Position,
  previous: Str,
  plain_names: Set<Text>,
) -> Bool {
  if candidate.needs_plain_label() {
    return position is :after_blank | :after_break and plain_names.has(candidate.name)
  }

  may_begin_speech(position, @is_spaced)
    or (position is not :in_brackets and wording.last_word_if_unstopped(previous) is none)
}

// Whether a manner could run on from this line to the next, though that looks like a label or a
// direction. "SUSANNA, turning to" does run on to "BETTY:", but "BETTY, come here." doesn't.
pub fn Habits.may_run_on(self, line: Str, next_label: Candidate?) -> Bool {
  before_dash = names.leading(line, @speakers, :doubtful).last_where(name => {
    after_dash(line[name.end..].trim_start_chars(emphasis)) is some(rest) and rest.is_blank()
  })

  last_word = before_dash?.last_word else wording.last_word_if_unstopped(line) else return false

  // With no blank lines to end speeches, it takes more to overrule a label of the usual form.
  is_sure = @is_unspaced and next_label is some(label) and @is_usual(label)
  not is_sure or wording.leads_to_name(last_word)
}
