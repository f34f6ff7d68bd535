// Reads the start of a line as a label: a name, and what sets it off from its speech. That's only a
// candidate, which settling.stet judges against the rest of the script.
import ./names { Name, Roster, Trust }
import ./punctuation { emphasis }
import ./wording
import ./words

// What sets a name off from its speech. `gap` is a line break, a tab, two spaces or a direction.
pub type Ending = period | colon | gap | space

pub data Form { is_in_capitals: Bool, ending: Ending }

// The start of a line that looks like a label.
pub type Candidate {
  pub readonly name: Text,
  pub readonly trust: Trust,
  // How many bytes it takes, from the start of its line. A manner may take it past that line's end.
  pub readonly size: Size,
  pub readonly form: Form,
  pub readonly indent: Size,
  // Whether it says how the line is spoken, as "PROCTOR, with a cry:" does.
  pub readonly has_manner: Bool,
  pub readonly is_emphasized: Bool,
}

pub fn Candidate.new(line: Str, name: Name, ending: Ending, size: Size) -> Candidate {
  Candidate {
    name: name.text,
    trust: name.trust,
    size,
    form: Form { is_in_capitals: names.is_name_in_capitals(name.text), ending },
    indent: indent(line),
    has_manner: begins_manner(line.first_bytes(size)[name.end..]),
    is_emphasized: line.trim_start().bytes.first() is some(mark) and emphasis.has(mark),
  }
}

// What follows the dash in "HALE - softly:", as a hyphen in "JEAN-PAUL:" isn't one.
pub fn after_dash(after_name: Str) -> Str? {
  rest = after_name.trim_start()
  for dash in ["--", "—", "–", "- "] {
    if rest.strip_prefix(dash) is some(manner) { return manner }
  }

  after_name.strip_prefix(" -")
}

pub fn begins_manner(after_name: Str) -> Bool {
  rest = after_name.trim_start_chars(emphasis)
  rest.starts_with(",") or after_dash(rest) is not none
}

// Reads what follows a name on its line, and says how much of it belongs to the label.
pub fn parse_ending(after_name: Str, below: Str) -> (Ending, Size)? {
  rest = after_name.trim_start_chars(emphasis)
  taken = after_name.size - rest.size
  if rest.starts_with(".") and not rest.starts_with("..") { return (:period, taken + 1) }
  if rest.trim_start().strip_prefix(":") is some(speech) {
    return (:colon, after_name.size - speech.size)
  }

  if (rest.strip_prefix(", ") else after_dash(rest))?.cut(':') is some((manner, some(speech)))
      and wording.is_evident_manner(manner) {
    return (:colon, after_name.size - speech.size)
  }

  if rest.strip_prefix(" ") is some(speech) and words.is_capitalized(speech) {
    return (:space, taken)
  }

  // A direction may come before the mark, as in "NORA (softly): Yes."
  direction = (after_dash(rest) else rest.trim_prefix(",")).trim_start().trim_start_chars(emphasis)
  if direction.starts_with("[") or direction.starts_with("(") {
    closer = if direction.starts_with("[") { "]" } else { ")" }
    after = direction.cut_text(closer).1 else below.cut_text(closer).1 else ""
    return match after.trim_start_chars(emphasis).get(0) {
      some(':') => (:colon, taken)
      _ if after_dash(rest) is not none => none
      some('.') => (:period, taken)
      else => (:gap, taken)
    }
  }

  if begins_with_gap(rest) { (:gap, taken) } else { none }
}

pub fn begins_with_gap(rest: Str) -> Bool {
  rest.is_blank() or rest.starts_with("\t") or rest.starts_with("  ")
}

pub fn indent(line: Str) -> Size { line.size - line.trim_start().size }

// `below` is the next few lines, in which a direction beside the name may close. `known` and
// `least` say which names are read, as they do in `names.leading`.
pub fn parse(
  line: Str,
  below: Str = "",
  known: Roster = Roster {},
  least: Trust = :sure,
) -> Candidate? {
  // The longest name wins, so that "MRS. LINDE." isn't taken for "MRS."
  for name in reverse names.leading(line, known, least) {
    (ending, taken) = parse_ending(line[name.end..], below) else continue
    if can_end(name, ending) { return Candidate.new(line, name, ending, name.end + taken) }
  }

  none
}

// Whether an ending is enough to show where this name stops.
fn can_end(name: Name, ending: Ending) -> Bool {
  if ending is :colon { return true }
  if name.trust is :doubtful or name.text.ends_with(".") { return false }

  // "K. HENRY." is a label, but "K. Tomorrow." is K's speech.
  is_simple = name.trust is :sure and not names.may_hold_label(name.text)
  if ending is not :space { return is_simple or names.is_name_in_capitals(name.text) }

  // Only its capitals set a name off from one space.
  is_simple and names.is_name_in_capitals(name.text) and not names.is_always_capital(name.last_word)
}

pub fn Candidate.with_size(self, size: Size) -> Candidate { Candidate { ..self, size } }

pub fn Candidate.confirmed(self) -> Candidate {
  Candidate { ..self, trust: @trust.once_confirmed() }
}

pub fn Candidate.is_in_capitals(self) -> Bool { @form.is_in_capitals }

pub fn Candidate.ending(self) -> Ending { @form.ending }

// Whether it looks more like a label than a short sentence such as "Tomorrow." does.
pub fn Candidate.stands_out(self) -> Bool { @form.is_in_capitals or @form.ending is :colon }

pub fn Candidate.is_plain_with_colon(self) -> Bool { @form.ending is :colon and not @has_manner }

// Speech can look like a label with a manner, as "Parris, hear this:" does.
pub fn Candidate.needs_plain_label(self) -> Bool { @has_manner and not @form.is_in_capitals }
