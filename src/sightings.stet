// Candidates for labels, each with where it was seen. They're the evidence for a script's habits.
import ./labels { Candidate }
import ./layout { Line }
import ./names { Roster }
import ./span { Span }
import ./wording

// What comes before a line. A break is a heading or a direction.
pub type Position = after_blank | after_break | after_sentence | mid_paragraph | in_brackets

pub fn Position.opens_paragraph(self) -> Bool { self is :after_blank | :after_break }

// `at` is the number of its line.
pub data Sighting { at: Size, candidate: Candidate, position: Position }

// The candidates that the lines have so far.
pub fn all(script: Str, lines: [Line], enclosed: [Span]) -> List<Sighting> {
  var found = List<Sighting>()
  for at, line in lines {
    if line.kind is :label(candidate) {
      found.push(Sighting { at, candidate, position: position(script, lines, at, enclosed) })
    }
  }

  found
}

// Those that another way of reading finds, in lines of speech or in place of other labels. `read`
// gets a line and the text below it.
pub fn read_by(
  script: Str,
  lines: [Line],
  enclosed: [Span],
  read: fn(Str, Str) -> Candidate?,
) -> List<Sighting> {
  var found = List<Sighting>()
  for at, line in lines {
    if line.kind is not :text | :label(_) { continue }
    candidate = read(line.span.text_in(script), layout.text_below(script, line.span)) else continue
    found.push(Sighting { at, candidate, position: position(script, lines, at, enclosed) })
  }

  found
}

pub fn on_other_lines(found: [Sighting], than: [Sighting]) -> List<Sighting> {
  taken = Set.of(than.map(seen => seen.at))
  found.filter(seen => not taken.has(seen.at))
}

pub fn names_of(found: [Sighting]) -> Roster {
  var roster = Roster {}
  for seen in found { _ = roster.add(seen.candidate.name) }
  roster
}

// Speech may look like a label once, but seldom twice with the same name. So this drops each of
// `found` that's suspect, unless two of `witnesses` have its name.
pub fn corroborated(
  found: [Sighting],
  witnesses: [Sighting],
  is_suspect: fn(Candidate) -> Bool,
) -> List<Sighting> {
  var once = Roster {}, twice = Roster {}
  for witness in witnesses {
    if not once.add(witness.candidate.name) { _ = twice.add(witness.candidate.name) }
  }

  found.filter(seen => not is_suspect(seen.candidate) or twice.has(seen.candidate.name))
}

// How many come after a blank line, and how many don't. One after a break could be either.
pub fn count_spaced_and_unspaced(found: [Sighting]) -> (Size, Size) {
  (
    found.count(seen => seen.position is :after_blank),
    found.count(seen => seen.position is :after_sentence | :mid_paragraph),
  )
}

pub fn mark_as_labels(edit lines: [Line], found: [Sighting]) {
  for seen in found { lines[seen.at].kind = :label(seen.candidate) }
}

pub fn mark_as_text(edit lines: [Line], found: [Sighting]) {
  for seen in found { lines[seen.at].kind = :text }
}

pub fn position(script: Str, lines: [Line], at: Size, enclosed: [Span]) -> Position {
  previous = lines.get(at - 1) else return :after_break
  if span.covers(enclosed, lines[at].span.start) { return :in_brackets }
  follows_direction = previous.span.end == lines[at].span.start
  if follows_direction or is_break(script, previous) { return :after_break }
  if previous.kind is not :blank {
    return if speech_ends_sentence(script, previous) { :after_sentence } else { :mid_paragraph }
  }

  // Even a script that doesn't space its speeches may put a blank line after a heading.
  if lines.get(at - 2) is some(earlier) and is_break(script, earlier) {
    :after_break
  } else {
    :after_blank
  }
}

fn speech_ends_sentence(script: Str, line: Line) -> Bool {
  wording.ends_sentence(script[line.body_start()..line.span.end])
}

fn is_break(script: Str, line: Line) -> Bool {
  text = line.span.text_in(script).trim().bytes
  line.kind is :heading(_) | :direction | :apparatus
    or (text.first() is some('[' | '(') and text.last() is some(']' | ')'))
}

// Whether a line comes after directions that evidently interrupt a sentence.
pub fn resumes_sentence(script: Str, lines: [Line], at: Size) -> Bool {
  before = lines[..at].last_where(line => line.kind is :heading(_) or not is_break(script, line))
  before is some(line)
    and line.kind is :label(_) | :text
    and line.span.text_in(script).trim().ends_with(",")
}
