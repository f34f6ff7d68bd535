// A script as lines, each with what it's taken for so far. guesses.stet has the passes that decide.
import ./directions
import ./labels { Candidate }
import ./names { Roster }
import ./places { Place }
import ./span { Span }

pub type Kind =
  | blank
  | heading(Place)
  | label(Candidate)  // Speech may follow on the same line.
  | direction
  | apparatus  // It's about the play, as a cast list or a license is.
  | text

// A line of the script. If a label follows a direction on its line, each is a Line of its own.
pub data Line { span: Span, kind: Kind }

// Where the line's label ends, which may be on a later line, or else where the line starts.
pub fn Line.body_start(self) -> Size {
  @span.start + if @kind is :label(label) { label.size } else { 0 }
}

// Whether one of these pairs of brackets is still open from an earlier line.
pub fn Line.begins_inside(self, pairs: [Span]) -> Bool {
  @span.start > 0 and span.covers(pairs, @span.start - 1)
}

pub spec fn are_in_order(lines: [Line]) -> Bool {
  every at, line in lines {
    every earlier in 0..at { lines[earlier].span.end <= line.span.start }
  }
}

// Lines may end in LF, CR LF or CR. A form feed that begins a page isn't part of its first line.
pub fn split_lines(script: Str) -> List<Span> {
  claim span.are_in_order(result)

  var lines = List<Span>(), start = script.size - script.trim_prefix("\u{feff}").size
  while start < script.size {
    invariant span.are_in_order(lines) and every line in lines { line.end <= start }

    line = script[start..].cut_in(ascii_set("\r\n")).0
    end = start + line.size
    lines.push(Span { start: end - line.trim_start_chars("\u{c}").size, end })
    start = end + if script[end..].starts_with("\r\n") { 2 } else { 1 }
  }

  lines
}

// About five lines' worth, which is enough for a direction in a label.
const bytes_below = 400

pub fn text_below(script: Str, line: Span) -> Str { script[line.end..].first_bytes(bytes_below) }

pub fn mark(edit lines: [Line], kind: Kind) {
  for edit line in lines { line.kind = kind }
}

// The first line at or after `from` that satisfies `stops`, or the end.
pub fn run_end(lines: [Line], from: Size, stops: fn(Kind) -> Bool) -> Size {
  from + (lines[from..].find_where(line => stops(line.kind)) else lines[from..].size)
}

pub fn first_heading(lines: [Line]) -> Size? { lines.find_where(line => line.kind is :heading(_)) }

// What's before the first heading may be a title page. With no heading, nothing is taken for one.
pub fn front_end(lines: [Line]) -> Size { first_heading(lines) else 0 }

fn paragraphs(lines: [Line]) -> List<Span> {
  lines.split_where(line => line.kind is :blank | :heading(_)).filter_map(paragraph => {
    Span { start: (try paragraph.first()).span.start, end: (try paragraph.last()).span.end }
  })
}

// The parentheses that open and close within a paragraph, in order.
pub fn parentheses(script: Str, lines: [Line]) -> List<Span> {
  paragraphs(lines).flat_map(within => directions.in_parentheses(script, within))
}

// The same, with the square brackets too. None of these reaches past a blank line.
pub fn enclosed_in_paragraphs(script: Str, lines: [Line]) -> List<Span> {
  span.merged(paragraphs(lines).flat_map(within => directions.enclosures(script, within)))
}

// The names in the labels that satisfy `counts`, as they're spelled.
pub fn spellings(lines: [Line], counts: fn(Candidate) -> Bool) -> Set<Text> {
  var found = Set<Text>()
  for line in lines {
    if line.kind is :label(label) and counts(label) { _ = found.add(label.name) }
  }

  found
}

// Those who have a label with no manner.
pub fn plain_speakers(lines: [Line]) -> Roster {
  Roster.of(spellings(lines, label => not label.has_manner).keys())
}
