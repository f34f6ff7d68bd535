// Decides what each line of a script is.
import ./apparatus
import ./captions
import ./directions
import ./headings
import ./labels { Candidate, Position, indent }
import ./narration
import ./places { Place }
import ./settling
import ./span { Span }
import ./wording
import ./words

pub type Kind =
  | blank
  | heading(Place)
  | label(Candidate)  // Speech may follow on the same line.
  | direction
  | apparatus  // It's about the play, as a cast list or a license is.
  | text

// A line of the script. If a label follows a direction on its line, each is a Line of its own.
pub data Line { span: Span, kind: Kind }

// Where the line's label ends, which may be on a later line, or else where the line starts.
pub fn Line.body_start(self) -> Size {
  @span.start + if @kind is :label(label) { label.size } else { 0 }
}

// Whether one of these pairs of brackets is still open from an earlier line.
pub fn Line.begins_inside(self, pairs: [Span]) -> Bool {
  @span.start > 0 and span.covers(pairs, @span.start - 1)
}

pub spec fn are_in_order(lines: [Line]) -> Bool {
  every at, line in lines {
    every earlier in 0..at { lines[earlier].span.end <= line.span.start }
  }
}

pub fn classify(script: Str) -> List<Line> {
  claim are_in_order(result)

  // The guessing is done on a copy with plain spaces, which has the same lines and characters.
  plain = with_plain_spaces(script)
  var lines = List<Line>(), plain_end = 0, end = 0
  for line in guess(plain) {
    invariant are_in_order(lines) and every earlier in lines { earlier.span.end <= end }

    start = end + size_in(script[end..], plain[plain_end..line.span.start])
    (plain_end, end) = (line.span.end, start + size_in(script[start..], line.span.text_in(plain)))
    lines.push(Line {
      span: Span { start, end },
      kind: resized(line.kind, plain[line.span.start..], script[start..]),
    })
  }

  lines
}

fn with_plain_spaces(script: Str) -> Text {
  var plain = ""
  for char in script.chars {
    plain.push_char(if char.utf8_size() > 1 and char.is_space() { ' ' } else { char })
  }

  plain
}

// `original` begins as `plain` does, but takes more bytes if it has other kinds of space.
fn size_in(original: Str, plain: Str) -> Size {
  if original.starts_with(plain) {
    plain.size
  } else {
    original.first_chars(plain.char_count()).size
  }
}

fn resized(kind: Kind, plain: Str, original: Str) -> Kind {
  :label(label) = kind else return kind
  :label(label.with_size(size_in(original, plain[..label.size])))
}

fn guess(script: Str) -> List<Line> {
  var lines = first_guesses(script)
  characters = entrants(script, lines)
  mark_entrants_labels(script, edit lines, characters)
  bracketed = sure_brackets(script, lines)
  for edit line in lines {
    if line.begins_inside(bracketed) { line.kind = :text }
  }

  headings.unmark_spoken(script, edit lines)
  enclosed = span.merged(parentheses(script, lines) + bracketed)
  headings.mark_bracketed(script, edit lines, enclosed)
  apparatus.mark_end_notes(script, edit lines, enclosed)
  apparatus.mark_gutenberg_notices(script, edit lines)
  apparatus.mark_cast_lists(script, edit lines, bracketed)
  headings.mark_prologue_speakers(script, edit lines)
  captions.unmark_spoken(script, edit lines)
  settling.settle_labels(script, edit lines, bracketed, characters)
  captions.mark(script, edit lines, characters)
  settling.unmark_titles(script, edit lines)
  mark_bare_directions(script, edit lines)
  narration.mark(script, edit lines)
  lines
}

// Lines may end in LF, CR LF or CR. A form feed that begins a page isn't part of its first line.
pub fn split_lines(script: Str) -> List<Span> {
  claim span.are_in_order(result)

  var lines = List<Span>(), start = script.size - script.trim_prefix("\u{feff}").size
  while start < script.size {
    invariant span.are_in_order(lines) and every line in lines { line.end <= start }

    line = script[start..].cut_in(ascii_set("\r\n")).0
    end = start + line.size
    lines.push(Span { start: end - line.trim_start_chars("\u{c}").size, end })
    start = end + if script[end..].starts_with("\r\n") { 2 } else { 1 }
  }

  lines
}

// About five lines' worth, which is enough for a direction in a label.
const bytes_below = 400

pub fn text_below(script: Str, line: Span) -> Str { script[line.end..].first_bytes(bytes_below) }

fn first_guesses(script: Str) -> List<Line> {
  spans = split_lines(script)
  is_blank = spans.map(line => words.find(script, line).is_empty())
  List.filled_by(spans.size, at => {
    line = spans[at]
    if is_blank[at] { return Line { span: line, kind: :blank } }
    is_paragraph = (is_blank.get(at - 1) else true) and (is_blank.get(at + 1) else true)
    Line {
      span: line,
      kind: first_guess(line.text_in(script), text_below(script, line), is_paragraph),
    }
  })
}

fn first_guess(line: Str, below: Str, is_paragraph: Bool) -> Kind {
  if headings.parse(line, is_paragraph) is some(heading) { return :heading(heading) }
  if directions.is_cue(line) {
    return if words.keys(line) is ["the", "end"] | ["finis"] { :apparatus } else { :direction }
  }

  if labels.parse(line, below) is some(candidate) { :label(candidate) } else { :text }
}

fn entrants(script: Str, lines: [Line]) -> Set<Text> {
  var cues = List<Span>()
  for at, line in lines {
    // An entrance may be narration, as in "Time enters with his glass."
    text = line.span.text_in(script)
    is_narrated = line.kind is :text
      and lines.get(at - 1)?.kind is some(:blank)
      and text.contains(" enters")
      and not wording.sounds_spoken(text)
    if line.kind is :direction or is_narrated { cues.push(line.span) }
  }

  Set.of(
    (cues + enclosed_in_paragraphs(script, lines)).flat_map(
      cue => directions.entrants(cue.text_in(script))
    )
  )
}

// "SILENCE." and "AUTHOR:" may be labels after all, if someone of that name enters.
fn mark_entrants_labels(script: Str, edit lines: [Line], characters: Set<Text>) {
  for edit line in lines {
    if line.kind is :direction | :text
        and labels.parse(line.span.text_in(script), text_below(script, line.span), characters)
          is some(candidate)
        and characters.has(words.key(candidate.name)) {
      line.kind = :label(candidate)
    }
  }
}

// The square brackets that settle what's in them, however many lines they take. If a pair holds two
// labels, or a heading that opens a paragraph, it's likelier that one was left open by mistake.
fn sure_brackets(script: Str, lines: [Line]) -> List<Span> {
  directions.in_closed_brackets(script).filter(pair => {
    first = lines.partition_point(line => line.span.start <= pair.start)
    end = lines.partition_point(line => line.span.start < pair.end)
    lines[first..end].count(line => line.kind is :label(_)) <= 1 and every at in first..end {
      not (lines[at].kind is :heading(_) and lines[at - 1].kind is :blank)
    }
  })
}

pub fn mark(edit lines: [Line], kind: Kind) {
  for edit line in lines { line.kind = kind }
}

// The first line at or after `from` that satisfies `stops`, or the end.
pub fn run_end(lines: [Line], from: Size, stops: fn(Kind) -> Bool) -> Size {
  from + (lines[from..].find_where(line => stops(line.kind)) else lines[from..].size)
}

fn paragraphs(lines: [Line]) -> List<Span> {
  lines.split_where(line => line.kind is :blank | :heading(_)).filter_map(paragraph => {
    Span { start: (try paragraph.first()).span.start, end: (try paragraph.last()).span.end }
  })
}

// The parentheses that open and close within a paragraph, in order.
fn parentheses(script: Str, lines: [Line]) -> List<Span> {
  paragraphs(lines).flat_map(within => directions.in_parentheses(script, within))
}

// The same, with the square brackets too. None of these reaches past a blank line.
pub fn enclosed_in_paragraphs(script: Str, lines: [Line]) -> List<Span> {
  span.merged(paragraphs(lines).flat_map(within => directions.enclosures(script, within)))
}

pub fn position(script: Str, lines: [Line], at: Size, enclosed: [Span]) -> Position {
  previous = lines.get(at - 1) else return :after_break
  if span.covers(enclosed, lines[at].span.start) { return :in_brackets }
  follows_direction = previous.span.end == lines[at].span.start
  if follows_direction or is_break(script, previous) { return :after_break }
  if previous.kind is not :blank {
    return if ends_sentence(script, previous) { :after_sentence } else { :mid_paragraph }
  }

  // Even a script that doesn't space its speeches may put a blank line after a heading.
  if lines.get(at - 2) is some(earlier) and is_break(script, earlier) {
    :after_break
  } else {
    :after_blank
  }
}

fn ends_sentence(script: Str, line: Line) -> Bool {
  wording.ends_sentence(script[line.body_start()..line.span.end])
}

fn is_break(script: Str, line: Line) -> Bool {
  text = line.span.text_in(script).trim().bytes
  line.kind is :heading(_) | :direction | :apparatus
    or (text.first() is some('[' | '(') and text.last() is some(']' | ')'))
}

// Whether a line comes after directions that evidently interrupt a sentence.
pub fn resumes_sentence(script: Str, lines: [Line], at: Size) -> Bool {
  before = lines[..at].last_where(line => line.kind is :heading(_) or not is_break(script, line))
  before is some(line)
    and line.kind is :label(_) | :text
    and line.span.text_in(script).trim().ends_with(",")
}

// Whether the script evidently encloses all of its directions, so that there's no need to guess.
fn encloses_directions(script: Str, lines: [Line]) -> Bool {
  not enclosed_in_paragraphs(script, lines).is_empty()
    and lines.all(
      line => line.kind is not :direction or not words.keys(line.span.text_in(script)).has("enter")
    )
}

fn mark_bare_directions(script: Str, edit lines: [Line]) {
  if encloses_directions(script, lines) { return }
  var name_words = Set<Text>(), speech_indent = 0
  for line in lines {
    if line.kind is :label(label) { name_words.extend(words.keys(label.name)) }
  }

  var at = 0, awaits_speech = false
  while at < lines.size {
    start = if lines[at].kind is :blank { at + 1 } else { at }
    at = run_end(lines, at + 1, kind => kind is not :text)
    paragraph = lines[start..at].map(line => line.span.text_in(script))
    last = paragraph.last() else continue

    // One space is Project Gutenberg's mark of a direction. Verse and songs are indented by more.
    extra_indent = indent(paragraph[0]) - speech_indent
    is_indented = extra_indent == 1 or extra_indent >= 8
    if lines[start].kind is :text | :direction
        and not awaits_speech
        and directions.is_unmarked(paragraph, name_words, is_indented) {
      mark(edit lines[start..at], :direction)
    } else if lines[start].kind is :label(_) {
      speech_indent = indent(last)
    }

    // Some scripts leave a blank line between a label and its speech.
    awaits_speech = lines[start].kind is :label(_)
      and script[lines[start].body_start()..lines[at - 1].span.end].is_blank()
  }
}

pub fn candidates(
  script: Str,
  lines: [Line],
  enclosed: [Span],
) -> List<(Size, Candidate, Position)> {
  var found = List<(Size, Candidate, Position)>()
  for at, line in lines {
    if line.kind is :label(candidate) {
      found.push((at, candidate, position(script, lines, at, enclosed)))
    }
  }

  found
}
