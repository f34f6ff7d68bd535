// Divides a script into scenes and speeches, and finds what's spoken in each speech.
import ./directions
import ./guesses
import ./layout { Kind, Line }
import ./margins
import ./places { Place }
import ./span { Span }

pub data Scene { place: Place, lines: List<Span> }

pub fn Scene.span(self) -> Span {
  Span { start: @lines[0].start, end: @lines[@lines.size - 1].end }
}

pub type Speech {
  pub readonly scene: Size,
  pub readonly name: Text,
  pub readonly label: Span,
  // All that follows the label.
  pub readonly body: Span,
  // The numbers in its margin are among these.
  pub readonly directions: List<Span>,
  pub readonly spoken: List<Span>,
}
  claim every part in @spoken { is_clear_of(part, @label, @directions) }
  claim span.are_in_order(@spoken)
  claim @body.start == @label.end and every part in @spoken { @body.contains(part) }
  // All of the body is spoken, apart from its directions.
  claim every offset in @body.start..@body.end {
    @spoken.any(part => part.has(offset)) or @directions.any(cut => cut.has(offset))
  }

// Whether a part of a speech has nothing of its label or its directions.
pub spec fn is_clear_of(part: Span, label: Span, unspoken: [Span]) -> Bool {
  label.end <= part.start and every direction in unspoken { part.is_apart_from(direction) }
}

// Whether a span begins and ends in what a speech has spoken. It may have directions between.
pub spec fn is_quoted_from(quoted: Span, speech: Speech) -> Bool {
  speech.spoken.any(part => part.has(quoted.start))
    and speech.spoken.any(part => part.has(quoted.end - 1))
}

// Whether each speech ends before the later ones' labels.
pub spec fn are_in_order(speeches: [Speech]) -> Bool {
  every at, speech in speeches {
    every earlier in 0..at { speeches[earlier].body.end <= speech.label.start }
  }
}

pub data Outline { scenes: List<Scene>, speeches: List<Speech> }

// A speech whose directions haven't been found yet. It has the lines from `first` up to `end`.
data Draft { scene: Size, name: Text, label: Span, first: Size, end: Size }

fn Draft.body(self, lines: [Line]) -> Span {
  Span { start: @label.end, end: lines[@end - 1].span.end }
}

fn ends_speech(kind: Kind) -> Bool { kind is :label(_) | :heading(_) | :apparatus }

// Whether a speech that begins on line `first` runs up to line `end`.
spec fn runs_to(lines: [Line], first: Int, end: Int) -> Bool {
  0 <= first < end <= lines.size
    and every at in first + 1..end { not ends_speech(lines[at].kind) }
    and (end == lines.size or ends_speech(lines[end].kind))
}

// Whether a line gives a speech this name and label.
spec fn opens_speech(line: Line, name: Str, label: Span) -> Bool {
  label.start == line.span.start and match line.kind {
    :label(found) => name == found.name and label.end == label.start + found.size
    :heading(Place { section: some(section), .. }) => name == section.title and label == line.span
    else => false
  }
}

// Where the headings among the first `count` lines lead.
spec fn place_after(lines: [Line], count: Int) -> Place {
  if not 0 < count <= lines.size { return Place {} }
  before = place_after(lines, count - 1)
  if lines[count - 1].kind is :heading(heading) { before.after(heading) } else { before }
}

pub fn parse(script: Str) -> Outline {
  claim are_in_order(result.speeches)

  // Only a reading shows which numbers come after speech. If some don't, they're put back.
  candidates = margins.candidates(script)
  first = without_numbers(script, candidates)
  numbers = candidates.filter(number => margins.is_unspoken(script, number, first.speeches))
  if numbers.size == candidates.size { first } else { without_numbers(script, numbers) }
}

// Reads the script as if these numbers weren't there.
fn without_numbers(script: Str, numbers: [Span]) -> Outline {
  proved require span.are_in_order(numbers)
  claim are_in_order(result.speeches)

  unnumbered = margins.blanked(script, numbers)
  from_lines(unnumbered, guesses.classify(unnumbered), numbers)
}

fn from_lines(script: Str, lines: [Line], numbers: [Span]) -> Outline {
  proved require layout.are_in_order(lines) and span.are_in_order(numbers)
  claim are_in_order(result.speeches)

  // Every label begins a speech.
  claim every line in lines {
    if line.kind is :label(_) {
      result.speeches.any(speech => opens_speech(line, speech.name, speech.label))
    }
  }

  // A speech has its own label's name and the place that the headings above it give, and runs to
  // the next label, heading or apparatus.
  claim every speech in result.speeches {
    any first in 0..lines.size {
      opens_speech(lines[first], speech.name, speech.label)
        and result.scenes.get(speech.scene)?.place == place_after(lines, first + 1)
        and any end in 1..=lines.size {
          runs_to(lines, first, end) and speech.body.end == lines[end - 1].span.end
        }
    }
  }

  // Nobody speaks a heading, the apparatus or a line that's a direction.
  claim every speech in result.speeches { leaves_unspoken_lines(speech, lines) }

  // Nor does anyone speak a number in the margin.
  claim every speech in result.speeches { leaves_unspoken(speech, numbers) }

  (scenes, drafts) = divide(lines)
  parentheses = drafts.flat_map(draft => directions.in_parentheses(script, draft.body(lines)))
  parenthesized = Set.of(directions.among_parentheses(script, parentheses))
  Outline {
    scenes,
    speeches: drafts.map(draft => finish(script, lines, draft, parenthesized, numbers)),
  }
}

spec fn leaves_unspoken(speech: Speech, numbers: [Span]) -> Bool {
  every number in numbers {
    every part in speech.spoken { part.is_apart_from(number) }
  }
}

spec fn leaves_unspoken_lines(speech: Speech, lines: [Line]) -> Bool {
  every line in lines {
    if line.kind is :heading(_) | :apparatus | :direction {
      every part in speech.spoken { part.is_apart_from(line.span) }
    }
  }
}

// Whether the drafts begin on the lines from `start` up to `end`, in order, and miss no label.
spec fn are_drafts_of(drafts: [Draft], lines: [Line], start: Int, end: Int) -> Bool {
  0 <= start <= end <= lines.size
    and every at, draft in drafts {
      start <= draft.first < end
        and runs_to(lines, draft.first, draft.end)
        and opens_speech(lines[draft.first], draft.name, draft.label)
        and every earlier in 0..at { drafts[earlier].first < draft.first }
    }
    and every at in start..end {
      if lines[at].kind is :label(_) { drafts.any(draft => draft.first == at) }
    }
}

fn divide(lines: [Line]) -> (List<Scene>, List<Draft>) {
  claim are_drafts_of(result.1, lines, 0, lines.size)
  claim every draft in result.1 {
    result.0.get(draft.scene)?.place == place_after(lines, draft.first + 1)
  }

  var scenes = List<Scene>(), drafts = List<Draft>(), place = Place {}, start = 0
  while start < lines.size {
    invariant are_drafts_of(drafts, lines, 0, start) and place == place_after(lines, start)

    end = layout.run_end(lines, start + 1, kind => kind is :heading(_))
    if lines[start].kind is :heading(heading) { place = place.after(heading) }
    prove every at in start..end { place_after(lines, at + 1) == place }
    drafts += drafts_in(lines, start, end, scenes.size)
    scenes.push(Scene { place, lines: shown_lines(lines[start..end]) })
    start = end
  }

  (scenes, drafts)
}

// A label that follows a direction on its line is shown there.
fn shown_lines(lines: [Line]) -> List<Span> {
  var shown = List<Span>()
  for line in lines {
    if line.kind is not :apparatus { span.add_joined(edit shown, line.span) }
  }

  shown
}

// The scene has the lines from `start` up to `end`. Text that comes before its first label sets the
// stage, so it's in no speech.
fn drafts_in(lines: [Line], start: Size, end: Size, scene: Size) -> List<Draft> {
  claim are_drafts_of(result, lines, start, end)
  claim every draft in result { draft.scene == scene }

  has_labels = lines[start..end].any(line => line.kind is :label(_))
  var drafts = List<Draft>()
  for first in start..end {
    invariant are_drafts_of(drafts, lines, start, first)

    line = lines[first].span
    (name, label) = match lines[first].kind {
      :label(found) => (found.name[..], Span { ..line, end: line.start + found.size })
      // A prologue or an epilogue often names no speaker.
      :heading(Place { section: some(section), .. })
        if not has_labels and section is not :induction => (section.title, line)
      else => continue
    }

    speech_end = layout.run_end(lines, first + 1, ends_speech)
    drafts.push(Draft { scene, name, label, first, end: speech_end })
  }

  drafts
}

fn finish(
  script: Str,
  lines: [Line],
  draft: Draft,
  parenthesized: Set<Span>,
  numbers: [Span],
) -> Speech {
  proved require span.are_in_order(numbers)
  claim leaves_unspoken(result, numbers)
  claim result.scene == draft.scene and result.name == draft.name and result.label == draft.label
  claim result.body.end == lines[draft.end - 1].span.end
  claim if layout.are_in_order(lines)
      and runs_to(lines, draft.first, draft.end)
      and opens_speech(lines[draft.first], draft.name, draft.label) {
    leaves_unspoken_lines(result, lines)
  }

  body = draft.body(lines)
  unspoken = directions.in_brackets(script, body)
    + directions.in_parentheses(script, body).filter(
      pair => parenthesized.has(pair) or directions.is_beside_name(script, draft.label, pair)
    )
    + lines[draft.first..draft.end].filter_map(line => bare_direction(script, line, body))
    + span.overlapping(numbers, body)

  spoken = span.without(body, unspoken)
  Speech {
    scene: draft.scene,
    name: draft.name,
    label: draft.label,
    body,
    directions: unspoken,
    spoken,
  }
}

// An exit that begins inside a label is part of its manner.
fn bare_direction(script: Str, line: Line, body: Span) -> Span? {
  claim if line.kind is :direction { result == line.span }

  if line.kind is :direction { return line.span }
  start = line.span.start + (try directions.trailing_exit(line.span.text_in(script)))
  if start >= body.start { Span { ..line.span, start } } else { none }
}
