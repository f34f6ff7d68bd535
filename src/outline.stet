// Divides a script into scenes and speeches, and finds what's spoken in each speech.
import ./directions
import ./headings { Place }
import ./layout { Line }
import ./span { Span }

pub data Scene { place: Place, lines: List<Span> }

pub fn Scene.span(self) -> Span {
  Span { start: @lines[0].start, end: @lines[@lines.size - 1].end }
}

pub type Speech {
  pub readonly scene: Size,
  pub readonly name: Text,
  pub readonly label: Span,
  pub readonly directions: List<Span>,
  pub readonly spoken: List<Span>,
}
  claim every part in @spoken { is_clear_of(part, @label, @directions) }
  claim span.are_in_order(@spoken)

// Whether a part of a speech has nothing of its label or its directions.
pub spec fn is_clear_of(part: Span, label: Span, unspoken: [Span]) -> Bool {
  label.end <= part.start and every direction in unspoken { part.is_apart_from(direction) }
}

pub data Outline { scenes: List<Scene>, speeches: List<Speech> }

// A speech whose directions haven't been found yet. Its label begins the first of its lines.
data Draft { scene: Size, name: Text, label: Span, lines: List<Line> }

fn Draft.body(self) -> Span {
  Span { start: @label.end, end: @lines[@lines.size - 1].span.end }
}

pub fn parse(script: Str) -> Outline {
  var scenes = List<Scene>(), drafts = List<Draft>(), place = Place {}
  for lines in split_before(layout.classify(script), line => line.kind is :heading(_)) {
    if lines[0].kind is :heading(heading) { place = place.after(heading) }
    drafts += drafts_in(lines, scenes.size)
    shown = lines.filter(line => line.kind is not :apparatus)
    scenes.push(Scene { place, lines: shown.map(line => line.span) })
  }

  parentheses = drafts.flat_map(draft => directions.in_parentheses(script, draft.body()))
  parenthesized = Set.of(directions.among_parentheses(script, parentheses))
  Outline { scenes, speeches: drafts.map(draft => finish(script, draft, parenthesized)) }
}

// Groups the lines, starting a new group at each one that satisfies `begins_group`.
fn split_before(lines: [Line], begins_group: fn(Line) -> Bool) -> List<List<Line>> {
  var groups = List<List<Line>>()
  for line in lines {
    if groups.is_empty() or begins_group(line) { groups.push([]) }
    groups[groups.size - 1].push(line)
  }

  groups
}

// Text that comes before a scene's first label sets the stage, so it's in no speech.
fn drafts_in(scene_lines: [Line], scene: Size) -> List<Draft> {
  has_labels = scene_lines.any(line => line.kind is :label(_))
  var drafts = List<Draft>()
  for lines in split_before(scene_lines, line => line.kind is :label(_) | :apparatus) {
    first = lines[0].span
    match lines[0].kind {
      :label(found) => {
        label = Span { ..first, end: first.start + found.size }
        drafts.push(Draft { scene, name: found.name, label, lines })
      }
      // A prologue or an epilogue often names no speaker.
      :heading(Place { section: some(section), .. })
          if not has_labels and section is not :induction => {
        drafts.push(Draft { scene, name: section.title, label: first, lines })
      }
      else => {}
    }
  }

  drafts
}

fn finish(script: Str, draft: Draft, parenthesized: Set<Span>) -> Speech {
  body = draft.body()
  unspoken = span.merged(
    directions.in_brackets(script, body)
      + directions.in_parentheses(script, body).filter(pair => parenthesized.has(pair))
      + draft.lines
        .filter_map(line => bare_direction(script, line))
        .filter(direction => direction.start >= body.start)
  )
  spoken = span.without(body, unspoken)
  Speech { scene: draft.scene, name: draft.name, label: draft.label, directions: unspoken, spoken }
}

fn bare_direction(script: Str, line: Line) -> Span? {
  if line.kind is :direction { return line.span }
  offset = try directions.trailing_exit(line.span.text_in(script))
  Span { ..line.span, start: line.span.start + offset }
}
