// Parts of the script as styled text, in which what isn't spoken is set apart from what is.
import extra/tui { Frame, Run, Style, StyledRange }
import ./play { Play }
import ./span { Span }

pub const unspoken_style = Style { dim: true, italic: true }
pub const label_style = Style { dim: true, color: :cyan }
pub const hit_style = Style { color: :yellow, bold: true }
pub const neighbor_style = Style { color: :green, underline: true }

pub fn styled(part: Span, style: Style) -> StyledRange {
  StyledRange { start: part.start, end: part.end, style }
}

// Later highlights are drawn over earlier ones.
pub fn runs(play: Play, part: Span, highlights: [StyledRange]) -> List<Run> {
  var ranges: List<StyledRange> = [styled(part, unspoken_style)]
  begun = play.speeches.partition_point(speech => speech.label.start <= part.start)
  for speech in play.speeches[max(begun - 1, 0)..] {
    if speech.label.start >= part.end { break }
    ranges.push(styled(speech.label, label_style))
    for spoken in speech.spoken {
      if not spoken.is_apart_from(part) { ranges.push(styled(spoken, Style {})) }
    }
  }

  ranges.extend(highlights)
  tui.styled_runs(part.text_in(play.script), ranges, offset: part.start)
}

// Puts text on one line, with a single space for each stretch of white space.
pub fn flattened(parts: [Run]) -> List<Run> {
  var flat = List<Run>(), follows_space = false
  for part in parts {
    var text = ""
    for char in part.text.chars {
      if not char.is_space() { text.push_char(char) } else if not follows_space { text.push(' ') }
      follows_space = char.is_space()
    }

    flat.push(Run { text, style: part.style })
  }

  flat
}

// Enough bytes to fill a column, allowing for indents and for letters that take several.
const bytes_per_column = 8

// Draws a hit in the center of a row, with as much of its scene as fits on each side.
pub fn draw_centered(
  edit frame: Frame,
  play: Play,
  hit: Span,
  scene: Span,
  highlights: [StyledRange],
) {
  room = frame.columns / 2 * bytes_per_column
  start = hit.start - play.script[scene.start..hit.start].last_bytes(room).size
  end = hit.end + play.script[hit.end..scene.end].first_bytes(room).size
  before = flattened(runs(play, Span { start, end: hit.start }, highlights))
  middle = flattened(runs(play, hit, highlights))
  after = flattened(runs(play, Span { start: hit.end, end }, highlights))

  column = (frame.columns - tui.row_width(middle)) / 2
  frame.put_row(column - tui.row_width(before), 0, before + middle + after)
}
