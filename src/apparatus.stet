// Finds what's about the play and no part of it: notices, cast lists, contents and the title page.
import ./labels
import ./layout
import ./span
import ./words

pub fn mark_gutenberg_notices(script: Str, edit lines: [layout.Line]) {
  if lines.find_where(line => is_notice(line.span.text_in(script), "start")) is some(header_end) {
    layout.mark(edit lines[..header_end + 1], :apparatus)
  }

  if lines.find_where(line => is_notice(line.span.text_in(script), "end")) is some(footer) {
    layout.mark(edit lines[footer..], :apparatus)
  }
}

fn is_notice(line: Str, first_word: Str) -> Bool {
  line.lower_ascii().contains("project gutenberg") and words.keys(line).first() == first_word
}

fn is_cast_title(line: Str) -> Bool {
  is_spoken =
    line.trim().bytes.last() is some('.' | ',' | '?' | '!') and not words.is_in_capitals(line)
  match words.keys(line) {
    ["dramatis", _] => true
    ["cast" | "characters" | "persons"]
      | ["cast", "of", "characters"]
      | ["persons", "represented"]
      | ["the", "characters"]
      | ["characters" | "persons", "in" | "of", "the", "play"]
      | ["the", "persons", "of", "the", "play"] =>
        words.is_capitalized(line.trim()) and not is_spoken
    else => false
  }
}

// A cast list runs to the next heading. If there's none, it's one paragraph.
pub fn mark_cast_lists(script: Str, edit lines: [layout.Line], bracketed: [span.Span]) {
  for at in 0..lines.size {
    if lines[at].kind is :apparatus
        or lines[at].begins_inside(bracketed)
        or not is_cast_title(lines[at].span.text_in(script)) {
      continue
    }

    var end = layout.run_end(lines, at, kind => kind is :heading(_))
    if end == lines.size {
      end = layout.run_end(
        lines,
        layout.run_end(lines, at + 1, kind => kind is not :blank),
        kind => kind is :blank,
      )
    }

    layout.mark(edit lines[at..end], :apparatus)
  }
}

// What comes before the first heading is a title or a cast list, unless the script is an excerpt or
// a chorus opens it.
pub fn is_before_play(
  lines: [layout.Line],
  first_heading: Size?,
  at: Size,
  candidate: labels.Candidate,
  habits: labels.Habits,
) -> Bool {
  first = first_heading else return false
  if at >= first { return false }
  is_excerpt =
    lines[first].kind is :heading(place) and max(place.act else 1, place.scene else 1) > 1
  is_chorus = words.key(candidate.name) is "chorus" | "narrator"
  not (habits.is_unmistakable(candidate) and (is_excerpt or is_chorus))
}

// A table of contents is a run of headings with next to no speech, after which its first heading
// comes again.
pub fn mark_contents(edit lines: [layout.Line], first: Size, habits: labels.Habits) {
  again = layout.run_end(lines, first + 1, kind => kind == lines[first].kind)
  listed = lines[first..again].count(line => line.kind is :heading(_))
  speeches =
    lines[first..again].count(line => line.kind is :label(label) and habits.is_usual(label))
  if again < lines.size and speeches * 2 < listed { layout.mark(edit lines[..again], :apparatus) }
}
