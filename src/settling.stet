// Decides which lines have labels. No one line can show that, since the same words could begin a
// speech, so it takes the rest of the script.
import ./apparatus { Front }
import ./habits { Habits }
import ./labels
import ./layout { Line }
import ./long_names
import ./manners
import ./names { Roster }
import ./one_space
import ./punctuation { padding }
import ./sightings { Sighting }
import ./span { Span }
import ./survey { Survey }
import ./words

// Where the rest of a line starts, if it follows square brackets that begin a line.
fn after_directions(script: Str, line: Span, enclosed: [Span]) -> Size? {
  var start = script.skip(line.start, padding), is_first = true
  while start < line.end and span.covering(enclosed, start) is some(pair) {
    if script[pair.start] != '[' or (is_first and not begins_line(script, pair)) { return none }
    (start, is_first) = (script.skip(pair.end, ascii_set(" \t_*.")), false)
  }

  if is_first or start >= line.end { none } else { start }
}

fn begins_line(script: Str, pair: Span) -> Bool {
  script[..pair.start].trim_end_chars(padding).trim_suffix("\u{feff}").bytes.last() is none
    | some('\n' | '\r' | '\x0c')
}

// Makes two lines of "[Enter Carl.] CARL: Yes.", if CARL has a plain label elsewhere.
fn split_after_directions(script: Str, edit lines: List<Line>, enclosed: [Span], habits: Habits) {
  speakers = layout.plain_speakers(lines)
  front = Front.of(script, lines)
  var split = List<Line>()
  for at, line in lines {
    split.push(line)
    if line.kind is not :text { continue }
    rest = Span { ..line.span, start: after_directions(script, line.span, enclosed) else continue }
    text = rest.text_in(script)
    below = layout.text_below(script, rest)
    spaced = if habits.has_single_spaces() {
      one_space.parse(text, below, speakers, speakers)
    } else {
      none
    }

    plain = spaced else labels.parse(text, below, speakers)
    with_manner = if habits.has_colons() { manners.parse(text, text.size, habits) } else { none }
    candidate = with_manner else plain else continue
    if candidate.is_in_capitals()
        and speakers.has(candidate.name)
        and not front.holds(Sighting { at, candidate, position: :after_break }, habits) {
      split[split.size - 1].span.end = rest.start

      // A manner's end is found later, with the others'.
      split.push(Line {
        span: rest,
        kind: if with_manner is none { :label(candidate) } else { :text },
      })
    }
  }

  lines = split
}

// Turns the candidates that aren't labels into text, finds the labels that have a manner, and sets
// the front matter aside.
pub fn settle_labels(script: Str, edit lines: List<Line>, bracketed: [Span], entrants: Roster) {
  enclosed = span.merged(layout.enclosed_in_paragraphs(script, lines) + bracketed)
  one_space.mark(script, edit lines, enclosed, entrants)
  long_names.mark_whole_names(script, edit lines, enclosed)
  long_names.mark_initials(script, edit lines, enclosed)
  long_names.mark_phrases(script, edit lines, enclosed)
  found = sightings.all(script, lines, enclosed)
  Survey { habits, contents_size } = Survey.of(script, lines, enclosed) else return
  layout.mark(edit lines[..contents_size], :apparatus)
  front = Front.of(script, lines)
  rejected = found.filter(seen => {
    seen.at >= contents_size and (front.holds(seen, habits) or not habits.accepts(seen))
  })

  sightings.mark_as_text(edit lines, rejected)
  manners.restore_evident(
    edit lines,
    rejected.filter(seen => not front.holds(seen, habits)),
    habits,
  )
  split_after_directions(script, edit lines, enclosed, habits)
  if habits.has_colons() { manners.mark(script, edit lines, enclosed, habits) }
}

// "MRS. PEARCE returns." looks as if it had the label "MRS.", but that's the start of a name.
pub fn unmark_titles(script: Str, edit lines: [Line]) {
  var name_openings = Set<List<Text>>(), titles = Set<Text>()
  for name in Set.of(lines.filter_map(line => if line.kind is :label(label) {
    label.name
  } else {
    none
  })) {
    name_openings.add(copy words.keys(name).first_items(2))
    for at in 0..name.size {
      if name[at] != '.' { continue }
      titles.add(name[..at])
      name_openings.add(copy words.keys(name).first_items(words.split(name[..at]).size + 1))
    }
  }

  for edit line in lines {
    :label(label) = line.kind else continue
    if not (names.may_begin_longer_name(label.name) or titles.has(label.name)) { continue }
    (opening, size) = (words.keys(line.span.text_in(script)), words.split(label.name).size + 1)
    if opening.size >= size and name_openings.has(opening[..size]) { line.kind = :text }
  }
}
