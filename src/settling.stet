// Decides which lines have labels. No one line can show that, since the same words could begin a
// speech, so it takes the rest of the script. Each pass is in the module for its kind of label.
import ./apparatus { Front }
import ./habits { Habits }
import ./labels { Candidate }
import ./layout { Line }
import ./long_names
import ./manners
import ./names { Roster }
import ./one_space
import ./punctuation { padding }
import ./sightings { Sighting }
import ./span { Span }
import ./survey { Survey }
import ./words

// `bracketed` has the square brackets that may span paragraphs.
pub fn settle_labels(script: Str, edit lines: List<Line>, bracketed: [Span], entrants: Roster) {
  enclosed = span.merged(layout.enclosed_in_paragraphs(script, lines) + bracketed)

  // The habits go by the candidates, so every candidate is found before any is judged.
  find_more_candidates(script, edit lines, enclosed, entrants)

  // Positions depend on the kinds of the lines above, so they're taken before any of those change.
  found = sightings.all(script, lines, enclosed)
  Survey { habits, contents_size } = Survey.of(script, lines, enclosed) else return

  // The contents go first, since the front matter ends at the first heading that's left.
  layout.mark(edit lines[..contents_size], :apparatus)
  judge(script, edit lines, found.filter(seen => seen.at >= contents_size), habits)

  // These need the plain labels that were accepted. Splitting renumbers the lines, so `found` is
  // stale after it, and it leaves a label with a manner for the last pass to read.
  split_after_directions(script, edit lines, enclosed, habits)
  if habits.has_colons() { manners.mark(script, edit lines, enclosed, habits) }
}

// A line has one candidate, so where two of these passes read it, the later one wins. Each also
// takes the script's habits from the candidates that the earlier ones left.
fn find_more_candidates(script: Str, edit lines: [Line], enclosed: [Span], entrants: Roster) {
  // Until this has run, "ANN Yes." looks like a label that ends in a period.
  one_space.mark(script, edit lines, enclosed, entrants)

  // Until this has run, "P.C. JONES:" does too, and is P's.
  long_names.mark_whole_names(script, edit lines, enclosed)

  // One is for labels that end in a period, and the other for those that end in a colon.
  long_names.mark_initials(script, edit lines, enclosed)
  long_names.mark_phrases(script, edit lines, enclosed)
}

// Turns the candidates that aren't labels into text.
fn judge(script: Str, edit lines: [Line], found: [Sighting], habits: Habits) {
  front = Front.of(script, lines)
  sightings.mark_as_text(edit lines, found.filter(seen => front.holds(seen, habits)))
  rejected = found.filter(seen => not front.holds(seen, habits) and not habits.accepts(seen))
  sightings.mark_as_text(edit lines, rejected)

  // A manner that's evident needs a plain label with its name, so the others are judged first.
  manners.restore_evident(edit lines, rejected, habits)
}

// Makes two lines of "[Enter Carl.] CARL: Yes.", if CARL has a plain label elsewhere.
fn split_after_directions(script: Str, edit lines: List<Line>, enclosed: [Span], habits: Habits) {
  speakers = layout.plain_speakers(lines)
  front = Front.of(script, lines)
  var split = List<Line>()
  for at, line in lines {
    split.push(line)
    if line.kind is not :text { continue }
    rest = Span { ..line.span, start: after_directions(script, line.span, enclosed) else continue }
    (candidate, awaits_manner) = read_rest(script, rest, speakers, habits) else continue
    if candidate.is_in_capitals()
        and speakers.has(candidate.name)
        and not front.holds(Sighting { at, candidate, position: :after_break }, habits) {
      split[split.size - 1].span.end = rest.start

      // A manner's end is found later, with the others'.
      split.push(Line { span: rest, kind: if awaits_manner { :text } else { :label(candidate) } })
    }
  }

  lines = split
}

// The label that the rest of a line begins with, and whether it's one for `manners.mark` to read.
fn read_rest(script: Str, rest: Span, speakers: Roster, habits: Habits) -> (Candidate, Bool)? {
  (text, below) = (rest.text_in(script), layout.text_below(script, rest))
  if habits.has_colons() and manners.parse(text, text.size, habits) is some(candidate) {
    return (candidate, true)
  }

  if habits.has_single_spaces()
      and one_space.parse(text, below, speakers, speakers) is some(candidate) {
    return (candidate, false)
  }

  (try labels.parse(text, below, speakers), false)
}

// Where the rest of a line starts, if it follows square brackets that begin a line.
fn after_directions(script: Str, line: Span, enclosed: [Span]) -> Size? {
  var start = script.skip(line.start, padding), is_first = true
  while start < line.end and span.covering(enclosed, start) is some(pair) {
    if script[pair.start] != '[' or (is_first and not begins_line(script, pair)) { return none }
    (start, is_first) = (script.skip(pair.end, ascii_set(" \t_*.")), false)
  }

  if is_first or start >= line.end { none } else { start }
}

fn begins_line(script: Str, pair: Span) -> Bool {
  script[..pair.start].trim_end_chars(padding).trim_suffix("\u{feff}").bytes.last() is none
    | some('\n' | '\r' | '\x0c')
}

// "MRS. PEARCE returns." looks as if it had the label "MRS.", but that's the start of a name.
pub fn unmark_titles(script: Str, edit lines: [Line]) {
  // A title is what's before a period in a name, and an opening is a title and the next word.
  var titles = Set<Text>(), openings = Set<List<Text>>()
  for name in layout.spellings(lines, _ => true) {
    openings.add(copy words.keys(name).first_items(2))
    for at in 0..name.size {
      if name[at] != '.' { continue }
      titles.add(name[..at])
      openings.add(copy words.keys(name).first_items(words.split(name[..at]).size + 1))
    }
  }

  for edit line in lines {
    :label(label) = line.kind else continue
    if not (names.may_begin_longer_name(label.name) or titles.has(label.name)) { continue }
    (keys, size) = (words.keys(line.span.text_in(script)), words.split(label.name).size + 1)
    if keys.size >= size and openings.has(keys[..size]) { line.kind = :text }
  }
}
