// Decides which lines have labels. No one line can show that, since the same words could begin a
// speech, so it takes the rest of the script.
import ./apparatus { Front }
import ./habits { Habits }
import ./labels
import ./layout { Line }
import ./manners
import ./names { Roster }
import ./one_space
import ./punctuation { padding }
import ./sightings { Sighting }
import ./span { Span }
import ./words

// "JUROR NO. 8:" and "WITCH 1, WITCH 2:" are each one name, if the script's labels end as they do.
fn join_whole_names(script: Str, edit lines: [Line], enclosed: [Span]) {
  speakers = layout.plain_speakers(lines)
  found = sightings.read_by(script, lines, enclosed, (line, below) => {
    labels.parse_whole_name(line, below, speakers)
  })

  if found.is_empty() { return }

  // A doubtful one may be "ANN. WARNING:", which doesn't show what labels look like.
  evidence = sightings.corroborated(found, found, candidate => candidate.trust.is_doubtful())
  var trial: List<Line> = copy lines
  sightings.mark_as_text(edit trial, found)
  sightings.mark_as_labels(edit trial, evidence)
  habits = habits_and_contents(script, trial, enclosed)?.0 else Habits.with_colons()
  sightings.mark_as_labels(edit lines, found.filter(seen => habits.accepts_whole_name(seen)))
}

// Where labels look like "Exe.", "K. Hen." is one name, unless K is a label by itself somewhere.
fn join_initials(script: Str, edit lines: [Line], enclosed: [Span]) {
  found = sightings.read_by(script, lines, enclosed, labels.parse_initial_and_word)
  if found.is_empty() { return }

  // Any of them may be "K. Tomorrow.", which doesn't show what labels look like.
  others = sightings.on_other_lines(sightings.all(script, lines, enclosed), found)
  evidence = others + sightings.corroborated(found, found, _ => true)
  habits = Habits.of_play(evidence.sorted_by(seen => seen.at), lines) else return
  if not habits.looks_like_sentences() { return }

  front = Front.of(script, lines)
  accepted = others.filter(seen => habits.accepts(seen) and not front.holds(seen, habits))
  spellings = Set.of(accepted.map(seen => seen.candidate.name))
  joined = found.filter(seen => not spellings.has(seen.candidate.name.cut('.').0))
  sightings.mark_as_labels(edit lines, joined)
}

// Where labels end in a colon, "Police officer:" is one if it opens two paragraphs.
fn mark_phrases(script: Str, edit lines: [Line], enclosed: [Span]) {
  found = sightings.read_by(script, lines, enclosed, labels.parse_phrase)
  openers = found.filter(seen => {
    seen.position.opens_paragraph()
      and not seen.candidate.has_manner
      and not sightings.resumes_sentence(script, lines, seen.at)
  })

  phrases = sightings.corroborated(found, openers, _ => true)
  if phrases.is_empty() { return }

  // They show the script's habit themselves if they're most of its labels, and no other label comes
  // first, whose speech they could be.
  front_end = layout.front_end(lines)
  others = sightings.on_other_lines(sightings.all(script, lines, enclosed), phrases)
    .filter(seen => seen.at >= front_end)
  has_colons = (phrases.size > others.size and others.all(seen => seen.at > phrases[0].at))
    or (habits_and_contents(script, lines, enclosed) is some((habits, _)) and habits.has_colons())
  if has_colons { sightings.mark_as_labels(edit lines, phrases) }
}

// Where the rest of a line starts, if it follows square brackets that begin a line.
fn after_directions(script: Str, line: Span, enclosed: [Span]) -> Size? {
  var start = script.skip(line.start, padding), is_first = true
  while start < line.end and span.covering(enclosed, start) is some(pair) {
    if script[pair.start] != '[' or (is_first and not begins_line(script, pair)) { return none }
    (start, is_first) = (script.skip(pair.end, ascii_set(" \t_*.")), false)
  }

  if is_first or start >= line.end { none } else { start }
}

fn begins_line(script: Str, pair: Span) -> Bool {
  script[..pair.start].trim_end_chars(padding).trim_suffix("\u{feff}").bytes.last() is none
    | some('\n' | '\r' | '\x0c')
}

// Makes two lines of "[Enter Carl.] CARL: Yes.", if CARL has a plain label elsewhere.
fn split_after_directions(script: Str, edit lines: List<Line>, enclosed: [Span], habits: Habits) {
  speakers = layout.plain_speakers(lines)
  front = Front.of(script, lines)
  var split = List<Line>()
  for at, line in lines {
    split.push(line)
    if line.kind is not :text { continue }
    rest = Span { ..line.span, start: after_directions(script, line.span, enclosed) else continue }
    text = rest.text_in(script)
    below = layout.text_below(script, rest)
    spaced = if habits.has_single_spaces() {
      one_space.parse(text, below, speakers, speakers)
    } else {
      none
    }

    plain = spaced else labels.parse(text, below, speakers)
    with_manner = if habits.has_colons() { manners.parse(text, text.size, habits) } else { none }
    candidate = with_manner else plain else continue
    if candidate.is_in_capitals()
        and speakers.has(candidate.name)
        and not front.holds(Sighting { at, candidate, position: :after_break }, habits) {
      split[split.size - 1].span.end = rest.start

      // A manner's end is found later, with the others'.
      split.push(Line {
        span: rest,
        kind: if with_manner is none { :label(candidate) } else { :text },
      })
    }
  }

  lines = split
}

// Turns the candidates that aren't labels into text, finds the labels that have a manner, and sets
// the front matter aside.
pub fn settle_labels(script: Str, edit lines: List<Line>, bracketed: [Span], entrants: Roster) {
  enclosed = span.merged(layout.enclosed_in_paragraphs(script, lines) + bracketed)
  one_space.mark(script, edit lines, enclosed, entrants)
  join_whole_names(script, edit lines, enclosed)
  join_initials(script, edit lines, enclosed)
  mark_phrases(script, edit lines, enclosed)
  found = sightings.all(script, lines, enclosed)
  (habits, contents) = habits_and_contents(script, lines, enclosed) else return
  layout.mark(edit lines[..contents], :apparatus)
  front = Front.of(script, lines)
  rejected = found.filter(seen => {
    seen.at >= contents and (front.holds(seen, habits) or not habits.accepts(seen))
  })

  sightings.mark_as_text(edit lines, rejected)
  manners.restore_evident(
    edit lines,
    rejected.filter(seen => not front.holds(seen, habits)),
    habits,
  )
  split_after_directions(script, edit lines, enclosed, habits)
  if habits.has_colons() { manners.mark(script, edit lines, enclosed, habits) }
}

// How the script writes its labels, and how many lines its table of contents takes.
fn habits_and_contents(script: Str, lines: [Line], enclosed: [Span]) -> (Habits, Size)? {
  // Labels with a manner may be all that shows that a script's labels end in a colon.
  var trial: List<Line> = copy lines
  manners.mark(script, edit trial, enclosed, Habits.with_colons())

  // A doubtful name with a manner may be "ANN. BOB, hear this:", which is ANN's.
  found = sightings.all(script, trial, enclosed)
  doubtful = found.filter(seen => seen.candidate.trust.is_doubtful())
  evidence = sightings.corroborated(found, doubtful, candidate => {
    candidate.trust.is_doubtful() and candidate.has_manner
  })

  habits = match Habits.of_play(evidence, lines) {
    some(tried) if tried.has_colons() => tried
    else => try Habits.of_play(sightings.all(script, lines, enclosed), lines)
  }

  (habits, apparatus.contents_size(if habits.has_colons() { trial[..] } else { lines }, habits))
}

// "MRS. PEARCE returns." looks as if it had the label "MRS.", but that's the start of a name.
pub fn unmark_titles(script: Str, edit lines: [Line]) {
  var name_openings = Set<List<Text>>(), titles = Set<Text>()
  for name in Set.of(lines.filter_map(line => if line.kind is :label(label) {
    label.name
  } else {
    none
  })) {
    name_openings.add(copy words.keys(name).first_items(2))
    for at in 0..name.size {
      if name[at] != '.' { continue }
      titles.add(name[..at])
      name_openings.add(copy words.keys(name).first_items(words.split(name[..at]).size + 1))
    }
  }

  for edit line in lines {
    :label(label) = line.kind else continue
    if not (names.may_begin_longer_name(label.name) or titles.has(label.name)) { continue }
    (opening, size) = (words.keys(line.span.text_in(script)), words.split(label.name).size + 1)
    if opening.size >= size and name_openings.has(opening[..size]) { line.kind = :text }
  }
}
