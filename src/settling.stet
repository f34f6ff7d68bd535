// Decides which lines have labels. No one line can show that, since the same words could begin a
// speech, so it takes the rest of the script.
import ./apparatus { Front }
import ./habits { Habits }
import ./labels { Candidate, Position }
import ./layout { Kind, Line }
import ./manners
import ./names { Roster }
import ./punctuation { padding }
import ./span { Span }
import ./words

// The lines of speech, or of other labels, in which `read` finds a candidate.
fn find(
  script: Str,
  lines: [Line],
  enclosed: [Span],
  read: fn(Str, Str) -> Candidate?,
) -> List<(Size, Candidate, Position)> {
  var found = List<(Size, Candidate, Position)>()
  for at, line in lines {
    if line.kind is not :text | :label(_) { continue }
    candidate = read(line.span.text_in(script), layout.text_below(script, line.span)) else continue
    found.push((at, candidate, layout.position(script, lines, at, enclosed)))
  }

  found
}

// The candidates that the script already has, on its other lines.
fn others(
  script: Str,
  lines: [Line],
  enclosed: [Span],
  found: [(Size, Candidate, Position)],
) -> List<(Size, Candidate, Position)> {
  taken = Set.of(found.map(((at, _, _)) => at))
  layout.candidates(script, lines, enclosed).filter(((at, _, _)) => not taken.has(at))
}

fn repeated_names(found: [(Size, Candidate, Position)]) -> Roster {
  var seen = Set<Text>(), repeated = Set<Text>()
  for (_, candidate, _) in found {
    key = words.key(candidate.name)
    if not seen.add(key) { _ = repeated.add(key) }
  }

  Roster { keys: repeated }
}

// What shows how a script writes its labels, when these lines could have one space after theirs.
// "GRAVEDIGGER Yes." and "ANN [rising]" show nothing, but "TV Announcer." does if it comes twice.
fn spacing_evidence(
  script: Str,
  lines: [Line],
  enclosed: [Span],
  spaced: [(Size, Candidate, Position)],
) -> List<(Size, Candidate, Position)> {
  repeated = repeated_names(layout.candidates(script, lines, enclosed))
  shown = spaced.filter_map(((at, candidate, place)) => {
    :label(plain) = lines[at].kind else return (at, candidate, place)
    if candidate.name.ends_with(".") { return none }
    if plain.ending() is :space or plain.size < candidate.size { return (at, candidate, place) }
    is_name = plain.stands_out()
      or (repeated.has(plain.name)
        and not candidate.precedes_interjection(lines[at].span.text_in(script)))
    if is_name and plain.size > candidate.size { (at, plain, place) } else { none }
  })

  // Nor does "LADY GREY slowly sits."
  (others(script, lines, enclosed, spaced) + shown)
    .filter(((at, candidate, _)) => {
      candidate.ending() is not :space
        or not candidate.precedes_capitals(lines[at].span.text_in(script))
    })
    .sorted_by(((at, _, _)) => at)
}

// Where one space follows the labels, a name in capitals is one whatever its speech begins with.
// `entrants` has the names that enter.
fn mark_single_spaces(script: Str, edit lines: [Line], enclosed: [Span], entrants: Roster) {
  spaced = find(script, lines, enclosed, (line, below) => {
    labels.parse_before_space(line, below, entrants, Roster {})
  })

  if spaced.is_empty() { return }

  evidence = spacing_evidence(script, lines, enclosed, spaced)
  heading = lines.find_where(line => line.kind is :heading(_)) else 0

  // If nothing in the play shows otherwise, "ANN Yes." isn't all a name.
  is_unopposed = evidence.all(((at, _, _)) => at < heading)
    and spaced.any(
      ((at, _, _)) => at >= heading
        and lines[at].kind is :label(plain)
        and not plain.is_in_capitals()
    )
  habits = habits_from(evidence, lines)
  if is_unopposed or (habits is some(usual) and usual.has_single_spaces()) {
    may_begin =
      spaced.filter(((_, _, place)) => is_unopposed or habits?.may_begin_speech(place) == true)
    whole = may_begin.filter(((at, candidate, _)) => {
      not candidate.precedes_capitals(lines[at].span.text_in(script))
    })

    sure = whole + evidence.filter(((_, candidate, _)) => candidate.ending() is :gap)
    speakers = Roster.of(sure.map(((_, candidate, _)) => candidate.name))
    openings = Set.of(may_begin.map(((at, _, _)) => at))
    for at in 0..lines.size {
      lines[at].kind = with_one_space(script, lines[at], entrants, speakers, openings.has(at))
    }
  } else if habits is some(usual) and usual.has_gaps() {
    // A label that's usually on a line of its own may have one space where it isn't.
    for (at, candidate, place) in spaced {
      is_label = lines[at].kind is :label(plain) and usual.accepts(plain, place)
      if not is_label and usual.accepts(candidate, place) { lines[at].kind = :label(candidate) }
    }
  }
}

// What a line is where one space follows the labels. `may_begin` says whether a speech could begin
// there with a name that isn't one of `speakers`.
fn with_one_space(
  script: Str,
  line: Line,
  entrants: Roster,
  speakers: Roster,
  may_begin: Bool,
) -> Kind {
  (text, below) = (line.span.text_in(script), layout.text_below(script, line.span))
  candidate = labels.parse_before_space(text, below, entrants, speakers) else {
    return if line.kind is :label(plain) and plain.ending() is :space { :text } else { line.kind }
  }

  is_known = speakers.has(candidate.name)
  is_label = match line.kind {
    :text | :label(_) => is_known or may_begin
    // "ANN He enters." has the wording of a direction.
    :direction => is_known
      and not candidate.precedes_capitals(text)
      and words.keys(text[candidate.size..]) is [_, "enters" | "exits"]
    else => false
  }

  if is_label { :label(candidate) } else { line.kind }
}

// "JUROR NO. 8:" and "WITCH 1, WITCH 2:" are each one name, if the script's labels end as they do.
fn join_whole_names(script: Str, edit lines: [Line], enclosed: [Span]) {
  speakers = Roster.of(layout.plain_labels(lines).map(label => label.name))
  found =
    find(script, lines, enclosed, (line, below) => labels.parse_whole_name(line, below, speakers))
  if found.is_empty() { return }

  // One that comes just once may be "ANN. WARNING:", so it doesn't show what labels look like.
  repeated = repeated_names(found)
  var trial: List<Line> = copy lines
  for (at, candidate, _) in found {
    is_evidence = not candidate.trust.is_doubtful() or repeated.has(candidate.name)
    trial[at].kind = if is_evidence { :label(candidate) } else { :text }
  }

  habits = habits_and_contents(script, trial, enclosed)?.0 else Habits.with_colons()
  for (at, candidate, place) in found {
    if habits.accepts_whole_name(candidate, place) { lines[at].kind = :label(candidate) }
  }
}

// Where labels look like "Exe.", "K. Hen." is one name, unless K is a label by itself somewhere.
fn join_initials(script: Str, edit lines: [Line], enclosed: [Span]) {
  joined = find(script, lines, enclosed, labels.parse_initial_and_word)
  if joined.is_empty() { return }

  // One that comes just once may be "K. Tomorrow.", so it doesn't show what labels look like.
  (rest, repeated) = (others(script, lines, enclosed, joined), repeated_names(joined))
  evidence = rest + joined.filter(((_, candidate, _)) => repeated.has(candidate.name))
  habits = habits_from(evidence.sorted_by(((at, _, _)) => at), lines) else return
  if not habits.looks_like_sentences() { return }

  front = Front.of(script, lines)
  accepted = rest.filter(((at, candidate, place)) => {
    habits.accepts(candidate, place) and not front.holds(at, candidate, habits)
  })

  alone = Set.of(accepted.map(((_, candidate, _)) => candidate.name))
  for (at, candidate, _) in joined {
    if not alone.has(candidate.name.cut('.').0) { lines[at].kind = :label(candidate) }
  }
}

// Where labels end in a colon, "Police officer:" is one if it opens two paragraphs.
fn mark_phrases(script: Str, edit lines: [Line], enclosed: [Span]) {
  found = find(script, lines, enclosed, labels.parse_phrase)
  repeated = repeated_names(found.filter(((at, candidate, place)) => {
    place is :after_blank | :after_break
      and not candidate.has_manner
      and not layout.resumes_sentence(script, lines, at)
  }))

  phrases = found.filter(((_, candidate, _)) => repeated.has(candidate.name))
  if phrases.is_empty() { return }

  // They show the script's habit themselves if they're most of its labels, and no other label comes
  // first, whose speech they could be.
  heading = lines.find_where(line => line.kind is :heading(_)) else 0
  rest = others(script, lines, enclosed, phrases).filter(((at, _, _)) => at >= heading)
  has_colons = (phrases.size > rest.size and rest.all(((at, _, _)) => at > phrases[0].0))
    or (habits_and_contents(script, lines, enclosed) is some((habits, _)) and habits.has_colons())
  if has_colons {
    for (at, candidate, _) in phrases { lines[at].kind = :label(candidate) }
  }
}

// Where the rest of a line starts, if it follows square brackets that begin a line.
fn after_directions(script: Str, line: Span, enclosed: [Span]) -> Size? {
  var start = script.skip(line.start, padding), is_first = true
  while start < line.end and span.covering(enclosed, start) is some(pair) {
    if script[pair.start] != '[' or (is_first and not begins_line(script, pair)) { return none }
    (start, is_first) = (script.skip(pair.end, ascii_set(" \t_*.")), false)
  }

  if is_first or start >= line.end { none } else { start }
}

fn begins_line(script: Str, pair: Span) -> Bool {
  script[..pair.start].trim_end_chars(padding).trim_suffix("\u{feff}").bytes.last() is none
    | some('\n' | '\r' | '\x0c')
}

// Makes two lines of "[Enter Carl.] CARL: Yes.", if CARL has a plain label elsewhere.
fn split_after_directions(script: Str, edit lines: List<Line>, enclosed: [Span], habits: Habits) {
  speakers = Roster.of(layout.plain_labels(lines).map(label => label.name))
  front = Front.of(script, lines)
  var split = List<Line>()
  for at, line in lines {
    split.push(line)
    if line.kind is not :text { continue }
    rest = Span { ..line.span, start: after_directions(script, line.span, enclosed) else continue }
    text = rest.text_in(script)
    below = layout.text_below(script, rest)
    spaced = if habits.has_single_spaces() {
      labels.parse_before_space(text, below, speakers, speakers)
    } else {
      none
    }

    plain = spaced else labels.parse(text, below, speakers)
    with_manner = if habits.has_colons() { manners.parse(text, text.size, habits) } else { none }
    candidate = with_manner else plain else continue
    if candidate.is_in_capitals()
        and speakers.has(candidate.name)
        and not front.holds(at, candidate, habits) {
      split[split.size - 1].span.end = rest.start

      // A manner's end is found later, with the others'.
      split.push(Line {
        span: rest,
        kind: if with_manner is none { :label(candidate) } else { :text },
      })
    }
  }

  lines = split
}

// Turns the candidates that aren't labels into text, finds the labels that have a manner, and sets
// the front matter aside.
pub fn settle_labels(script: Str, edit lines: List<Line>, bracketed: [Span], entrants: Roster) {
  enclosed = span.merged(layout.enclosed_in_paragraphs(script, lines) + bracketed)
  mark_single_spaces(script, edit lines, enclosed, entrants)
  join_whole_names(script, edit lines, enclosed)
  join_initials(script, edit lines, enclosed)
  mark_phrases(script, edit lines, enclosed)
  found = layout.candidates(script, lines, enclosed)
  (habits, contents) = habits_and_contents(script, lines, enclosed) else return
  layout.mark(edit lines[..contents], :apparatus)
  front = Front.of(script, lines)
  for (at, candidate, place) in found {
    if at >= contents
        and (front.holds(at, candidate, habits) or not habits.accepts(candidate, place)) {
      lines[at].kind = :text
    }
  }

  plain_names = Set.of(layout.plain_labels(lines).map(label => label.name))
  for (at, candidate, place) in found {
    if at >= contents
        and manners.accepts_evident(habits, candidate, place, plain_names)
        and not front.holds(at, candidate, habits) {
      lines[at].kind = :label(candidate)
    }
  }

  split_after_directions(script, edit lines, enclosed, habits)
  if habits.has_colons() { manners.mark(script, edit lines, enclosed, habits) }
}

// A title page says nothing about how the play itself is laid out, unless it's all that there is.
fn habits_from(found: [(Size, Candidate, Position)], lines: [Line]) -> Habits? {
  first_heading = lines.find_where(line => line.kind is :heading(_))
  later = found[found.partition_point(((at, _, _)) => at < (first_heading else 0))..]
  sample = if later.is_empty() { found } else { later }
  Habits.of(sample.map(((_, candidate, place)) => (candidate, place)))
}

// How the script writes its labels, and how many lines its table of contents takes.
fn habits_and_contents(script: Str, lines: [Line], enclosed: [Span]) -> (Habits, Size)? {
  // Labels with a manner may be all that shows that a script's labels end in a colon.
  var trial: List<Line> = copy lines
  manners.mark(script, edit trial, enclosed, Habits.with_colons())

  // One that comes just once may be "ANN. BOB, hear this:", which is ANN's.
  found = layout.candidates(script, trial, enclosed)
  repeated = repeated_names(found.filter(((_, candidate, _)) => candidate.trust.is_doubtful()))
  evidence = found.filter(((_, candidate, _)) => {
    not (candidate.trust.is_doubtful() and candidate.has_manner) or repeated.has(candidate.name)
  })

  habits = match habits_from(evidence, lines) {
    some(tried) if tried.has_colons() => tried
    else => try habits_from(layout.candidates(script, lines, enclosed), lines)
  }

  (habits, apparatus.contents_size(if habits.has_colons() { trial[..] } else { lines }, habits))
}

// "MRS. PEARCE returns." looks as if it had the label "MRS.", but that's the start of a name.
pub fn unmark_titles(script: Str, edit lines: [Line]) {
  var name_openings = Set<List<Text>>(), titles = Set<Text>()
  for name in Set.of(lines.filter_map(line => if line.kind is :label(label) {
    label.name
  } else {
    none
  })) {
    name_openings.add(copy words.keys(name).first_items(2))
    for at in 0..name.size {
      if name[at] != '.' { continue }
      titles.add(name[..at])
      name_openings.add(copy words.keys(name).first_items(words.split(name[..at]).size + 1))
    }
  }

  for edit line in lines {
    :label(label) = line.kind else continue
    if not (names.may_begin_longer_name(label.name) or titles.has(label.name)) { continue }
    (opening, size) = (words.keys(line.span.text_in(script)), words.split(label.name).size + 1)
    if opening.size >= size and name_openings.has(opening[..size]) { line.kind = :text }
  }
}
