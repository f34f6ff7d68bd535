// Labels that only one space sets off, as in "BARNARDO 'Tis late." `labels.parse` finds some of
// them, but takes "GRAVEDIGGER Yes." for all a name, and misses a speech that begins with a mark.
import ./directions
import ./habits { Habits }
import ./labels { Candidate }
import ./layout { Kind, Line }
import ./names { Roster }
import ./punctuation { emphasis }
import ./sightings { Sighting }
import ./span { Span }
import ./wording
import ./words

pub fn mark(script: Str, edit lines: [Line], enclosed: [Span], entrants: Roster) {
  spaced = sightings.read_by(script, lines, enclosed, (line, below) => {
    parse(line, below, entrants, Roster {})
  })

  if spaced.is_empty() { return }

  match weigh(script, lines, enclosed, spaced) {
    :usual(openings, speakers) => for at in 0..lines.size {
      lines[at].kind = reread(script, lines[at], entrants, speakers, openings.has(at))
    }
    :occasional(habits) => mark_missed(edit lines, spaced, habits)
    :absent => {}
  }
}

// How much a script uses one space after its labels.
type Spacing =
  | usual(openings: Set<Size>, speakers: Roster)  // A new speaker may begin on these lines.
  | occasional(Habits)                            // Most labels have a gap after them.
  | absent

// `spaced` has the lines that could have one space after a label.
fn weigh(script: Str, lines: [Line], enclosed: [Span], spaced: [Sighting]) -> Spacing {
  evidence = gather_evidence(script, lines, enclosed, spaced)
  openings = if is_unopposed(lines, spaced, evidence) {
    copy spaced
  } else {
    habits = Habits.of_play(evidence, lines) else return :absent
    if habits.has_gaps() { return :occasional(habits) }
    if not habits.has_single_spaces() { return :absent }
    spaced.filter(seen => habits.may_begin_speech(seen.position))
  }

  whole = openings.filter(seen => {
    not precedes_capitals(seen.candidate, lines[seen.at].span.text_in(script))
  })

  before_gap = evidence.filter(seen => seen.candidate.ending() is :gap)
  :usual(Set.of(openings.map(seen => seen.at)), sightings.names_of(whole + before_gap))
}

// If nothing in the play shows otherwise, "ANN Yes." isn't all a name.
fn is_unopposed(lines: [Line], spaced: [Sighting], evidence: [Sighting]) -> Bool {
  front_end = layout.front_end(lines)
  evidence.all(seen => seen.at < front_end) and spaced.any(seen => {
    seen.at >= front_end and lines[seen.at].kind is :label(plain) and not plain.is_in_capitals()
  })
}

// What shows how a script writes its labels, when the lines of `spaced` could have one space after
// theirs. A line's first guess may be another candidate, and at most one of the two is evidence.
fn gather_evidence(
  script: Str,
  lines: [Line],
  enclosed: [Span],
  spaced: [Sighting],
) -> List<Sighting> {
  var uncontested = List<Sighting>(), longer = List<Sighting>()
  for seen in spaced {
    :label(plain) = lines[seen.at].kind else {
      uncontested.push(seen)
      continue
    }

    if seen.candidate.name.ends_with(".") { continue }
    if plain.ending() is :space or plain.size < seen.candidate.size {
      uncontested.push(seen)
    } else if plain.size > seen.candidate.size
        and (plain.stands_out()
          or not precedes_interjection(seen.candidate, lines[seen.at].span.text_in(script))) {
      longer.push(Sighting { ..seen, candidate: plain })
    }
  }

  // "GRAVEDIGGER Yes." and "ANN [rising]" show nothing, but "TV Announcer." does if it comes twice.
  guessed = sightings.all(script, lines, enclosed)
  evidence = sightings.on_other_lines(guessed, spaced)
    + uncontested
    + sightings.corroborated(longer, guessed, plain => not plain.stands_out())

  // Nor does "LADY GREY slowly sits."
  evidence
    .filter(seen => {
      seen.candidate.ending() is not :space
        or not precedes_capitals(seen.candidate, lines[seen.at].span.text_in(script))
    })
    .sorted_by(seen => seen.at)
}

// What a line is where one space follows the labels. `may_begin` says whether a speech could begin
// there with a name that isn't one of `speakers`.
fn reread(script: Str, line: Line, entrants: Roster, speakers: Roster, may_begin: Bool) -> Kind {
  (text, below) = (line.span.text_in(script), layout.text_below(script, line.span))
  candidate = parse(text, below, entrants, speakers) else {
    return if line.kind is :label(plain) and plain.ending() is :space { :text } else { line.kind }
  }

  is_speaker = speakers.has(candidate.name)
  is_label = match line.kind {
    :text | :label(_) => is_speaker or may_begin
    // "ANN He enters." has the wording of a direction.
    :direction => is_speaker
      and not precedes_capitals(candidate, text)
      and words.keys(text[candidate.size..]) is [_, "enters" | "exits"]
    else => false
  }

  if is_label { :label(candidate) } else { line.kind }
}

// A label that's usually on a line of its own may have one space where it isn't.
fn mark_missed(edit lines: [Line], spaced: [Sighting], habits: Habits) {
  missed = spaced.filter(seen => {
    has_label =
      lines[seen.at].kind is :label(plain) and habits.accepts(Sighting { ..seen, candidate: plain })
    not has_label and habits.accepts(seen)
  })

  sightings.mark_as_labels(edit lines, missed)
}

// Reads a line as if one space set off its label. `known` is as in `names.leading`. A name among
// `speakers` may begin more kinds of speech, and wins over a longer name that isn't among them.
pub fn parse(line: Str, below: Str, known: Roster, speakers: Roster) -> Candidate? {
  var longest: Candidate? = none
  for name in names.leading(line, known, :evident) {
    if not names.is_name_in_capitals(name.text) { break }
    if words.key(name.text) == name.text { continue }  // The "3rd" of "3rd Lord" has no capitals.
    is_speaker = speakers.has(name.text)
    is_exclaimed = longest is some(shorter) and precedes_interjection(shorter, line)
    if longest is some(shorter) and speakers.has(shorter.name) {
      if is_exclaimed { break }
      if not is_speaker { continue }
    }

    rest = line[name.end..].trim_start_chars(emphasis)
    ending = labels.parse_ending(rest, below).map(((found, _)) => found)
    is_spoken = match ending {
      some(:gap) => not labels.begins_with_gap(rest)  // A direction may begin the speech.
      some(:period | :colon) => false
      else => rest.strip_prefix(" ") is some(speech) and may_be_speech(speech, is_speaker)
    }

    if is_spoken {
      if names.is_always_capital(name.last_word) and ending != :gap { continue }
      longest = Candidate.new(line, name, :space, line.size - rest.size)
    } else if is_speaker
        or ending == :gap
        or (not is_exclaimed and (ending is not none or is_narration_about(line, name.text))) {
      longest = none  // All of this is a name, as in "LADY MACBETH exits slowly."
    }
  }

  longest
}

// Whether this could be what a speaker says after one space, as "exits with a torch" couldn't. What
// begins with a digit or a loose mark needs a speaker's name before it.
fn may_be_speech(text: Str, is_speaker: Bool) -> Bool {
  first = words.spans(text).first() else return is_speaker
  (marks, word) = (text[..first.start].trim_chars(emphasis), first.text_in(text))
  match marks.trim() {
    "" => words.is_capitalized(word) or (is_speaker and word[0].is_digit())
    "'" | "’" | "‘" | "..." | "…" => true
    "—" | "--" if not marks.has(' ') => true
    "&" => false
    _ if words.begins_in_lower_case(word) => is_speaker and wording.sounds_spoken(text)
    else => is_speaker or (words.is_capitalized(word) and not marks.has(' '))
  }
}

fn is_narration_about(line: Str, name: Str) -> Bool {
  directions.has_name_and_verb(line, Set.of(words.keys(name))) and not wording.sounds_spoken(line)
}

// Whether what follows a label begins as "NO, I won't" does, with a word that's seldom a name's.
fn precedes_interjection(label: Candidate, line: Str) -> Bool {
  words.split(line[label.size..]).first() is some(word) and names.is_seldom_in_name(word)
}

// Whether a label's name could go on, as "LADY" does in "LADY MACBETH, alone".
fn precedes_capitals(label: Candidate, line: Str) -> Bool {
  words.is_capitalized(line[label.size..].trim_start())
    and words.split(line[label.size..]).first() is some(word)
    and words.is_in_capitals(word)
    and not names.is_always_capital(word)
}
