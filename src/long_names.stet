// Three kinds of name that `labels.parse` cuts short or misses, since the same words could begin a
// speech. Each has a pass here, which reads it only if the rest of the script bears it out.
import ./apparatus { Front }
import ./habits { Habits }
import ./labels { Candidate }
import ./layout { Line }
import ./names { Name, Roster }
import ./punctuation { emphasis }
import ./sightings { Sighting }
import ./span { Span }
import ./survey { Survey }
import ./words

// "JUROR NO. 8:" and "WITCH 1, WITCH 2:" are each one name, if the script's labels end as they do.
pub fn mark_whole_names(script: Str, edit lines: [Line], enclosed: [Span]) {
  speakers = layout.plain_speakers(lines)
  found = sightings.read_by(script, lines, enclosed, (line, below) => {
    parse_whole_name(line, below, speakers)
  })

  if found.is_empty() { return }

  // A doubtful one may be "ANN. WARNING:", which doesn't show what labels look like.
  evidence = sightings.corroborated(found, found, candidate => candidate.trust.is_doubtful())
  var trial: List<Line> = copy lines
  sightings.mark_as_text(edit trial, found)
  sightings.mark_as_labels(edit trial, evidence)
  habits = Survey.of(script, trial, enclosed)?.habits else Habits.with_colons()
  sightings.mark_as_labels(edit lines, found.filter(seen => accepts_whole_name(seen, habits)))
}

// Reads a label such as "JUROR NO. 8:", which `labels.parse` cuts short or misses.
fn parse_whole_name(line: Str, below: Str, speakers: Roster) -> Candidate? {
  found = try labels.parse(line, below, speakers, :doubtful)

  // "Rule No. 1: never lie" is speech.
  is_spoken = not found.is_in_capitals() and words.begins_in_lower_case(line[found.size..])
  if found.trust is :sure or is_spoken { none } else { found }
}

fn accepts_whole_name(seen: Sighting, habits: Habits) -> Bool {
  label = seen.candidate
  if label.ending() != habits.ending() or seen.position is :in_brackets { return false }
  habits.speakers.has(label.name)
    or (habits.may_begin_speech(seen.position)
      and (label.trust is :evident or label.is_in_capitals())
      and not habits.rules_out(label.name, label.trust))
}

// Where labels look like "Exe.", "K. Hen." is one name, unless K is a label by itself somewhere.
pub fn mark_initials(script: Str, edit lines: [Line], enclosed: [Span]) {
  found = sightings.read_by(script, lines, enclosed, parse_initial_and_word)
  if found.is_empty() { return }

  // Any of them may be "K. Tomorrow.", which doesn't show what labels look like.
  others = sightings.on_other_lines(sightings.all(script, lines, enclosed), found)
  evidence = others + sightings.corroborated(found, found, _ => true)
  habits = Habits.of_play(evidence.sorted_by(seen => seen.at), lines) else return
  if not habits.looks_like_sentences() { return }

  front = Front.of(script, lines)
  accepted = others.filter(seen => habits.accepts(seen) and not front.holds(seen, habits))
  spellings = Set.of(accepted.map(seen => seen.candidate.name))
  joined = found.filter(seen => not spellings.has(seen.candidate.name.cut('.').0))
  sightings.mark_as_labels(edit lines, joined)
}

// Reads a label such as "K. Hen.", which `labels.parse` takes for K's.
fn parse_initial_and_word(line: Str, below: Str) -> Candidate? {
  text = line.trim_start().trim_start_chars(emphasis)
  initial = text.first_chars(1)
  rest = try text[initial.size..].strip_prefix(". ")
  word = try words.split(rest).first()
  after = try rest.strip_prefix(word)
  (:period, size) = try labels.parse_ending(after, below) else return none
  if not names.is_initial(initial)
      or not words.is_capitalized(word)
      or names.is_name_in_capitals(word) {
    return none
  }

  end = line.size - after.size
  name = Name { text: line[line.size - text.size..end], last_word: word, end, trust: :confirmed }
  Candidate.new(line, name, :period, end + size)
}

// Where labels end in a colon, "Police officer:" is one if it opens two paragraphs.
pub fn mark_phrases(script: Str, edit lines: [Line], enclosed: [Span]) {
  found = sightings.read_by(script, lines, enclosed, parse_phrase)
  openers = found.filter(seen => {
    seen.position.opens_paragraph()
      and not seen.candidate.has_manner
      and not sightings.resumes_sentence(script, lines, seen.at)
  })

  phrases = sightings.corroborated(found, openers, _ => true)
  if phrases.is_empty() { return }

  // They show the script's habit themselves if they're most of its labels, and no other label comes
  // first, whose speech they could be.
  front_end = layout.front_end(lines)
  others = sightings.on_other_lines(sightings.all(script, lines, enclosed), phrases)
    .filter(seen => seen.at >= front_end)
  has_colons = (phrases.size > others.size and others.all(seen => seen.at > phrases[0].at))
    or (Survey.of(script, lines, enclosed) is some(survey) and survey.habits.has_colons())
  if has_colons { sightings.mark_as_labels(edit lines, phrases) }
}

// Reads a label of two or three words and a colon, of which only the first needs a capital.
fn parse_phrase(line: Str, below: Str) -> Candidate? {
  (opening, some(_)) = line.cut_in(ascii_set(":([")) else return none
  name = opening.cut(',').0.trim().trim_chars(emphasis).trim().trim_chars(emphasis)
  if not words.is_capitalized(name) or words.is_in_capitals(name) { return none }
  if not 2 <= words.split(name).size <= names.max_phrase_words { return none }

  // The phrase is taken for a known name here, and `mark_phrases` then checks that it is one.
  found = try labels.parse(line, below, Roster.of([name]))
  if found.name == name and found.ending() is :colon { found.confirmed() } else { none }
}
