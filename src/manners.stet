// Labels that say how their line is spoken, as "PROCTOR, with a cry:" does. `labels.parse` reads
// only a short and evident manner. Any other needs a script whose labels end in a colon.
import ./apparatus { Front }
import ./captions
import ./habits { Habits }
import ./labels { Candidate }
import ./layout { Kind, Line }
import ./names { Roster }
import ./punctuation { emphasis }
import ./sightings { Sighting }
import ./span { Span }
import ./wording

// Finds labels such as "PROCTOR, with a cry:". If one runs on, its later lines become text.
pub fn mark(script: Str, edit lines: [Line], enclosed: [Span], habits: Habits) {
  front = Front.of(script, lines)
  plain_names = layout.spellings(lines, label => label.is_plain_with_colon())

  // Going backward, `colon` is where a label that began on this line would end. Any line that it
  // would cover is text already, or is before `covered_end`.
  var colon: Size? = none, covered_end = lines.size
  for at in reverse 0..lines.size {
    line = lines[at].span
    if lines[at].kind is :blank | :heading(_) | :apparatus {
      colon = none
    } else if first_colon(script, line, enclosed) is some(own) {
      (colon, covered_end) = (own, at + 1)
    } else if colon is not none and not runs_on(line.text_in(script), lines[at + 1].kind, habits) {
      colon = none
    }

    if lines[at].kind is :direction { continue }
    size = (colon else continue) + 1 - line.start
    candidate = parse(line.text_in(script), size, habits) else continue
    previous = lines.get(at - 1)?.span.text_in(script) else ""
    seen = Sighting { at, candidate, position: sightings.position(script, lines, at, enclosed) }
    if accepts(seen, previous, plain_names, habits) and not front.holds(seen, habits) {
      layout.mark(edit lines[at..covered_end], :text)
      lines[at].kind = :label(candidate)
      covered_end = at + 1
    }
  }
}

// A colon inside a direction ends no label, and nor does the one in "LONDON - 10:30".
fn first_colon(script: Str, line: Span, enclosed: [Span]) -> Size? {
  for at in line.start..line.end {
    if script[at] != ':' or span.covers(enclosed, at) { continue }
    if not [at - 1, at + 1].all(side => script.get(side) is some('0'..='9')) { return at }
  }

  none
}

fn runs_on(line: Str, next: Kind, habits: Habits) -> Bool {
  match next {
    :text => true
    :label(label) => may_run_on(line, label, habits)
    else => may_run_on(line, none, habits)
  }
}

// Reads a name and a comma or a dash as the start of a label, which a colon ends after `size`
// bytes.
pub fn parse(line: Str, size: Size, habits: Habits) -> Candidate? {
  if not punctuation.has_dash_or(line.first_bytes(size), ",") { return none }
  name = try names.leading(line, habits.speakers, :doubtful).last_where(each => {
    labels.begins_manner(line[each.end..])
      and joins_only_names(each.text)
      and not habits.rules_out(each.text, each.trust)
  })

  if begins_joint_label(name.text, line, habits.speakers)
      or captions.is_caption_before_dash(name, line, habits.speakers) {
    return none
  }

  Candidate.new(line, name, :colon, size)
}

// What follows the comma in "MACBETH, LENNOX:" is another speaker, and no manner.
fn begins_joint_label(name: Str, line: Str, speakers: Roster) -> Bool {
  labels.parse(line, "", speakers, :doubtful) is some(joint)
    and joint.name.size > name.size
    and joint.is_plain_with_colon()
    and (joint.is_in_capitals() or speakers.has(joint.name[name.size + 1..].trim()))
}

// Whether a comma in this name is between names, as it isn't in "PARRIS, Betty" or "PARRIS, 45".
fn joins_only_names(name: Str) -> Bool {
  not name.has(',')
    or (names.is_name_in_capitals(name)
      and name.split(',').all(part => part.trim().to_int() is none))
}

// `previous` is the line before, and `plain_names` has the names in the script's plain labels. It
// isn't a roster, since they have to be spelled the same way.
fn accepts(seen: Sighting, previous: Str, plain_names: Set<Text>, habits: Habits) -> Bool {
  if seen.candidate.needs_plain_label() {
    return seen.position.opens_paragraph() and plain_names.has(seen.candidate.name)
  }

  habits.may_begin_speech(seen.position)
    or (seen.position is not :in_brackets and wording.last_word_if_unstopped(previous) is none)
}

// "Dorine, aside:" needn't open a paragraph in a script that has none, so it's a label after all.
// `found` is from `labels.parse`, which reads only an evident manner.
pub fn restore_evident(edit lines: [Line], found: [Sighting], habits: Habits) {
  if not habits.is_unspaced { return }
  plain_names = layout.spellings(lines, label => not label.has_manner)
  sightings.mark_as_labels(edit lines, found.filter(seen => {
    seen.candidate.needs_plain_label()
      and seen.position is not :in_brackets
      and plain_names.has(seen.candidate.name)
  }))
}

// Whether a manner could run on from this line to the next, though that looks like a label or a
// direction. "SUSANNA, turning to" does run on to "BETTY:", but "BETTY, come here." doesn't.
fn may_run_on(line: Str, next_label: Candidate?, habits: Habits) -> Bool {
  before_dash = names.leading(line, habits.speakers, :doubtful).last_where(name => {
    labels.after_dash(line[name.end..].trim_start_chars(emphasis)) is some(rest) and rest.is_blank()
  })

  last_word = before_dash?.last_word else wording.last_word_if_unstopped(line) else return false

  // With no blank lines to end speeches, it takes more to overrule a label of the usual form.
  is_sure = habits.is_unspaced and next_label is some(label) and habits.is_usual(label)
  not is_sure or wording.leads_to_name(last_word)
}
