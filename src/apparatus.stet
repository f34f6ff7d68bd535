// Finds what's about the play and no part of it: notices, cast lists, contents, the title page and
// notes after the end.
import ./habits { Habits }
import ./labels { Candidate }
import ./layout { Line }
import ./places { Place }
import ./sightings { Sighting }
import ./span { Span }
import ./wording
import ./words

pub fn mark_gutenberg_notices(script: Str, edit lines: [Line]) {
  if lines.find_where(line => is_notice(line.span.text_in(script), "start")) is some(header_end) {
    layout.mark(edit lines[..header_end + 1], :apparatus)
  }

  if lines.find_where(line => is_notice(line.span.text_in(script), "end")) is some(footer) {
    layout.mark(edit lines[footer..], :apparatus)
  }
}

fn is_notice(line: Str, first_word: Str) -> Bool {
  line.lower_ascii().contains("project gutenberg") and words.keys(line).first() == first_word
}

// A line of verse may be "The end", so it takes a capital on each word.
pub fn is_the_end(script: Str, line: Line) -> Bool {
  line.kind is :apparatus
    and words.split(line.span.text_in(script)) is ["THE" | "The", "END" | "End"]
}

// Nothing after THE END is spoken, until another heading.
pub fn mark_end_notes(script: Str, edit lines: [Line], enclosed: [Span]) {
  var has_ended = false
  for edit line in lines {
    if line.kind is :heading(_) { has_ended = false }
    if is_the_end(script, line) and not line.begins_inside(enclosed) { has_ended = true }
    if has_ended { line.kind = :apparatus }
  }
}

fn is_cast_title(line: Str) -> Bool {
  is_spoken =
    line.trim().bytes.last() is some('.' | ',' | '?' | '!') and not words.is_in_capitals(line)
  match words.keys(line) {
    ["dramatis", _] => true
    ["cast" | "characters" | "persons"]
      | ["cast", "of", "characters"]
      | ["persons", "represented"]
      | ["the", "characters"]
      | ["characters" | "persons", "in" | "of", "the", "play"]
      | ["the", "persons", "of", "the", "play"] =>
        words.is_capitalized(line.trim()) and not is_spoken
    else => false
  }
}

// Whether a play could begin with this heading, so that there's no dialogue before it.
fn opens_play(heading: Place) -> Bool {
  heading.section != :epilogue and max(heading.act else 1, heading.scene else 1) <= 1
}

// Whether someone speaks twice in these lines, and something is said that no list would say.
fn has_dialogue(script: Str, lines: [Line]) -> Bool {
  var names = Set<Text>(), has_repeat = false, sounds_spoken = false
  for line in lines {
    if line.kind is :label(label) and not names.add(label.name) { has_repeat = true }
    sounds_spoken = sounds_spoken
      or (not names.is_empty() and wording.sounds_spoken(script[line.body_start()..line.span.end]))
    if has_repeat and sounds_spoken { return true }
  }

  false
}

pub fn mark_cast_lists(script: Str, edit lines: [Line], bracketed: [Span]) {
  var has_heading = false, is_in_scene = false
  for at in 0..lines.size {
    if lines[at].kind is not :apparatus
        and not lines[at].begins_inside(bracketed)
        and is_cast_title(lines[at].span.text_in(script)) {
      layout.mark(edit lines[at..at + cast_list_size(script, lines[at..], is_in_scene)], :apparatus)
    }

    if lines[at].kind is :heading(_) { (has_heading, is_in_scene) = (true, false) }
    if lines[at].kind is :label(_) { is_in_scene = has_heading }
  }
}

// A cast list runs to the next heading or entrance, but is one paragraph if dialogue comes first or
// neither does. `lines` begins with its title, which in mid-scene may be a label or speech.
fn cast_list_size(script: Str, lines: [Line], is_in_scene: Bool) -> Size {
  heading = layout.run_end(lines, 0, kind => kind is :heading(_))
  is_front_matter = lines.get(heading)?.kind is some(:heading(place)) and opens_play(place)
  if is_in_scene and not is_front_matter and (heading < lines.size or has_dialogue(script, lines)) {
    return 0
  }

  end = lines[..heading].find_where(line => is_entrance(line.span.text_in(script))) else heading
  if is_front_matter or (end < lines.size and not has_dialogue(script, lines[..end])) { return end }
  first_entry = layout.run_end(lines[..end], 1, kind => kind is not :blank)
  layout.run_end(lines[..end], first_entry, kind => kind is :blank)
}

fn is_entrance(line: Str) -> Bool { words.split(line) is ["Enter", ..] }

// What comes before the first heading. It's a title or a cast list, unless the play has begun or a
// chorus opens it.
pub type Front { end: Size, is_in_play: Bool, has_dialogue: Bool }

pub fn Front.of(script: Str, lines: [Line]) -> Front {
  end = layout.front_end(lines)
  is_in_play = lines.get(end)?.kind is some(:heading(place)) and not opens_play(place)
  Front { end, is_in_play, has_dialogue: is_in_play and has_dialogue(script, lines[..end]) }
}

// Whether a candidate is front matter, and no label.
pub fn Front.holds(self, seen: Sighting, habits: Habits) -> Bool {
  if seen.at >= @end or (@has_dialogue and habits.is_usual(seen.candidate)) { return false }
  not (habits.is_unmistakable(seen.candidate) and (@is_in_play or is_chorus(seen.candidate)))
}

fn is_chorus(label: Candidate) -> Bool { words.key(label.name) is "chorus" | "narrator" }

// A table of contents is a run of headings with next to no speech, after which its first heading
// comes again. Returns how many lines it and all that's before it take.
pub fn contents_size(lines: [Line], habits: Habits) -> Size {
  first = layout.first_heading(lines) else return 0
  again = layout.run_end(lines, first + 1, kind => kind == lines[first].kind)
  if again == lines.size { return 0 }

  run = lines[first..first + before_opening(lines[first..again])]
  listed = run.count(line => line.kind is :heading(_))
  speeches = run.count(
    line => line.kind is :label(label) and habits.is_usual(label) and not is_chorus(label)
  )
  if speeches * 2 < listed { first + last_heading(run) + 1 } else { 0 }
}

// The play may open with an induction or a prologue that its contents don't begin with. No act is
// listed after either, and no scene after a prologue.
fn before_opening(run: [Line]) -> Size {
  last_act = run.find_last_where(line => line.kind is :heading(Place { act: some(_), .. })) else 0
  induction =
    layout.run_end(run, last_act + 1, kind => kind == :heading(Place { section: :induction }))
  last = last_heading(run)
  is_prologue = last > 0 and run[last].kind == :heading(Place { section: :prologue })
  if is_prologue { min(induction, last) } else { induction }
}

fn last_heading(run: [Line]) -> Size {
  run.find_last_where(line => line.kind is :heading(_)) else panic("a run begins with a heading")
}
