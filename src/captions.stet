// Settles the lines such as "Time: Late at night.", which are directions unless they're part of a
// speech, or the label of someone who enters.
import ./directions
import ./labels
import ./layout { Line }
import ./names { Roster }
import ./sightings
import ./wording
import ./words

// A line of speech may begin as a caption does, as in "Time: that old thief". Each that may have is
// judged as any other line is.
pub fn unmark_spoken(script: Str, edit lines: [Line]) {
  for at in 0..lines.size {
    if lines[at].kind is not :direction { continue }
    text = lines[at].span.text_in(script)
    (caption, rest) = directions.cut_caption(text) else continue
    (goes_on, sounds_spoken) = (words.begins_in_lower_case(rest), wording.sounds_spoken(rest))
    may_be_spoken = match sightings.position(script, lines, at, []) {
      :after_blank | :after_break => goes_on and sounds_spoken
      :after_sentence => goes_on or sounds_spoken
      :mid_paragraph | :in_brackets => true
    }

    if may_be_spoken and not words.is_in_capitals(caption) {
      lines[at].kind = if labels.parse(text) is some(candidate) { :label(candidate) } else { :text }
    }
  }
}

// Marks the captions that were taken for labels, and the lines that a caption runs on to.
// `entrants` has the names that enter.
pub fn mark(script: Str, edit lines: [Line], entrants: Roster) {
  for at in 0..lines.size {
    if lines[at].kind is not :label(_) | :direction { continue }
    (caption, rest) = directions.cut_caption(lines[at].span.text_in(script)) else continue
    if lines[at].kind is :label(_) and entrants.has(caption) { continue }
    runs_on = rest.is_empty() or wording.evidently_breaks_off(lines[at].span.text_in(script))
    end = if runs_on { layout.run_end(lines, at + 1, kind => kind is not :text) } else { at + 1 }
    layout.mark(edit lines[at..end], :direction)
  }
}
