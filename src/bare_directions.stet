// Finds the paragraphs that are directions though they have no brackets, by their wording and their
// indent. narration.stet has a wider rule, for one kind of script.
import ./captions
import ./directions
import ./labels { indent }
import ./layout { Line }
import ./span { Span }
import ./wording
import ./words

// Whether a paragraph with no label is a direction, and not more of the speech before it. `names`
// has the words of the speakers' names, and `is_indented` compares it with that speech.
fn is_direction(lines: [Str], names: Set<Text>, is_indented: Bool) -> Bool {
  [first, ..] = lines else return false
  if first.trim().starts_with("[") or first.trim().starts_with("(") { return false }
  if lines.any(wording.sounds_spoken) { return false }
  if captions.is_caption(first) or directions.is_cue(first) {
    return first.size >= wording.wrapped_line_bytes or first.trim().ends_with(",")
  }

  // A longer paragraph is likelier to be a song or a letter.
  outside = without_directions(first)
  lines.size <= 2
    and (is_indented
      or is_in_italics(lines.join(" ").trim())
      or directions.has_stage_word(outside)
      or directions.has_name_and_verb(outside, names))
}

// What a line has that isn't in brackets, in parentheses or in an exit at its end.
fn without_directions(line: Str) -> Text {
  whole = Span { start: 0, end: directions.trailing_exit(line) else line.size }
  parts = span.without(whole, directions.enclosures(line, whole))
  parts.map(part => part.text_in(line)).join(" ")
}

fn is_in_italics(text: Str) -> Bool {
  ["_", "*"].any(mark => text.starts_with(mark) and text.trim_suffix(".").ends_with(mark))
}

// Whether the script evidently encloses all of its directions, so that there's no need to guess.
fn encloses_directions(script: Str, lines: [Line]) -> Bool {
  not layout.enclosed_in_paragraphs(script, lines).is_empty()
    and lines.all(
      line => line.kind is not :direction or not words.keys(line.span.text_in(script)).has("enter")
    )
}

pub fn mark(script: Str, edit lines: [Line]) {
  if encloses_directions(script, lines) { return }
  var name_words = Set<Text>(), speech_indent = 0
  for line in lines {
    if line.kind is :label(label) { name_words.extend(words.keys(label.name)) }
  }

  var at = 0, awaits_speech = false
  while at < lines.size {
    start = if lines[at].kind is :blank { at + 1 } else { at }
    at = layout.run_end(lines, at + 1, kind => kind is not :text)
    paragraph = lines[start..at].map(line => line.span.text_in(script))
    last = paragraph.last() else continue

    // One space is Project Gutenberg's mark of a direction. Verse and songs are indented by more.
    extra_indent = indent(paragraph[0]) - speech_indent
    is_indented = extra_indent == 1 or extra_indent >= 8
    if lines[start].kind is :text | :direction
        and not awaits_speech
        and is_direction(paragraph, name_words, is_indented) {
      layout.mark(edit lines[start..at], :direction)
    } else if lines[start].kind is :label(_) {
      speech_indent = indent(last)
    }

    // Some scripts leave a blank line between a label and its speech.
    awaits_speech = lines[start].kind is :label(_)
      and script[lines[start].body_start()..lines[at - 1].span.end].is_blank()
  }
}
