// Finds the unmarked directions between speeches in a script that's laid out as Shaw's are. There,
// an unindented paragraph with no label is a direction, unless something shows that it's speech.
import ./directions
import ./layout { Line }
import ./sightings
import ./span { Span }
import ./wording
import ./words

fn reads_as_narration(paragraph: Str) -> Bool {
  is_indented = paragraph.bytes.decode_char(0) is some((first, _)) and first.is_space()
  not is_indented and not wording.involves_speaker_or_hearer(paragraph)
}

// What's in brackets or parentheses. Unlike `layout.enclosed_in_paragraphs`, these may stay open
// for several paragraphs of a speech, so the labels have to be settled first.
fn enclosed_in_speeches(script: Str, lines: [Line]) -> List<Span> {
  var found = List<Span>(), start = 0
  while start < lines.size {
    end = layout.run_end(lines, start + 1, kind => kind is :label(_) | :heading(_) | :apparatus)
    within = Span { start: lines[start].span.start, end: lines[end - 1].span.end }
    found += directions.enclosures(script, within)
    start = end
  }

  span.merged(found)
}

// Where the first word of these lines is, leaving out a label, directions and what's enclosed.
fn first_spoken(script: Str, lines: [Line], enclosed: [Span]) -> Size? {
  start = lines[0].body_start()
  for line in lines {
    if line.kind is :direction or line.span.end <= start { continue }
    for word in words.find(script, Span { ..line.span, start: max(start, line.span.start) }) {
      if not span.covers(enclosed, word.start) { return word.start }
    }
  }

  none
}

fn is_enclosed(script: Str, paragraph: Span, enclosed: [Span]) -> Bool {
  words.find(script, paragraph).all(word => span.covers(enclosed, word.start))
}

fn has_blank_lines_between_speeches(script: Str, lines: [Line]) -> Bool {
  found = sightings.all(script, lines, [])
  (spaced, unspaced) = sightings.count_spaced_and_unspaced(found)

  // Labels that follow directions count as neither, so there may be none of either kind.
  spaced >= unspaced
    and found.any(seen => seen.at > found[0].at and lines[seen.at - 1].kind is :blank)
}

// `speech` is a labeled paragraph. A line break in a direction, as in "ANN [rising and", is
// ignored.
fn begins_on_label_line(script: Str, speech: [Line], enclosed: [Span]) -> Bool {
  first = first_spoken(script, speech, enclosed) else return false
  for at in speech[0].body_start()..first {
    if script[at] is '\n' | '\r' and not span.covers(enclosed, at) { return false }
  }

  true
}

fn most_speeches_begin_on_label_line(script: Str, lines: [Line], enclosed: [Span]) -> Bool {
  var speeches = 0, on_label_line = 0
  for at, line in lines {
    if line.kind is not :label(_) { continue }
    end = layout.run_end(lines, at + 1, kind => kind is not :text | :direction)
    speeches += 1
    if begins_on_label_line(script, lines[at..end], enclosed) { on_label_line += 1 }
  }

  on_label_line * 2 > speeches
}

pub fn mark(script: Str, edit lines: [Line]) {
  if not has_blank_lines_between_speeches(script, lines) { return }
  enclosed = enclosed_in_speeches(script, lines)
  if not most_speeches_begin_on_label_line(script, lines, enclosed) { return }

  // A prologue or an epilogue is a speech even with no label, so its paragraphs are left alone.
  var is_in_address = false, awaits_speech = false, follows_enclosed = false, end = 0
  while end < lines.size {
    start = end
    end += 1
    if lines[start].kind is :heading(place) {
      is_in_address = place.section is some(:prologue | :epilogue)
      (awaits_speech, follows_enclosed) = (false, false)
    }

    if lines[start].kind is :blank | :heading(_) | :apparatus { continue }
    end = layout.run_end(lines, end, kind => kind is not :text | :direction)
    paragraph = Span { start: lines[start].span.start, end: lines[end - 1].span.end }
    is_labeled = lines[start].kind is :label(_)
    is_excepted = is_labeled or is_in_address or awaits_speech or follows_enclosed
    if not is_excepted and reads_as_narration(paragraph.text_in(script)) {
      layout.mark(edit lines[start..end], :direction)
    }

    if is_labeled { (is_in_address, awaits_speech) = (false, true) }
    awaits_speech = awaits_speech and first_spoken(script, lines[start..end], enclosed) is none
    follows_enclosed = not is_labeled and is_enclosed(script, paragraph, enclosed)
  }
}
