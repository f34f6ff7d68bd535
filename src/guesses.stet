// Decides what each line of a script is, by a first guess and then passes that correct it.
import ./apparatus
import ./bare_directions
import ./captions
import ./directions
import ./headings
import ./labels
import ./layout { Kind, Line }
import ./names { Roster }
import ./narration
import ./settling
import ./span { Span }
import ./wording
import ./words

pub fn classify(script: Str) -> List<Line> {
  claim layout.are_in_order(result)

  // The guessing is done on a copy with plain spaces, which has the same lines and entrants.
  plain = with_plain_spaces(script)
  var lines = List<Line>(), plain_end = 0, end = 0
  for line in guess(plain) {
    invariant layout.are_in_order(lines) and every earlier in lines { earlier.span.end <= end }

    start = end + size_in(script[end..], plain[plain_end..line.span.start])
    (plain_end, end) = (line.span.end, start + size_in(script[start..], line.span.text_in(plain)))
    lines.push(Line {
      span: Span { start, end },
      kind: resized(line.kind, plain[line.span.start..], script[start..]),
    })
  }

  lines
}

fn with_plain_spaces(script: Str) -> Text {
  var plain = ""
  for char in script.chars {
    plain.push_char(if char.utf8_size() > 1 and char.is_space() { ' ' } else { char })
  }

  plain
}

// `original` begins as `plain` does, but takes more bytes if it has other kinds of space.
fn size_in(original: Str, plain: Str) -> Size {
  if original.starts_with(plain) {
    plain.size
  } else {
    original.first_chars(plain.char_count()).size
  }
}

fn resized(kind: Kind, plain: Str, original: Str) -> Kind {
  :label(label) = kind else return kind
  :label(label.with_size(size_in(original, plain[..label.size])))
}

// Each pass goes by what the earlier ones have made of the lines, so their order matters.
fn guess(script: Str) -> List<Line> {
  var lines = first_guesses(script)
  entrants = who_enters(script, lines)
  mark_entrants_labels(script, edit lines, entrants)

  // Whether a bracket was left open goes by the labels in it, entrants' too. Then no guess about a
  // line inside one stands.
  bracketed = sure_brackets(script, lines)
  for edit line in lines {
    if line.begins_inside(bracketed) { line.kind = :text }
  }

  // This comes before the labels, so that a cast list or a license doesn't show the script's
  // habits.
  settle_headings_and_apparatus(script, edit lines, bracketed)

  // A caption that may be spoken is judged with the other candidates, and is a caption after all
  // if it passes for a label.
  captions.unmark_spoken(script, edit lines)
  settling.settle_labels(script, edit lines, bracketed, entrants)
  captions.mark(script, edit lines, entrants)

  // This needs the speakers' names, which no longer have captions among them.
  settling.unmark_titles(script, edit lines)

  // Only now is it known which paragraphs have no label. The rule for narration asks whether a
  // label has any speech yet, so the other directions are marked first.
  bare_directions.mark(script, edit lines)
  narration.mark(script, edit lines)
  lines
}

fn settle_headings_and_apparatus(script: Str, edit lines: [Line], bracketed: [Span]) {
  // A heading ends a paragraph, and so would cut short the parentheses around a spoken one.
  headings.unmark_spoken(script, edit lines)
  enclosed = span.merged(layout.parentheses(script, lines) + bracketed)
  headings.mark_bracketed(script, edit lines, enclosed)

  // End notes and cast lists run to the next heading, so they need all of the headings. The notes
  // go first, since a notice may cover the heading that ends them.
  apparatus.mark_end_notes(script, edit lines, enclosed)
  apparatus.mark_gutenberg_notices(script, edit lines)
  apparatus.mark_cast_lists(script, edit lines, bracketed)

  // The Prologue is a speaker only after another label, which mustn't be one in a cast list.
  headings.mark_prologue_speakers(script, edit lines)
}

fn first_guesses(script: Str) -> List<Line> {
  spans = layout.split_lines(script)
  is_blank = spans.map(line => words.find(script, line).is_empty())
  List.filled_by(spans.size, at => {
    line = spans[at]
    if is_blank[at] { return Line { span: line, kind: :blank } }
    is_paragraph = (is_blank.get(at - 1) else true) and (is_blank.get(at + 1) else true)
    Line {
      span: line,
      kind: first_guess(line.text_in(script), layout.text_below(script, line), is_paragraph),
    }
  })
}

fn first_guess(line: Str, below: Str, is_paragraph: Bool) -> Kind {
  if headings.parse(line, is_paragraph) is some(heading) { return :heading(heading) }
  if captions.is_caption(line) { return :direction }
  if directions.is_cue(line) {
    return if words.keys(line) is ["the", "end"] | ["finis"] { :apparatus } else { :direction }
  }

  if labels.parse(line, below) is some(candidate) { :label(candidate) } else { :text }
}

fn who_enters(script: Str, lines: [Line]) -> Roster {
  var cues = List<Span>()
  for at, line in lines {
    // An entrance may be narration, as in "Time enters with his glass."
    text = line.span.text_in(script)
    is_narrated = line.kind is :text
      and lines.get(at - 1)?.kind is some(:blank)
      and text.contains(" enters")
      and not wording.sounds_spoken(text)
    if line.kind is :direction or is_narrated { cues.push(line.span) }
  }

  cues += layout.enclosed_in_paragraphs(script, lines)
  Roster { keys: Set.of(cues.flat_map(cue => directions.entrants(cue.text_in(script)))) }
}

// "SILENCE." and "AUTHOR:" may be labels after all, if someone of that name enters.
fn mark_entrants_labels(script: Str, edit lines: [Line], entrants: Roster) {
  for edit line in lines {
    if line.kind is :direction | :text
        and labels.parse(line.span.text_in(script), layout.text_below(script, line.span), entrants)
          is some(candidate)
        and entrants.has(candidate.name) {
      line.kind = :label(candidate)
    }
  }
}

// The square brackets that settle what's in them, however many lines they take. If a pair holds two
// labels, or a heading that opens a paragraph, it's likelier that one was left open by mistake.
fn sure_brackets(script: Str, lines: [Line]) -> List<Span> {
  directions.in_closed_brackets(script).filter(pair => {
    first = lines.partition_point(line => line.span.start <= pair.start)
    end = lines.partition_point(line => line.span.start < pair.end)
    lines[first..end].count(line => line.kind is :label(_)) <= 1 and every at in first..end {
      not (lines[at].kind is :heading(_) and lines[at - 1].kind is :blank)
    }
  })
}
