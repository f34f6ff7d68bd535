// The line numbers that a school edition prints in its margin.
import unicode
import ./headings
import ./layout
import ./outline { Speech }
import ./span { Span }
import ./words

// The digits that end a line, after something else and then a tab or at least two spaces.
fn number_in(script: Str, line: Span) -> Span? {
  claim if result is some(number) { line.contains(number) }

  text = words.trim_end(line.text_in(script))
  (before, digits) = unicode.split_suffix_where(text, char => char is '0'..='9')
  (rest, gap) = unicode.split_suffix_where(before, char => char.is_space())
  is_set_off = not rest.is_empty() and (gap.has('\t') or gap.char_count() >= 2)
  if digits.is_empty() or not is_set_off { return none }

  // "ACT  2" needs its number.
  if headings.parse(unicode.trim(text)) != headings.parse(unicode.trim(rest)) { return none }

  Span { start: line.start + before.size, end: line.start + text.size }
}

// The numbers that are in the margin if they come after speech.
pub fn candidates(script: Str) -> List<Span> {
  claim span.are_in_order(result)

  layout.split_lines(script).filter_map(line => number_in(script, line))
}

// The script with spaces in place of these numbers, so that everything else stays where it is.
pub fn blanked(script: Str, numbers: [Span]) -> Text {
  var text = ""
  for number in numbers {
    text.add(script[text.size..number.start])
    text.add(" ".repeat(number.end - number.start))
  }

  text + script[text.size..]
}

// Whether a number comes after some speech on its line, as the one in "MACBETH.  1606" doesn't, or
// is part of a direction anyway.
pub fn is_unspoken(script: Str, number: Span, speeches: [Speech]) -> Bool {
  speech =
    speeches.get(speeches.partition_point(each => each.body.end < number.end)) else return false
  if not speech.body.contains(number) { return false }
  if not span.covers(speech.spoken, number.start - 1) { return true }

  start = unicode.split_suffix_where(script[..number.start], char => char is not '\r' | '\n').0.size
  span.overlapping(speech.spoken, Span { start, end: number.start })
    .any(part => not words.split(script[max(part.start, start)..part.end]).is_empty())
}
