// Divides a speech into sentences, which are what a student quotes.
import unicode
import ./directions
import ./layout
import ./span { Span }
import ./words { Located }

// `found` is the words of one speech. A sentence includes its punctuation, and any direction that
// interrupts it.
pub fn split(script: Str, found: [Located]) -> List<Span> {
  proved require words.are_in_order(found)

  // Each word is whole in one sentence, and no other sentence has any of it.
  claim span.are_in_order(result)
  claim every each in found { result.any(sentence => sentence.contains(each.word)) }

  // A sentence has a word, and begins and ends in speech, never in a direction or a label.
  claim every sentence in result {
    found.any(first => sentence.contains(first.word) and first.part.start <= sentence.start)
      and found.any(last => sentence.contains(last.word) and sentence.end <= last.part.end)
  }

  // It's divided at every boundary, and nowhere else.
  claim every at in 1..found.size {
    every sentence in result {
      if sentence.contains(found[at - 1].word) {
        sentence.contains(found[at].word) != is_boundary(script, found[at - 1], found[at].word)
      }
    }
  }

  var sentences = List<Span>(), first = 0
  for at, last in found {
    invariant 0 <= first <= at and (at < found.size or first == at)
    invariant if first < found.size {
      every sentence in sentences { sentence.end <= opening(script, found[first]) }
    }

    invariant every done in 0..first {
      sentences.any(sentence => sentence.contains(found[done].word))
    }

    invariant every next in first + 1..at + 1 {
      not is_boundary(script, found[next - 1], found[next].word)
    }

    var limit = last.part.end
    if found.get(at + 1) is some(next) {
      if not is_boundary(script, last, next.word) { continue }
      limit = min(limit, opening(script, next))
    }

    closing = words.trim_end(script[last.word.end..limit].cut_in(ascii_set("\r\n")).0)
    sentences.push(Span { start: opening(script, found[first]), end: last.word.end + closing.size })
    first = at + 1
  }

  sentences
}

// Where a sentence starts, counting the marks before its first word.
fn opening(script: Str, first: Located) -> Size {
  claim first.part.start <= result <= first.word.start

  var before = script[first.part.start..first.word.start], start = first.word.start
  while before.next_back() is some(char) and is_opening_mark(char) {
    start = first.part.start + before.size
  }

  start
}

fn is_opening_mark(char: Char) -> Bool {
  char is '\'' | '‘' | '’' | '"' | '“' | '«' | '(' | '_' | '¿' | '¡'
}

fn is_boundary(script: Str, last: Located, next: Span) -> Bool {
  (word, between) = (last.word.text_in(script), script[last.word.end..next.start])
  if between.count("\n") > 1 or between.count("\r") > 1 {
    return has_blank_line(between) or ends_before_direction(word, between, next.text_in(script))
  }

  marks = script[last.word.end..min(last.part.end, next.start)]
  is_abbreviated = between == "." or is_period_of_title(word, marks)
  marks.bytes.find_in(ascii_set(".!?")) is not none
    and words.is_capitalized(next.text_in(script))
    and not is_abbreviated
}

fn is_period_of_title(word: Str, marks: Str) -> Bool {
  unicode.trim(marks) == "." and words.is_title(word)
}

// A line such as "* * *" counts as blank, but the "]" that closes a direction doesn't.
fn has_blank_line(between: Str) -> Bool {
  layout.split_lines(between).any(line => {
    text = line.text_in(between)
    line.start > 0
      and line.end < between.size
      and words.split(text).is_empty()
      and text.bytes.find_in(ascii_set("[]()")) is none
  })
}

// Whether a sentence ends between two words that have a whole line of direction between them. Its
// stop may come after a direction, as in "I go [she rises]."
fn ends_before_direction(word: Str, between: Str, next: Str) -> Bool {
  whole = Span.of(between)
  enclosed = directions.enclosures(between, whole)
  outside = span.without(whole, enclosed).map(part => part.text_in(between)).join("")
  rest_of_line = outside.cut_in(ascii_set("\r\n")).0

  // A margin number or an exit may follow the marks.
  marks = unicode.split_prefix_where(
    rest_of_line,
    char => not unicode.is_letter(char) and not char.is_digit(),
  ).0
  if is_period_of_title(word, marks) { return false }

  // The sentence may go on in lower case after "!", "..." or the "m." of "p.m."
  is_full_stop = marks.count(".") == 1 and word.char_count() > 1
  has_stop = marks.chars.any(mark => mark is '.' | '!' | '?' | '…')
  is_full_stop or (has_stop and not words.begins_in_lower_case(next))
}
