// Divides a speech into sentences, which are what a student quotes.
import unicode
import ./span { Span }
import ./words { Located }

// `found` is the words of one speech. A sentence includes its punctuation, and any direction that
// interrupts it.
pub fn split(script: Str, found: [Located]) -> List<Span> {
  proved require words.are_in_order(found)

  // Each word is whole in one sentence, and no other sentence has any of it.
  claim span.are_in_order(result)
  claim every each in found { result.any(sentence => sentence.contains(each.word)) }

  // A sentence has a word, and begins and ends in speech, never in a direction or a label.
  claim every sentence in result {
    found.any(first => sentence.contains(first.word) and first.part.start <= sentence.start)
      and found.any(last => sentence.contains(last.word) and sentence.end <= last.part.end)
  }

  // It's divided at every boundary, and nowhere else.
  claim every at in 1..found.size {
    every sentence in result {
      if sentence.contains(found[at - 1].word) {
        sentence.contains(found[at].word) != is_boundary(script, found[at - 1], found[at].word)
      }
    }
  }

  var sentences = List<Span>(), first = 0
  for at, last in found {
    invariant 0 <= first <= at and (at < found.size or first == at)
    invariant if first < found.size {
      every sentence in sentences { sentence.end <= opening(script, found[first]) }
    }

    invariant every done in 0..first {
      sentences.any(sentence => sentence.contains(found[done].word))
    }

    invariant every next in first + 1..at + 1 {
      not is_boundary(script, found[next - 1], found[next].word)
    }

    var limit = last.part.end
    if found.get(at + 1) is some(next) {
      if not is_boundary(script, last, next.word) { continue }
      limit = min(limit, opening(script, next))
    }

    closing = words.trim_end(script[last.word.end..limit].cut_in(ascii_set("\r\n")).0)
    sentences.push(Span { start: opening(script, found[first]), end: last.word.end + closing.size })
    first = at + 1
  }

  sentences
}

// Where a sentence starts, counting the marks before its first word.
fn opening(script: Str, first: Located) -> Size {
  claim first.part.start <= result <= first.word.start

  var before = script[first.part.start..first.word.start], start = first.word.start
  while before.next_back() is some(char) and is_opening_mark(char) {
    start = first.part.start + before.size
  }

  start
}

fn is_opening_mark(char: Char) -> Bool {
  char is '\'' | '‘' | '’' | '"' | '“' | '«' | '(' | '_' | '¿' | '¡'
}

fn is_boundary(script: Str, last: Located, next: Span) -> Bool {
  between = script[last.word.end..next.start]
  if between.count("\n") > 1 or between.count("\r") > 1 { return true }

  marks = script[last.word.end..min(last.part.end, next.start)]
  is_abbreviated = between == "."
    or (unicode.trim(marks) == "." and words.is_abbreviation(last.word.text_in(script)))
  marks.bytes.find_in(ascii_set(".!?")) is not none
    and words.is_capitalized(next.text_in(script))
    and not is_abbreviated
}
