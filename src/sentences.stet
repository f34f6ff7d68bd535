// Divides a speech into sentences, which are what a student quotes.
import ./span { Span }
import ./words

// A word, and the unbroken stretch of speech that it's in.
data Located { word: Span, part: Span }

// `spoken` is the parts of one speech, in order. A sentence includes its punctuation, and any
// direction that interrupts it.
pub fn split(script: Str, spoken: [Span]) -> List<Span> {
  found = spoken.flat_map(part => words.find(script, part).map(word => Located { word, part }))
  var sentences = List<Span>(), first = 0
  for at, last in found {
    var limit = last.part.end
    if found.get(at + 1) is some(next) {
      if not is_boundary(script, last, next.word) { continue }
      limit = min(limit, opening(script, next))
    }

    closing = script[last.word.end..limit].cut_in(ascii_set("\r\n")).0.trim_end()
    sentences.push(Span { start: opening(script, found[first]), end: last.word.end + closing.size })
    first = at + 1
  }

  sentences
}

// Where a sentence starts, counting the marks before its first word.
fn opening(script: Str, first: Located) -> Size {
  var before = script[first.part.start..first.word.start], start = first.word.start
  while before.next_back() is some(char) and is_opening_mark(char) { start -= char.utf8_size() }
  start
}

fn is_opening_mark(char: Char) -> Bool {
  char is '\'' | '‘' | '’' | '"' | '“' | '«' | '(' | '_' | '¿' | '¡'
}

fn is_boundary(script: Str, last: Located, next: Span) -> Bool {
  between = script[last.word.end..next.start]
  if between.count("\n") > 1 or between.count("\r") > 1 { return true }

  marks = script[last.word.end..min(last.part.end, next.start)]
  is_abbreviated =
    between == "." or (marks.trim() == "." and words.is_abbreviation(last.word.text_in(script)))
  marks.bytes.find_in(ascii_set(".!?")) is not none
    and words.is_capitalized(next.text_in(script))
    and not is_abbreviated
}
