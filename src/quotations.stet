// The sheet of quotations that a student prints.
import ./play { Play, Sentence }
import ./span { Span }

// One or more sentences in a row, from one speech.
pub data Passage { span: Span, speech: Size }

// Whether a passage is just the sentences from `first` to `last`, all marked and of its speech.
spec fn Passage.joins(self, play: Play, marked: Set<Size>, first: Int, last: Int) -> Bool {
  0 <= first <= last < play.sentences.size
    and @span.start == play.sentences[first].span.start
    and @span.end == play.sentences[last].span.end
    and every number in first..=last {
      marked.has(number) and play.sentences[number].speech == @speech
    }
}

spec fn are_marked_and_in_order(quoted: [Passage], play: Play, marked: Set<Size>) -> Bool {
  every at, passage in quoted {
    (any last in 0..play.sentences.size {
      any first in 0..=last { passage.joins(play, marked, first, last) }
    }) and every earlier in 0..at { quoted[earlier].span.end <= passage.span.start }
  }
}

pub spec fn Passage.holds(self, sentence: Sentence) -> Bool {
  @span.contains(sentence.span) and @speech == sentence.speech
}

// The marked sentences in the play's order. Those that follow each other in a speech are joined.
pub fn passages(play: Play, marked: Set<Size>) -> List<Passage> {
  claim are_marked_and_in_order(result, play, marked)

  // A marked sentence is quoted whole as its own speech's, and nothing of any other is quoted.
  claim every number, sentence in play.sentences {
    if marked.has(number) {
      result.any(passage => passage.holds(sentence))
    } else {
      result.all(passage => passage.span.is_apart_from(sentence.span))
    }
  }

  // Nobody is quoted as saying a word of another speech, and no word is cut in two.
  claim every passage in result {
    every word in play.words {
      passage.span.is_apart_from(word.span)
        or (passage.span.contains(word.span) and passage.speech == word.speech)
    }
  }

  var found = List<Passage>(), follows_marked = false
  for number, sentence in play.sentences {
    invariant are_marked_and_in_order(found, play, marked)
    invariant every passage in found {
      number > 0 and passage.span.end <= play.sentences[number - 1].span.end
    }

    invariant if follows_marked {
      found.last() is some(last)
        and any first in 0..number { last.joins(play, marked, first, number - 1) }
    }

    if marked.has(number) {
      if follows_marked and found[found.size - 1].speech == sentence.speech {
        found[found.size - 1].span.end = sentence.span.end
      } else {
        found.push(Passage { span: sentence.span, speech: sentence.speech })
      }
    }

    follows_marked = marked.has(number)
  }

  found
}

// No quotation marks, indents or line breaks are added, so all that's above a citation is the
// script's own.
fn entry(play: Play, passage: Passage) -> Text {
  claim result.bytes
    == play.script.bytes[passage.span.start..passage.span.end]
      + "\n    -- ".bytes
      + play.citation(passage.speech).bytes
      + "\n\n".bytes

  "{passage.span.text_in(play.script)}\n    -- {play.citation(passage.speech)}\n\n"
}

pub fn sheet(play: Play, quoted: [Passage]) -> Text {
  claim result.bytes == quoted.flat_map(passage => entry(play, passage).bytes)

  var text = ""
  for passage in quoted { text.add(entry(play, passage)) }
  text
}
