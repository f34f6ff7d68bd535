// The sheet of quotations that a student prints.
import ./play { Play }
import ./span { Span }

// One or more sentences in a row, from one speech.
pub data Passage { span: Span, speech: Size }

// The marked sentences in the play's order. Those that follow each other in a speech are joined.
pub fn passages(play: Play, marked: Set<Size>) -> List<Passage> {
  var found = List<Passage>(), follows_marked = false
  for number, sentence in play.sentences {
    if marked.has(number) {
      if follows_marked and found[found.size - 1].speech == sentence.speech {
        found[found.size - 1].span.end = sentence.span.end
      } else {
        found.push(Passage { span: sentence.span, speech: sentence.speech })
      }
    }

    follows_marked = marked.has(number)
  }

  found
}

// No quotation marks, indents or line breaks are added, so all that's above a citation is the
// script's own.
fn entry(play: Play, passage: Passage) -> Text {
  claim result.bytes
    == play.script.bytes[passage.span.start..passage.span.end]
      + "\n    -- ".bytes
      + play.citation(passage.speech).bytes
      + "\n\n".bytes

  "{passage.span.text_in(play.script)}\n    -- {play.citation(passage.speech)}\n\n"
}

pub fn sheet(play: Play, quoted: [Passage]) -> Text {
  claim result.bytes == quoted.flat_map(passage => entry(play, passage).bytes)

  var text = ""
  for passage in quoted { text.add(entry(play, passage)) }
  text
}
