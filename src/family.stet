// Finds the uses of a family of words in the whole play. One word or phrase is a family too.
import ./parts { Part }
import ./play { Play, Word }
import ./span { Span }

// A use is the words from `start` up to `end`, which are positions in the play's list of words.
pub data Hit { start: Size, end: Size } where start < end

pub fn Hit.span(self, play: Play) -> Span {
  Span { start: play.words[@start].span.start, end: play.words[@end - 1].span.end }
}

// A use's form is the terms of its words.
pub fn Hit.form(self, words: [Word]) -> List<Size> { words[@start..@end].map(word => word.term) }

// A form, and how many hits have it.
pub data Form { terms: List<Size>, hits: Size }

pub fn Form.spelling(self, play: Play) -> Text {
  @terms.map(term => play.terms[term].key).join(" ")
}

pub type Family {
  pub readonly parts: List<Part>,
  // In the play's order.
  pub readonly uses: List<Hit>,
  // The commonest is first, and ties go by first use.
  pub readonly forms: List<Form>,
}

pub fn Family.new(play: Play, take parts: List<Part>) -> Family {
  uses = uses_of(play, parts)
  forms = count_forms(play.words, uses).map((terms, hits) => Form { terms, hits })
  Family { parts, uses, forms: forms.sorted_by(form => -form.hits) }
}

pub fn count_forms(words: [Word], hits: [Hit]) -> Map<List<Size>, Size> {
  var counts = Map<List<Size>, Size>()
  for hit in hits { counts.get_or_insert(hit.form(words), 0) += 1 }
  counts
}

fn matches(play: Play, part: Part, start: Size) -> Bool {
  if start + part.patterns.size > play.words.size { return false }
  for offset, pattern in part.patterns {
    at = start + offset
    if not pattern.fits(play.key_of(at)) or play.words[at].speech != play.words[start].speech {
      return false
    }
  }

  true
}

// The number of words in the longest match that starts here, or 0 if none does.
fn longest_match(play: Play, parts: [Part], start: Size) -> Size {
  var longest: Size = 0
  for part in parts {
    if part.patterns.size > longest and matches(play, part, start) { longest = part.patterns.size }
  }

  longest
}

fn uses_of(play: Play, parts: [Part]) -> List<Hit> {
  var found = List<Hit>(), reached: Size = 0
  for start in 0..play.words.size {
    end = start + longest_match(play, parts, start)

    // A match that goes no further than an earlier one is inside it.
    if end > max(start, reached) {
      found.push(Hit { start, end })
      reached = end
    }
  }

  found
}

// The parts that nobody says. One whose matches are all inside longer ones is still said.
pub fn Family.missing_parts(self, play: Play) -> List<Part> {
  @parts.filter(part => not any start in 0..play.words.size { matches(play, part, start) })
}
