// Finds the uses of a family of words in the whole play. One word or phrase is a family too.
import ./parts { Part, Pattern }
import ./play { Play, Word }
import ./span { Span }

// A use is the words from `start` up to `end`, which are positions in the play's list of words.
pub data Hit { start: Size, end: Size } where start < end

pub fn Hit.span(self, play: Play) -> Span {
  Span { start: play.words[@start].span.start, end: play.words[@end - 1].span.end }
}

// A use's form is the terms of its words.
pub fn Hit.form(self, words: [Word]) -> List<Size> {
  require @end <= words.size
  claim result == form_of(words, self)

  words[@start..@end].map(word => word.term)
}

pub spec fn form_of(words: [Word], hit: Hit) -> [Size] {
  if hit.end <= words.size { words[hit.start..hit.end].map(word => word.term) } else { [] }
}

// A form, and how many hits have it.
pub data Form { terms: List<Size>, hit_count: Size }

pub fn Form.spelling(self, play: Play) -> Text {
  @terms.map(term => play.terms[term].key).join(" ")
}

pub type Family {
  pub readonly parts: List<Part>,
  // In the play's order.
  pub readonly uses: List<Hit>,
  // The commonest is first, and ties go by first use.
  pub readonly forms: List<Form>,
}
  // No use is listed twice, or is inside another, and no form is listed twice.
  claim are_in_order(@uses)
  claim are_distinct(@forms)
  claim every at in 1..@forms.size { @forms[at - 1].hit_count >= @forms[at].hit_count }

pub spec fn are_in_order(hits: [Hit]) -> Bool {
  every later in 0..hits.size {
    every earlier in 0..later {
      hits[earlier].start < hits[later].start and hits[earlier].end < hits[later].end
    }
  }
}

pub spec fn are_distinct(forms: [Form]) -> Bool {
  every later in 0..forms.size {
    every earlier in 0..later { forms[earlier].terms != forms[later].terms }
  }
}

spec fn stands_for(pattern: Pattern, key: Str) -> Bool {
  (key.size == pattern.key.size or (pattern.has_star and key.size > pattern.key.size))
    and key.bytes[..pattern.key.size] == pattern.key.bytes
}

// Whether the part's words are spoken in a row from `start`, in one speech.
spec fn is_match(play: Play, part: Part, start: Int) -> Bool {
  0 <= start
    and start + part.patterns.size <= play.words.size
    and every offset in 0..part.patterns.size {
      stands_for(part.patterns[offset], play.key_of(start + offset))
        and play.words[start + offset].speech == play.words[start].speech
    }
}

spec fn is_found(play: Play, parts: [Part], start: Int, end: Int) -> Bool {
  any part in parts {
    is_match(play, part, start) and end == start + part.patterns.size
  }
}

// A use is a match of any part that isn't wholly inside a longer one.
spec fn is_use(play: Play, parts: [Part], hit: Hit) -> Bool {
  is_found(play, parts, hit.start, hit.end) and every start in 0..=hit.start {
    every end in hit.end..=play.words.size {
      if is_found(play, parts, start, end) { start == hit.start and end == hit.end }
    }
  }
}

// Whether these are all of the uses and nothing else.
spec fn are_uses(play: Play, parts: [Part], hits: [Hit]) -> Bool {
  every hit in hits { is_use(play, parts, hit) } and every hit: Hit {
    if is_use(play, parts, hit) { hits.has(hit) }
  }
}

// Whether these are the forms of the hits, each with its count.
pub spec fn are_forms(words: [Word], hits: [Hit], forms: [Form]) -> Bool {
  every hit in hits {
    hit.end <= words.size and forms.any(form => form.terms == form_of(words, hit))
  }
    and every form in forms {
      form.hit_count > 0 and form.hit_count == hits.count(hit => form_of(words, hit) == form.terms)
    }
}

pub spec fn Family.is_true_of(self, play: Play) -> Bool {
  are_uses(play, @parts, @uses) and are_forms(play.words, @uses, @forms)
}

pub fn Family.new(play: Play, take parts: List<Part>) -> Family {
  claim result.parts == old parts and result.is_true_of(play)

  // Dropping the matches inside longer ones never hides a word that was asked for.
  claim every part in result.parts {
    every start in 0..play.words.size {
      if is_match(play, part, start) {
        result.uses.any(hit => hit.start <= start and start + part.patterns.size <= hit.end)
      }
    }
  }

  uses = uses_of(play, parts)
  forms = count_forms(play.words, uses).map((terms, hit_count) => Form { terms, hit_count })
  Family { parts, uses, forms: forms.sorted_by(form => -form.hit_count) }
}

pub fn count_forms(words: [Word], hits: [Hit]) -> Map<List<Size>, Size> {
  claim every terms: List<Size> {
    (result.get(terms) else 0) == hits.count(hit => form_of(words, hit) == terms)
  }

  claim every _, count in result { count > 0 }

  var counts = Map<List<Size>, Size>()
  for done, hit in hits {
    invariant every terms: List<Size> {
      (counts.get(terms) else 0) == hits[..done].count(each => form_of(words, each) == terms)
    }

    counts.get_or_insert(hit.form(words), 0) += 1
  }

  counts
}

fn matches(play: Play, part: Part, start: Size) -> Bool {
  claim result == is_match(play, part, start)

  if start + part.patterns.size > play.words.size { return false }
  for offset, pattern in part.patterns {
    at = start + offset
    if not pattern.fits(play.key_of(at)) or play.words[at].speech != play.words[start].speech {
      return false
    }
  }

  true
}

// The number of words in the longest match that starts here, or 0 if none does.
fn longest_match(play: Play, parts: [Part], start: Size) -> Size {
  claim result == 0 or is_found(play, parts, start, start + result)
  claim every part in parts {
    if is_match(play, part, start) { part.patterns.size <= result }
  }

  var longest: Size = 0
  for part in parts {
    if part.patterns.size > longest and matches(play, part, start) { longest = part.patterns.size }
  }

  longest
}

fn uses_of(play: Play, parts: [Part]) -> List<Hit> {
  claim are_uses(play, parts, result) and are_in_order(result)
  claim every part in parts {
    every start in 0..play.words.size {
      if is_match(play, part, start) {
        result.any(hit => hit.start <= start and start + part.patterns.size <= hit.end)
      }
    }
  }

  var found = List<Hit>(), reached: Size = 0
  for start in 0..play.words.size {
    invariant reached == (found.last()?.end else 0) and are_in_order(found)
    invariant every hit in found {
      hit.start < start and hit.end <= reached and is_use(play, parts, hit)
    }

    invariant every part in parts {
      every earlier in 0..start {
        if is_match(play, part, earlier) {
          found.any(hit => hit.start <= earlier and earlier + part.patterns.size <= hit.end)
        }
      }
    }

    end = start + longest_match(play, parts, start)

    // A match that goes no further than an earlier one is inside it.
    if end > max(start, reached) {
      found.push(Hit { start, end })
      reached = end
    }
  }

  found
}

// The parts that nobody says. One whose matches are all inside longer ones is still said.
pub fn Family.missing_parts(self, play: Play) -> List<Part> {
  claim every part: Part {
    result.has(part)
      == (@parts.has(part)
        and every start in 0..play.words.size { not is_match(play, part, start) })
  }

  @parts.filter(part => not any start in 0..play.words.size { matches(play, part, start) })
}
