// Finds the uses of a family of words in the whole play. One word or phrase is a family too.
import ./parts { Part }
import ./play { Play }
import ./span { Span }

// A use is the words from `start` up to `end`, which are positions in the play's list of words.
pub data Hit { start: Size, end: Size } where start < end

pub fn Hit.span(self, play: Play) -> Span {
  Span { start: play.words[@start].span.start, end: play.words[@end - 1].span.end }
}

pub type Family {
  pub readonly parts: List<Part>,
  // In the play's order.
  pub readonly uses: List<Hit>,
}

pub fn Family.new(play: Play, take parts: List<Part>) -> Family {
  Family { uses: uses_of(play, parts), parts }
}

fn matches(play: Play, part: Part, start: Size) -> Bool {
  if start + part.patterns.size > play.words.size { return false }
  for offset, pattern in part.patterns {
    at = start + offset
    if not pattern.fits(play.key_of(at)) or play.words[at].speech != play.words[start].speech {
      return false
    }
  }

  true
}

// The number of words in the longest match that starts here, or 0 if none does.
fn longest_match(play: Play, parts: [Part], start: Size) -> Size {
  var longest: Size = 0
  for part in parts {
    if part.patterns.size > longest and matches(play, part, start) { longest = part.patterns.size }
  }

  longest
}

fn uses_of(play: Play, parts: [Part]) -> List<Hit> {
  var found = List<Hit>(), reached: Size = 0
  for start in 0..play.words.size {
    end = start + longest_match(play, parts, start)

    // A match that goes no further than an earlier one is inside it.
    if end > max(start, reached) {
      found.push(Hit { start, end })
      reached = end
    }
  }

  found
}

// The parts that nobody says. One whose matches are all inside longer ones is still said.
pub fn Family.missing_parts(self, play: Play) -> List<Part> {
  @parts.filter(part => not any start in 0..play.words.size { matches(play, part, start) })
}
