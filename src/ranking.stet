// Ranks the speakers and the neighbors of a search's hits.
import ./family { Hit }
import ./play { Term, Word }
import ./search
import ./words as spelling

// A speaker has this many of the hits, and says this many words in the whole play.
pub data SpeakerUse { speaker: Size, hit_count: Size, word_count: Size }
  where hit_count > 0 and word_count > 0

// Compares hits / words exactly, with no rounding.
fn SpeakerUse.is_above(self, other: SpeakerUse) -> Bool {
  i128(@hit_count) * i128(other.word_count) > i128(other.hit_count) * i128(@word_count)
}

fn tally(numbers: [Size]) -> Map<Size, Size> {
  claim every number: Size {
    (result.get(number) else 0) == numbers.count(each => each == number)
  }

  claim every _, count in result { count > 0 }

  var counts = Map<Size, Size>()
  for done, number in numbers {
    invariant every other: Size {
      (counts.get(other) else 0) == numbers[..done].count(each => each == other)
    }

    counts.get_or_insert(number, 0) += 1
  }

  counts
}

pub fn speakers(words: [Word], hits: [Hit]) -> List<SpeakerUse> {
  require hits.all(hit => hit.end <= words.size)

  // The raw counts are true, and nobody who uses the word is left out.
  claim every row in result {
    row.hit_count == hits.count(hit => words[hit.start].speaker == row.speaker)
      and row.word_count == words.count(word => word.speaker == row.speaker)
  }

  claim every hit in hits { result.any(row => row.speaker == words[hit.start].speaker) }

  // The order is by use relative to how much each says.
  claim every at in 1..result.size {
    result[at - 1].hit_count * result[at].word_count
      >= result[at].hit_count * result[at - 1].word_count
  }

  // Talking more never lifts a speaker above one who uses the word as many times.
  claim every at in 1..result.size {
    if result[at - 1].word_count > result[at].word_count {
      result[at - 1].hit_count > result[at].hit_count
    }
  }

  totals = tally(words.map(word => word.speaker))
  var rows = List<SpeakerUse>()
  for speaker, count in tally(hits.map(hit => words[hit.start].speaker)) {
    total = totals.get(speaker) else panic("whoever uses a word says something")
    rows.push(SpeakerUse { speaker, hit_count: count, word_count: total })
  }

  rows.sort_with((a, b) => a.is_above(b))
  rows
}

// A term is near this many of the hits.
pub data Neighbor { term: Size, hit_count: Size }

// Of two terms that tie, the rarer in the play is first, since it's less likely to be there by
// chance.
pub fn neighbors(words: [Word], terms: [Term], hits: [Hit]) -> List<Neighbor> {
  require hits.all(hit => hit.end <= words.size)
  claim every row in result {
    row.hit_count > 0 and row.hit_count == hits.count(hit => search.is_near(words, hit, row.term))
  }

  claim every term: Size {
    if hits.any(hit => search.is_near(words, hit, term)) { result.any(row => row.term == term) }
  }

  claim every at, row in result {
    every above in 0..at { result[above].hit_count >= row.hit_count }
  }

  rows = count_neighbors(words, hits).map((term, count) => Neighbor { term, hit_count: count })
  rows.sorted_by(row => (-row.hit_count, terms[row.term].count))
}

fn count_neighbors(words: [Word], hits: [Hit]) -> Map<Size, Size> {
  require hits.all(hit => hit.end <= words.size)
  claim every term: Size {
    (result.get(term) else 0) == hits.count(hit => search.is_near(words, hit, term))
  }

  claim every _, count in result { count > 0 }

  var counts = Map<Size, Size>()
  for done, hit in hits {
    invariant every term: Size {
      (counts.get(term) else 0) == hits[..done].count(each => search.is_near(words, each, term))
    }

    near = search.neighbors_of(words, hit)
    spec before = counts
    for term in near {
      invariant every other: Size {
        (counts.get(other) else 0)
          == (before.get(other) else 0) + Int(near.has(other) and not _rest.has(other))
      }

      counts.get_or_insert(term, 0) += 1
    }
  }

  counts
}

const little_words = Set.of(spelling.keys("""
  a an the this that these those and but or nor if as so than then not no yet
  of to in on at by for from with into upon unto up out
  i me my mine we us our you your thou thee thy thine ye he him his she her it its they them their
  am is are art was were be been have has hath hast had do does doth dost did
  will shall would should may might can could must
  who whom which what when where why how there here o oh th tis i'll i'm it's don't
  """))

// These are near every word, so they'd crowd the telling neighbors out.
pub fn is_little_word(key: Str) -> Bool { little_words.has(key) }
