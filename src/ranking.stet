// Ranks the speakers and the neighbors of a search's hits.
import ./play { Word }

// A speaker has this many of the hits, and says `words` words in the whole play.
pub data SpeakerUse { speaker: Size, hits: Size, words: Size } where hits > 0 and words > 0

// Compares hits / words exactly, with no rounding.
fn SpeakerUse.is_above(self, other: SpeakerUse) -> Bool {
  i128(@hits) * i128(other.words) > i128(other.hits) * i128(@words)
}

fn tally(numbers: [Size]) -> Map<Size, Size> {
  claim every number: Size {
    (result.get(number) else 0) == numbers.count(each => each == number)
  }

  claim every _, count in result { count > 0 }

  var counts = Map<Size, Size>()
  for done, number in numbers {
    invariant every other: Size {
      (counts.get(other) else 0) == numbers[..done].count(each => each == other)
    }

    counts.get_or_insert(number, 0) += 1
  }

  counts
}

pub fn speakers(words: [Word], hits: [Size]) -> List<SpeakerUse> {
  require hits.all(hit => hit < words.size)

  // The raw counts are true, and nobody who uses the word is left out.
  claim every row in result {
    row.hits == hits.count(hit => words[hit].speaker == row.speaker)
      and row.words == words.count(word => word.speaker == row.speaker)
  }

  claim every hit in hits { result.any(row => row.speaker == words[hit].speaker) }

  // The order is by use relative to how much each says.
  claim every at in 1..result.size {
    result[at - 1].hits * result[at].words >= result[at].hits * result[at - 1].words
  }

  // Talking more never lifts a speaker above one who uses the word as many times.
  claim every at in 1..result.size {
    if result[at - 1].words > result[at].words { result[at - 1].hits > result[at].hits }
  }

  totals = tally(words.map(word => word.speaker))
  var rows = List<SpeakerUse>()
  for speaker, count in tally(hits.map(hit => words[hit].speaker)) {
    total = totals.get(speaker) else panic("whoever uses a word says something")
    rows.push(SpeakerUse { speaker, hits: count, words: total })
  }

  rows.sort_with((a, b) => a.is_above(b))
  rows
}
