// Finds the uses of a word. A hit is the position of a use in the play's list of words.
import ./play { Word }

// How many words on each side of a hit are its neighbors.
pub const reach = 5

pub data Query {
  // One term, or several in a row, as in "to-morrow".
  phrase: List<Size>,
  // A hit must have all of these near it.
  neighbors: List<Size> = [],
  speaker: Size? = none,
}

pub fn Query.is_narrowed(self) -> Bool { @speaker is not none or not @neighbors.is_empty() }

// Whether a term is within five words of a hit of `size` words, in the same speech.
pub spec fn is_near(words: [Word], hit: Int, size: Int, term: Int) -> Bool {
  0 <= hit < words.size and any at in 0..words.size {
    (hit - 5 <= at < hit or hit + size <= at < hit + size + 5)
      and words[at].speech == words[hit].speech
      and words[at].term == term
  }
}

pub spec fn is_wanted(words: [Word], query: Query, hit: Int) -> Bool {
  0 <= hit < words.size
    and hit + query.phrase.size <= words.size
    and every offset in 0..query.phrase.size {
      words[hit + offset].term == query.phrase[offset]
        and words[hit + offset].speech == words[hit].speech
    }
    and (query.speaker is none or query.speaker == words[hit].speaker)
    and every term in query.neighbors { is_near(words, hit, query.phrase.size, term) }
}

pub spec fn wanted(words: [Word], query: Query) -> [Int] {
  range_list(0, words.size).filter(hit => is_wanted(words, query, hit))
}

// The query's hits that have a term near them.
pub spec fn wanted_near(words: [Word], query: Query, term: Int) -> [Int] {
  wanted(words, query).filter(hit => is_near(words, hit, query.phrase.size, term))
}

// Choosing a neighbor leaves just the hits that it's near.
pub proof fn narrows_by_neighbor(words: [Word], query: Query, term: Size, narrowed: Query) {
  require narrowed.phrase == query.phrase and narrowed.speaker == query.speaker
  require narrowed.neighbors == query.neighbors + [term]
  claim wanted(words, narrowed) == wanted_near(words, query, term)

  filter_twice(
    range_list(0, words.size),
    hit => is_wanted(words, query, hit),
    hit => is_near(words, hit, query.phrase.size, term),
    hit => is_wanted(words, narrowed, hit),
  )
}

// Choosing a speaker leaves just that speaker's hits.
pub proof fn narrows_by_speaker(words: [Word], query: Query, speaker: Size) {
  claim wanted(words, Query { ..query, speaker })
    == wanted(words, Query { ..query, speaker: none })
      .filter(hit => words.get(hit)?.speaker == speaker)

  filter_twice(
    range_list(0, words.size),
    hit => is_wanted(words, Query { ..query, speaker: none }, hit),
    hit => words.get(hit)?.speaker == speaker,
    hit => is_wanted(words, Query { ..query, speaker }, hit),
  )
}

proof fn filter_twice(
  hits: [Int],
  first: fn(Int) -> Bool,
  second: fn(Int) -> Bool,
  both: fn(Int) -> Bool,
) {
  require every hit in hits { both(hit) == (first(hit) and second(hit)) }
  claim hits.filter(both) == hits.filter(first).filter(second)

  if hits.size > 0 { filter_twice(hits[..hits.size - 1], first, second, both) }
}

pub fn neighbors_of(words: [Word], hit: Size, size: Size) -> Set<Size> {
  require hit < words.size
  claim every term: Size { result.has(term) == is_near(words, hit, size, term) }

  var terms = Set<Size>()
  first = max(hit - reach, 0)
  for at in first..min(hit + size + reach, words.size) {
    invariant every term: Size {
      terms.has(term) == any seen in first..at {
        not (hit <= seen < hit + size)
          and words[seen].speech == words[hit].speech
          and words[seen].term == term
      }
    }

    if not (hit <= at < hit + size) and words[at].speech == words[hit].speech {
      terms.add(words[at].term)
    }
  }

  terms
}

fn Query.matches(self, words: [Word], hit: Size) -> Bool {
  require hit < words.size
  claim result == is_wanted(words, self, hit)

  if hit + @phrase.size > words.size { return false }
  for offset, term in @phrase {
    word = words[hit + offset]
    if word.term != term or word.speech != words[hit].speech { return false }
  }

  if @speaker is some(speaker) and speaker != words[hit].speaker { return false }
  @neighbors.all(term => neighbors_of(words, hit, @phrase.size).has(term))
}

pub fn find(words: [Word], query: Query) -> List<Size> {
  // The hits are the wanted uses and no others, once each, in the play's order.
  claim every hit in result { is_wanted(words, query, hit) }
  claim every hit in 0..words.size {
    if is_wanted(words, query, hit) { result.has(hit) }
  }

  claim every at in 1..result.size { result[at - 1] < result[at] }
  claim result == wanted(words, query)

  var hits = List<Size>()
  for hit in 0..words.size {
    if query.matches(words, hit) { hits.push(hit) }
  }

  hits
}
