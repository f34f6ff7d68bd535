// Narrows a family's uses to those that a query wants, which are its hits.
import ./family { Family, Hit }
import ./play { Word }

// How many words on each side of a hit are its neighbors.
pub const reach = 5

pub data Query {
  family: Frozen<Family>,
  // A hit must have none of these forms.
  left_out: List<List<Size>> = [],
  // A hit must have all of these near it.
  neighbors: List<Size> = [],
  speaker: Size? = none,
}

pub fn Query.is_narrowed(self) -> Bool { @speaker is not none or not @neighbors.is_empty() }

// Whether a term is within five words of either end of a hit, in the same speech.
pub spec fn is_near(words: [Word], hit: Hit, term: Int) -> Bool {
  hit.start < words.size and any at in 0..words.size {
    (hit.start - 5 <= at < hit.start or hit.end <= at < hit.end + 5)
      and words[at].speech == words[hit.start].speech
      and words[at].term == term
  }
}

pub spec fn is_kept(words: [Word], query: Query, hit: Hit) -> Bool {
  not query.left_out.any(form => form == family.form_of(words, hit))
}

pub spec fn is_wanted(words: [Word], query: Query, hit: Hit) -> Bool {
  hit.end <= words.size
    and is_kept(words, query, hit)
    and (query.speaker is none or query.speaker == words[hit.start].speaker)
    and every term in query.neighbors { is_near(words, hit, term) }
}

pub spec fn wanted(words: [Word], query: Query) -> [Hit] {
  query.family.uses.filter(hit => is_wanted(words, query, hit))
}

// The query's hits that have a term near them.
pub spec fn wanted_near(words: [Word], query: Query, term: Int) -> [Hit] {
  wanted(words, query).filter(hit => is_near(words, hit, term))
}

// Choosing a neighbor leaves just the hits that it's near.
pub proof fn narrows_by_neighbor(words: [Word], query: Query, term: Size, narrowed: Query) {
  require narrowed.family == query.family and narrowed.speaker == query.speaker
  require narrowed.left_out == query.left_out
  require narrowed.neighbors == query.neighbors + [term]
  claim wanted(words, narrowed) == wanted_near(words, query, term)

  filter_twice(
    query.family.uses,
    hit => is_wanted(words, query, hit),
    hit => is_near(words, hit, term),
    hit => is_wanted(words, narrowed, hit),
  )
}

// Choosing a speaker leaves just that speaker's hits.
pub proof fn narrows_by_speaker(words: [Word], query: Query, speaker: Size) {
  claim wanted(words, Query { ..query, speaker })
    == wanted(words, Query { ..query, speaker: none })
      .filter(hit => words.get(hit.start)?.speaker == speaker)

  filter_twice(
    query.family.uses,
    hit => is_wanted(words, Query { ..query, speaker: none }, hit),
    hit => words.get(hit.start)?.speaker == speaker,
    hit => is_wanted(words, Query { ..query, speaker }, hit),
  )
}

// Leaving forms out takes away just their hits.
pub proof fn narrows_by_forms(words: [Word], query: Query) {
  claim wanted(words, query)
    == wanted(words, Query { ..query, left_out: [] }).filter(hit => is_kept(words, query, hit))

  filter_twice(
    query.family.uses,
    hit => is_wanted(words, Query { ..query, left_out: [] }, hit),
    hit => is_kept(words, query, hit),
    hit => is_wanted(words, query, hit),
  )
}

// So a form that's kept has the same hits, whichever others are left out.
pub proof fn keeps_hits_of_form(words: [Word], query: Query, terms: List<Size>) {
  require not query.left_out.has(terms)
  claim wanted(words, query).count(hit => family.form_of(words, hit) == terms)
    == wanted(words, Query { ..query, left_out: [] })
      .count(hit => family.form_of(words, hit) == terms)
}

proof fn filter_twice(
  hits: [Hit],
  first: fn(Hit) -> Bool,
  second: fn(Hit) -> Bool,
  both: fn(Hit) -> Bool,
) {
  require every hit in hits { both(hit) == (first(hit) and second(hit)) }
  claim hits.filter(both) == hits.filter(first).filter(second)

  if hits.size > 0 { filter_twice(hits[..hits.size - 1], first, second, both) }
}

pub fn neighbors_of(words: [Word], hit: Hit) -> Set<Size> {
  require hit.end <= words.size
  claim every term: Size { result.has(term) == is_near(words, hit, term) }

  var terms = Set<Size>()
  first = max(hit.start - reach, 0)
  for at in first..min(hit.end + reach, words.size) {
    invariant every term: Size {
      terms.has(term) == any seen in first..at {
        not (hit.start <= seen < hit.end)
          and words[seen].speech == words[hit.start].speech
          and words[seen].term == term
      }
    }

    if not (hit.start <= at < hit.end) and words[at].speech == words[hit.start].speech {
      terms.add(words[at].term)
    }
  }

  terms
}

fn Query.wants(self, words: [Word], hit: Hit) -> Bool {
  require hit.end <= words.size
  claim result == is_wanted(words, self, hit)

  if @speaker is some(speaker) and speaker != words[hit.start].speaker { return false }
  if @left_out.any(form => form == hit.form(words)) { return false }
  @neighbors.all(term => neighbors_of(words, hit).has(term))
}

pub fn find(words: [Word], query: Query) -> List<Hit> {
  // The hits are the wanted uses and no others, once each, in the play's order.
  claim every hit in result { query.family.uses.has(hit) and is_wanted(words, query, hit) }
  claim every hit in query.family.uses {
    if is_wanted(words, query, hit) { result.has(hit) }
  }

  claim every at in 1..result.size { result[at - 1].start < result[at].start }
  claim result == wanted(words, query)

  query.family.uses.filter(hit => query.wants(words, hit))
}
