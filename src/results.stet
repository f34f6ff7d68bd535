// What a query finds: its lines, and the two lists that narrow them.
import ./play { Play }
import ./ranking { Neighbor, SpeakerUse }
import ./search { Query }
import ./span { Span }

pub type Results {
  pub readonly query: Query,
  pub readonly hits: List<Size>,
  // Those that have been chosen are first.
  pub readonly neighbors: List<Neighbor>,
  pub readonly speakers: List<SpeakerUse>,
}

pub fn Results.new(play: Play, query: Query, shows_little_words: Bool) -> Results {
  hits = search.find(play.words, query)
  ranked = ranking.neighbors(play.words, play.terms, hits, query.phrase.size)
  chosen = ranked.filter(row => query.neighbors.has(row.term))
  others = ranked.filter(row => {
    not query.neighbors.has(row.term)
      and (shows_little_words or not ranking.is_little_word(play.terms[row.term].key))
  })

  // Choosing a speaker leaves the others in their list, to compare with and to switch to.
  speakers = ranking.speakers(play.words, search.find(play.words, Query { ..query, speaker: none }))
  Results { query, hits, neighbors: chosen + others, speakers }
}

pub fn Results.span_of(self, play: Play, hit: Size) -> Span {
  Span { start: play.words[hit].span.start, end: play.words[hit + @query.phrase.size - 1].span.end }
}

// The hits that touch a part of the script.
pub fn Results.spans_in(self, play: Play, part: Span) -> List<Span> {
  first = @hits.partition_point(hit => @span_of(play, hit).end <= part.start)
  end = @hits.partition_point(hit => @span_of(play, hit).start < part.end)
  @hits[first..end].map(hit => @span_of(play, hit))
}

// Where the chosen neighbors are around a hit.
pub fn Results.neighbor_spans(self, play: Play, hit: Size) -> List<Span> {
  end = min(hit + @query.phrase.size + search.reach, play.words.size)
  play.words[max(hit - search.reach, 0)..end]
    .filter(word => word.speech == play.words[hit].speech and @query.neighbors.has(word.term))
    .map(word => word.span)
}

// As in `2 uses of "blood" near "hand" by MACBETH`.
pub fn Results.title(self, play: Play) -> Text {
  phrase = @query.phrase.map(term => play.terms[term].key).join(" ")
  var title = "{@hits.size.with_noun("use", "uses")} of \"{phrase}\""
  if not @query.neighbors.is_empty() {
    title.add(" near {@query.neighbors.map(term => "\"{play.terms[term].key}\"").join(", ")}")
  }

  if @query.speaker is some(speaker) { title.add(" by {play.speakers[speaker]}") }
  title
}
