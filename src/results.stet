// What a query finds.
import ./play { Play }
import ./search { Query }
import ./span { Span }

pub type Results { pub readonly query: Query, pub readonly hits: List<Size> }

pub fn Results.new(play: Play, query: Query) -> Results {
  Results { query, hits: search.find(play.words, query) }
}

pub fn Results.span_of(self, play: Play, hit: Size) -> Span {
  Span { start: play.words[hit].span.start, end: play.words[hit + @query.phrase.size - 1].span.end }
}

// As in `13 uses of "blood"`.
pub fn Results.title(self, play: Play) -> Text {
  phrase = @query.phrase.map(term => play.terms[term].key).join(" ")
  "{@hits.size.with_noun("use", "uses")} of \"{phrase}\""
}
