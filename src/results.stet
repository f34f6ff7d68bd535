// What a query finds: its lines, and the lists that narrow them.
import ./family { Form, Hit }
import ./parts
import ./play { Play, Word }
import ./ranking { Neighbor, SpeakerUse }
import ./search { Query }
import ./span { Span }

pub type Results {
  pub readonly query: Query,
  pub readonly hits: List<Hit>,
  // Those that have been chosen are first.
  pub readonly neighbors: List<Neighbor>,
  pub readonly speakers: List<SpeakerUse>,
  // Each of the family's forms, with its lines for the chosen neighbors and speaker.
  pub readonly forms: List<Form>,
}

// Whether the lines are the query's, and each row of a list has the number of lines that choosing
// it would leave, which is never none.
pub spec fn Results.is_true_of(self, words: [Word]) -> Bool {
  @hits == search.wanted(words, @query)
    and every row in @neighbors {
      row.hit_count > 0
        and row.hit_count == @hits.count(hit => search.is_near(words, hit, row.term))
    }
    and every row in @speakers {
      row.hit_count == search.wanted(words, Query { ..@query, speaker: row.speaker }).size
    }
    and are_form_rows(words, @query, @forms)
    and @forms.sum(row => if @query.left_out.has(row.terms) { 0 } else { row.hit_count })
      == @hits.size
}

// Whether these are the family's forms in their order, each with the lines that it has if it's
// kept.
spec fn are_form_rows(words: [Word], query: Query, rows: [Form]) -> Bool {
  rows.size == query.family.forms.size and every at, row in rows {
    row.terms == query.family.forms[at].terms
      and row.hit_count == search.wanted(words, Query { ..query, left_out: [] })
        .count(hit => family.form_of(words, hit) == row.terms)
  }
}

pub fn Results.new(play: Play, query: Query, shows_little_words: Bool) -> Results {
  proved require query.family.is_true_of(play)
  claim result.query == query and result.is_true_of(play.words)

  // Every neighbor is listed, unless it's a little word that's hidden and hasn't been chosen.
  claim every term in 0..play.terms.size {
    if result.hits.any(hit => search.is_near(play.words, hit, term)) {
      result.neighbors.any(row => row.term == term)
        == (shows_little_words
          or query.neighbors.has(term)
          or not ranking.is_little_word(play.terms[term].key))
    }
  }

  // Every speaker who has a hit is listed, whoever is chosen.
  claim every hit in search.wanted(play.words, Query { ..query, speaker: none }) {
    result.speakers.any(row => row.speaker == play.words[hit.start].speaker)
  }

  // They're ranked by their uses over all that they say in the play.
  claim every row in result.speakers {
    row.word_count == play.words.count(word => word.speaker == row.speaker)
  }

  claim every at in 1..result.speakers.size {
    (above, below) = (result.speakers[at - 1], result.speakers[at])
    above.hit_count * below.word_count >= below.hit_count * above.word_count
  }

  // Putting the chosen neighbors first keeps the list in order, since they're near every line.
  claim every at in 1..result.neighbors.size {
    result.neighbors[at - 1].hit_count >= result.neighbors[at].hit_count
  }

  hits = search.find(play.words, query)
  ranked = ranking.neighbors(play.words, play.terms, hits)

  // A chosen neighbor is near every hit, so no other ranks above it.
  prove every row in ranked {
    row.hit_count <= hits.size and if query.neighbors.has(row.term) { row.hit_count == hits.size }
  } by {
    prove if query.neighbors.has(row.term) {
      every hit in hits { search.is_near(play.words, hit, row.term) }
    }
  }

  chosen = ranked.filter(row => query.neighbors.has(row.term))
  others = ranked.filter(row => {
    not query.neighbors.has(row.term)
      and (shows_little_words or not ranking.is_little_word(play.terms[row.term].key))
  })

  prove every j in 0..others.size {
    every i in 0..j { others[i].hit_count >= others[j].hit_count }
  }

  prove every row in chosen + others { ranked.has(row) }

  // Choosing a speaker leaves the others in their list, to compare with and to switch to.
  everyones = search.find(play.words, Query { ..query, speaker: none })
  speakers = ranking.speakers(play.words, everyones)
  prove every row in speakers {
    row.hit_count == search.wanted(play.words, Query { ..query, speaker: row.speaker }).size
  } by {
    search.narrows_by_speaker(play.words, query, row.speaker)
    prove row.hit_count == everyones.count(hit => play.words.get(hit.start)?.speaker == row.speaker)
  }

  Results { query, hits, neighbors: chosen + others, speakers, forms: form_rows(play.words, query) }
}

// A form that's left out is still counted, to show what putting it back would add.
fn form_rows(words: [Word], query: Query) -> List<Form> {
  proved require family.are_forms(words, query.family.uses, query.family.forms)
  claim are_form_rows(words, query, result)

  // The numbers beside the forms that are kept add up to the number of lines.
  claim result.sum(row => if query.left_out.has(row.terms) { 0 } else { row.hit_count })
    == search.wanted(words, query).size

  counts = family.count_forms(words, search.find(words, Query { ..query, left_out: [] }))
  rows = query.family.forms.map(form => Form {
    terms: form.terms,
    hit_count: counts.get(form.terms) else 0,
  })

  spec lines = search.wanted(words, Query { ..query, left_out: [] })
  proof adds_up(words, query, lines, rows)
  prove every hit in lines { has_row(words, rows, hit) }
  proof count_same(
    lines,
    hit => search.is_kept(words, query, hit) and has_row(words, rows, hit),
    hit => search.is_kept(words, query, hit),
  )
  proof search.narrows_by_forms(words, query)
  rows
}

spec fn has_row(words: [Word], rows: [Form], hit: Hit) -> Bool {
  rows.any(row => row.terms == family.form_of(words, hit))
}

// No form has two rows, so the rows that are kept count each of their lines once.
proof fn adds_up(words: [Word], query: Query, lines: [Hit], rows: [Form]) {
  require family.are_distinct(rows)
  require every row in rows {
    row.hit_count == lines.count(hit => family.form_of(words, hit) == row.terms)
  }

  claim rows.sum(row => if query.left_out.has(row.terms) { 0 } else { row.hit_count })
    == lines.count(hit => search.is_kept(words, query, hit) and has_row(words, rows, hit))

  if rows.last() is some(last) {
    earlier = rows[..rows.size - 1]
    adds_up(words, query, lines, earlier)
  }
}

// The hits that touch a part of the script.
pub fn Results.spans_in(self, play: Play, part: Span) -> List<Span> {
  first = @hits.partition_point(hit => hit.span(play).end <= part.start)
  end = @hits.partition_point(hit => hit.span(play).start < part.end)
  @hits[first..end].map(hit => hit.span(play))
}

// Where the chosen neighbors are around a hit.
pub fn Results.neighbor_spans(self, play: Play, hit: Hit) -> List<Span> {
  end = min(hit.end + search.reach, play.words.size)
  play.words[max(hit.start - search.reach, 0)..end]
    .filter(word => word.speech == play.words[hit.start].speech and @query.neighbors.has(word.term))
    .map(word => word.span)
}

// As in `2 uses of "blood" near "hand" by MACBETH`.
pub fn Results.title(self, play: Play) -> Text {
  sought = parts.spelling(@query.family.parts)
  var title = "{@hits.size.with_noun("use", "uses")} of \"{sought}\""
  if not @query.neighbors.is_empty() {
    title.add(" near {@query.neighbors.map(term => "\"{play.terms[term].key}\"").join(", ")}")
  }

  if @query.speaker is some(speaker) { title.add(" by {play.speakers[speaker]}") }
  title
}

// As in "2 forms left out", if any are.
pub fn Results.left_out_note(self) -> Text? {
  count = @query.left_out.size
  if count == 0 { none } else { "{count.with_noun("form", "forms")} left out" }
}
