import ./play { Play }
import ./samples
import ./search { Query }

fn hits_of(play: Play, word: Str) -> List<Hit> {
  search.find(play.words, Query { family: samples.family_in(play, word) })
}

fn ranked_speakers(play: Play, word: Str) -> List<Text> {
  speakers(play.words, hits_of(play, word))
    .map(row => "{play.speakers[row.speaker]} {row.hit_count}/{row.word_count}")
}

test "a small part can outrank the one with the most uses" {
  play = Play.new("KING: war war war a b c d e f\nPAGE: war [war war] ends\nCOOK: peace")
  expect ranked_speakers(play, "war") == ["PAGE 1/2", "KING 3/9"]
}

test "speakers who tie are in the order that they first use the word" {
  play = Play.new("ANN: a\nBOB: war war b c\nANN: war")
  expect ranked_speakers(play, "war") == ["BOB 2/4", "ANN 1/2"]
}

test "no hits have no speakers" { expect speakers(samples.macbeth().words, []).is_empty() }

test "a neighbor counts once for each hit, and the rarer wins a tie" {
  play = Play.new("ANN: red red cold hand\nBOB: pale red hand\nANN: cold")
  ranked = neighbors(play.words, play.terms, hits_of(play, "hand"))
  expect ranked.map(row => "{play.terms[row.term].key} {row.hit_count}")
    == ["red 2", "pale 1", "cold 1"]
}

test "choosing a row of either list leaves as many hits as it says" (choice: u16) {
  play = samples.macbeth()
  word = play.words[choice % play.words.size].span.text_in(play.script)
  query = Query { family: samples.family_in(play, word) }
  hits = search.find(play.words, query)
  for row in neighbors(play.words, play.terms, hits) {
    expect search.find(play.words, Query { ..query, neighbors: [row.term] }).size == row.hit_count
  }

  for row in speakers(play.words, hits) {
    expect search.find(play.words, Query { ..query, speaker: row.speaker }).size == row.hit_count
  }
}
