import ./play { Play }
import ./samples
import ./search { Query }

fn hits_of(play: Play, word: Str) -> List<Size> {
  search.find(play.words, Query {
    phrase: [play.find_term(word) else panic("{word} isn't spoken")],
  })
}

fn ranked_speakers(play: Play, word: Str) -> List<Text> {
  speakers(play.words, hits_of(play, word))
    .map(row => "{play.speakers[row.speaker]} {row.hits}/{row.words}")
}

test "a small part can outrank the one with the most uses" {
  play = Play.new("KING: war war war a b c d e f\nPAGE: war [war war] ends\nCOOK: peace")
  expect ranked_speakers(play, "war") == ["PAGE 1/2", "KING 3/9"]
}

test "speakers who tie are in the order that they first use the word" {
  play = Play.new("ANN: a\nBOB: war war b c\nANN: war")
  expect ranked_speakers(play, "war") == ["BOB 2/4", "ANN 1/2"]
}

test "no hits have no speakers" { expect speakers(samples.macbeth().words, []).is_empty() }
