import ./excerpts
import ./samples

const script = """
  SCENE 1
  ANN: Before.
  SCENE 2
  [A room.]

  BOB: One. Two is much longer.
  ANN: Three.
  [Exit.]
  SCENE 3
  ANN: After.
  """
const small = Viewport { columns: 16, rows: 3 }

fn shown(reader: Reader, play: Play) -> List<Str> {
  reader.visible_rows(play, small).map(row => row.text_in(script))
}

test "a scene opens with the word in the middle row, and long lines wrapped" {
  play = Play.new(script)
  expect shown(Reader.at_word(play, 5), play)
    == ["BOB: One. Two is ", "much longer.", "ANN: Three."]
}

test "stepping stops at the ends of the scene" {
  (direction, last) = each((1, 3), (-1, 1))
  play = Play.new(script)
  var reader = Reader.at_sentence(play, 2)
  for _ in 0..5 { reader.step(play, direction) }
  expect reader.sentence == last
}

test "scrolling reaches the scene's first and last lines" {
  play = Play.new(script)
  var reader = Reader.at_sentence(play, 2)
  for _ in 0..5 { reader.scroll(play, small, -1) }
  expect shown(reader, play) == ["SCENE 2", "[A room.]", ""] and reader.sentence == 1
  for _ in 0..5 { reader.scroll(play, small, 1) }
  expect shown(reader, play) == ["much longer.", "ANN: Three.", "[Exit.]"] and reader.sentence == 3
}

test "any word of any script opens into its scene, and is in view" (choices: List<u8>) {
  play = Play.new(samples.jumble(choices))
  for number, word in play.words {
    var reader = Reader.at_word(play, number)
    rows = reader.visible_rows(play, small)
    expect rows.any(row => row.has(word.span.start))
    for row in rows {
      expect excerpts.runs(play, row, []).map(run => run.text).join("") == row.text_in(play.script)
    }

    for half_screens in [1, 9, -1, -9] {
      reader.scroll(play, small, half_screens)
      expect play.scene_of(word.speech).span().contains(play.sentences[reader.sentence].span)
    }
  }
}
