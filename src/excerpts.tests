fn centered(script: Str, word: Size) -> Text {
  play = Play.new(script)
  var frame = Frame.new((21, 1))
  hit = play.words[word]
  draw_centered(edit frame, play, hit.span, play.scene_of(hit.speech).span(), [])
  frame.text().trim_end()
}

test "a hit is centered however much text is beside it" {
  expect centered("ANN: war", 0) == "    ANN: war"
  expect centered("ANN: Give us no more\r\n\t  war, and no more of peace.", 4)
    == " no more war, and no"
  expect centered("ANN: Say, 戦争 é’ war", 3) == " 戦争 é’ war"
}

test "the text around a hit stops at the end of its scene" {
  expect centered("SCENE 1\nANN: war\nSCENE 2\nBOB: peace", 0) == "E 1 ANN: war"
}

test "labels and directions look different from speech" {
  play = Play.new("ANN: [low] war")
  shown = runs(play, Span { start: 0, end: 14 }, []).map(run => (run.text, run.style))
  expect shown
    == [("ANN:", label_style), (" ", Style {}), ("[low]", unspoken_style), (" war", Style {})]
}
