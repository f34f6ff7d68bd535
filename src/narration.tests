import ./readings { play_of, quoted }

test "a paragraph with \"oh\" may be narration, but one with \"yourself\" is speech" {
  play = play_of(
    "ACT I // ANN. It is late. // Oh, the rain has stopped. // BOB. It is cold."
      + " // Warm yourself by the fire."
  )
  expect play.words.size == 11
  expect quoted(play, "rain").is_empty()
  expect quoted(play, "fire") == ["Warm yourself by the fire. -- Act 1, BOB"]
}
