test "the two tests for speech differ on interjections and on forms of a pronoun" {
  (text, usually, in_narration) = each(
    ("The rain has stopped.", false, false),
    ("Is it late?", true, true),
    ("We go.", true, true),
    ("Oh, the rain.", true, false),
    ("Warm yourself.", false, true),
    ("We've won.", false, true),
  )
  expect (sounds_spoken(text), involves_speaker_or_hearer(text)) == (usually, in_narration)
}

test "a line with no stop needn't evidently break off" {
  (line, is_evident, is_unstopped) = each(
    ("I go.", false, false),
    ("I go—", false, false),
    ("I go,", true, true),
    ("I go to", true, true),
    ("I go", false, true),
    ("Ask Mrs.", false, true),
    ("Ask Gen.", false, false),
  )
  expect evidently_breaks_off(line) == is_evident
  expect (last_word_if_unstopped(line) is not none) == is_unstopped
}

test "a word may show that a line breaks off without leading to a name, or the other way" {
  expect evidently_breaks_off("She waits until") and not leads_to_name("until")
  expect leads_to_name("behind") and not evidently_breaks_off("She waits behind")
}
