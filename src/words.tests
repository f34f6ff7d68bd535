test "punctuation, hyphens and italics' underscores separate words" {
  expect split("Out, damned spot!—out, _I_ say: to-morrow, 2")
    == ["Out", "damned", "spot", "out", "I", "say", "to", "morrow", "2"]
  expect split("").is_empty() and split(" -- ' ").is_empty()
}

test "an apostrophe belongs to a word only inside it" {
  expect split("'Tis o’er, th' 'kings' ne''er") == ["Tis", "o’er", "th", "kings", "ne", "er"]
}

test "case, the shape of an apostrophe and the encoding of an accent don't matter" {
  expect keys("O’ER o'er") == ["o'er", "o'er"]
  expect keys("CURSÈD curse\u{300}d cursed") == ["cursèd", "cursèd", "cursed"]
}

test "only the given part is searched" {
  expect find("one two three", Span { start: 3, end: 8 }) == [Span { start: 4, end: 7 }]
}

test "no letter is lost or repeated" (text: Text) {
  expect split(text).join("").char_list().filter(is_word_char)
    == text.char_list().filter(is_word_char)
}

test "capitals" {
  expect is_capitalized("Émile") and not is_capitalized("émile") and not is_capitalized("")
  expect is_in_capitals("1 WITCH") and not is_in_capitals("Witch") and not is_in_capitals("12")
}
