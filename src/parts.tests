fn understood(typed: Str) -> Text { spelling(parse(typed)) }

test "a plus separates parts, whatever spaces are around it, and an empty part is ignored" {
  expect understood("BLOOD + blood*+blood") == "blood + blood* + blood"
  expect understood("+ dagger* ++ , +\u{a0}my  hand +") == "dagger* + my hand"
  expect parse("\u{a0}To-morrow, +Knife").map(part => part.typed) == ["To-morrow,", "Knife"]
}

test "a part is read as any word or phrase is" {
  expect understood("Out, damned spot") == "out damned spot"
  expect understood("'Tis + O’ER + to-morrow") == "tis + o'er + to morrow"
}

test "any word of a phrase may have a star" {
  expect understood("my* hand*, to*-morrow") == "my* hand* to* morrow"
  expect understood("'Curse\u{300}*' + 16* + o’e*") == "cursè* + 16* + o'e*"
}

test "a star anywhere but at the end of a word is refused" {
  part = each("*ness", "bl*d", "blood *", "*", "blood**", "blood*'s", "th'*", "o'*er", "blood,*")
  expect parse(each(part, "hand* + {part}", "{part}+hand")) fails :misplaced_star
}

test "a family with no word is refused" { expect parse(each("+", " + + ", "? + '")) fails :no_word }

test "a word with a star fits whatever begins that way, and one without fits only itself" {
  keys = ["blood", "bloody", "blood's", "bloo", "lifeblood"]
  expect keys.filter(key => Pattern { key: "blood", has_star: true }.fits(key)) == keys[..3]
  expect keys.filter(key => Pattern { key: "blood" }.fits(key)) == ["blood"]
}

test "with no plus or star, the words that are typed are one part" (text: Text) {
  typed = "go {text}".replace("+", "").replace("*", "")
  expect not is_family(typed) and understood(typed) == words.keys(typed).join(" ")
}
