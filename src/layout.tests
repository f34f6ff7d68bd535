import ./readings { summary }

test "a line may end in LF, CR LF or CR, and may begin a page" {
  script = "one\ntwo\r\n\r\u{c}three"
  expect split_lines(script).map(line => line.text_in(script)) == ["one", "two", "", "three"]
}

test "a heading may begin a page" {
  expect summary("ACT I\n\nANN. One.\n\n\u{c}ACT II\n\nANN. Two.") == ["1 ANN: one", "2 ANN: two"]
}
