test "a line may end in LF, CR LF or CR, and may begin a page" {
  script = "one\ntwo\r\n\r\u{c}three"
  expect split_lines(script).map(line => line.text_in(script)) == ["one", "two", "", "three"]
}
