test "a history is read and written with the keys that it has always had" {
  saved = `{"sheets":[{"folder":"/essay","sheet":{"name":"p-quotations.txt","fingerprint":"aa"},`
    + `"script":{"name":"p.txt","path":"/p.txt","fingerprint":"bb"}}]}`
  history = decode(saved)
  identity = ScriptIdentity { name: "p.txt", path: "/p.txt", fingerprint: "cc" }
  expect history.last_sheet("/essay", identity, Set())?.name == "p-quotations.txt"
  expect json.encode(history) == saved
}
