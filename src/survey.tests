import ./readings { summary }

test "one speech that's like a label with a manner doesn't decide that labels end in a colon" {
  expect summary("ANN. BOB, hear this: go!\n\nBOB. No.") == [" ANN: bob hear this go", " BOB: no"]
  expect summary("LIEUT. KAFFEE, with a sigh: Go.\n\nBOB: No.")
    == [" LIEUT. KAFFEE: go", " BOB: no"]
}
