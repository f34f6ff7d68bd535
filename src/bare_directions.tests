test "a paragraph with no label goes by its wording and its indent" {
  names = Set.of(words.keys("Nora"))
  expect is_direction(["A bell rings."], names, false)
  expect is_direction(["Nora hides the macaroons."], names, false)
  expect is_direction(["_He climbs the wall._"], names, false)
  expect is_direction(["A table is set."], names, true)
  expect not is_direction(["Nora is gone."], names, false)
  expect not is_direction([each("Nora, yes.", "Nora. Yes.")], names, false)
  expect not is_direction(["Exit Ghost", "The time is out of joint."], names, false)
  expect not is_direction(["The time is out of joint."], names, false)
  expect not is_direction(["I go, and it is done. The bell invites me."], names, true)
  expect not is_direction(["[Sings.] The poor soul sat sighing"], names, true)
}

test "a direction in a paragraph doesn't make all of it one" {
  direction = each("[Dies.]", "(Pause.)", "[Exit.", "   Exit Nora.")
  expect not is_direction(["The rest is dust. {direction}"], Set(), false)
  expect not is_direction(["Nora. {direction}"], Set.of(words.keys("Nora")), false)
  expect is_direction(["The table falls. {direction}"], Set(), false)
}
