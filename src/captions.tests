test "a caption has a colon, is a title by itself, or is SCENE and another mark" {
  expect is_caption(each("SETTING: A kitchen.", "At rise: Night.", "_TIME_", "SCENE. A room."))
  expect not is_caption(each("TIME.", "Time", "Lighting: Dim.", "SCENE - what a word!"))
}
