test "a Turkish dotted I is read as i, however it's written, but a dotless one isn't" {
  for word in ["i", "I", "\u{130}", "I\u{307}", "i\u{307}"] {
    expect reading(word + "\u{323}z\u{307}") == "i\u{323}z\u{307}".char_list()
  }

  expect reading("\u{131}") != reading("i")
}
