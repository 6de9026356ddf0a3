test "only a mark that reaches past its letter is given padding" {
  plain = each("Début", "De\u{301}but", "ຄຳ", "שָׁלוֹם", "◌\u{20dd}")
  expect padded(plain) == plain
  wide = each("i\u{20dd}", "a \u{eb4}", "\u{eb3}")
  expect padded(wide) == "\u{2003}{wide}\u{2003}"
}
