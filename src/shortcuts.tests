test "a letter is kept as a character, in either case" {
  expect parse(each("Primary+Shift+Z", "Shift+Primary+z"), :letter) == Shortcut {
    held: Held { modifiers: Modifiers { shift: true }, primary: true },
    target: :letter('z'),
  }

  expect parse("Ö", :letter).target == :letter('ö')
}

test "a position is named by its US character or by its code" {
  expect parse(each("[", "BracketLeft"), :position)
    == Shortcut { held: Held {}, target: :position(:typing(:bracket_left)) }
  expect parse("\{", :position) == parse("Shift+[", :position)
  expect parse("Z", :position) == parse("KeyZ", :position)
}

test "named keys are the same either way" {
  expect parse("F5", each(Follow.all)).target == :position(:function(5))
  expect parse("ArrowUp", each(Follow.all)).target == :position(:named(:up))
}

test "the plus sign can be the key" {
  expect parse("+", :letter) == Shortcut { held: Held {}, target: :letter('+') }
  expect parse("Primary++", :letter)
    == Shortcut { held: Held { primary: true }, target: :letter('+') }
}

test "malformed shortcuts are refused" {
  expect parse(
    each("", "Ctrl+", "Ctrl", "Cmd+Z", "++", "+Z", "F13", "KeyZ"),
    :letter,
  ) fails Mistake { .. }
  expect parse("ö", :position) fails Mistake { .. }
}

test "each key has a code of its own" {
  for key in keys.all_keys() { expect Key.from_code(key.code()) == key }
}
