import ./samples { chord }

test "a move adds modifiers, but not one that's already held" {
  shift = Move { added: Modifiers { shift: true } }
  expect shift.apply(:ansi, chord("Ctrl+Tab")) == chord("Ctrl+Shift+Tab")
  expect shift.apply(:ansi, chord("Shift+Z")) is none
}

test "a move goes to the neighbor on this board" {
  expect Move { right: 1 }.apply(:ansi, chord("Ctrl+]")) == chord("Ctrl+Backslash")
  expect Move { right: 1 }.apply(:iso, chord("]")) is none
  expect Move { down: 1 }.apply(:iso, chord("]")) == chord("Backslash")
  expect Move { right: -1 }.apply(:ansi, chord("Z")) is none
  expect Move { right: 1 }.apply(:ansi, chord("IntlBackslash")) == chord("Z")
}

test "function keys stay in their row, and named keys stay where they are" {
  expect Move { right: 2 }.apply(:ansi, chord("F10")) == chord("F12")
  expect each(Move { right: 3 }, Move { down: 1 }).apply(:ansi, chord("F10")) is none
  expect Move { right: 1 }.apply(:ansi, chord("Tab")) is none
}

test "the nearest keys come first, beginning in the same row" {
  expect to_other_keys(:linux)[..4]
    == [Move { right: -1 }, Move { right: 1 }, Move { down: -1 }, Move { down: 1 }]
}

test "every key on the board can be reached from its corners" {
  board = each(Board.all)
  from = chord(each("Backquote", "IntlYen", "IntlBackslash", "IntlRo"))
  reached = to_other_keys(:linux).filter_map(move => move.apply(board, from)?.key)
  for key in TypingKey.all {
    if layouts.has_key(board, key) and from.key != :typing(key) { expect reached.has(:typing(key)) }
  }
}
