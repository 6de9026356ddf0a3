import ./samples { chord, french, russian, us }

table row_sizes(board: Board) -> [Int; 4] {
  :ansi => [13, 13, 11, 10]
  :iso  => [13, 12, 12, 11]
  :abnt => [13, 12, 12, 12]
  :jis  => [14, 12, 12, 11]
}

test "each board has the keys of the real one" {
  board = each(Board.all)
  row = each(0..row_count)
  expect board.row(row).size == row_sizes(board)[row]
}

test "the table of keys agrees with a US keyboard" {
  layout = us()
  for key in TypingKey.all {
    expect layout.keycap(key).plain.character() == key.us_plain
    expect layout.keycap(key).shifted.character() == key.us_shifted
  }
}

test "a character is found on its own key, or with Shift" {
  family = each(Family.all)
  expect french().chord_for(family, 'z') == Chord { modifiers: Modifiers {}, key: :typing(:key_w) }
  expect french().chord_for(family, '1')
    == Chord { modifiers: Modifiers { shift: true }, key: :typing(:digit_1) }
  expect french().chord_for(family, '*')
    == Chord { modifiers: Modifiers {}, key: :typing(:backslash) }
}

test "a character that's on two keys is found on the one that can be used" {
  family = each(Family.all)
  var odd = us()
  odd.set_row(0, :plain, "(^) 1 2 3 4 5 6 7 8 9 0 ? ?".words().list())
  odd.set_row(0, :shifted, "* ! @ # $ % ^ & * ( ) _ +".words().list())
  expect odd.chord_for(family, '*') == chord("Shift+8")
  expect odd.chord_for(family, '?') == chord("Shift+/")
  expect odd.chord_for(family, '_') == chord("Shift+-")
}

test "a character that's on two usable keys is found without Shift, and else on the first" {
  family = each(Family.all)
  var odd = us()
  odd.set_row(3, :plain, "z x c v b n m , . !".words().list())
  odd.set_row(3, :shifted, "Z X C V B N M < > @".words().list())
  expect odd.chord_for(family, '!') == chord("/")
  expect odd.chord_for(family, '@') == chord("Shift+2")
}

test "the key beside a tall Enter comes after the rest of the home row" {
  var odd = french()
  odd.set_row(2, :shifted, "Q S D F G H J K L M § §".words().list())
  expect odd.chord_for(each(Family.all), '§') == chord("Shift+'")
}

test "of any two keys with a character, on any board, the first that's described is found" {
  family = each(Family.all)
  board = each(Board.all)
  in_order = [0, 1, 2, 3].flat_map(row => board.row(row))
  for at, first in in_order {
    for second in in_order[at + 1..] {
      var layout = Layout { id: "odd", title: "Odd", board }
      layout.keycaps[second] = Keycap { plain: :symbol('b'), shifted: :symbol('§') }
      layout.keycaps[first] = Keycap { plain: :symbol('a'), shifted: :symbol('§') }
      expect layout.chord_for(family, '§')?.key == :typing(first)
    }
  }
}

test "a character that's dead, behind AltGr or missing isn't found" {
  expect french().chord_for(each(Family.all), each('¨', '^', '[', 'ß')) is none
}

test "a key is named by what it types, with letters in capitals" {
  family = each(Family.all)
  expect french().key_name(family, :typing(:key_w)) == "Z"
  expect french().key_name(family, :typing(:digit_2)) == "é"
  expect russian().key_name(family, :typing(:key_z)) == "Я"
  expect russian().key_name(family, :named(:page_up)) == "PgUp"
}

test "a key that's dead, missing or has a twin has no name" {
  family = each(Family.all)
  expect french().key_name(family, :typing(:bracket_left)) is none
  expect us().key_name(family, :typing(:intl_backslash)) is none
  expect russian().key_name(family, :typing(each(TypingKey.backslash, TypingKey.intl_backslash)))
    is none
}

test "two keys that type the same letter are twins, even if only one has its capital" {
  var odd = french()
  odd.set_row(3, :plain, "z w x c v b n , ; : !".words().list())
  expect odd.key_name(each(Family.all), :typing(each(TypingKey.intl_backslash, TypingKey.key_w)))
    is none
}

test "the two Greek sigmas have different names" {
  expect Keycap { plain: :symbol('σ'), shifted: :symbol('Σ') }.name() == 'Σ'
  expect Keycap { plain: :symbol('ς'), shifted: :symbol('Σ') }.name() == 'ς'
}

test "a row has to fit the board, and have one character on each key" {
  var layout = us()
  expect layout.set_row(3, :plain, ["z", "x"]) fails Mistake {
    message: "row 4 of the ansi board has 10 keys, not 2",
  }

  expect layout.set_row(3, :plain, "z x c v b n m , . ab".words().list()) fails Mistake { .. }
}
