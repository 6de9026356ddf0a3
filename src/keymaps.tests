import ./keys { Modifiers }
import ./samples { chord, group, keyboard, letter, us }

fn empty_keymap() -> Keymap {
  Keymap.new(keyboard(:mac, us(), [letter("Meta+Q")]), Exclusions([Set.of(["brush", "text"])]), [
    group("soften", in_modes: "brush"),
    group("bold", in_modes: "text"),
    group("smaller larger"),
  ])
}

test "commands that are never active together may share a chord" {
  var keymap = empty_keymap()
  expect keymap.place(0, [chord("B")], Move {}) is none
  expect keymap.place(1, [chord("B")], Move {}) is none
  expect keymap.placements.map(placement => placement.chords) == [[chord("B")], [chord("B")], []]
}

test "a pair gets neither chord if one is taken, reserved or repeated" {
  var keymap = empty_keymap()
  expect keymap.place(1, [chord("B")], Move {}) is none
  expect keymap.place(2, [chord("V"), chord("B")], Move {}) == :taken(chord("B"), 1)
  expect keymap.place(2, [chord("V"), chord("Meta+Q")], Move {})
    == :refused(chord("Meta+Q"), :reserved)
  expect keymap.place(2, [chord("V"), chord("V")], Move {}) == :repeated(chord("V"))
  expect keymap.place(2, [chord("X"), chord("/")], Move { right: 1 }) == :unreachable
  expect keymap.placements[2].chords.is_empty()
  expect keymap.place(0, [chord("V")], Move {}) is none
}

test "a pair's chords get the same move" {
  var keymap = empty_keymap()
  move = Move { added: Modifiers { alt: true }, down: 1 }
  expect keymap.place(2, [chord("["), chord("Shift+P")], move) is none
  expect keymap.placements[2].chords == [chord("Alt+'"), chord("Alt+Shift+;")]
}

test "a pair could have its own chords the other way round, but none that's taken or unusable" {
  var keymap = empty_keymap()
  expect keymap.place(1, [chord("B")], Move {}) is none
  expect keymap.keep(2, [chord("]"), chord("[")], Move {}) is none
  expect keymap.could_have(2, [chord("["), chord(each("]", "V"))])
  expect not keymap.could_have(2, [chord("["), chord(each("B", "Meta+Q", "["))])
}
