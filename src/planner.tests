import ./labels
import ./samples { chord, french, group, keyboard, latvian, letter, russian, us }

// Returns each group's labels.
fn outcome(board: Keyboard, all: [Group]) -> List<Text> {
  plan(board, Exclusions([Set.of(["brush", "text"])]), all).keymap.placements.map(placement => {
    placement.chords.map(given => labels.label(board, given) else "?").join(" ")
  })
}

test "the earlier command wins a clash, and the later gets its next preference" {
  all = [group("a", ["B"]), group("b", ["B", "N"])]
  expect outcome(keyboard(:linux, us()), all) == ["B", "N"]
}

test "tools that exclude each other both get what they asked for" {
  all = [group("a", ["B"], "brush"), group("b", ["B"], "text")]
  expect outcome(keyboard(:linux, us()), all) == ["B", "B"]
}

test "neither a second preference nor a fallback takes a later command's first preference" {
  all = [group("a", ["B"]), group("b", ["B", "N"]), group("c", ["N"]), group("d", ["Shift+B"])]
  expect outcome(keyboard(:linux, us()), all) == ["B", "Shift+N", "N", "Shift+B"]
}

test "a letter and a position clash only where the layout brings them together" {
  all = [group("a", ["Z"]), group("b", ["position W"])]
  expect outcome(keyboard(:linux, us()), all) == ["Z", "W"]
  expect outcome(keyboard(:linux, french()), all) == ["Z", "Shift+Z"]
}

test "a letter that the layout lacks doesn't take the key of a letter that it has" {
  // In Latvian, V is where Y is in the US.
  redo = group("redo", ["Ctrl+Y"])
  paste = group("paste", ["Ctrl+V"])
  board = keyboard(:windows, latvian())
  expect outcome(board, [redo, paste]) == ["Ctrl+Shift+V", "Ctrl+V"]

  // The key is still its first fallback, and the report says so.
  expect outcome(board, [redo]) == ["Ctrl+V"]
  expect plan(board, Exclusions(), [redo]).setbacks.map(setback => setback.obstacle)
    == [:unreachable]
}

test "a character keeps its shortcut if a dead key has it too" {
  var odd = us()
  odd.set_row(0, :plain, "(^) 1 2 3 4 5 6 7 8 9 0 - =".words().list())
  odd.set_row(0, :shifted, "* ! @ # $ % ^ & * ( ) _ +".words().list())
  expect outcome(keyboard(:linux, odd), [group("a", ["Ctrl+*"])]) == ["Ctrl+Shift+8"]
}

test "a character keeps its shortcut on a Mac if a key that looks like Enter has it too" {
  var odd = us()
  odd.set_row(0, :plain, "↩ 1 2 3 4 5 6 7 8 9 0 - =".words().list())
  odd.set_row(0, :shifted, "* ! @ # $ % ^ & * ( ) _ ↩".words().list())
  all = [group("a", ["Primary+*"]), group("b", ["↩"])]
  expect outcome(keyboard(:mac, odd), all) == ["⇧⌘8", "⇧="]
  expect outcome(keyboard(:linux, odd), all) == ["Ctrl+Shift+↩", "↩"]
}

test "the brackets keep their position if it's usable, and else move next door together" {
  all = [group("a b", ["[ ]"])]
  expect outcome(keyboard(:linux, us()), all) == ["[ ]"]
  expect outcome(keyboard(:linux, russian()), all) == ["Х Ъ"]
  expect outcome(keyboard(:linux, french()), all) == [") ="]
}

test "a pair moves together when only one of its keys is taken or reserved" {
  pair = group("smaller larger", ["[ ]"])
  expect outcome(keyboard(:linux, us()), [group("a", ["]"]), pair]) == ["]", "Shift+[ Shift+]"]
  expect outcome(keyboard(:linux, us(), [letter("[")]), [pair]) == ["Shift+[ Shift+]"]
}

test "if one partner has no easy key, both set out from their US positions" {
  // In French, Z is at the W position and has an easy key, but ] needs AltGr.
  expect outcome(keyboard(:linux, french()), [group("a b", ["Z ]"])]) == ["W $"]
  expect outcome(keyboard(:linux, french()), [group("c d", ["] Z"])]) == ["$ W"]
}

test "partners never get their shortcuts from different preferences" {
  all = [group("a", ["B"]), group("b c", ["A B", "C D"])]
  expect outcome(keyboard(:linux, us()), all) == ["B", "C D"]
}

test "a pair that differs only by Shift goes on differing by it" {
  all = [group("a b", ["Primary+Z Primary+Shift+Z"])]
  expect outcome(keyboard(:linux, us(), [letter("Ctrl+Z")]), all) == ["Ctrl+Alt+Z Ctrl+Alt+Shift+Z"]
}

test "a preference for another system is passed over" {
  var redo = group("redo", ["Primary+Y", "Primary+Shift+Z"])
  redo.preferences[0].systems = ["windows"]
  expect outcome(keyboard(:windows, us()), [redo]) == ["Ctrl+Y"]
  expect outcome(keyboard(:mac, us()), [redo]) == ["⇧⌘Z"]
}

test "a command that asks for nothing gets nothing, and that's no setback" {
  about = group("about")
  made = plan(keyboard(:linux, us()), Exclusions(), [about])
  expect made.is_complete() and made.setbacks.is_empty() and not made.keymap.is_placed(0)
}

test "every key is used with every modifier before a command goes without" {
  // A US keyboard has 47 typing keys, and Ctrl, Alt and Shift can be held in 8 ways.
  made = plan(keyboard(:linux, us()), Exclusions(), List.filled(47 * 8 + 1, group("a", ["`"])))
  expect made.keymap.placements.count(placement => placement.chords.is_empty()) == 1
  expect not made.is_complete()
}

test "a setback says what was in the way of the first preference" {
  all = [group("a", ["B"]), group("b", ["B"]), group("c", ["ö"])]
  made = plan(keyboard(:linux, us()), Exclusions(), all)
  expect made.setbacks.map(setback => (setback.at, setback.obstacle))
    == [(1, :taken(chord("B"), 0)), (2, :unreachable)]
  expect made.keymap.is_placed(1) and not made.keymap.is_placed(2)
}
