import ./samples { chord, french, keyboard, letter, position, russian, us }
import ./systems { Family }

test "a letter moves with the layout, and a position stays" {
  expect keyboard(:windows, french()).resolve(letter("Primary+Z")) == chord("Ctrl+W")
  expect keyboard(:windows, french()).resolve(position("Primary+Z")) == chord("Ctrl+Z")
  expect keyboard(:mac, french()).resolve(letter("Primary+Z")) == chord("Meta+W")
}

test "a Latin letter that the layout lacks is at its US position, but a symbol isn't" {
  expect keyboard(:linux, russian()).resolve(letter("Primary+Z")) == chord("Ctrl+Z")
  expect keyboard(:linux, russian()).resolve(letter("[")) is none
}

test "Shift is added for a character that needs it, but only once" {
  expect keyboard(:linux, french()).resolve(letter("Primary+1")) == chord("Ctrl+Shift+1")
  expect keyboard(:linux, french()).resolve(letter("Shift+1")) is none
}

test "a reserved letter follows the layout" {
  quit = [letter("Meta+Q")]
  expect keyboard(:mac, french(), quit).refusal(chord("Meta+A")) == :reserved
  expect keyboard(:mac, french(), quit).refusal(chord("Meta+Q")) is none
  expect keyboard(:mac, french(), quit).refusal(chord("Meta+Shift+A")) is none
  expect keyboard(:mac, russian(), quit).refusal(chord("Meta+Q")) == :reserved
}

test "a reserved position stays where it is" {
  mac = keyboard(:mac, french(), [position("Meta+Q")])
  expect mac.is_reserved(chord("Meta+Q")) and not mac.is_reserved(chord("Meta+A"))
}

test "a reserved character that's hard to type is reserved in every place where it might be" {
  mac = keyboard(:mac, french(), [letter("Meta+3"), letter("Meta+["), letter("Meta+^")])
  expect mac.is_reserved(chord(each("Meta+3", "Meta+Shift+3")))
  expect mac.is_reserved(chord(each("Meta+Alt+5", "Meta+[")))
  expect mac.is_reserved(chord(each("Meta+Alt+9", "Meta+Shift+6")))
}

test "reserving a shifted character leaves the unshifted one free" {
  mac = keyboard(:mac, us(), [letter("Meta+?")])
  expect mac.is_reserved(chord("Meta+Shift+/")) and not mac.is_reserved(chord("Meta+/"))
}

test "a reserved character that only needs Shift, as in the US, leaves its US position free" {
  mac = keyboard(:mac, french(), [letter("Meta+?")])
  expect mac.is_reserved(chord("Meta+Shift+M")) and not mac.is_reserved(chord("Meta+Shift+/"))
}

test "a reserved letter is reserved on a key that has only its capital" {
  // In Turkish, I is the capital of the dotless ı, and i is on another key.
  var turkish = us()
  turkish.set_row(1, :plain, "q w e r t y u ı o p ğ ü ,".words().list())
  turkish.set_row(2, :plain, "a s d f g h j k l ş i".words().list())
  turkish.set_row(2, :shifted, "A S D F G H J K L Ş İ".words().list())
  linux = keyboard(:linux, turkish, [letter("Ctrl+Shift+I")])
  expect linux.is_reserved(chord(each("Ctrl+Shift+I", "Ctrl+Shift+'")))
  expect not linux.is_reserved(chord("Ctrl+I"))
}

test "a reserved letter is reserved where AltGr types its capital" {
  var croatian = us()
  croatian.set_row(2, :alt_gr, "-- -- -- [ ] -- -- ł Ł -- --".words().list())
  mac = keyboard(:mac, croatian, [letter("Meta+Ł")])
  expect mac.is_reserved(chord(each("Meta+Alt+K", "Meta+Alt+L")))
}

test "a whole modifier can be reserved" {
  var windows = keyboard(:windows, us())
  windows.system.reserved.push(:modifiers(shortcuts.parse_held("Meta")))
  expect windows.is_reserved(chord(each("Meta+E", "Meta+Ctrl+F1")))
  expect not windows.is_reserved(chord("Ctrl+E"))
}

test "reserving Primary reserves Command on a Mac, and Ctrl elsewhere" {
  family = each(Family.all)
  var board = keyboard(family, us())
  board.system.reserved.push(:modifiers(shortcuts.parse_held("Primary")))
  expect board.is_reserved(chord("Meta+E")) == (family is :mac)
  expect board.is_reserved(chord("Ctrl+Shift+Tab")) == (family is not :mac)
  expect not board.is_reserved(chord(each("E", "Alt+E")))
}

test "reserving two modifiers together leaves each free by itself" {
  var linux = keyboard(:linux, us())
  linux.system.reserved.push(:modifiers(shortcuts.parse_held("Ctrl+Alt")))
  expect linux.is_reserved(chord(each("Ctrl+Alt+E", "Ctrl+Alt+Shift+F1")))
  expect not linux.is_reserved(chord(each("Ctrl+E", "Alt+Shift+E")))
}

test "a reserved letter doesn't cover a key that types nothing" {
  expect not keyboard(:mac, us(), [letter("Meta+Q")])
    .is_reserved(chord(each("Meta+Tab", "Meta+F1")))
}

test "keys that are missing, dead or twins are refused" {
  expect keyboard(:linux, us()).refusal(chord("IntlBackslash")) == :missing_key
  expect keyboard(:linux, french()).refusal(chord(each("[", "Ctrl+["))) == :dead_key
  expect keyboard(:linux, russian()).refusal(chord("Backslash")) == :twin_key
}

test "Insert is missing on a Mac, even if it's reserved, and only there" {
  family = each(Family.all)
  insert = each("", "Ctrl+") + each("", "Alt+") + each("", "Shift+") + each("", "Meta+") + "Insert"
  is_mac = family is :mac
  expect keyboard(family, us()).refusal(chord(insert)) == if is_mac { :missing_key } else { none }
  expect keyboard(family, us(), [letter(insert)]).refusal(chord(insert))
    == if is_mac { :missing_key } else { :reserved }
}

test "a key that's dead only with Shift is refused only with Shift" {
  var international = us()
  international.set_row(0, :shifted, "~ ! @ # $ % (^) & * ( ) _ +".words().list())
  board = keyboard(each(Family.all), international)
  expect board.refusal(chord(each("Shift+6", "Ctrl+Shift+6"))) == :dead_key
  expect board.refusal(chord(each("6", "Ctrl+6", "Shift+7"))) is none
}

test "modifiers that act as AltGr are left to type the euro sign" {
  expect keyboard(:windows, french()).refusal(chord(each("Ctrl+Alt+E", "Ctrl+Alt+Shift+E")))
    == :types_character
  expect keyboard(:mac, french()).refusal(chord("Alt+E")) == :types_character
  expect keyboard(:windows, french()).refusal(chord(each("Ctrl+Alt+R", "Alt+E"))) is none
  expect keyboard(:linux, french()).refusal(chord("Ctrl+Alt+E")) is none
}

test "modifiers that act as AltGr are left to start an accent" {
  expect keyboard(:windows, french()).refusal(chord("Ctrl+Alt+2")) == :types_character
  expect keyboard(:mac, french()).refusal(chord("Meta+Alt+2")) is none
}
