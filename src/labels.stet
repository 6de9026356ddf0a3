// The text that names a chord in a menu, such as Ctrl+Shift+Z or ⇧⌘Z.
import ./keyboards { Keyboard }
import ./keys { Chord, Modifiers }
import ./systems { Family }

// Returns none if the key has no name on this layout.
pub fn label(keyboard: Keyboard, chord: Chord) -> Text? {
  name = try keyboard.layout.key_name(chord.key)
  prefix(keyboard.system.family, chord.modifiers) + name
}

pub fn prefix(family: Family, modifiers: Modifiers) -> Text {
  var text = ""
  for at, is_held in [modifiers.ctrl, modifiers.alt, modifiers.shift, modifiers.meta] {
    if is_held { text.add("{family.names[at]}{family.joiner}") }
  }

  text
}
