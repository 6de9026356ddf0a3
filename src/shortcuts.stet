// Shortcuts as contributors write them, before a system and a layout turn them into chords.
import unicode
import ./keys { Key, Modifier, Modifiers }
import ./mistakes { Mistake }

pub type Follow = letter | position

// A letter is any character, and is found wherever a layout puts it. It's kept in lower case.
pub type Target = letter(Char) | position(Key)

// Primary stands for the system's usual shortcut modifier.
pub data Held { modifiers: Modifiers = Modifiers {}, primary: Bool = false }
pub data Shortcut { held: Held, target: Target }

pub fn parse_held(text: Str) -> Held {
  var held = Held {}
  for name in text.split('+') {
    if name == "Primary" {
      held.primary = true
    } else {
      modifier = Modifier.from_code(name)
        else fail Mistake { message: "'{name}' isn't Primary, Ctrl, Alt, Shift or Meta" }
      held.modifiers.add(modifier)
    }
  }

  held
}

// Reads a shortcut such as Primary+Shift+Z. A position is named by its US character or its code.
pub fn parse(text: Str, follow: Follow) -> Shortcut {
  (held, name) = split_off_key(text)
  if name.char_list() is [written] {
    character = unicode.lower_char(written)
    if follow is :letter { return Shortcut { held, target: :letter(character) } }

    chord = keys.us_chord(character)
      else fail Mistake { message: "'{name}' names no position, since a US keyboard lacks it" }
    return Shortcut {
      held: Held { ..held, modifiers: held.modifiers.plus(chord.modifiers) },
      target: :position(chord.key),
    }
  }

  key = Key.from_code(name) else fail Mistake { message: "there's no key named '{name}'" }
  if follow is :letter and key is :typing(_) {
    fail Mistake { message: "'{name}' is a position, and not a letter" }
  }

  Shortcut { held, target: :position(key) }
}

fn split_off_key(text: Str) -> (Held, Str) {
  if text == "+" { return (Held {}, text) }
  if text.strip_suffix("++") is some(modifiers) { return (parse_held(modifiers), "+") }
  (modifiers, some(name)) = text.cut_last('+') else return (Held {}, text)
  (parse_held(modifiers), name)
}
