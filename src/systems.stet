// Operating systems: their modifier keys, and the combinations that they keep for themselves.
import ./keys { Modifier, Modifiers, NamedKey }
import ./shortcuts { Held, Shortcut }

// `alt_gr` is the modifiers that act as AltGr, and `separator` follows each modifier in a label.
pub table Family | primary: Modifiers       | alt_gr: Modifiers?                  | separator: Str {
  windows        | Modifiers { ctrl: true } | Modifiers { ctrl: true, alt: true } | "+"
  mac            | Modifiers { meta: true } | Modifiers { alt: true }             | ""
  linux          | Modifiers { ctrl: true } | none                                | "+"
}

// What a label calls a modifier, unless the layout has a word for it.
pub table usual_name(family: Family, modifier: Modifier) -> Str {
  :mac     | _     => modifier.sign
  :windows | :meta => "Win"
  :linux   | :meta => "Super"
  _        | _     => modifier.code
}

pub fn Family.modifiers(self, held: Held) -> Modifiers {
  // Primary is Command on a Mac, and Ctrl elsewhere.
  claim result.ctrl == (held.modifiers.ctrl or (held.primary and self is not :mac))
  claim result.meta == (held.modifiers.meta or (held.primary and self is :mac))
  claim result.alt == held.modifiers.alt and result.shift == held.modifiers.shift

  if held.primary { held.modifiers.plus(@primary) } else { held.modifiers }
}

pub table has_key(family: Family, key: NamedKey) -> Bool {
  :mac | :insert => false
  _    | _       => true
}

// The sign that a label has in place of a key's usual name. A Mac's Backspace is marked "delete".
pub table sign_for(family: Family, key: NamedKey) -> Char? {
  :mac | :backspace => '⌫'
  :mac | :delete    => '⌦'
  :mac | :enter     => '↩'
  _    | _          => none
}

// `modifiers` reserves every chord that holds all of them.
pub type Reservation = shortcut(Shortcut) | modifiers(Held)

pub data System { id: Text, title: Text, family: Family, reserved: List<Reservation> = [] }
