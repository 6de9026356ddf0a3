// Physical keys and modifiers, whatever a layout makes them type.

// The keys that type characters, and so differ between layouts. `code` is the W3C name of the
// position, and the last two columns are what a US keyboard types there.
pub table TypingKey | code: Str       | row: u8 | column: u8 | us_plain: Char? | us_shifted: Char? {
  backquote         | "Backquote"     | 0       | 0          | '`'             | '~'
  digit_1           | "Digit1"        | 0       | 1          | '1'             | '!'
  digit_2           | "Digit2"        | 0       | 2          | '2'             | '@'
  digit_3           | "Digit3"        | 0       | 3          | '3'             | '#'
  digit_4           | "Digit4"        | 0       | 4          | '4'             | '$'
  digit_5           | "Digit5"        | 0       | 5          | '5'             | '%'
  digit_6           | "Digit6"        | 0       | 6          | '6'             | '^'
  digit_7           | "Digit7"        | 0       | 7          | '7'             | '&'
  digit_8           | "Digit8"        | 0       | 8          | '8'             | '*'
  digit_9           | "Digit9"        | 0       | 9          | '9'             | '('
  digit_0           | "Digit0"        | 0       | 10         | '0'             | ')'
  minus             | "Minus"         | 0       | 11         | '-'             | '_'
  equal             | "Equal"         | 0       | 12         | '='             | '+'
  intl_yen          | "IntlYen"       | 0       | 13         | none            | none
  key_q             | "KeyQ"          | 1       | 1          | 'q'             | 'Q'
  key_w             | "KeyW"          | 1       | 2          | 'w'             | 'W'
  key_e             | "KeyE"          | 1       | 3          | 'e'             | 'E'
  key_r             | "KeyR"          | 1       | 4          | 'r'             | 'R'
  key_t             | "KeyT"          | 1       | 5          | 't'             | 'T'
  key_y             | "KeyY"          | 1       | 6          | 'y'             | 'Y'
  key_u             | "KeyU"          | 1       | 7          | 'u'             | 'U'
  key_i             | "KeyI"          | 1       | 8          | 'i'             | 'I'
  key_o             | "KeyO"          | 1       | 9          | 'o'             | 'O'
  key_p             | "KeyP"          | 1       | 10         | 'p'             | 'P'
  bracket_left      | "BracketLeft"   | 1       | 11         | '['             | '{'
  bracket_right     | "BracketRight"  | 1       | 12         | ']'             | '}'
  backslash         | "Backslash"     | 1       | 13         | '\\'            | '|'
  key_a             | "KeyA"          | 2       | 1          | 'a'             | 'A'
  key_s             | "KeyS"          | 2       | 2          | 's'             | 'S'
  key_d             | "KeyD"          | 2       | 3          | 'd'             | 'D'
  key_f             | "KeyF"          | 2       | 4          | 'f'             | 'F'
  key_g             | "KeyG"          | 2       | 5          | 'g'             | 'G'
  key_h             | "KeyH"          | 2       | 6          | 'h'             | 'H'
  key_j             | "KeyJ"          | 2       | 7          | 'j'             | 'J'
  key_k             | "KeyK"          | 2       | 8          | 'k'             | 'K'
  key_l             | "KeyL"          | 2       | 9          | 'l'             | 'L'
  semicolon         | "Semicolon"     | 2       | 10         | ';'             | ':'
  quote             | "Quote"         | 2       | 11         | '\''            | '"'
  intl_backslash    | "IntlBackslash" | 3       | 0          | none            | none
  key_z             | "KeyZ"          | 3       | 1          | 'z'             | 'Z'
  key_x             | "KeyX"          | 3       | 2          | 'x'             | 'X'
  key_c             | "KeyC"          | 3       | 3          | 'c'             | 'C'
  key_v             | "KeyV"          | 3       | 4          | 'v'             | 'V'
  key_b             | "KeyB"          | 3       | 5          | 'b'             | 'B'
  key_n             | "KeyN"          | 3       | 6          | 'n'             | 'N'
  key_m             | "KeyM"          | 3       | 7          | 'm'             | 'M'
  comma             | "Comma"         | 3       | 8          | ','             | '<'
  period            | "Period"        | 3       | 9          | '.'             | '>'
  slash             | "Slash"         | 3       | 10         | '/'             | '?'
  intl_ro           | "IntlRo"        | 3       | 11         | none            | none
}

// The keys that are the same on every layout.
pub table NamedKey | code: Str    | label: Str {
  escape           | "Escape"     | "Esc"
  tab              | "Tab"        | "Tab"
  space            | "Space"      | "Space"
  enter            | "Enter"      | "Enter"
  backspace        | "Backspace"  | "Backspace"
  insert           | "Insert"     | "Insert"
  delete           | "Delete"     | "Del"
  home             | "Home"       | "Home"
  end              | "End"        | "End"
  page_up          | "PageUp"     | "PgUp"
  page_down        | "PageDown"   | "PgDn"
  up               | "ArrowUp"    | "Up"
  down             | "ArrowDown"  | "Down"
  left             | "ArrowLeft"  | "Left"
  right            | "ArrowRight" | "Right"
}

pub type FunctionNumber = Int where 1 <= it <= 12
pub type Key = typing(TypingKey) | function(FunctionNumber) | named(NamedKey)

pub fn all_keys() -> List<Key> {
  claim every key: Key { result.has(key) }

  var keys = TypingKey.all.map(key => Key.typing(key))
  for number in 1..=12 { keys.push(:function(number)) }
  keys + NamedKey.all.map(key => Key.named(key))
}

pub fn Key.code(self) -> Text {
  match self {
    :typing(key) => key.code
    :function(number) => "F{number}"
    :named(key) => key.code
  }
}

// So chords that differ are still different in a keymap file.
pub proof fn a_code_names_one_key(a: Key, b: Key) {
  require a.code() == b.code()

  claim a == b
}

pub fn Key.from_code(code: Str) -> Key? { all_keys().first_where(key => key.code() == code) }

// The modifier keys, in the order of a label. Meta is the Windows, Super or Command key. `code` is
// what a description and keymap.json call each, and a Mac has the last two.
pub table Modifier | code: Str | sign: Str | mac_name: Str {
  ctrl             | "Ctrl"    | "⌃"       | "Control"
  alt              | "Alt"     | "⌥"       | "Option"
  shift            | "Shift"   | "⇧"       | "Shift"
  meta             | "Meta"    | "⌘"       | "Command"
}

pub fn Modifier.from_code(code: Str) -> Modifier? {
  Modifier.all.first_where(modifier => modifier.code == code)
}

// A set of modifiers.
pub data Modifiers {
  ctrl: Bool = false,
  alt: Bool = false,
  shift: Bool = false,
  meta: Bool = false,
}

pub fn Modifiers.has(self, modifier: Modifier) -> Bool {
  match modifier {
    :ctrl => @ctrl
    :alt => @alt
    :shift => @shift
    :meta => @meta
  }
}

pub fn Modifiers.add(edit self, modifier: Modifier) {
  claim every each: Modifier { @has(each) == (each == modifier or (old self).has(each)) }

  match modifier {
    :ctrl => @ctrl = true
    :alt => @alt = true
    :shift => @shift = true
    :meta => @meta = true
  }
}

// Returns its members in the order of a label.
pub fn Modifiers.list(self) -> List<Modifier> { Modifier.all.filter(modifier => @has(modifier)) }

pub fn Modifiers.plus(self, other: Modifiers) -> Modifiers {
  claim result.ctrl == (@ctrl or other.ctrl) and result.alt == (@alt or other.alt)
  claim result.shift == (@shift or other.shift) and result.meta == (@meta or other.meta)

  Modifiers {
    ctrl: @ctrl or other.ctrl,
    alt: @alt or other.alt,
    shift: @shift or other.shift,
    meta: @meta or other.meta,
  }
}

pub fn Modifiers.has_all(self, other: Modifiers) -> Bool { @plus(other) == self }

pub fn Modifiers.has_any(self, other: Modifiers) -> Bool {
  (@ctrl and other.ctrl)
    or (@alt and other.alt)
    or (@shift and other.shift)
    or (@meta and other.meta)
}

fn all_modifiers() -> List<Modifiers> {
  claim every modifiers: Modifiers { result.has(modifiers) }

  var all: List<Modifiers> = [Modifiers {}]
  all += all.map(held => Modifiers { ..held, ctrl: true })
  all += all.map(held => Modifiers { ..held, alt: true })
  all += all.map(held => Modifiers { ..held, shift: true })
  all + all.map(held => Modifiers { ..held, meta: true })
}

// A real key combination: one key, pressed while exactly these modifiers are held.
pub data Chord { modifiers: Modifiers, key: Key }

pub fn all_chords() -> List<Chord> {
  claim every chord: Chord { result.has(chord) }

  keys = all_keys()
  var chords = List<Chord>()
  for at, key in keys {
    invariant every chord: Chord {
      if keys[..at].has(chord.key) { chords.has(chord) }
    }

    chords += all_modifiers().map(modifiers => Chord { modifiers, key })
  }

  chords
}

// Returns the chord that types this character on a US keyboard.
pub fn us_chord(character: Char) -> Chord? {
  claim if result is some(chord) {
    chord.key is :typing(key)
      and ((chord.modifiers == Modifiers {} and key.us_plain == character)
        or (chord.modifiers == Modifiers { shift: true } and key.us_shifted == character))
  }

  claim every key: TypingKey {
    if key.us_plain == character or key.us_shifted == character { result is not none }
  }

  for key in TypingKey.all {
    if key.us_plain == character or key.us_shifted == character {
      return Chord { modifiers: Modifiers { shift: key.us_plain != character }, key: :typing(key) }
    }
  }

  none
}
