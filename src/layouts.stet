// Keyboard layouts: which keys a keyboard has, and what each of them types.
import unicode
import ./characters { can_be_seen, shown, usual_form }
import ./keys { Chord, Key, Modifier, Modifiers, NamedKey, TypingKey }
import ./mistakes { Mistake }
import ./systems { Family }

// The physical shapes of keyboard: American, European, Brazilian and Japanese.
pub type Board = ansi | iso | abnt | jis

pub const row_count = 4

// Rows count down from the digits, and Q, A and Z on a US keyboard are all in column 1.
pub data Place { row: u8, column: u8 }

pub table has_key(board: Board, key: TypingKey) -> Bool {
  :ansi or :jis          | :intl_backslash => false
  :ansi or :iso          | :intl_ro        => false
  :ansi or :iso or :abnt | :intl_yen       => false
  _                      | _               => true
}

// A key that the board lacks still has a place, from which to look for its neighbors.
pub fn Board.place(self, key: TypingKey) -> Place {
  // A tall Enter key pushes this one down to the end of the home row.
  if key is :backslash and self is not :ansi { return Place { row: 2, column: 12 } }
  Place { row: key.row, column: key.column }
}

// Returns every key from the top left, even those that the board lacks.
fn Board.in_order(self) -> List<TypingKey> {
  claim every key: TypingKey { result.has(key) }

  TypingKey.all.sorted_by(key => (@place(key).row, @place(key).column))
}

// Returns a row's keys from left to right.
pub fn Board.row(self, row: Int) -> List<TypingKey> {
  @in_order().filter(key => has_key(self, key) and @place(key).row == row)
}

// A dead key types nothing until the next key, which gets its accent.
pub type Legend = blank | symbol(Char) | dead(Char)

pub fn Legend.character(self) -> Char? {
  match self {
    :blank => none
    :symbol(character) | :dead(character) => character
  }
}

// Whether it has this lower-case letter or its capital, dead or not.
pub fn Legend.has(self, letter: Char) -> Bool {
  @character() is some(character) and unicode.lower_char(character) == letter
}

pub data Keycap { plain: Legend = :blank, shifted: Legend = :blank, alt_gr: Legend = :blank }

// Whether Shift only makes a capital of the key's letter.
pub fn Keycap.is_cased(self) -> Bool {
  @plain is :symbol(small) and @shifted is :symbol(capital) and unicode.lower_char(capital) == small
}

// Returns the character that a label calls this key by, or none if it's blank, dead or invisible.
pub fn Keycap.name(self) -> Char? {
  claim (result is not none) == (@plain is :symbol(character) and can_be_seen(character))

  :symbol(character) = @plain else return none
  if not can_be_seen(character) { return none }
  if @is_cased() { @shifted.character() } else { character }
}

// Two keys are twins if a reader would take one's name for the other's.
fn Keycap.is_twin_of(self, other: Keycap) -> Bool {
  @name() is some(mine) and other.name() is some(theirs) and characters.read_alike(mine, theirs)
}

pub data Layout {
  id: Text,
  title: Text,
  systems: List<Text> = [],  // If it's empty, every system has the layout.
  board: Board = :ansi,
  keycaps: Map<TypingKey, Keycap> = Map(),
  words: Map<Text, Text> = Map(),  // What it calls modifiers and named keys, by their codes.
}

pub fn Layout.keycap(self, key: TypingKey) -> Keycap { @keycaps.get(key) else Keycap {} }

pub type Level = plain | shifted | alt_gr

// Sets what a row types at one level. Each word is a character, a dead key such as (^), or --.
pub fn Layout.set_row(edit self, row: Int, level: Level, words: [Str]) {
  row_keys = @board.row(row)
  if words.size != row_keys.size {
    fail Mistake {
      message: "row {row + 1} of the {@board.name} board has {row_keys.size} keys, not {words.size}",
    }
  }

  for at, key in row_keys {
    legend = parse_legend(words[at])
    edit keycap = @keycaps.get_or_insert(key, Keycap {})
    match level {
      :plain => keycap.plain = legend
      :shifted => keycap.shifted = legend
      :alt_gr => keycap.alt_gr = legend
    }
  }
}

fn parse_legend(word: Str) -> Legend {
  match word.char_list() {
    ['-', '-'] => :blank
    ['(', accent, ')'] => :dead(accent)
    [character] => :symbol(character)
    else => fail Mistake { message: "'{word}' isn't one character, a dead key such as (^), or --" }
  }
}

// Gives a modifier or a named key the word that's printed on it.
pub fn Layout.set_word(edit self, code: Str, word: Str) {
  codes = Modifier.all.map(modifier => modifier.code) + NamedKey.all.map(key => key.code)
  if not codes.has(code) {
    fail Mistake { message: "'{code}' isn't one of {codes.join(", ")}" }
  }

  if @words.has(code) {
    fail Mistake { message: "this layout already has a word for {code}" }
  }

  if word.chars.any(character => character.is_space()) or not word.chars.any(can_be_seen) {
    fail Mistake { message: "expected one word for {code}, which can be seen and has no spaces" }
  }

  @words[code] = word
}

// Whether the key types this lower-case letter, or other character, with no modifier.
pub fn Keycap.types(self, letter: Char) -> Bool {
  @plain is :symbol(character) and unicode.lower_char(character) == letter
}

pub fn Layout.has_plain_key_for(self, letter: Char) -> Bool {
  TypingKey.all.any(key => @keycap(key).types(letter))
}

// Returns the chord that types a character without AltGr or a dead key. A capital that needs Shift
// doesn't count as its letter, since Hebrew has all the Latin ones there. A key that has no name
// can't be used, so it's only returned if no other has the character.
pub fn Layout.chord_for(self, family: Family, letter: Char) -> Chord? {
  claim if result is some(chord) { @types_by(chord, letter) }
  claim every chord: Chord {
    if @types_by(chord, letter) {
      result is some(found)
        and (@key_name(family, chord.key) is none or @key_name(family, found.key) is not none)
    }
  }

  ways = @ways_to_type(letter)
  ways.first_where(chord => @key_name(family, chord.key) is not none) else ways.first()
}

// Where the alphabet isn't Latin, people expect Ctrl+Z on the key that has Z in the US. But if that
// key has another letter from A to Z, they expect that letter's shortcuts there.
pub fn Layout.stand_in_for(self, letter: Char) -> Chord? {
  if letter is not 'a'..='z' { return none }
  key = try TypingKey.all.first_where(key => key.us_plain == letter)
  if @keycap(key).plain is :symbol(other) and unicode.lower_char(other) is 'a'..='z' { return none }
  Chord { modifiers: Modifiers {}, key: :typing(key) }
}

// Those without Shift come first.
fn Layout.ways_to_type(self, letter: Char) -> List<Chord> {
  claim every chord in result { @types_by(chord, letter) }
  claim every chord: Chord {
    if @types_by(chord, letter) { result.has(chord) }
  }

  plain = @board.chords_where(Modifiers {}, key => @keycap(key).types(letter))
  shifted =
    @board.chords_where(Modifiers { shift: true }, key => @keycap(key).shifted == :symbol(letter))
  plain + shifted
}

fn Board.chords_where(self, modifiers: Modifiers, is_wanted: fn(TypingKey) -> Bool) -> List<Chord> {
  claim every chord in result {
    chord.modifiers == modifiers and chord.key is :typing(key) and is_wanted(key)
  }

  claim every key: TypingKey {
    if is_wanted(key) { result.has(Chord { modifiers, key: :typing(key) }) }
  }

  @in_order().filter(is_wanted).map(key => Chord { modifiers, key: :typing(key) })
}

// Whether the chord is a key that types the character, alone or with Shift.
pub spec fn Layout.types_by(self, chord: Chord, letter: Char) -> Bool {
  :typing(key) = chord.key else return false
  keycap = @keycap(key)
  (chord.modifiers == Modifiers {}
      and keycap.plain is :symbol(character)
      and unicode.lower_char(character) == letter)
    or (chord.modifiers == Modifiers { shift: true } and keycap.shifted == :symbol(letter))
}

// Returns what a label calls a key. There's no name for a key that's missing, dead or invisible,
// or that would share its name with another, since a label couldn't tell the user which to press.
pub fn Layout.key_name(self, family: Family, key: Key) -> Text? {
  // It's the character that the key types alone, or else that character's capital.
  claim if key is :typing(typing) and result is some(name) {
    @keycap(typing).plain is :symbol(plain)
      and (name == shown(plain)
        or (@keycap(typing).shifted is :symbol(capital)
          and unicode.lower_char(capital) == plain
          and name == shown(capital)))
  }

  // A key that types a visible character only goes without a name if it has a twin, or if that
  // character is a Mac's sign for another key. Of the other keys, only a Mac's Insert has none.
  claim if result is none and not (family is :mac and key == :named(:insert)) {
    key is :typing(typing)
      and (@keycap(typing).name() is none
        or (family is :mac and @keycap(typing).name() is some('⌫' | '⌦' | '↩'))
        or any other: TypingKey {
          other != typing
            and @keycap(other).name() is some(theirs)
            and @keycap(typing).name() is some(mine)
            and usual_form(unicode.lower_char(theirs)) == usual_form(unicode.lower_char(mine))
        })
  }

  match key {
    :typing(typing) => {
      name = try @keycap(typing).name()
      if NamedKey.all.any(named => systems.sign_for(family, named) == name) { return none }
      mine = @keycap(typing)
      prove every other, keycap in @keycaps { @keycap(other) == keycap }
      if @keycaps.any((other, keycap) => other != typing and keycap.is_twin_of(mine)) {
        return none
      }

      shown(name)
    }
    :function(number) => "F{number}"
    :named(named) => {
      if not systems.has_key(family, named) { return none }
      sign = systems.sign_for(family, named) else return @words.get(named.code) else named.label
      "{sign}"
    }
  }
}
