// One layout on one system: what a written shortcut means there, and which chords may be used.
import ./keys { Chord, Key, Modifier, Modifiers }
import ./layouts { Layout }
import ./shortcuts { Shortcut }
import ./systems { Reservation, System }

pub data Keyboard { system: System, layout: Layout }

pub fn Keyboard.id(self) -> Text { "{@system.id}/{@layout.id}" }

pub fn Keyboard.key_name(self, key: Key) -> Text? { @layout.key_name(@system.family, key) }

// Returns what a label calls a modifier.
pub fn Keyboard.modifier_name(self, modifier: Modifier) -> Text {
  @word_for(modifier) else systems.usual_name(@system.family, modifier)
}

// Returns the layout's own word for a modifier, if it has one. A Mac keeps its signs.
pub fn Keyboard.word_for(self, modifier: Modifier) -> Text? {
  if @system.family is :mac { return none }
  @layout.words.get(modifier.code)
}

pub fn Keyboard.chord_for(self, letter: Char) -> Chord? {
  @layout.chord_for(@system.family, letter)
}

// Returns the chord that a shortcut asks for, or none if the layout can't type its letter.
pub fn Keyboard.resolve(self, shortcut: Shortcut) -> Chord? {
  :letter(letter) = shortcut.target else return @us_position(shortcut)

  typed = try (@chord_for(letter) else @layout.stand_in_for(letter))

  // Shift can't be held twice, so there's no Shift+1 where the 1 already needs it.
  if typed.modifiers.shift and shortcut.held.modifiers.shift { return none }
  @holding(shortcut, typed)
}

// Returns the chord that a shortcut would have on a US keyboard.
pub fn Keyboard.us_position(self, shortcut: Shortcut) -> Chord? {
  match shortcut.target {
    :position(key) => @holding(shortcut, Chord { modifiers: Modifiers {}, key })
    :letter(letter) => @holding(shortcut, try keys.us_chord(letter))
  }
}

// Adds a shortcut's modifiers to the chord that types its letter.
fn Keyboard.holding(self, shortcut: Shortcut, typed: Chord) -> Chord {
  Chord { ..typed, modifiers: @system.family.modifiers(shortcut.held).plus(typed.modifiers) }
}

pub fn Keyboard.is_reserved(self, chord: Chord) -> Bool {
  @system.reserved.any(reservation => @covers(reservation, chord))
}

fn Keyboard.covers(self, reservation: Reservation, chord: Chord) -> Bool {
  match reservation {
    :modifiers(held) => chord.modifiers.has_all(@system.family.modifiers(held))
    :shortcut(shortcut) => {
      held = @system.family.modifiers(shortcut.held)
      match shortcut.target {
        :position(key) => chord == Chord { modifiers: held, key }
        :letter(letter) => @covers_letter(held, letter, chord)
      }
    }
  }
}

// Systems differ in where they look for a letter, so this errs on the side of reserving too much:
// every way to type it, and also its US position if it's harder to type here than there.
fn Keyboard.covers_letter(self, held: Modifiers, letter: Char, chord: Chord) -> Bool {
  :typing(key) = chord.key else return false
  keycap = @layout.keycap(key)
  if chord.modifiers == held and keycap.plain.has(letter) { return true }

  // A capital only counts if Shift was reserved with it, since Meta+Shift+Q isn't Meta+Q.
  shifted = held.plus(Modifiers { shift: true })
  if chord.modifiers == shifted and keycap.shifted.character() == letter { return true }
  if chord.modifiers == held and held.shift and keycap.shifted.has(letter) { return true }
  if @system.family.alt_gr is some(alt_gr) and chord.modifiers == held.plus(alt_gr) {
    if keycap.alt_gr.has(letter) { return true }
  }

  if chord.modifiers == held and key.us_plain == letter {
    return not @layout.has_plain_key_for(letter)
  }

  chord.modifiers == shifted and key.us_shifted == letter and @chord_for(letter) is none
}

// Why a chord can't be a shortcut for any command.
pub table Refusal | reason: Str {
  missing_key     | "is missing"
  dead_key        | "is a dead key"
  invisible_key   | "types nothing that can be seen"
  twin_key        | "looks like another key"
  types_character | "types a character"
  reserved        | "is reserved"
}

pub fn Keyboard.refusal(self, chord: Chord) -> Refusal? {
  claim (result is none)
    == (@can_press(chord) and not @is_reserved(chord) and @key_name(chord.key) is not none)

  if chord.key is :named(key) and not systems.has_key(@system.family, key) { return :missing_key }
  if chord.key is :typing(key) {
    keycap = @layout.keycap(key)
    if keycap.plain is :blank { return :missing_key }
    if keycap.plain is :dead(_) or (chord.modifiers.shift and keycap.shifted is :dead(_)) {
      return :dead_key
    }

    if keycap.name() is none { return :invisible_key }
    acts_as_alt_gr = @system.family.alt_gr == Modifiers { ..chord.modifiers, shift: false }
    if acts_as_alt_gr and keycap.alt_gr is not :blank { return :types_character }
  }

  if @is_reserved(chord) { return :reserved }
  if @key_name(chord.key) is none { return :twin_key }
  none
}

// Whether the key is there, and pressing the chord neither starts an accent nor types by AltGr.
pub spec fn Keyboard.can_press(self, chord: Chord) -> Bool {
  if @system.family is :mac and chord.key == :named(:insert) { return false }
  :typing(key) = chord.key else return true
  keycap = @layout.keycap(key)
  held = chord.modifiers
  is_alt_gr = match @system.family {
    :windows => held.ctrl and held.alt and not held.meta
    :mac => held.alt and not held.ctrl and not held.meta
    :linux => false
  }

  keycap.plain is :symbol(_)
    and (not held.shift or keycap.shifted is not :dead(_))
    and (not is_alt_gr or keycap.alt_gr is :blank)
}
