// What users are promised, worded from their side. Each holds for every Keymap that can exist.
import unicode
import ./keyboards { Keyboard }
import ./keymaps { Keymap }
import ./keys { Chord, Key, Modifiers, TypingKey }
import ./layouts { Board, Layout, Legend }
import ./moves { Move }
import ./shortcuts { Held, Shortcut }
import ./systems { Reservation }

// Whichever modes are on, two active commands that a keystroke triggers are the same command.
pub proof fn a_keystroke_triggers_one_command(
  keymap: Keymap,
  on: [Text],
  a: Size,
  i: Size,
  b: Size,
  j: Size,
) {
  require a < keymap.placements.size and i < keymap.placements[a].chords.size
  require b < keymap.placements.size and j < keymap.placements[b].chords.size
  require keymap.exclusions.allows(on)
  require keymap.placements[a].group.scope.is_active(on)
    and keymap.placements[b].group.scope.is_active(on)
  require keymap.placements[a].chords[i] == keymap.placements[b].chords[j]

  claim a == b and i == j
}

pub proof fn every_shortcut_can_be_pressed(keymap: Keymap) {
  claim every placement in keymap.placements {
    every chord in placement.chords { keymap.keyboard.can_press(chord) }
  }
}

// Apple's keyboards don't have it.
pub proof fn no_command_gets_insert_on_a_mac(keymap: Keymap) {
  require keymap.keyboard.system.family is :mac

  claim every placement in keymap.placements {
    every chord in placement.chords { chord.key != :named(:insert) }
  }
}

pub proof fn no_reserved_chord_is_taken(keymap: Keymap) {
  claim every placement in keymap.placements {
    every chord in placement.chords { not keymap.keyboard.is_reserved(chord) }
  }
}

// A layout's words change neither where a shortcut lands nor which chords may be given out.
pub proof fn words_change_no_chord(
  keyboard: Keyboard,
  words: Map<Text, Text>,
  shortcut: Shortcut,
  chord: Chord,
) {
  spec worded = Keyboard { ..keyboard, layout: Layout { ..keyboard.layout, words } }
  claim worded.resolve(shortcut) == keyboard.resolve(shortcut)
  claim worded.us_position(shortcut) == keyboard.us_position(shortcut)
  claim worded.refusal(chord) == keyboard.refusal(chord)
}

// A shortcut that follows a position is on that key, with just its own modifiers, on every layout.
pub proof fn a_position_stays(keyboard: Keyboard, held: Held, key: Key) {
  claim keyboard.resolve(Shortcut { held, target: :position(key) })
    == Chord { modifiers: keyboard.system.family.modifiers(held), key }
}

// A shortcut that follows a letter is on a key that types it, with Shift added if that's needed.
pub proof fn a_letter_is_followed(keyboard: Keyboard, held: Held, letter: Char) {
  spec down = keyboard.system.family.modifiers(held)
  spec found = keyboard.resolve(Shortcut { held, target: :letter(letter) })
  claim if keyboard.chord_for(letter) is some(typed) {
    if typed.modifiers.shift and down.shift {
      found is none
    } else {
      found == Chord {
        modifiers: Modifiers { ..down, shift: down.shift or typed.modifiers.shift },
        key: typed.key,
      }
    }
  } else if letter is 'a'..='z' and not has_latin_letter_in_its_place(keyboard, letter) {
    found is some(chord)
      and chord.modifiers == down
      and chord.key is :typing(key)
      and key.us_plain == letter
  } else {
    found is none
  }
}

spec fn has_latin_letter_in_its_place(keyboard: Keyboard, letter: Char) -> Bool {
  any key: TypingKey {
    key.us_plain == letter
      and keyboard.layout.keycap(key).plain is :symbol(character)
      and unicode.lower_char(character) is 'a'..='z'
  }
}

// At its US position, a character keeps the modifiers that were asked for, and gains only the Shift
// that it needs there.
pub proof fn a_us_position_keeps_its_modifiers(keyboard: Keyboard, held: Held, letter: Char) {
  spec down = keyboard.system.family.modifiers(held)
  spec found = keyboard.us_position(Shortcut { held, target: :letter(letter) })
  claim if found is some(chord) {
    chord.key is :typing(key)
      and ((key.us_plain == letter and chord.modifiers == down)
        or (key.us_shifted == letter and chord.modifiers == Modifiers { ..down, shift: true }))
  } else {
    every key: TypingKey { key.us_plain != letter and key.us_shifted != letter }
  }
}

// Whatever a layout lacks, asking for Ctrl+Y never wins Ctrl+V from the command that asked for it.
pub proof fn latin_letters_never_compete(keyboard: Keyboard, held: Held, a: Char, b: Char) {
  require a is 'a'..='z' and b is 'a'..='z' and a != b

  spec first = keyboard.resolve(Shortcut { held, target: :letter(a) })
  spec second = keyboard.resolve(Shortcut { held, target: :letter(b) })
  claim first is none or first != second
}

// The chord that a command would get by asking for a reserved shortcut counts as reserved.
pub proof fn a_reserved_shortcut_is_reserved_where_it_lands(
  keyboard: Keyboard,
  shortcut: Shortcut,
  chord: Chord,
) {
  require keyboard.system.reserved.has(:shortcut(shortcut))
  require keyboard.resolve(shortcut) == chord

  claim keyboard.is_reserved(chord)
}

// A chord that holds reserved modifiers is reserved, whatever its key and whatever else it holds.
pub proof fn reserved_modifiers_cover_every_chord(keyboard: Keyboard, held: Held, chord: Chord) {
  require keyboard.system.reserved.has(:modifiers(held))
  require difference(keyboard.system.family.modifiers(held), chord.modifiers) == Modifiers {}

  claim keyboard.is_reserved(chord)
}

// A reserved letter is reserved on every key that has it, dead or not, and small or capital: alone,
// with Shift or with AltGr. But Shift and a capital are a shortcut of their own, so reserving
// Meta+Q doesn't reserve Meta+Shift+Q.
pub proof fn a_reserved_letter_is_reserved_however_it_is_typed(
  keyboard: Keyboard,
  held: Held,
  letter: Char,
  key: TypingKey,
) {
  require keyboard.system.reserved.has(:shortcut(Shortcut { held, target: :letter(letter) }))

  spec down = keyboard.system.family.modifiers(held)
  spec keycap = keyboard.layout.keycap(key)
  claim if is_either_case(keycap.plain, letter) {
    keyboard.is_reserved(Chord { modifiers: down, key: :typing(key) })
  }

  claim if is_exactly(keycap.shifted, letter)
      or (down.shift and is_either_case(keycap.shifted, letter)) {
    keyboard.is_reserved(Chord { modifiers: Modifiers { ..down, shift: true }, key: :typing(key) })
  }

  claim if is_either_case(keycap.alt_gr, letter) and keyboard.system.family.alt_gr is some(alt_gr) {
    keyboard.is_reserved(Chord { modifiers: down.plus(alt_gr), key: :typing(key) })
  }
}

spec fn is_exactly(legend: Legend, letter: Char) -> Bool {
  legend == :symbol(letter) or legend == :dead(letter)
}

spec fn is_either_case(legend: Legend, letter: Char) -> Bool {
  match legend {
    :blank => false
    :symbol(character) | :dead(character) => unicode.lower_char(character) == letter
  }
}

// Nothing counts as reserved unless a reservation names its modifiers, and its key if it has one.
pub proof fn only_a_reservation_reserves(keyboard: Keyboard, chord: Chord) {
  require keyboard.is_reserved(chord)

  claim any reservation in keyboard.system.reserved { concerns(keyboard, reservation, chord) }
}

spec fn concerns(keyboard: Keyboard, reservation: Reservation, chord: Chord) -> Bool {
  family = keyboard.system.family
  match reservation {
    :modifiers(held) => difference(family.modifiers(held), chord.modifiers) == Modifiers {}
    :shortcut(shortcut) => {
      down = family.modifiers(shortcut.held)
      match shortcut.target {
        :position(key) => chord.key == key and chord.modifiers == down
        :letter(letter) =>
          chord.key is :typing(key) and might_type(keyboard, key, letter, down, chord.modifiers)
      }
    }
  }
}

// Whether the key has the letter, here or in the US, at the level that's chosen by holding
// `pressed` in place of `down`.
spec fn might_type(
  keyboard: Keyboard,
  key: TypingKey,
  letter: Char,
  down: Modifiers,
  pressed: Modifiers,
) -> Bool {
  keycap = keyboard.layout.keycap(key)
  (pressed == down and (is_either_case(keycap.plain, letter) or key.us_plain == letter))
    or (pressed == down and down.shift and is_either_case(keycap.shifted, letter))
    or (pressed == Modifiers { ..down, shift: true }
      and (is_exactly(keycap.shifted, letter) or key.us_shifted == letter))
    or (keyboard.system.family.alt_gr is some(alt_gr)
      and pressed == down.plus(alt_gr)
      and is_either_case(keycap.alt_gr, letter))
}

// After a move, two chords are as far apart as they were, and differ by the same modifiers.
pub proof fn a_pair_keeps_its_shape(
  move: Move,
  board: Board,
  a: Chord,
  b: Chord,
  new_a: Chord,
  new_b: Chord,
) {
  require move.apply(board, a) == new_a and move.apply(board, b) == new_b

  claim difference(new_a.modifiers, new_b.modifiers) == difference(a.modifiers, b.modifiers)
  claim (new_a == a) == (new_b == b)
  claim if a.key is :typing(one) and b.key is :typing(other) {
    new_a.key is :typing(new_one)
      and new_b.key is :typing(new_other)
      and board.place(new_one).row - board.place(new_other).row
        == board.place(one).row - board.place(other).row
      and board.place(new_one).column - board.place(new_other).column
        == board.place(one).column - board.place(other).column
  }

  claim if a.key is :function(one) and b.key is :function(other) {
    new_a.key is :function(new_one)
      and new_b.key is :function(new_other)
      and new_one - new_other == one - other
  }
}

// A fallback drops no modifier, and a shortcut that works while typing never becomes a character.
pub proof fn a_fallback_keeps_its_modifiers_and_kind(
  move: Move,
  board: Board,
  chord: Chord,
  moved: Chord,
) {
  require move.apply(board, chord) == moved

  claim difference(chord.modifiers, moved.modifiers) == Modifiers {}
  claim match chord.key {
    :typing(_) => moved.key is :typing(_)
    :function(_) => moved.key is :function(_)
    :named(_) => moved.key == chord.key
  }
}

// The modifiers that only the first holds.
spec fn difference(a: Modifiers, b: Modifiers) -> Modifiers {
  Modifiers {
    ctrl: a.ctrl and not b.ctrl,
    alt: a.alt and not b.alt,
    shift: a.shift and not b.shift,
    meta: a.meta and not b.meta,
  }
}
