// What users are promised, worded from their side. Each holds for every Keymap that can exist.
import ./keyboards { Keyboard }
import ./keymaps { Keymap }
import ./keys { Chord, Modifiers }
import ./layouts { Board }
import ./moves { Move }
import ./shortcuts { Shortcut }

// Whichever modes are on, two active commands that a keystroke triggers are the same command.
pub proof fn a_keystroke_triggers_one_command(
  keymap: Keymap,
  on: [Text],
  a: Size,
  i: Size,
  b: Size,
  j: Size,
) {
  require a < keymap.placements.size and i < keymap.placements[a].chords.size
  require b < keymap.placements.size and j < keymap.placements[b].chords.size
  require keymap.exclusions.allows(on)
  require keymap.placements[a].group.scope.is_active(on)
    and keymap.placements[b].group.scope.is_active(on)
  require keymap.placements[a].chords[i] == keymap.placements[b].chords[j]

  claim a == b and i == j
}

pub proof fn no_reserved_chord_is_taken(keymap: Keymap) {
  claim every placement in keymap.placements {
    every chord in placement.chords { not keymap.keyboard.is_reserved(chord) }
  }
}

// The chord that a command would get by asking for a reserved shortcut counts as reserved.
pub proof fn a_reserved_shortcut_is_reserved_where_it_lands(
  keyboard: Keyboard,
  shortcut: Shortcut,
  chord: Chord,
) {
  require keyboard.system.reserved.has(:shortcut(shortcut))
  require keyboard.resolve(shortcut) == chord

  claim keyboard.is_reserved(chord)
}

// After a move, two chords are as far apart as they were, and differ by the same modifiers.
pub proof fn a_pair_keeps_its_shape(
  move: Move,
  board: Board,
  a: Chord,
  b: Chord,
  new_a: Chord,
  new_b: Chord,
) {
  require move.apply(board, a) == new_a and move.apply(board, b) == new_b

  claim difference(new_a.modifiers, new_b.modifiers) == difference(a.modifiers, b.modifiers)
  claim (new_a == a) == (new_b == b)
  claim if a.key is :typing(one) and b.key is :typing(other) {
    new_a.key is :typing(new_one)
      and new_b.key is :typing(new_other)
      and board.place(new_one).row - board.place(new_other).row
        == board.place(one).row - board.place(other).row
      and board.place(new_one).column - board.place(new_other).column
        == board.place(one).column - board.place(other).column
  }
}

// The modifiers that only the first holds.
spec fn difference(a: Modifiers, b: Modifiers) -> Modifiers {
  Modifiers {
    ctrl: a.ctrl and not b.ctrl,
    alt: a.alt and not b.alt,
    shift: a.shift and not b.shift,
    meta: a.meta and not b.meta,
  }
}
