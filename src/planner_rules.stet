// The terms of the planner's claims. None of this runs.
part of planner

// The chords of a group that's placed all come from one of its preferences, read in one way.
// Only a kept command that has no partners may be anywhere else.
spec fn partners_set_out_together(keymap: Keymap) -> Bool {
  every at, placement in keymap.placements {
    placement.chords.is_empty()
      or (placement.is_kept and placement.group.commands.size == 1)
      or is_start(keymap, at, placement.wanted)
  }
}

spec fn is_start(keymap: Keymap, at: Int, wanted: [Chord]) -> Bool {
  any preference in preferences_at(keymap, at) { preference.starts_from(keymap.keyboard, wanted) }
}

spec fn preferences_at(keymap: Keymap, at: Int) -> [Preference] {
  placement = keymap.placements.get(at) else return []
  placement.group.ranked_on(keymap.keyboard.system)
}

spec fn are_preferences_of(keymap: Keymap, preferences: [List<Preference>]) -> Bool {
  preferences.size == keymap.placements.size
    and every at, ranked in preferences { ranked == preferences_at(keymap, at) }
}

spec fn are_starts_of(keymap: Keymap, starts: [List<List<Chord>>]) -> Bool {
  starts.size == keymap.placements.size and every at, ranked in starts {
    every wanted in ranked { is_start(keymap, at, wanted) }
  }
}

// Of the groups before `end`, each that missed its first preference and wasn't kept has a setback.
// One that asked for nothing never has.
spec fn has_setbacks_before(keymap: Keymap, setbacks: [Setback], end: Int) -> Bool {
  (every setback in setbacks { preferences_at(keymap, setback.at).size > 0 })
    and every at in 0..end {
      preferences_at(keymap, at).size == 0
        or won_before(keymap, at, 1, 0)
        or any setback in setbacks { setback.at == at }
    }
}

// Every preference of every group had a fair turn.
spec fn no_free_preference_is_lost(keymap: Keymap) -> Bool {
  every at in 0..keymap.placements.size {
    every rank in 0..preferences_at(keymap, at).size { had_fair_turn(keymap, rank, at) }
  }
}

// The group has this preference, a better one or its old chords. Or else the keyboard rules the
// preference out, or a group that can be active with this one kept one of its chords, or asked for
// it at an earlier turn.
spec fn had_fair_turn(keymap: Keymap, rank: Int, at: Int) -> Bool {
  preference = preferences_at(keymap, at).get(rank) else return true
  won_before(keymap, at, rank, at + 1)
    or not is_usable(keymap.keyboard, preference)
    or any other in 0..keymap.placements.size {
      other != at
        and is_rival(keymap, other, at, preference)
        and won_before(keymap, other, rank, at)
    }
}

// Whether the winner has exactly the chords of a preference whose turn comes before the given one.
// Turns go by rank, and then by the order of the groups. Keeping old chords comes before them all.
spec fn won_before(keymap: Keymap, winner: Int, rank: Int, at: Int) -> Bool {
  placement = keymap.placements.get(winner) else return false
  if placement.is_kept { return true }
  not placement.chords.is_empty() and any won, preference in preferences_at(keymap, winner) {
    is_before(won, winner, rank, at) and preference.asks_for(keymap.keyboard, placement.chords)
  }
}

spec fn is_before(rank: Int, at: Int, later_rank: Int, later_at: Int) -> Bool {
  rank < later_rank or (rank == later_rank and at < later_at)
}

// Whether the preference's chords all differ, and could be had if there were no other commands.
spec fn is_usable(keyboard: Keyboard, preference: Preference) -> Bool {
  every i, shortcut in preference.shortcuts {
    keyboard.resolve(shortcut) is some(chord)
      and keyboard.refusal(chord) is none
      and every j in 0..i { keyboard.resolve(preference.shortcuts[j]) != chord }
  }
}

// Whether the other group holds one of the preference's chords, and can be active with this group.
spec fn is_rival(keymap: Keymap, other: Int, at: Int, preference: Preference) -> Bool {
  holder = keymap.placements.get(other) else return false
  asker = keymap.placements.get(at) else return false
  keymap.exclusions.can_overlap(asker.group.scope, holder.group.scope)
    and any shortcut in preference.shortcuts {
      keymap.keyboard.resolve(shortcut) is some(chord) and holder.chords.has(chord)
    }
}

// The turns before this one were fair, and nothing has been given out in any other way.
spec fn is_fair_before(keymap: Keymap, rank: Int, at: Int) -> Bool {
  every other, placement in keymap.placements {
    (placement.chords.is_empty() or won_before(keymap, other, rank, at))
      and every past in 0..preferences_at(keymap, other).size {
        if is_before(past, other, rank, at) { had_fair_turn(keymap, past, other) }
      }
  }
}

// From a contributor's side: if my command isn't kept, my first choice can be used, and no command
// that can be active with mine asks for any of its chords or has kept one, I get it.
pub proof fn an_uncontested_first_choice_is_given(keymap: Keymap, at: Size) {
  require no_free_preference_is_lost(keymap)
  require at < keymap.placements.size and preferences_at(keymap, at).size > 0
  require is_usable(keymap.keyboard, preferences_at(keymap, at)[0])
  require every other, placement in keymap.placements {
    if placement.is_kept {
      other != at and not is_rival(keymap, other, at, preferences_at(keymap, at)[0])
    }
  }

  require every other, placement in keymap.placements {
    if other != at
        and keymap.exclusions.can_overlap(
          keymap.placements[at].group.scope,
          placement.group.scope,
        ) {
      every preference in preferences_at(keymap, other) {
        every theirs in preference.shortcuts {
          every mine in preferences_at(keymap, at)[0].shortcuts {
            keymap.keyboard.resolve(theirs) != keymap.keyboard.resolve(mine)
          }
        }
      }
    }
  }

  claim preferences_at(keymap, at)[0].asks_for(keymap.keyboard, keymap.placements[at].chords)

  prove had_fair_turn(keymap, 0, at)
}

proof fn turns_stay_fair(earlier: Keymap, later: Keymap) {
  require later.extends(earlier)

  claim every at in 0..earlier.placements.size {
    every rank in 0..preferences_at(earlier, at).size {
      if had_fair_turn(earlier, rank, at) { had_fair_turn(later, rank, at) }
    }
  }
}

proof fn a_lost_turn_is_fair(keymap: Keymap, rank: Size, at: Size, wanted: [Chord]) {
  require at < keymap.placements.size and keymap.placements[at].chords.is_empty()
  require rank < preferences_at(keymap, at).size
  require preferences_at(keymap, at)[rank].asks_for(keymap.keyboard, wanted)
  require is_fair_before(keymap, rank, at) and not keymap.fits(at, wanted, Move {})

  claim had_fair_turn(keymap, rank, at)
}
