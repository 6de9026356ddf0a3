// The terms of the planner's claims. None of this runs.
part of planner

// The chords of a group that's placed all come from one of its preferences, read in one way.
spec fn partners_set_out_together(keymap: Keymap) -> Bool {
  every at, placement in keymap.placements {
    placement.chords.is_empty() or is_start(keymap, at, placement.wanted)
  }
}

spec fn is_start(keymap: Keymap, at: Int, wanted: [Chord]) -> Bool {
  any preference in preferences_at(keymap, at) { preference.starts_from(keymap.keyboard, wanted) }
}

spec fn preferences_at(keymap: Keymap, at: Int) -> [Preference] {
  placement = keymap.placements.get(at) else return []
  placement.group.ranked_on(keymap.keyboard.system)
}

spec fn are_preferences_of(keymap: Keymap, preferences: [List<Preference>]) -> Bool {
  preferences.size == keymap.placements.size
    and every at, ranked in preferences { ranked == preferences_at(keymap, at) }
}

spec fn are_starts_of(keymap: Keymap, starts: [List<List<Chord>>]) -> Bool {
  starts.size == keymap.placements.size and every at, ranked in starts {
    every wanted in ranked { is_start(keymap, at, wanted) }
  }
}
