// The terms of the claims about keeping. None of this runs.
part of keeping

// Each group that's placed was kept, and if it has partners, they set out from one preference.
pub spec fn has_only_kept_groups(keymap: Keymap) -> Bool {
  every placement in keymap.placements {
    placement.chords.is_empty()
      or (placement.is_kept
        and (placement.group.commands.size == 1
          or any preference in placement.group.ranked_on(keymap.keyboard.system) {
            preference.starts_from(keymap.keyboard, placement.wanted)
          }))
  }
}

pub spec fn are_true(verdicts: [Verdict], keymap: Keymap, request: Request) -> Bool {
  verdicts.size == keymap.placements.size
    and every at, verdict in verdicts { is_true(verdict, keymap, at, request) }
}

// A group that's kept has just its old chords, and for any other, the reason really applies.
pub spec fn is_true(verdict: Verdict, keymap: Keymap, at: Int, request: Request) -> Bool {
  placement = keymap.placements.get(at) else return false
  group = placement.group
  learned = request.learned
  if placement.is_kept != (verdict is :kept) { return false }
  if group.ranked_on(keymap.keyboard.system).size == 0 { return verdict is :no_preference }
  if any command in group.commands { request.renewed.has(command.id) } {
    return verdict is :renewed
  }

  if any command in group.commands { not learned.shortcuts.has(command.id) } {
    return verdict is :incomplete
  }

  match verdict {
    :kept => learned.gave(group, placement.chords)
    :parted => group.commands.size > 1 and every chords: List<Chord> {
      if learned.gave(group, chords) { no_fallback_leads_to(chords, keymap.keyboard, group) }
    }
    :blocked(obstacle) => any chords: List<Chord> {
      learned.gave(group, chords)
        and keymap.is_in_the_way(obstacle, at, chords)
        and if obstacle is :taken(_, holder) { keymap.placements[holder].is_kept }
    }
    :no_preference | :renewed | :incomplete => false
  }
}

spec fn no_fallback_leads_to(chords: [Chord], keyboard: Keyboard, group: Group) -> Bool {
  every preference in group.ranked_on(keyboard.system) {
    is_out_of_reach(chords, keyboard, preference)
  }
}

spec fn is_out_of_reach(chords: [Chord], keyboard: Keyboard, preference: Preference) -> Bool {
  every start: List<Chord> {
    every move: Move {
      if preference.starts_from(keyboard, start) and move.is_fallback(keyboard.system.family) {
        not move.takes(keyboard.layout.board, start, chords)
      }
    }
  }
}

spec fn has_every_fallback(tries: [Move], keyboard: Keyboard) -> Bool {
  every move: Move {
    if move.is_fallback(keyboard.system.family) { tries.has(move) }
  }
}

// From a painter's side: whatever contributors add or now prefer, a command without partners has
// the shortcut that I learned, so long as it can be used and no command that it can meet had it
// too.
pub proof fn a_learned_shortcut_stays(
  verdicts: [Verdict],
  keymap: Keymap,
  request: Request,
  at: Size,
  chord: Chord,
) {
  require are_true(verdicts, keymap, request) and at < keymap.placements.size

  spec mine = keymap.placements[at].group

  require mine.commands.size == 1 and request.learned.chord_of(mine.commands[0].id) == chord
  require mine.ranked_on(keymap.keyboard.system).size > 0
  require not request.renewed.has(mine.commands[0].id) and keymap.keyboard.refusal(chord) is none
  require every other, placement in keymap.placements {
    if other != at and keymap.exclusions.can_overlap(mine.scope, placement.group.scope) {
      every command in placement.group.commands { request.learned.chord_of(command.id) != chord }
    }
  }

  claim keymap.placements[at].chords == [chord]

  prove is_true(verdicts[at], keymap, at, request)
  if verdicts[at] is :blocked(:taken(_, holder)) {
    prove is_true(verdicts[holder], keymap, holder, request)
  }
}
