// Finds chords for every group on one keyboard.
//
// It works in rounds, and every group has its turn in one round before any group has it in the
// next. So a fallback never takes what another command asked for. Old shortcuts come first of all.
part planner_rules

import ./groups { Group, Preference }
import ./keeping { Request, Verdict }
import ./keyboards { Keyboard }
import ./keymaps { Keymap, Obstacle }
import ./keys { Chord }
import ./modes { Exclusions }
import ./moves { Move }

// Why the group at this position didn't get its first preference.
pub data Setback { at: Size, obstacle: Obstacle }

pub type Plan {
  pub readonly keymap: Keymap,
  pub readonly setbacks: List<Setback>,
  pub readonly verdicts: List<Verdict>,  // What became of each group's old shortcuts.
}
  claim has_setbacks_before(@keymap, @setbacks, @keymap.placements.size)

pub fn plan(
  keyboard: Keyboard,
  exclusions: Exclusions,
  all: [Group],
  request: Request = Request {},
) -> Plan {
  claim identical(result.keymap.keyboard, keyboard)
    and identical(result.keymap.exclusions, exclusions)
  claim result.keymap.placements.size == all.size
    and every at, group in all { result.keymap.placements[at].group == group }
  claim partners_set_out_together(result.keymap)
  claim no_free_preference_is_lost(result.keymap)
  claim keeping.are_true(result.verdicts, result.keymap, request)

  var keymap = Keymap.new(keyboard, exclusions, all)
  verdicts = keeping.restore(edit keymap, request)
  preferences = all.map(group => group.preferences_on(keyboard.system))
  setbacks = place_preferences(edit keymap, preferences)
  spec preferred = keymap

  starts = fallback_starts(keymap, preferences)
  family = keyboard.system.family
  place_fallbacks(edit keymap, starts, [Move {}])
  place_fallbacks(edit keymap, starts, moves.with_more_modifiers(family))
  place_fallbacks(edit keymap, starts, moves.to_other_keys(family))
  proof turns_stay_fair(preferred, keymap)
  Plan { keymap, setbacks, verdicts }
}

// Tries everyone's first preference, then everyone's second, and so on.
fn place_preferences(edit keymap: Keymap, preferences: [List<Preference>]) -> List<Setback> {
  proved require are_preferences_of(keymap, preferences)
  proved require keeping.has_only_kept_groups(keymap)
  claim keymap.extends(old keymap) and partners_set_out_together(keymap)
  claim no_free_preference_is_lost(keymap)
  claim has_setbacks_before(keymap, result, keymap.placements.size)

  var setbacks = List<Setback>()
  ranks = preferences.map(ranked => ranked.size).max() else 0
  for rank in 0..ranks {
    invariant keymap.extends(old keymap) and partners_set_out_together(keymap)
    invariant is_fair_before(keymap, rank, 0)
    invariant has_setbacks_before(keymap, setbacks, if rank == 0 { 0 } else { preferences.size })

    for at, ranked in preferences {
      invariant keymap.extends(old keymap) and partners_set_out_together(keymap)
      invariant is_fair_before(keymap, rank, at)
      invariant has_setbacks_before(keymap, setbacks, if rank == 0 { at } else { preferences.size })

      if take_turn(edit keymap, rank, at, ranked) is some(obstacle) and rank == 0 {
        setbacks.push(Setback { at, obstacle })
      }
    }
  }

  setbacks
}

// Tries one preference of one group, if it still needs a shortcut, and returns what was in the way.
fn take_turn(edit keymap: Keymap, rank: Size, at: Size, ranked: [Preference]) -> Obstacle? {
  proved require at < keymap.placements.size and ranked == preferences_at(keymap, at)
  proved require partners_set_out_together(keymap) and is_fair_before(keymap, rank, at)
  claim keymap.extends(old keymap) and partners_set_out_together(keymap)
  claim is_fair_before(keymap, rank, at + 1)
  claim if result is none and rank < ranked.size { won_before(keymap, at, rank, at + 1) }

  preference = ranked.get(rank) else return none
  placement = keymap.placements[at]
  if placement.is_kept and preference.as_written(keymap.keyboard) != placement.chords {
    return :kept
  }

  if keymap.is_placed(at) { return none }
  wanted = preference.as_written(keymap.keyboard) else return :unreachable
  spec before = keymap
  obstacle = keymap.place(at, wanted, Move {})
  proof turns_stay_fair(before, keymap)
  prove if obstacle is not none { had_fair_turn(keymap, rank, at) } by {
    a_lost_turn_is_fair(before, rank, at, wanted)
  }

  prove if obstacle is none { won_before(keymap, at, rank, at + 1) }
  obstacle
}

// A group that's already placed needs no starts.
fn fallback_starts(keymap: Keymap, preferences: [List<Preference>]) -> List<List<List<Chord>>> {
  proved require are_preferences_of(keymap, preferences)
  claim are_starts_of(keymap, result)

  var starts = List<List<List<Chord>>>()
  for at, ranked in preferences {
    invariant starts.size == at and every done, each_start in starts {
      every wanted in each_start { is_start(keymap, done, wanted) }
    }

    starts.push(
      if keymap.is_placed(at) {
        []
      } else {
        ranked.filter_map(preference => preference.fallback_start(keymap.keyboard))
      }
    )
  }

  starts
}

fn place_fallbacks(edit keymap: Keymap, starts: [List<List<Chord>>], tries: [Move]) {
  proved require are_starts_of(keymap, starts) and partners_set_out_together(keymap)
  claim keymap.extends(old keymap) and partners_set_out_together(keymap)

  for at, ranked in starts {
    if not keymap.is_placed(at) { place_first_that_fits(edit keymap, at, ranked, tries) }
  }
}

fn place_first_that_fits(edit keymap: Keymap, at: Size, starts: [List<Chord>], tries: [Move]) {
  proved require at < keymap.placements.size and partners_set_out_together(keymap)
  proved require every wanted in starts { is_start(keymap, at, wanted) }
  claim keymap.extends(old keymap) and partners_set_out_together(keymap)

  for move in tries {
    invariant identical(keymap, old keymap)

    for wanted in starts {
      invariant identical(keymap, old keymap)

      if keymap.place(at, wanted, move) is none { return }
    }
  }
}

// Whether every command that asked for a shortcut has one.
pub fn Plan.is_complete(self) -> Bool {
  claim result == every at in 0..@keymap.placements.size { not @goes_without(at) }

  @setbacks.all(setback => @keymap.is_placed(setback.at))
}

// Whether the group asked for a shortcut on this system, and has none.
pub spec fn Plan.goes_without(self, at: Int) -> Bool {
  preferences_at(@keymap, at).size > 0
    and @keymap.placements.get(at) is some(placement)
    and placement.chords.is_empty()
}
