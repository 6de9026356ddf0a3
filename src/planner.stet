// Finds chords for every group on one keyboard.
//
// It works in rounds, and every group has its turn in one round before any group has it in the
// next. So a fallback never takes what another command asked for.
import ./groups { Group, Preference }
import ./keyboards { Keyboard }
import ./keymaps { Keymap, Obstacle }
import ./keys { Chord }
import ./modes { Exclusions }
import ./moves { Move }

// Why the group at this position didn't get its first preference.
pub data Setback { at: Size, preference: Preference, obstacle: Obstacle }

pub data Plan { keymap: Keymap, setbacks: List<Setback> }

pub fn plan(keyboard: Keyboard, exclusions: Exclusions, all: [Group]) -> Plan {
  var keymap = Keymap.new(keyboard, exclusions, all)
  preferences = all.map(group => group.preferences_on(keyboard.system))
  setbacks = place_preferences(edit keymap, preferences)

  starts =
    preferences.map(ranked => ranked.filter_map(preference => fallback_start(keyboard, preference)))
  family = keyboard.system.family
  place_fallbacks(edit keymap, starts, [Move {}])
  place_fallbacks(edit keymap, starts, moves.with_more_modifiers(family))
  place_fallbacks(edit keymap, starts, moves.to_other_keys(family))
  Plan { keymap, setbacks }
}

// Tries everyone's first preference, then everyone's second, and so on.
fn place_preferences(edit keymap: Keymap, preferences: [List<Preference>]) -> List<Setback> {
  var setbacks = List<Setback>()
  for rank in 0..(preferences.map(ranked => ranked.size).max() else 0) {
    for at, ranked in preferences {
      preference = ranked.get(rank) else continue
      if keymap.is_placed(at) { continue }
      outcome = if preference.as_written(keymap.keyboard) is some(wanted) {
        keymap.place(at, wanted, Move {})
      } else {
        Obstacle.unreachable
      }

      if rank == 0 and outcome is some(obstacle) {
        setbacks.push(Setback { at, preference, obstacle })
      }
    }
  }

  setbacks
}

// Returns the chords from which a preference's fallbacks set out.
fn fallback_start(keyboard: Keyboard, preference: Preference) -> List<Chord>? {
  preference.as_written(keyboard) else preference.at_us_positions(keyboard)
}

fn place_fallbacks(edit keymap: Keymap, starts: [List<List<Chord>>], tries: [Move]) {
  for at, ranked in starts {
    if not keymap.is_placed(at) { place_first_that_fits(edit keymap, at, ranked, tries) }
  }
}

fn place_first_that_fits(edit keymap: Keymap, at: Size, starts: [List<Chord>], tries: [Move]) {
  for move in tries {
    for wanted in starts {
      if keymap.place(at, wanted, move) is none { return }
    }
  }
}

// Whether every command that asked for a shortcut has one.
pub fn Plan.is_complete(self) -> Bool { @setbacks.all(setback => @keymap.is_placed(setback.at)) }
