// Gives commands their old shortcuts back, before any preference is tried.
part keeping_rules

import ./groups { Group, Preference }
import ./keyboards { Keyboard }
import ./keymaps { Keymap, Obstacle }
import ./keys { Chord }
import ./moves { Move }
import ./old_keymaps { OldKeymap }

// What people have learned on one keyboard, and the commands that should start afresh anyway.
pub data Request { learned: OldKeymap = OldKeymap {}, renewed: Set<Text> = Set() }

// Whether a group got its old shortcuts back, or else the first reason why not.
pub type Verdict =
  | kept
  | no_preference
  | renewed
  | incomplete  // One of its commands had no shortcut.
  | parted      // Its old chords are neither a preference nor a fallback of one.
  | blocked(Obstacle)

// Returns a verdict for each group.
pub fn restore(edit keymap: Keymap, request: Request) -> List<Verdict> {
  proved require every placement in keymap.placements { placement.chords.is_empty() }
  claim keymap.has_setting_of(old keymap) and has_only_kept_groups(keymap)
  claim are_true(result, keymap, request)

  var verdicts = List.filled(keymap.placements.size, Verdict.incomplete)
  tries = moves.every_fallback(keymap.keyboard.system.family)

  // Where a change of modes makes two old shortcuts clash, the command that changed gives way.
  rounds = keymap.placements.map(placement => if request.learned.has_same_modes(placement.group) {
    0
  } else {
    1
  })

  for now in 0..2 {
    for at in 0..rounds.size {
      invariant verdicts.size == rounds.size and every other, round in rounds {
        if round < now or (round == now and other < at) {
          is_true(verdicts[other], keymap, other, request)
        } else {
          not keymap.placements[other].is_kept
        }
      }

      if rounds[at] == now {
        verdicts[at] = restore_group(edit keymap, at, request, tries)
      }
    }
  }

  verdicts
}

fn restore_group(edit keymap: Keymap, at: Size, request: Request, tries: [Move]) -> Verdict {
  proved require has_only_kept_groups(keymap) and has_every_fallback(tries, keymap.keyboard)
  proved require at < keymap.placements.size and not keymap.placements[at].is_kept
  claim keymap.has_setting_of(old keymap) and has_only_kept_groups(keymap)
  claim is_true(result, keymap, at, request)
  claim every other, placement in keymap.placements {
    if other != at {
      placement == (old keymap).placements[other] and every verdict: Verdict {
        if is_true(verdict, old keymap, other, request) { is_true(verdict, keymap, other, request) }
      }
    }
  }

  group = keymap.placements[at].group
  if group.preferences_on(keymap.keyboard.system).is_empty() { return :no_preference }
  if group.commands.any(command => request.renewed.has(command.id)) { return :renewed }
  chords = request.learned.chords_of(group) else return :incomplete
  route = route_to(chords, keymap.keyboard, group, tries) else return :parted
  if keymap.keep(at, route.start, route.move) is some(obstacle) { return :blocked(obstacle) }
  :kept
}

data Route { start: List<Chord>, move: Move = Move {} }

// Returns a way for the group to get these chords. A command by itself may have any, but partners
// have to get there together from one of their preferences.
fn route_to(chords: [Chord], keyboard: Keyboard, group: Group, tries: [Move]) -> Route? {
  proved require has_every_fallback(tries, keyboard)
  claim if result is some(route) {
    route.move.takes(keyboard.layout.board, route.start, chords)
      and (group.commands.size == 1 or any preference in group.ranked_on(keyboard.system) {
        preference.starts_from(keyboard, route.start)
      })
  } else {
    group.commands.size > 1 and no_fallback_leads_to(chords, keyboard, group)
  }

  if group.commands.size == 1 { return Route { start: chords } }
  for preference in group.preferences_on(keyboard.system) {
    start = preference.fallback_start(keyboard) else continue
    for move in tries {
      if move.leads(keyboard.layout.board, start, chords) { return Route { start, move } }
    }
  }

  none
}
