// Gives commands their old shortcuts back, before any preference is tried.
import ./groups { Group }
import ./keyboards { Keyboard }
import ./keymaps { Keymap, Obstacle }
import ./keys { Chord }
import ./moves { Move }
import ./old_keymaps { OldKeymap }

// What people have learned on one keyboard, and the commands that should start afresh anyway.
pub data Request { learned: OldKeymap = OldKeymap {}, renewed: Set<Text> = Set() }

// Whether a group got its old shortcuts back, or else the first reason why not.
pub type Verdict =
  | kept
  | no_preference
  | renewed
  | incomplete  // One of its commands had no shortcut.
  | parted      // Its old chords are neither a preference nor a fallback of one.
  | blocked(Obstacle)

// Returns a verdict for each group.
pub fn restore(edit keymap: Keymap, request: Request) -> List<Verdict> {
  proved require every placement in keymap.placements { placement.chords.is_empty() }
  claim keymap.has_setting_of(old keymap) and has_only_kept_groups(keymap)

  var verdicts = List.filled(keymap.placements.size, Verdict.incomplete)
  tries = moves.every_fallback(keymap.keyboard.system.family)

  // Where a change of modes makes two old shortcuts clash, the command that changed gives way.
  for same_modes in [true, false] {
    invariant keymap.has_setting_of(old keymap) and has_only_kept_groups(keymap)

    for at in 0..verdicts.size {
      invariant keymap.has_setting_of(old keymap) and has_only_kept_groups(keymap)

      if request.learned.has_same_modes(keymap.placements[at].group) == same_modes {
        verdicts[at] = restore_group(edit keymap, at, request, tries)
      }
    }
  }

  verdicts
}

fn restore_group(edit keymap: Keymap, at: Size, request: Request, tries: [Move]) -> Verdict {
  proved require has_only_kept_groups(keymap)
  claim keymap.has_setting_of(old keymap) and has_only_kept_groups(keymap)

  group = keymap.placements[at].group
  if group.preferences_on(keymap.keyboard.system).is_empty() { return :no_preference }
  if group.commands.any(command => request.renewed.has(command.id)) { return :renewed }
  chords = request.learned.chords_of(group) else return :incomplete
  route = route_to(chords, keymap.keyboard, group, tries) else return :parted
  if keymap.keep(at, route.start, route.move) is some(obstacle) { return :blocked(obstacle) }
  :kept
}

data Route { start: List<Chord>, move: Move = Move {} }

// Returns a way for the group to get these chords. A command by itself may have any, but partners
// have to get there together from one of their preferences.
fn route_to(chords: [Chord], keyboard: Keyboard, group: Group, tries: [Move]) -> Route? {
  if group.commands.size == 1 { return Route { start: chords } }
  for preference in group.preferences_on(keyboard.system) {
    start = preference.fallback_start(keyboard) else continue
    for move in tries {
      if move.leads(keyboard.layout.board, start, chords) { return Route { start, move } }
    }
  }

  none
}

// Each group that's placed was kept, and if it has partners, they set out from one preference.
pub spec fn has_only_kept_groups(keymap: Keymap) -> Bool {
  every placement in keymap.placements {
    placement.chords.is_empty()
      or (placement.is_kept
        and (placement.group.commands.size == 1
          or any preference in placement.group.ranked_on(keymap.keyboard.system) {
            preference.starts_from(keymap.keyboard, placement.wanted)
          }))
  }
}
