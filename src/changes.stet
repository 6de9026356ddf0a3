// How a keymap differs from an earlier run's.
import ./keymaps { Keymap }
import ./keys { Chord }
import ./old_keymaps { OldKeymap }

// `at` is the position of the command's group, or none if it's no longer described.
pub data Change { command: Text, before: Chord?, after: Chord?, at: Size? }

// The described commands come first, in their order, and then the others in the old file's.
pub fn since(learned: OldKeymap, keymap: Keymap) -> List<Change> {
  var found = List<Change>(), described = Set<Text>()
  for at, placement in keymap.placements {
    for i, command in placement.group.commands {
      described.add(command.id)
      before = learned.chord_of(command.id)
      after = placement.chords.get(i)
      if before != after {
        found.push(Change { command: command.id, before, after, at })
      }
    }
  }

  for command, had in learned.shortcuts {
    if not described.has(command) {
      found.push(Change { command, before: had.chord, after: none, at: none })
    }
  }

  found
}
