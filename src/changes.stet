// How a keymap differs from an earlier run's.
import ./keymaps { Keymap, Placement }
import ./keys { Chord }
import ./old_keymaps { OldKeymap }

// `at` is the position of the command's group, or none if it's no longer described.
pub data Change { command: Text, before: Chord?, after: Chord?, at: Size? }

// The described commands come first, in their order, and then the others in the old file's.
pub fn since(learned: OldKeymap, keymap: Keymap) -> List<Change> {
  claim every change: Change {
    if change.has_happened(learned, keymap) { result.has(change) }
  }

  var found = List<Change>(), described = Set<Text>()
  for at, placement in keymap.placements {
    invariant has_changes_before(found, learned, keymap, at)
    invariant every id in described { is_described(keymap, id) }

    for i, command in placement.group.commands {
      invariant has_changes_before(found, learned, keymap, at)
      invariant every id in described { is_described(keymap, id) }
      invariant every change: Change {
        if change.has_happened(learned, keymap)
            and change.at == at
            and change.ends_in(placement, i) {
          found.has(change)
        }
      }

      described.add(command.id)
      before = learned.chord_of(command.id)
      after = placement.chords.get(i)
      if before != after {
        found.push(Change { command: command.id, before, after, at })
      }
    }
  }

  found + no_longer_described(learned, described)
}

fn no_longer_described(learned: OldKeymap, described: Set<Text>) -> List<Change> {
  claim every command: Text {
    if learned.shortcuts.get(command) is some(had) and not described.has(command) {
      result.has(Change { command, before: had.chord, after: none, at: none })
    }
  }

  var found = List<Change>()
  for command, had in learned.shortcuts {
    if not described.has(command) {
      found.push(Change { command, before: had.chord, after: none, at: none })
    }
  }

  found
}

// Whether the command had the one shortcut and now has the other, or has gone along with its own.
pub spec fn Change.has_happened(self, learned: OldKeymap, keymap: Keymap) -> Bool {
  if @before != learned.shortcuts.get(@command)?.chord or @before == @after { return false }
  at = @at else return @after is none and not is_described(keymap, @command)
  keymap.placements.get(at) is some(placement)
    and @ends_in(placement, placement.group.commands.size)
}

// Whether it has the name and the present shortcut of one of the group's first `count` commands.
spec fn Change.ends_in(self, placement: Placement, count: Int) -> Bool {
  any i, command in placement.group.commands {
    i < count and command.id == @command and @after == placement.chords.get(i)
  }
}

spec fn is_described(keymap: Keymap, id: Text) -> Bool {
  any placement in keymap.placements {
    any command in placement.group.commands { command.id == id }
  }
}

spec fn has_changes_before(found: [Change], learned: OldKeymap, keymap: Keymap, end: Int) -> Bool {
  every change: Change {
    if change.has_happened(learned, keymap) and change.at is some(at) and at < end {
      found.has(change)
    }
  }
}
