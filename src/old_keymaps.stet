// The shortcuts that an earlier run gave out on one keyboard, read back from its keymap.json.
import json
import ./exports { Binding, KeymapFile }
import ./groups { Group }
import ./keyboards { Keyboard }
import ./keys { Chord, Key, Modifier, Modifiers }
import ./mistakes { Mistake }

// `modes` is empty for a command that applied everywhere.
pub data OldShortcut { chord: Chord, modes: Set<Text> = Set() }

// It has each command's shortcut by its name, in the file's order. They may clash or be unusable.
pub data OldKeymap { shortcuts: Map<Text, OldShortcut> = Map() }

pub fn OldKeymap.chord_of(self, command: Text) -> Chord? { @shortcuts.get(command)?.chord }

// Returns the chord that each of the group's commands had, or none if any of them had none.
pub fn OldKeymap.chords_of(self, group: Group) -> List<Chord>? {
  claim if result is some(chords) {
    @gave(group, chords)
  } else {
    any command in group.commands { not @shortcuts.has(command.id) }
  }

  var chords = List<Chord>()
  for command in group.commands { chords.push(try @chord_of(command.id)) }
  chords
}

pub spec fn OldKeymap.gave(self, group: Group, chords: [Chord]) -> Bool {
  chords.size == group.commands.size and every i, command in group.commands {
    @shortcuts.get(command.id) is some(had) and had.chord == chords[i]
  }
}

// Whether all of the group's commands had the set of modes that they have now.
pub fn OldKeymap.has_same_modes(self, group: Group) -> Bool {
  group.commands.all(command => {
    @shortcuts.get(command.id) is some(had) and had.modes == Set.of(group.scope.mode_names())
  })
}

pub fn parse(text: Str, keyboard: Keyboard) -> OldKeymap {
  file = json.decode<KeymapFile>(text) catch e { fail Mistake { message: "{e}" } }
  if file.system != keyboard.system.id or file.layout != keyboard.layout.id {
    fail Mistake { message: "it's for {file.system}/{file.layout}, and not {keyboard.id()}" }
  }

  var found = OldKeymap {}
  for binding in file.bindings {
    if found.shortcuts.has(binding.command) {
      fail Mistake { message: "the command '{binding.command}' is listed twice" }
    }

    found.shortcuts[binding.command] = OldShortcut {
      chord: parse_chord(binding),
      modes: Set.of(binding.modes),
    }
  }

  found
}

fn parse_chord(binding: Binding) -> Chord {
  var modifiers = Modifiers {}
  for name in binding.modifiers {
    modifier = Modifier.from_code(name)
      else fail Mistake { message: "'{binding.command}' has the unknown modifier '{name}'" }
    modifiers.add(modifier)
  }

  key = Key.from_code(binding.key)
    else fail Mistake { message: "'{binding.command}' has the unknown key '{binding.key}'" }
  Chord { modifiers, key }
}
