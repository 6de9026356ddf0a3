// The files that the paint program reads. The menu's labels are made from the keymap's own chords.
import json { Json }
import ./keymaps { Keymap }
import ./keys { Chord }

// `modes` is empty for a command that applies everywhere.
pub data Binding is Json { command: Text, key: Text, modifiers: List<Text>, modes: List<Text> }
pub data KeymapFile is Json { system: Text, layout: Text, bindings: List<Binding> }

// `shortcut` is left out for a command that has none.
pub data MenuItem is Json { command: Text, title: Text, shortcut: Text? }
pub data MenuFile is Json { system: Text, layout: Text, items: List<MenuItem> }

pub fn keymap_json(keymap: Keymap) -> Text {
  var bindings = List<Binding>()
  for placement in keymap.placements {
    for at, chord in placement.chords {
      bindings.push(Binding {
        command: placement.group.commands[at].id,
        key: chord.key.code(),
        modifiers: modifier_names(chord),
        modes: placement.group.scope.mode_names(),
      })
    }
  }

  file = KeymapFile {
    system: keymap.keyboard.system.id,
    layout: keymap.keyboard.layout.id,
    bindings,
  }

  json.pretty(json.encode(file)) + "\n"
}

pub fn menu_json(keymap: Keymap) -> Text {
  var items = List<MenuItem>()
  for at, placement in keymap.placements {
    for index, command in placement.group.commands {
      items.push(MenuItem {
        command: command.id,
        title: command.title,
        shortcut: keymap.label(at, index),
      })
    }
  }

  file = MenuFile { system: keymap.keyboard.system.id, layout: keymap.keyboard.layout.id, items }
  json.pretty(json.encode(file)) + "\n"
}

fn modifier_names(chord: Chord) -> List<Text> {
  claim result.has("Ctrl") == chord.modifiers.ctrl and result.has("Alt") == chord.modifiers.alt
  claim result.has("Shift") == chord.modifiers.shift and result.has("Meta") == chord.modifiers.meta

  chord.modifiers.list().map(modifier => "{modifier.code}")
}
