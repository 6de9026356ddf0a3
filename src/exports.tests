import ./groups { Command, Group, Preference }
import ./modes { Exclusions }
import ./planner
import ./samples { keyboard, position, us }

test "both files name every modifier that's held, and each command has its own key and modes" {
  ctrl = each("", "Ctrl+")
  alt = each("", "Alt+")
  shift = each("", "Shift+")
  meta = each("", "Meta+")
  held = "{ctrl}{alt}{shift}{meta}"
  pair = Group {
    commands: [Command { id: "up", title: "Up" }, Command { id: "down", title: "Down" }],
    scope: :in_modes(["brush", "eraser"]),
    preferences: [Preference { shortcuts: [position("{held}PageUp"), position("{held}F2")] }],
  }

  keymap = planner.plan(keyboard(:linux, us()), Exclusions(), [pair]).keymap
  modifiers = held.split('+').filter(name => name != "").map(name => "{name}")
  expect json.decode<KeymapFile>(keymap_json(keymap)).bindings == [
    Binding { command: "up", key: "PageUp", modifiers, modes: ["brush", "eraser"] },
    Binding { command: "down", key: "F2", modifiers, modes: ["brush", "eraser"] },
  ]

  prefix = held.replace("Meta", "Super")
  expect json.decode<MenuFile>(menu_json(keymap)).items == [
    MenuItem { command: "up", title: "Up", shortcut: "{prefix}PgUp" },
    MenuItem { command: "down", title: "Down", shortcut: "{prefix}F2" },
  ]
}
