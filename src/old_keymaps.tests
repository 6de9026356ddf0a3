import ./keymaps { Keymap }
import ./modes { Exclusions }
import ./moves { Move }
import ./samples { chord, group, us }

const saved = `{"system":"linux","layout":"us","bindings":[`
  + `{"command":"undo","key":"KeyZ","modifiers":["Shift","Ctrl"],"modes":[]},`
  + `{"command":"flow","key":"F2","modifiers":[],"modes":["pen","brush","pen"]}]}`

fn read_on_linux(text: Str) -> OldKeymap { parse(text, samples.keyboard(:linux, us())) }

test "an old keymap has each command's chord and modes, in the file's order" {
  found = read_on_linux(saved).shortcuts
  expect found.keys() == ["undo", "flow"]
  expect found.values() == [
    OldShortcut { chord: chord("Ctrl+Shift+Z") },
    OldShortcut { chord: chord("F2"), modes: Set.of(["brush", "pen"]) },
  ]
}

test "any chord that's written is read back" (given: Chord) {
  var keymap = Keymap.new(samples.keyboard(:linux, us()), Exclusions(), [group("undo")])
  _ = keymap.place(0, [given], Move {})
  expect read_on_linux(exports.keymap_json(keymap)).shortcuts.values().map(found => found.chord)
    == keymap.placements[0].chords
}

test "a keymap for another keyboard, or with a name that's repeated or unknown, is a mistake" {
  (right, wrong, message) = each(
    ("linux", "mac", "it's for mac/us, and not linux/us"),
    (`"us"`, `"de"`, "it's for linux/de, and not linux/us"),
    ("flow", "undo", "the command 'undo' is listed twice"),
    ("KeyZ", "Z", "'undo' has the unknown key 'Z'"),
    ("F2", "F13", "'flow' has the unknown key 'F13'"),
    ("Ctrl", "Primary", "'undo' has the unknown modifier 'Primary'"),
    ("Ctrl", "Ctrl+Alt", "'undo' has the unknown modifier 'Ctrl+Alt'"),
  )
  expect read_on_linux(saved.replace(right, wrong)) fails Mistake { message }
}

test "a keymap that's cut short anywhere is a mistake" {
  for size in 0..saved.size { expect read_on_linux(saved[..size]) fails Mistake { .. } }
}

test "a field that's missing, null, repeated or of another type is a mistake" {
  (right, wrong) = each(
    ("bindings", "items"),
    (`,"modes":[]`, ""),
    (`"modes":[]`, `"modes":null`),
    (`"modifiers":[]`, `"modifiers":"Ctrl"`),
    (`"key":"F2"`, `"key":"F2","key":"F3"`),
    ("]}]}", "]}]} more"),
  )
  expect read_on_linux(saved.replace(right, wrong)) fails Mistake { .. }
}
