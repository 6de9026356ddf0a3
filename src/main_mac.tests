// Runs of main: a Mac's signs for its keys, and its missing Insert.
import server/scenarios { CommandResult, read_file, run_command, write_file }
import ./main { with_tool }
import ./samples { us_text }

test "a Mac calls Backspace, Delete and Enter by their signs" with scenarios {
  with_tool(() => {
    write_file(
      "edit",
      """
        command clear Clear
          letter Delete
        command delete-layer Delete Layer
          letter Delete
        command fill Fill
          letter Alt+Backspace
        command fill-pattern Fill Pattern
          letter Alt+Backspace
        command apply Apply
          letter Enter
        command close-path Close Path
          letter Enter
        command cancel Cancel
          letter Escape
        command deselect Deselect
          letter Escape
        """,
    )
    expect run_command("edit windows macos us --out maps") == CommandResult {
      stdout: """
        windows/us: 4 as preferred, 4 moved
          delete-layer  Shift+Del            Del is taken by clear
          fill-pattern  Alt+Shift+Backspace  Alt+Backspace is taken by fill
          close-path    Shift+Enter          Enter is taken by apply
          deselect      Shift+Esc            Esc is taken by cancel
        macos/us: 4 as preferred, 4 moved
          delete-layer  ⇧⌦    ⌦ is taken by clear
          fill-pattern  ⌥⇧⌫   ⌥⌫ is taken by fill
          close-path    ⇧↩    ↩ is taken by apply
          deselect      ⇧Esc  Esc is taken by cancel

        """,
    }

    expect read_file("maps/macos/us/menu.json")?.contains(`"⌥⌫"`) == true
    expect read_file("maps/macos/us/keyboard.svg")?.contains(">⌥⌫<") == true
    expect read_file("maps/macos/us/keymap.json")?.contains(`"Backspace"`) == true
  })
}

test "a key that types the sign for Backspace gives way to the real one, on a Mac" with scenarios {
  with_tool(() => {
    write_file("us", us_text.replace("`", "⌫"))
    write_file("edit", "command back Back\n  letter Backspace\ncommand grid Grid\n  position `")
    expect run_command("edit macos gnome us") == CommandResult {
      stdout: """
        macos/us: 1 as preferred, 1 moved
          grid  1  Backquote looks like another key
        gnome/us: 2 as preferred, 0 moved

        """,
    }
  })
}

test "a Mac has no Insert, so a command goes on to its next preference" with scenarios {
  with_tool(() => {
    write_file(
      "edit",
      """
        command paste-in-place Paste In Place
          letter Shift+Insert
          letter Primary+Shift+V
        """,
    )
    expect run_command("edit windows macos gnome us") == CommandResult {
      stdout: """
        windows/us: 1 as preferred, 0 moved
        macos/us: 0 as preferred, 1 moved
          paste-in-place  ⇧⌘V  ⇧Insert is missing
        gnome/us: 1 as preferred, 0 moved

        """,
    }
  })
}

test "partners that only ask for Insert and another key both go without on a Mac" with scenarios {
  with_tool(() => {
    write_file(
      "edit",
      """
        command add-layer Add Layer
          with remove-layer Remove Layer
          position Insert Delete
        command clear Clear
          letter Delete
        """,
    )
    expect run_command("edit windows macos us --out maps") == CommandResult {
      exit_code: 1,
      stdout: """
        windows/us: 2 as preferred, 1 moved
          clear  Shift+Del  Del is taken by remove-layer
        macos/us: 1 as preferred, 0 moved, 2 left without a shortcut
          add-layer remove-layer  (none)  Insert is missing

        """,
      stderr: "shortcut-maps: some commands were left without a shortcut\n",
    }

    for file in ["keymap.json", "menu.json", "keyboard.svg"] {
      expect read_file("maps/windows/us/{file}")?.contains("Insert") == true
      expect read_file("maps/macos/us/{file}")?.contains("Insert") == false
    }
  })
}
