// Runs of main: --keep and --renew. First comes what's kept and reported, then mistakes in the
// input, and then replacing the kept folder.
import server/scenarios { CommandResult, check_concurrent, read_file, run_command, write_file }
import ./main { mistake, paint_commands, with_tool, write_old_keymap }
import ./samples { us_text }

test "an earlier run's shortcuts are kept until they're renewed" with scenarios {
  with_tool(() => {
    expect run_command("paint fr --out maps").exit_code == 0
    write_file("paint", paint_commands.replace("Primary+Z", "F9"))
    expect run_command("paint fr --keep maps --out next").stdout.lines()[..3] == [
      "windows/fr: 0 as preferred, 3 moved",
      "  undo            Ctrl+Z  kept, though its first preference is free",
      "  smaller larger  ) =     kept",
    ]
    for file in ["keymap.json", "menu.json", "keyboard.svg"] {
      expect read_file("next/windows/fr/{file}") == read_file("maps/windows/fr/{file}")
    }

    expect run_command("paint fr --keep maps --renew undo --out maps").exit_code == 0
    expect read_file("maps/windows/fr/keymap.json")?.contains("F9") == true
  })
}

test "a new command moves no old one, and a keyboard with no old keymap is planned afresh"
    with scenarios {
  with_tool(() => {
    write_file(
      "paint",
      """
        command minimize Minimize
          letter Primary+M
        command curves Curves
          letter Primary+M
        command mixer Mixer
          letter Primary+Shift+M
        """,
    )
    write_old_keymap("windows/us", ["minimize Ctrl+KeyM", "curves Ctrl+Shift+KeyM"])
    expect run_command("paint windows macos us --keep maps --out maps") == CommandResult {
      stdout: """
        windows/us: 1 as preferred, 2 moved
          curves  Ctrl+Shift+M      kept
          mixer   Ctrl+Alt+Shift+M  Ctrl+Shift+M is taken by curves
        windows/us since last time: 2 same, 0 changed, 1 new, 0 lost
          mixer  (none)  Ctrl+Alt+Shift+M  new
        macos/us: 2 as preferred, 1 moved
          curves  ⌥⌘M  ⌘M is taken by minimize

        """,
    }

    expect run_command("paint windows macos us --keep maps") == CommandResult {
      stdout: """
        windows/us: 1 as preferred, 2 moved
          curves  Ctrl+Shift+M      kept
          mixer   Ctrl+Alt+Shift+M  kept
        windows/us since last time: 3 same, 0 changed, 0 new, 0 lost
        macos/us: 2 as preferred, 1 moved
          curves  ⌥⌘M  kept
        macos/us since last time: 3 same, 0 changed, 0 new, 0 lost

        """,
    }
  })
}

test "the report tells of commands that are renewed, have no preference or are gone"
    with scenarios {
  with_tool(() => {
    write_file(
      "paint",
      """
        command curves Curves
          letter Primary+M
        command levels Levels
          letter Primary+L
        command help Help
          letter F1
        command save Save
          letter Primary+S
        command hide Hide
          letter Primary+H on macos
        """,
    )
    write_old_keymap("windows/us", [
      "minimize Ctrl+KeyM",
      "lock Ctrl+KeyL layers",
      "curves Ctrl+Shift+KeyM",
      "levels Ctrl+Shift+KeyL",
      "help Ctrl+Slash",
      "save Ctrl+KeyS",
      "hide Ctrl+KeyH",
    ])
    expect run_command("paint windows macos us --keep maps --renew levels --renew save")
      == CommandResult {
        stdout: """
          windows/us: 2 as preferred, 2 moved
            curves  Ctrl+Shift+M  kept, though its first preference is free
            help    Ctrl+/        kept, though its first preference is free
          windows/us since last time: 3 same, 1 changed, 0 new, 3 lost
            levels    Ctrl+Shift+L  Ctrl+L  renewed
            hide      Ctrl+H        (none)  no preference here
            minimize  Ctrl+M        (none)  no longer described
            lock      Ctrl+L        (none)  no longer described
          macos/us: 5 as preferred, 0 moved

          """,
      }
  })
}

test "the report tells of old shortcuts that are now taken or reserved" with scenarios {
  with_tool(() => {
    write_file(
      "paint",
      """
        modes brush select
        exclusive brush select
        command flow Flow
          in brush select
          letter F
        command feather Feather
          in select
          letter F
        command curves Curves
          letter Primary+M
        system windows windows Windows
          reserve letter Ctrl+M
        """,
    )
    write_old_keymap("windows/us", ["flow KeyF brush", "feather KeyF select", "curves Ctrl+KeyM"])
    expect run_command("paint us --keep maps") == CommandResult {
      stdout: """
        windows/us: 1 as preferred, 2 moved
          flow    Shift+F       F is taken by feather
          curves  Ctrl+Shift+M  Ctrl+M is reserved
        windows/us since last time: 1 same, 2 changed, 0 new, 0 lost
          flow    F       Shift+F       F is taken by feather
          curves  Ctrl+M  Ctrl+Shift+M  Ctrl+M is reserved

        """,
    }
  })
}

test "partners are kept together or not at all, and each has its own row" with scenarios {
  with_tool(() => {
    write_file(
      "paint",
      """
        command smaller Smaller
          with larger Larger
          letter [ ]
        command zoom-out Zoom Out
          with zoom-in Zoom In
          letter Primary+- Primary+=
        command undo Undo
          with redo Redo
          letter Primary+Z Primary+Y
        command proof Proof Colors
          letter Primary+Y
        """,
    )
    write_old_keymap("windows/us", [
      "smaller Alt+BracketLeft",
      "larger Alt+BracketRight",
      "zoom-out Ctrl+Minus",
      "zoom-in Ctrl+Shift+Equal",
      "undo Ctrl+KeyZ",
      "proof Ctrl+KeyY",
    ])
    expect run_command("paint windows us --keep maps") == CommandResult {
      stdout: """
        windows/us: 3 as preferred, 4 moved
          smaller larger  Alt+[ Alt+]                kept, though its first preference is free
          undo redo       Ctrl+Shift+Z Ctrl+Shift+Y  Ctrl+Y is taken by proof
        windows/us since last time: 4 same, 2 changed, 1 new, 0 lost
          zoom-in  Ctrl+Shift+=  Ctrl+=        partners move together
          undo     Ctrl+Z        Ctrl+Shift+Z  partners move together
          redo     (none)        Ctrl+Shift+Y  new

        """,
    }
  })
}

test "renewing one partner renews both, and no other command" with scenarios {
  with_tool(() => {
    write_file(
      "paint",
      """
        command smaller Smaller
          with larger Larger
          letter [ ]
        command undo Undo
          letter Primary+Z
        """,
    )
    write_old_keymap("windows/us", [
      "smaller Alt+BracketLeft",
      "larger Alt+BracketRight",
      "undo Alt+Backspace",
    ])
    expect run_command("windows us paint --keep maps --renew larger") == CommandResult {
      stdout: """
        windows/us: 2 as preferred, 1 moved
          undo  Alt+Backspace  kept, though its first preference is free
        windows/us since last time: 1 same, 2 changed, 0 new, 0 lost
          smaller  Alt+[  [  renewed
          larger   Alt+]  ]  renewed

        """,
    }
  })
}

test "an old key that's missing goes by its code" with scenarios {
  with_tool(() => {
    write_file(
      "paint",
      """
        command paste Paste
          letter Shift+Insert
        command flip Flip
          position IntlBackslash
          letter F
        command clear Clear
          letter Delete
        """,
    )
    write_old_keymap("macos/us", ["paste Shift+Insert", "flip IntlBackslash", "clear Delete"])
    expect run_command("paint macos us --keep maps") == CommandResult {
      exit_code: 1,
      stdout: """
        macos/us: 1 as preferred, 1 moved, 1 left without a shortcut
          paste  (none)  ⇧Insert is missing
          flip   F       IntlBackslash is missing
        macos/us since last time: 1 same, 1 changed, 0 new, 1 lost
          paste  ⇧Insert        (none)  ⇧Insert is missing
          flip   IntlBackslash  F       IntlBackslash is missing

        """,
      stderr: "shortcut-maps: some commands were left without a shortcut\n",
    }
  })
}

test "an old keymap with no shortcuts still counts as one" with scenarios {
  with_tool(() => {
    write_old_keymap("windows/us", [])
    expect run_command("paint windows us --keep maps") == CommandResult {
      stdout: """
        windows/us: 3 as preferred, 0 moved
        windows/us since last time: 0 same, 0 changed, 3 new, 0 lost
          undo     (none)  Ctrl+Z  new
          smaller  (none)  [       new
          larger   (none)  ]       new

        """,
    }
  })
}

test "a renamed layout starts afresh, unless its keymap is carried over" with scenarios {
  with_tool(() => {
    expect run_command("paint fr us --out maps").exit_code == 0
    write_file("us", us_text.replace("layout us", "layout en"))
    expect not run_command("paint fr us --keep maps").stdout.contains("en since last time")

    keymap = read_file("maps/windows/us/keymap.json") else panic("it was just written")
    write_file("maps/windows/en/keymap.json", keymap.replace(`"layout": "us"`, `"layout": "en"`))
    expect run_command("paint fr us --keep maps").stdout
      .ends_with("windows/en since last time: 3 same, 0 changed, 0 new, 0 lost\n")
  })
}

test "--renew needs --keep, and a command that's described" with scenarios {
  with_tool(() => {
    write_old_keymap("windows/fr", [])
    alone = run_command("paint fr --renew undo --out next")
    expect alone.exit_code == 2 and alone.stderr.contains("--renew needs --keep")
    expect run_command("paint fr --keep maps --renew larger --renew redo --out next")
      == mistake("--renew: there's no command named 'redo'")
    expect read_file("next/windows/fr/keymap.json") is none
  })
}

test "--keep needs a keymap for at least one described keyboard" with scenarios {
  with_tool(() => {
    write_old_keymap("windows/us", ["undo Ctrl+KeyZ"])
    for folder in ["relaese", "maps", "maps/windows/us", "paint"] {
      expect run_command("paint fr --keep {folder}")
        == mistake("{folder}: no described keyboard has a keymap.json there")
    }
  })
}

test "nothing is written if the last keyboard's old keymap is wrong or can't be read"
    with scenarios {
  with_tool(() => {
    write_old_keymap("windows/fr", [])
    command = "paint fr us --keep maps --out maps"
    path = "maps/windows/us/keymap.json"
    write_file(path, `{"system":"windows","layout":"de","bindings":[]}`)
    expect run_command(command) == mistake("{path}: it's for windows/de, and not windows/us")
    write_file(path, [u8(0xff)])
    expect run_command(command) == mistake("{path}: it isn't UTF-8 text")
    expect read_file("maps/windows/fr/menu.json") is none
  })
}

test "whatever fails while a folder is replaced, no shortcut changes untold" with scenarios {
  with_tool(() => {
    expect run_command("paint fr --out maps").exit_code == 0
    write_file("paint", "command undo Undo\n  letter F9")
    simulate(() => {
      told = run_command("paint fr --keep maps --out maps").stdout
      keymap = read_file("maps/windows/fr/keymap.json") else ""
      expect keymap.contains("KeyW")
      expect keymap.contains("larger") or told.contains("no longer described")
    })
  })
}

test "two runs that replace the folder that they keep from take turns" with scenarios {
  with_tool(() => {
    write_old_keymap("windows/fr", [])
    write_file("other", "command undo Undo\n  letter F9")
    check_concurrent("paint fr --keep maps --out maps", "other fr --keep maps --out maps")
  })
}
