// These tests run the real main on a simulated machine.
import file_details
import json
import server/scenarios {
  CommandResult, check_concurrent, read_file, run_command, start_command, write_file,
}
import ./exports { Binding, KeymapFile }
import ./samples { french_text, german_text, us_text, with_calls }

const french = """
  system windows windows Windows
    reserve letter Alt+F4
  {french_text}
  """

const commands = """
  modes brush
  command undo Undo
    letter Primary+Z
  command smaller Smaller Brush
    with larger Larger Brush
    in brush
    letter [ ]
  command about About
  """

fn with_tool(scene: fn()) {
  scenarios.run(
    main,
    autostart: false,
    files: [
      ("fr", french),
      ("us", us_text),
      ("paint", commands),
      ("windows", "system windows windows Windows"),
      ("macos", "system macos mac macOS"),
      ("gnome", "system gnome linux GNOME"),
    ],
    scene,
  )
}

test "the report lists the commands that moved" with scenarios {
  with_tool(() => {
    expect run_command("paint fr") == CommandResult {
      stdout: """
        windows/fr: 1 as preferred, 2 moved
          smaller larger  ) =  there's no easy key for [ ]

        """,
    }
  })
}

test "the report gives each reason, and a command that goes without is an error" with scenarios {
  with_tool(() => {
    write_file(
      "more",
      """
        command wand Wand
          position Ctrl+W
        command close Close
          letter Alt+F4
        command export Export
          letter Ctrl+Alt+E
        command hat Hat
          position Ctrl+[
        command yen Yen
          position Ctrl+IntlYen
        command one One
          with two Two
          letter Primary+F1 Ctrl+F1
          letter F1 F2
        command umlaut Umlaut
          letter ö
        """,
    )
    expect run_command("paint more fr") == CommandResult {
      exit_code: 1,
      stdout: """
        windows/fr: 1 as preferred, 9 moved, 1 left without a shortcut
          smaller larger  ) =           there's no easy key for [ ]
          wand            Ctrl+Shift+Z  Ctrl+Z is taken by undo
          close           Alt+Shift+F4  Alt+F4 is reserved
          export          Ctrl+Alt+Z    Ctrl+Alt+E types a character
          hat             Ctrl+P        Ctrl+BracketLeft is a dead key
          yen             Ctrl+=        Ctrl+IntlYen is missing
          one two         F1 F2         Ctrl+F1 is asked for twice
          umlaut          (none)        there's no easy key for ö

        """,
      stderr: "shortcut-maps: some commands were left without a shortcut\n",
    }
  })
}

test "a pair that goes without on one keyboard is an error, though a later one has room"
    with scenarios {
  with_tool(() => {
    write_file("linux", "system linux linux Linux")
    write_file(
      "pair",
      """
        command one One
          with two Two
          letter ö ä on windows
          letter F1 F2 on linux
        """,
    )
    expect run_command("pair fr linux") == CommandResult {
      exit_code: 1,
      stdout: """
        windows/fr: 0 as preferred, 0 moved, 2 left without a shortcut
          one two  (none)  there's no easy key for ö ä
        linux/fr: 2 as preferred, 0 moved

        """,
      stderr: "shortcut-maps: some commands were left without a shortcut\n",
    }
  })
}

test "a character that's asked for with a Shift that it already needs gets a fallback"
    with scenarios {
  with_tool(() => {
    write_file("help", "command help Help\n  letter Shift+£\n  letter Shift+?")
    expect run_command("help fr") == CommandResult {
      stdout: "windows/fr: 0 as preferred, 1 moved\n  help  Shift+!  £ already needs Shift\n",
    }
  })
}

test "a key that types something invisible isn't used, since no label could name it"
    with scenarios {
  with_tool(() => {
    // A Persian keyboard has a zero-width joiner in this corner.
    write_file("joiner", french.replace("²", "\u{200d}"))
    write_file("grid", "command grid Grid\n  position Ctrl+`")
    expect run_command("grid joiner") == CommandResult {
      stdout: """
        windows/fr: 0 as preferred, 1 moved
          grid  Ctrl+&  Ctrl+Backquote types nothing that can be seen

        """,
    }
  })
}

test "a Mac calls Backspace, Delete and Enter by their signs" with scenarios {
  with_tool(() => {
    write_file(
      "edit",
      """
        command clear Clear
          letter Delete
        command delete-layer Delete Layer
          letter Delete
        command fill Fill
          letter Alt+Backspace
        command fill-pattern Fill Pattern
          letter Alt+Backspace
        command apply Apply
          letter Enter
        command close-path Close Path
          letter Enter
        command cancel Cancel
          letter Escape
        command deselect Deselect
          letter Escape
        """,
    )
    expect run_command("edit windows macos us --out maps") == CommandResult {
      stdout: """
        windows/us: 4 as preferred, 4 moved
          delete-layer  Shift+Del            Del is taken by clear
          fill-pattern  Alt+Shift+Backspace  Alt+Backspace is taken by fill
          close-path    Shift+Enter          Enter is taken by apply
          deselect      Shift+Esc            Esc is taken by cancel
        macos/us: 4 as preferred, 4 moved
          delete-layer  ⇧⌦    ⌦ is taken by clear
          fill-pattern  ⌥⇧⌫   ⌥⌫ is taken by fill
          close-path    ⇧↩    ↩ is taken by apply
          deselect      ⇧Esc  Esc is taken by cancel

        """,
    }

    expect read_file("maps/macos/us/menu.json")?.contains(`"⌥⌫"`) == true
    expect read_file("maps/macos/us/keyboard.svg")?.contains(">⌥⌫<") == true
    expect read_file("maps/macos/us/keymap.json")?.contains(`"Backspace"`) == true
  })
}

test "a key that types the sign for Backspace gives way to the real one, on a Mac" with scenarios {
  with_tool(() => {
    write_file("us", us_text.replace("`", "⌫"))
    write_file("edit", "command back Back\n  letter Backspace\ncommand grid Grid\n  position `")
    expect run_command("edit macos gnome us") == CommandResult {
      stdout: """
        macos/us: 1 as preferred, 1 moved
          grid  1  Backquote looks like another key
        gnome/us: 2 as preferred, 0 moved

        """,
    }
  })
}

test "a Mac has no Insert, so a command goes on to its next preference" with scenarios {
  with_tool(() => {
    write_file(
      "edit",
      """
        command paste-in-place Paste In Place
          letter Shift+Insert
          letter Primary+Shift+V
        """,
    )
    expect run_command("edit windows macos gnome us") == CommandResult {
      stdout: """
        windows/us: 1 as preferred, 0 moved
        macos/us: 0 as preferred, 1 moved
          paste-in-place  ⇧⌘V  ⇧Insert is missing
        gnome/us: 1 as preferred, 0 moved

        """,
    }
  })
}

test "partners that only ask for Insert and another key both go without on a Mac" with scenarios {
  with_tool(() => {
    write_file(
      "edit",
      """
        command add-layer Add Layer
          with remove-layer Remove Layer
          position Insert Delete
        command clear Clear
          letter Delete
        """,
    )
    expect run_command("edit windows macos us --out maps") == CommandResult {
      exit_code: 1,
      stdout: """
        windows/us: 2 as preferred, 1 moved
          clear  Shift+Del  Del is taken by remove-layer
        macos/us: 1 as preferred, 0 moved, 2 left without a shortcut
          add-layer remove-layer  (none)  Insert is missing

        """,
      stderr: "shortcut-maps: some commands were left without a shortcut\n",
    }

    for file in ["keymap.json", "menu.json", "keyboard.svg"] {
      expect read_file("maps/windows/us/{file}")?.contains("Insert") == true
      expect read_file("maps/macos/us/{file}")?.contains("Insert") == false
    }
  })
}

test "a Thai vowel sign or tone mark is shown on a dotted circle" with scenarios {
  with_tool(() => {
    write_file(
      "thai",
      """
        command new New
          letter Primary+N
        command new-layer New Layer
          letter Primary+N
        command hand Hand
          letter H
        command heal Heal
          letter H
        command eraser Eraser
          letter E
        command ellipse Ellipse
          letter E
        command move Move
          letter V
        command vector Vector
          letter V
        layout th ansi Thai
          keys _ ๅ / - ภ ถ \u{0e38} \u{0e36} ค ต จ ข ช
          keys ๆ ไ ำ พ ะ \u{0e31} \u{0e35} ร น ย บ ล ฃ
          keys ฟ ห ก ด เ \u{0e49} \u{0e48} า ส ว ง
          keys ผ ป แ อ \u{0e34} \u{0e37} ท ม ใ ฝ
        """,
    )
    expect run_command("thai windows macos --out maps") == CommandResult {
      stdout: """
        windows/th: 4 as preferred, 4 moved
          new-layer  Ctrl+Shift+◌ื  Ctrl+◌ื is taken by new
          heal       Shift+◌้       ◌้ is taken by hand
          ellipse    Shift+◌ำ      ◌ำ is taken by eraser
          vector     Shift+อ       อ is taken by move
        macos/th: 4 as preferred, 4 moved
          new-layer  ⇧⌘◌ื  ⌘◌ื is taken by new
          heal       ⇧◌้   ◌้ is taken by hand
          ellipse    ⇧◌ำ  ◌ำ is taken by eraser
          vector     ⇧อ   อ is taken by move

        """,
    }

    expect read_file("maps/windows/th/menu.json")?.contains(`"Ctrl+◌ื"`) == true
    expect read_file("maps/windows/th/keyboard.svg")?.contains(">Ctrl+◌ื<") == true
  })
}

test "a reason shows a Hindi sign on a dotted circle, even where no key has it" with scenarios {
  with_tool(() => {
    write_file(
      "hindi",
      """
        command fill Fill
          letter Primary+F
        command find Find
          letter Primary+F
        command smudge Smudge
          letter Shift+\u{0901}
          letter K
        layout hi ansi Hindi
          keys \u{094a} 1 2 3 4 5 6 7 8 9 0 - \u{0943}
          keys \u{094c} \u{0948} \u{093e} \u{0940} \u{0942} ब ह ग द ज ड \u{093c} \u{0949}
          keys \u{094b} \u{0947} \u{094d} \u{093f} \u{0941} प र क त च ट
          keys \u{0946} \u{0902} म न व ल स , . य
          shift ऎ \u{0901} ण ऩ ऴ ळ श ष । य़
        """,
    )
    expect run_command("hindi gnome us") == CommandResult {
      stdout: """
        gnome/hi: 1 as preferred, 2 moved
          find    Ctrl+Shift+◌ि  Ctrl+◌ि is taken by fill
          smudge  क              ◌ँ already needs Shift
        gnome/us: 1 as preferred, 2 moved
          find    Ctrl+Shift+F  Ctrl+F is taken by fill
          smudge  K             there's no easy key for ◌ँ

        """,
    }
  })
}

test "input that's missing or wrong ends the tool with 2" with scenarios {
  with_tool(() => {
    expect run_command("x")
      == CommandResult { exit_code: 2, stderr: "shortcut-maps: x: no such file or folder\n" }
    expect run_command("fr paint paint") == CommandResult {
      exit_code: 2,
      stderr: "shortcut-maps: paint:1: the mode 'brush' is already described at paint:1\n",
    }

    expect run_command("").exit_code == 2
    expect run_command("--help").stdout.contains("usage")
  })
}

test "a reader that goes away ends the tool with 141" with scenarios {
  with_tool(() => {
    process = start_command("paint fr")
    process.close_output()
    expect process.wait_for_exit(1m) == 141
  })
}

test "the keymap names positions, and the menu names what's printed on them" with scenarios {
  with_tool(() => {
    expect run_command("paint fr --out maps").exit_code == 0
    expect read_file("maps/windows/fr/keymap.json")
      == json.pretty(
        `{"system":"windows","layout":"fr","bindings":[`
          + `{"command":"undo","key":"KeyW","modifiers":["Ctrl"],"modes":[]},`
          + `{"command":"smaller","key":"Minus","modifiers":[],"modes":["brush"]},`
          + `{"command":"larger","key":"Equal","modifiers":[],"modes":["brush"]}]}`
      ) + "\n"
    expect read_file("maps/windows/fr/menu.json")
      == json.pretty(
        `{"system":"windows","layout":"fr","items":[`
          + `{"command":"undo","title":"Undo","shortcut":"Ctrl+Z"},`
          + `{"command":"smaller","title":"Smaller Brush","shortcut":")"},`
          + `{"command":"larger","title":"Larger Brush","shortcut":"="},`
          + `{"command":"about","title":"About"}]}`
      ) + "\n"
  })
}

test "a mistake in the description leaves the old files alone" with scenarios {
  with_tool(() => {
    expect run_command("paint fr --out maps").exit_code == 0
    before = read_file("maps/windows/fr/keymap.json")
    write_file("paint", "command undo")
    expect run_command("paint fr --out maps").exit_code == 2
    expect read_file("maps/windows/fr/keymap.json") == before
  })
}

test "output that can't be written ends the tool with 3" with scenarios {
  with_tool(() => {
    write_file("maps", "a file")
    expect run_command("paint fr --out maps").exit_code == 3
  })
}

test "a link in place of a keyboard's or a system's folder is a mistake" with scenarios {
  with_tool(() => {
    expect run_command("paint fr --out maps").exit_code == 0
    before = read_file("maps/windows/fr/keymap.json")

    file_details.make_symlink("fr", "maps/windows/us")
    expect run_command("paint fr us --out maps")
      == mistake("maps/windows/us: it's a link, but has to be a folder of its own")

    file_details.make_symlink("windows", "maps/gnome")
    expect run_command("paint fr gnome --out maps")
      == mistake("maps/gnome: it's a link, but has to be a folder of its own")

    expect read_file("maps/windows/fr/keymap.json") == before
  })
}

test "two runs at once leave the files of one of them" with scenarios {
  with_tool(() => {
    write_file("other", "command undo Undo\n  letter F9")
    check_concurrent("paint fr --out maps", "other fr --out maps")
  })
}

test "whatever fails, old labels are never left beside a new keymap" with scenarios {
  with_tool(() => {
    expect run_command("paint fr --out maps").exit_code == 0
    write_file("other", "command undo Undo\n  letter F9")
    simulate(() => _ = run_command("other fr --out maps"))

    files = ["keymap.json", "menu.json", "keyboard.svg"].filter_map(
      name => read_file("maps/windows/fr/{name}")
    )
    old_count = files.count(file => file.lower_ascii().contains("larger"))
    expect old_count == 0 or old_count == files.size
  })
}

// Each line has a command's name, its modifiers and key, and any modes, as in "flow Alt+KeyF
// brush".
fn write_old_keymap(keyboard_id: Str, lines: [Str]) {
  bindings = lines.map(line => {
    words = line.words().map(word => "{word}")
    var modifiers = words[1].split('+').map(name => "{name}")
    key = modifiers.pop() else panic("a chord ends with its key")
    Binding { command: words[0], key, modifiers, modes: words[2..] }
  })

  ids = keyboard_id.split('/').list()
  file = KeymapFile { system: ids[0], layout: ids[1], bindings }
  write_file("maps/{keyboard_id}/keymap.json", json.encode(file))
}

fn mistake(message: Str) -> CommandResult {
  CommandResult { exit_code: 2, stderr: "shortcut-maps: {message}\n" }
}

test "an earlier run's shortcuts are kept until they're renewed" with scenarios {
  with_tool(() => {
    expect run_command("paint fr --out maps").exit_code == 0
    write_file("paint", commands.replace("Primary+Z", "F9"))
    expect run_command("paint fr --keep maps --out next").stdout.lines()[..3] == [
      "windows/fr: 0 as preferred, 3 moved",
      "  undo            Ctrl+Z  kept, though its first preference is free",
      "  smaller larger  ) =     kept",
    ]
    for file in ["keymap.json", "menu.json", "keyboard.svg"] {
      expect read_file("next/windows/fr/{file}") == read_file("maps/windows/fr/{file}")
    }

    expect run_command("paint fr --keep maps --renew undo --out maps").exit_code == 0
    expect read_file("maps/windows/fr/keymap.json")?.contains("F9") == true
  })
}

test "--renew needs --keep, and a command that's described" with scenarios {
  with_tool(() => {
    write_old_keymap("windows/fr", [])
    alone = run_command("paint fr --renew undo --out next")
    expect alone.exit_code == 2 and alone.stderr.contains("--renew needs --keep")
    expect run_command("paint fr --keep maps --renew larger --renew redo --out next")
      == mistake("--renew: there's no command named 'redo'")
    expect read_file("next/windows/fr/keymap.json") is none
  })
}

test "--keep needs a keymap for at least one described keyboard" with scenarios {
  with_tool(() => {
    write_old_keymap("windows/us", ["undo Ctrl+KeyZ"])
    for folder in ["relaese", "maps", "maps/windows/us", "paint"] {
      expect run_command("paint fr --keep {folder}")
        == mistake("{folder}: no described keyboard has a keymap.json there")
    }
  })
}

test "nothing is written if the last keyboard's old keymap is wrong or can't be read"
    with scenarios {
  with_tool(() => {
    write_old_keymap("windows/fr", [])
    command = "paint fr us --keep maps --out maps"
    path = "maps/windows/us/keymap.json"
    write_file(path, `{"system":"windows","layout":"de","bindings":[]}`)
    expect run_command(command) == mistake("{path}: it's for windows/de, and not windows/us")
    write_file(path, [u8(0xff)])
    expect run_command(command) == mistake("{path}: it isn't UTF-8 text")
    expect read_file("maps/windows/fr/menu.json") is none
  })
}

test "a new command moves no old one, and a keyboard with no old keymap is planned afresh"
    with scenarios {
  with_tool(() => {
    write_file(
      "paint",
      """
        command minimize Minimize
          letter Primary+M
        command curves Curves
          letter Primary+M
        command mixer Mixer
          letter Primary+Shift+M
        """,
    )
    write_old_keymap("windows/us", ["minimize Ctrl+KeyM", "curves Ctrl+Shift+KeyM"])
    expect run_command("paint windows macos us --keep maps --out maps") == CommandResult {
      stdout: """
        windows/us: 1 as preferred, 2 moved
          curves  Ctrl+Shift+M      kept
          mixer   Ctrl+Alt+Shift+M  Ctrl+Shift+M is taken by curves
        windows/us since last time: 2 same, 0 changed, 1 new, 0 lost
          mixer  (none)  Ctrl+Alt+Shift+M  new
        macos/us: 2 as preferred, 1 moved
          curves  ⌥⌘M  ⌘M is taken by minimize

        """,
    }

    expect run_command("paint windows macos us --keep maps") == CommandResult {
      stdout: """
        windows/us: 1 as preferred, 2 moved
          curves  Ctrl+Shift+M      kept
          mixer   Ctrl+Alt+Shift+M  kept
        windows/us since last time: 3 same, 0 changed, 0 new, 0 lost
        macos/us: 2 as preferred, 1 moved
          curves  ⌥⌘M  kept
        macos/us since last time: 3 same, 0 changed, 0 new, 0 lost

        """,
    }
  })
}

test "the report tells of commands that are renewed, have no preference or are gone"
    with scenarios {
  with_tool(() => {
    write_file(
      "paint",
      """
        command curves Curves
          letter Primary+M
        command levels Levels
          letter Primary+L
        command help Help
          letter F1
        command save Save
          letter Primary+S
        command hide Hide
          letter Primary+H on macos
        """,
    )
    write_old_keymap("windows/us", [
      "minimize Ctrl+KeyM",
      "lock Ctrl+KeyL layers",
      "curves Ctrl+Shift+KeyM",
      "levels Ctrl+Shift+KeyL",
      "help Ctrl+Slash",
      "save Ctrl+KeyS",
      "hide Ctrl+KeyH",
    ])
    expect run_command("paint windows macos us --keep maps --renew levels --renew save")
      == CommandResult {
        stdout: """
          windows/us: 2 as preferred, 2 moved
            curves  Ctrl+Shift+M  kept, though its first preference is free
            help    Ctrl+/        kept, though its first preference is free
          windows/us since last time: 3 same, 1 changed, 0 new, 3 lost
            levels    Ctrl+Shift+L  Ctrl+L  renewed
            hide      Ctrl+H        (none)  no preference here
            minimize  Ctrl+M        (none)  no longer described
            lock      Ctrl+L        (none)  no longer described
          macos/us: 5 as preferred, 0 moved

          """,
      }
  })
}

test "the report tells of old shortcuts that are now taken or reserved" with scenarios {
  with_tool(() => {
    write_file(
      "paint",
      """
        modes brush select
        exclusive brush select
        command flow Flow
          in brush select
          letter F
        command feather Feather
          in select
          letter F
        command curves Curves
          letter Primary+M
        system windows windows Windows
          reserve letter Ctrl+M
        """,
    )
    write_old_keymap("windows/us", ["flow KeyF brush", "feather KeyF select", "curves Ctrl+KeyM"])
    expect run_command("paint us --keep maps") == CommandResult {
      stdout: """
        windows/us: 1 as preferred, 2 moved
          flow    Shift+F       F is taken by feather
          curves  Ctrl+Shift+M  Ctrl+M is reserved
        windows/us since last time: 1 same, 2 changed, 0 new, 0 lost
          flow    F       Shift+F       F is taken by feather
          curves  Ctrl+M  Ctrl+Shift+M  Ctrl+M is reserved

        """,
    }
  })
}

test "partners are kept together or not at all, and each has its own row" with scenarios {
  with_tool(() => {
    write_file(
      "paint",
      """
        command smaller Smaller
          with larger Larger
          letter [ ]
        command zoom-out Zoom Out
          with zoom-in Zoom In
          letter Primary+- Primary+=
        command undo Undo
          with redo Redo
          letter Primary+Z Primary+Y
        command proof Proof Colors
          letter Primary+Y
        """,
    )
    write_old_keymap("windows/us", [
      "smaller Alt+BracketLeft",
      "larger Alt+BracketRight",
      "zoom-out Ctrl+Minus",
      "zoom-in Ctrl+Shift+Equal",
      "undo Ctrl+KeyZ",
      "proof Ctrl+KeyY",
    ])
    expect run_command("paint windows us --keep maps") == CommandResult {
      stdout: """
        windows/us: 3 as preferred, 4 moved
          smaller larger  Alt+[ Alt+]                kept, though its first preference is free
          undo redo       Ctrl+Shift+Z Ctrl+Shift+Y  Ctrl+Y is taken by proof
        windows/us since last time: 4 same, 2 changed, 1 new, 0 lost
          zoom-in  Ctrl+Shift+=  Ctrl+=        partners move together
          undo     Ctrl+Z        Ctrl+Shift+Z  partners move together
          redo     (none)        Ctrl+Shift+Y  new

        """,
    }
  })
}

test "an old key that's missing goes by its code" with scenarios {
  with_tool(() => {
    write_file(
      "paint",
      """
        command paste Paste
          letter Shift+Insert
        command flip Flip
          position IntlBackslash
          letter F
        command clear Clear
          letter Delete
        """,
    )
    write_old_keymap("macos/us", ["paste Shift+Insert", "flip IntlBackslash", "clear Delete"])
    expect run_command("paint macos us --keep maps") == CommandResult {
      exit_code: 1,
      stdout: """
        macos/us: 1 as preferred, 1 moved, 1 left without a shortcut
          paste  (none)  ⇧Insert is missing
          flip   F       IntlBackslash is missing
        macos/us since last time: 1 same, 1 changed, 0 new, 1 lost
          paste  ⇧Insert        (none)  ⇧Insert is missing
          flip   IntlBackslash  F       IntlBackslash is missing

        """,
      stderr: "shortcut-maps: some commands were left without a shortcut\n",
    }
  })
}

test "an old keymap with no shortcuts still counts as one" with scenarios {
  with_tool(() => {
    write_old_keymap("windows/us", [])
    expect run_command("paint windows us --keep maps") == CommandResult {
      stdout: """
        windows/us: 3 as preferred, 0 moved
        windows/us since last time: 0 same, 0 changed, 3 new, 0 lost
          undo     (none)  Ctrl+Z  new
          smaller  (none)  [       new
          larger   (none)  ]       new

        """,
    }
  })
}

test "whatever fails while a folder is replaced, no shortcut changes untold" with scenarios {
  with_tool(() => {
    expect run_command("paint fr --out maps").exit_code == 0
    write_file("paint", "command undo Undo\n  letter F9")
    simulate(() => {
      told = run_command("paint fr --keep maps --out maps").stdout
      keymap = read_file("maps/windows/fr/keymap.json") else ""
      expect keymap.contains("KeyW")
      expect keymap.contains("larger") or told.contains("no longer described")
    })
  })
}

test "two runs that replace the folder that they keep from take turns" with scenarios {
  with_tool(() => {
    write_old_keymap("windows/fr", [])
    write_file("other", "command undo Undo\n  letter F9")
    check_concurrent("paint fr --keep maps --out maps", "other fr --keep maps --out maps")
  })
}

test "a layout's words are in its report and its menu, and in no other's" with scenarios {
  with_tool(() => {
    write_file("de", with_calls(german_text, ["Ctrl Strg", "Shift Umschalt", "Delete Entf"]))
    write_file(
      "paint",
      """
        command clear Clear
          letter Primary+Delete
        command purge Purge
          letter Primary+Delete
        command export Export
          letter Primary+Alt+E
        command backward Backward
          with forward Forward
          letter Primary+[ Primary+]
        command top Top
          letter Home
        command first First
          letter Home
        """,
    )
    expect run_command("paint windows us de --out maps") == CommandResult {
      stdout: """
        windows/us: 5 as preferred, 2 moved
          purge  Ctrl+Shift+Del  Ctrl+Del is taken by clear
          first  Shift+Home      Home is taken by top
        windows/de: 2 as preferred, 5 moved
          purge             Strg+Umschalt+Entf  Strg+Entf is taken by clear
          export            Strg+Alt+W          Strg+Alt+E types a character
          backward forward  Strg+Ü Strg++       there's no easy key for [ ]
          first             Umschalt+Home       Home is taken by top

        """,
    }

    expect read_file("maps/windows/de/menu.json")?.contains(`"Strg+Umschalt+Entf"`) == true
    write_file("de", german_text)
    expect run_command("paint windows us de --out plain").exit_code == 0
    for file in ["de/keymap.json", "us/keymap.json", "us/menu.json", "us/keyboard.svg"] {
      expect read_file("maps/windows/{file}") == read_file("plain/windows/{file}")
    }
  })
}

test "a Mac keeps its signs and its missing Insert, but its other keys take their words"
    with scenarios {
  with_tool(() => {
    words = ["Ctrl Strg", "Shift Umschalt", "Delete Entf", "Space Leertaste", "Insert Einfg"]
    write_file("de", german_text + words.map(line => "\n  call {line}").join(""))
    write_file(
      "paint",
      """
        command pan Pan
          letter Space
        command peek Peek
          letter Space
        command clear Clear
          letter Primary+Delete
        command purge Purge
          letter Primary+Delete
        command paste Paste
          letter Shift+Insert
        """,
    )
    expect run_command("paint windows macos de") == CommandResult {
      exit_code: 1,
      stdout: """
        windows/de: 3 as preferred, 2 moved
          peek   Umschalt+Leertaste  Leertaste is taken by pan
          purge  Strg+Umschalt+Entf  Strg+Entf is taken by clear
        macos/de: 2 as preferred, 2 moved, 1 left without a shortcut
          peek   ⇧Leertaste  Leertaste is taken by pan
          purge  ⇧⌘⌦         ⌘⌦ is taken by clear
          paste  (none)      ⇧Insert is missing

        """,
      stderr: "shortcut-maps: some commands were left without a shortcut\n",
    }
  })
}

test "words may be in any script, and the report's columns still line up" with scenarios {
  with_tool(() => {
    japanese = us_text
      .replace("us ansi English", "ja ansi Japanese\n  call Meta Logo")
      .replace("  shift Q", "  call Enter 改行\n  shift Q")
    write_file("ja", "{japanese}\n  call PageDown 次頁\n  call Alt オルト")
    write_file(
      "paint",
      """
        command apply Apply
          letter Meta+Enter
        command next Next
          letter Alt+PageDown
        system gnome linux GNOME
          reserve letter Meta+Enter Alt+PageDown
        """,
    )
    expect run_command("paint ja") == CommandResult {
      stdout: """
        gnome/ja: 0 as preferred, 2 moved
          apply  Shift+Logo+改行    Logo+改行 is reserved
          next   オルト+Shift+次頁  オルト+次頁 is reserved

        """,
    }
  })
}

test "a reason that names Shift uses the layout's word too" with scenarios {
  with_tool(() => {
    write_file("de", with_calls(german_text, ["Shift Umschalt"]))
    write_file("paint", "command star Star\n  letter Shift+*\n  letter F2")
    expect run_command("paint windows macos de") == CommandResult {
      stdout: """
        windows/de: 0 as preferred, 1 moved
          star  F2  * already needs Umschalt
        macos/de: 0 as preferred, 1 moved
          star  F2  * already needs Shift

        """,
    }
  })
}

test "old labels use today's words, and new words don't count as a change" with scenarios {
  with_tool(() => {
    write_file("de", with_calls(german_text, [
      "Ctrl Strg", "Shift Umschalt", "Delete Entf", "Escape Abbruch",
    ]))
    write_file(
      "paint",
      """
        command save Save
          letter Primary+S
        command clear Clear
          letter Delete
        command curves Curves
          letter Primary+M
        command cancel Cancel
          letter Escape
        system windows windows Windows
          reserve letter Ctrl+M
        """,
    )
    write_old_keymap("windows/de", [
      "save Ctrl+KeyS", "clear Shift+Delete", "curves Ctrl+KeyM", "print Ctrl+IntlYen",
    ])
    expect run_command("paint de --keep maps") == CommandResult {
      stdout: """
        windows/de: 2 as preferred, 2 moved
          clear   Umschalt+Entf    kept, though its first preference is free
          curves  Strg+Umschalt+M  Strg+M is reserved
        windows/de since last time: 2 same, 1 changed, 1 new, 1 lost
          curves  Strg+M        Strg+Umschalt+M  Strg+M is reserved
          cancel  (none)        Abbruch          new
          print   Strg+IntlYen  (none)           no longer described

        """,
    }
  })
}

test "a mistake in a call line, or its word in a shortcut, ends the tool with 2" with scenarios {
  with_tool(() => {
    for (text, message) in [
      (
        with_calls(german_text, ["Primary Strg"]),
        "de:2: 'Primary' isn't one of Ctrl, Alt, Shift, Meta, ",
      ),
      (
        with_calls(german_text, ["Shift Umschalt"]) + "\n  call Shift Umsch",
        "de:11: this layout already has a word for Shift",
      ),
      (with_calls(german_text, ["PageUp Bild auf"]), "de:2: expected 'call KEY WORD'"),
      (
        with_calls(german_text, ["Delete Ü"]),
        "de:2: with this word, Ü and Del would have the same label",
      ),
      (
        with_calls(german_text, ["Ctrl Strg"]) + "\ncommand save Save\n  letter Strg+S",
        "de:12: 'Strg' isn't Primary, Ctrl, Alt, Shift or Meta",
      ),
    ] {
      write_file("de", text)
      ran = run_command("paint windows de")
      expect ran.exit_code == 2 and ran.stdout == ""
      expect ran.stderr.starts_with("shortcut-maps: {message}")
    }
  })
}

test "a word is refused if it only differs from another label in how its accents are written"
    with scenarios {
  with_tool(() => {
    write_file("fr", french + "\n  call Home e\u{301}")
    expect run_command("paint fr")
      == mistake("fr:14: with this word, é and Home would have the same label on windows/fr")

    write_file("fr", french + "\n  call Home D\u{e9}but\n  call End DE\u{301}BUT")
    expect run_command("paint fr")
      == mistake("fr:15: with this word, Home and End would have the same label on windows/fr")
  })
}

test "a word with a separate accent is printed as written" with scenarios {
  with_tool(() => {
    write_file("fr", french + "\n  call Home De\u{301}but\n  call End e\u{302}")
    write_file(
      "ends",
      """
        command top Top
          letter Primary+Home
        command first First
          letter Primary+Home
        command bottom Bottom
          letter End
        command last Last
          letter End
        """,
    )
    expect run_command("ends fr") == CommandResult {
      stdout: """
        windows/fr: 2 as preferred, 2 moved
          first  Ctrl+Shift+De\u{301}but  Ctrl+De\u{301}but is taken by top
          last   Shift+e\u{302}           e\u{302} is taken by bottom

        """,
    }
  })
}

test "keys that type a semicolon and a Greek question mark are twins" with scenarios {
  with_tool(() => {
    write_file("us", us_text.replace("keys  q", "keys  \u{37e}").replace("shift Q", "shift --"))
    write_file(
      "marks",
      "command ask Ask\n  position Primary+Q\ncommand guides Guides\n  position Primary+;",
    )
    expect run_command("marks windows us") == CommandResult {
      stdout: """
        windows/us: 0 as preferred, 2 moved
          ask     Ctrl+W  Ctrl+KeyQ looks like another key
          guides  Ctrl+L  Ctrl+Semicolon looks like another key

        """,
    }
  })
}

test "a Cyrillic letter that only looks like a Latin one is another label" with scenarios {
  with_tool(() => {
    write_file("us", us_text + "\n  call Delete \u{415}")
    write_file(
      "edit",
      """
        command clear Clear
          letter Primary+Delete
        command export Export
          letter Primary+E
        command purge Purge
          letter Primary+Delete
        """,
    )
    expect run_command("edit windows us") == CommandResult {
      stdout: """
        windows/us: 2 as preferred, 1 moved
          purge  Ctrl+Shift+\u{415}  Ctrl+\u{415} is taken by clear

        """,
    }
  })
}

test "modes that are exclusive in pairs only exclude their own partners" with scenarios {
  with_tool(() => {
    write_file(
      "pairs",
      """
        modes brush eraser mask select
        exclusive brush eraser
        exclusive eraser mask
        exclusive select brush
        exclusive mask select
        command soften Soften
          in brush
          letter H
        command harden Harden
          in eraser
          letter H
        command hide Hide
          in mask
          letter H
        command hollow Hollow
          in select
          letter H
        command heal Heal
          in brush select
          letter H
        """,
    )
    expect run_command("pairs windows us") == CommandResult {
      stdout: """
        windows/us: 2 as preferred, 3 moved
          hide    Shift+H  H is taken by soften
          hollow  Shift+H  H is taken by harden
          heal    Alt+H    H is taken by soften

        """,
    }
  })
}

test "a renamed layout starts afresh, unless its keymap is carried over" with scenarios {
  with_tool(() => {
    expect run_command("paint fr us --out maps").exit_code == 0
    write_file("us", us_text.replace("layout us", "layout en"))
    expect not run_command("paint fr us --keep maps").stdout.contains("en since last time")

    keymap = read_file("maps/windows/us/keymap.json") else panic("it was just written")
    write_file("maps/windows/en/keymap.json", keymap.replace(`"layout": "us"`, `"layout": "en"`))
    expect run_command("paint fr us --keep maps").stdout
      .ends_with("windows/en since last time: 3 same, 0 changed, 0 new, 0 lost\n")
  })
}
