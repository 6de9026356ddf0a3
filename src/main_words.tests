// Runs of main: a layout's words, from its call lines.
import server/scenarios { CommandResult, read_file, run_command, write_file }
import ./main { french_on_windows, mistake, with_tool, write_old_keymap }
import ./samples { german_text, us_text, with_calls }

test "a layout's words are in its report and its menu, and in no other's" with scenarios {
  with_tool(() => {
    write_file("de", with_calls(german_text, ["Ctrl Strg", "Shift Umschalt", "Delete Entf"]))
    write_file(
      "paint",
      """
        command clear Clear
          letter Primary+Delete
        command purge Purge
          letter Primary+Delete
        command export Export
          letter Primary+Alt+E
        command backward Backward
          with forward Forward
          letter Primary+[ Primary+]
        command top Top
          letter Home
        command first First
          letter Home
        """,
    )
    expect run_command("paint windows us de --out maps") == CommandResult {
      stdout: """
        windows/us: 5 as preferred, 2 moved
          purge  Ctrl+Shift+Del  Ctrl+Del is taken by clear
          first  Shift+Home      Home is taken by top
        windows/de: 2 as preferred, 5 moved
          purge             Strg+Umschalt+Entf  Strg+Entf is taken by clear
          export            Strg+Alt+W          Strg+Alt+E types a character
          backward forward  Strg+Ü Strg++       there's no easy key for [ ]
          first             Umschalt+Home       Home is taken by top

        """,
    }

    expect read_file("maps/windows/de/menu.json")?.contains(`"Strg+Umschalt+Entf"`) == true
    write_file("de", german_text)
    expect run_command("paint windows us de --out plain").exit_code == 0
    for file in ["de/keymap.json", "us/keymap.json", "us/menu.json", "us/keyboard.svg"] {
      expect read_file("maps/windows/{file}") == read_file("plain/windows/{file}")
    }
  })
}

test "a Mac keeps its signs and its missing Insert, but its other keys take their words"
    with scenarios {
  with_tool(() => {
    words = ["Ctrl Strg", "Shift Umschalt", "Delete Entf", "Space Leertaste", "Insert Einfg"]
    write_file("de", german_text + words.map(line => "\n  call {line}").join(""))
    write_file(
      "paint",
      """
        command pan Pan
          letter Space
        command peek Peek
          letter Space
        command clear Clear
          letter Primary+Delete
        command purge Purge
          letter Primary+Delete
        command paste Paste
          letter Shift+Insert
        """,
    )
    expect run_command("paint windows macos de") == CommandResult {
      exit_code: 1,
      stdout: """
        windows/de: 3 as preferred, 2 moved
          peek   Umschalt+Leertaste  Leertaste is taken by pan
          purge  Strg+Umschalt+Entf  Strg+Entf is taken by clear
        macos/de: 2 as preferred, 2 moved, 1 left without a shortcut
          peek   ⇧Leertaste  Leertaste is taken by pan
          purge  ⇧⌘⌦         ⌘⌦ is taken by clear
          paste  (none)      ⇧Insert is missing

        """,
      stderr: "shortcut-maps: some commands were left without a shortcut\n",
    }
  })
}

test "words may be in any script, and the report's columns still line up" with scenarios {
  with_tool(() => {
    japanese = us_text
      .replace("us ansi English", "ja ansi Japanese\n  call Meta Logo")
      .replace("  shift Q", "  call Enter 改行\n  shift Q")
    write_file("ja", "{japanese}\n  call PageDown 次頁\n  call Alt オルト")
    write_file(
      "paint",
      """
        command apply Apply
          letter Meta+Enter
        command next Next
          letter Alt+PageDown
        system gnome linux GNOME
          reserve letter Meta+Enter Alt+PageDown
        """,
    )
    expect run_command("paint ja") == CommandResult {
      stdout: """
        gnome/ja: 0 as preferred, 2 moved
          apply  Shift+Logo+改行    Logo+改行 is reserved
          next   オルト+Shift+次頁  オルト+次頁 is reserved

        """,
    }
  })
}

test "a reason that names Shift uses the layout's word too" with scenarios {
  with_tool(() => {
    write_file("de", with_calls(german_text, ["Shift Umschalt"]))
    write_file("paint", "command star Star\n  letter Shift+*\n  letter F2")
    expect run_command("paint windows macos de") == CommandResult {
      stdout: """
        windows/de: 0 as preferred, 1 moved
          star  F2  * already needs Umschalt
        macos/de: 0 as preferred, 1 moved
          star  F2  * already needs Shift

        """,
    }
  })
}

test "a word with a separate accent is printed as written" with scenarios {
  with_tool(() => {
    write_file("fr", french_on_windows + "\n  call Home De\u{301}but\n  call End e\u{302}")
    write_file(
      "ends",
      """
        command top Top
          letter Primary+Home
        command first First
          letter Primary+Home
        command bottom Bottom
          letter End
        command last Last
          letter End
        """,
    )
    expect run_command("ends fr") == CommandResult {
      stdout: """
        windows/fr: 2 as preferred, 2 moved
          first  Ctrl+Shift+De\u{301}but  Ctrl+De\u{301}but is taken by top
          last   Shift+e\u{302}           e\u{302} is taken by bottom

        """,
    }
  })
}

test "a Cyrillic letter that only looks like a Latin one is another label" with scenarios {
  with_tool(() => {
    write_file("us", us_text + "\n  call Delete \u{415}")
    write_file(
      "edit",
      """
        command clear Clear
          letter Primary+Delete
        command export Export
          letter Primary+E
        command purge Purge
          letter Primary+Delete
        """,
    )
    expect run_command("edit windows us") == CommandResult {
      stdout: """
        windows/us: 2 as preferred, 1 moved
          purge  Ctrl+Shift+\u{415}  Ctrl+\u{415} is taken by clear

        """,
    }
  })
}

test "old labels use today's words, and new words don't count as a change" with scenarios {
  with_tool(() => {
    write_file("de", with_calls(german_text, [
      "Ctrl Strg", "Shift Umschalt", "Delete Entf", "Escape Abbruch",
    ]))
    write_file(
      "paint",
      """
        command save Save
          letter Primary+S
        command clear Clear
          letter Delete
        command curves Curves
          letter Primary+M
        command cancel Cancel
          letter Escape
        system windows windows Windows
          reserve letter Ctrl+M
        """,
    )
    write_old_keymap("windows/de", [
      "save Ctrl+KeyS", "clear Shift+Delete", "curves Ctrl+KeyM", "print Ctrl+IntlYen",
    ])
    expect run_command("paint de --keep maps") == CommandResult {
      stdout: """
        windows/de: 2 as preferred, 2 moved
          clear   Umschalt+Entf    kept, though its first preference is free
          curves  Strg+Umschalt+M  Strg+M is reserved
        windows/de since last time: 2 same, 1 changed, 1 new, 1 lost
          curves  Strg+M        Strg+Umschalt+M  Strg+M is reserved
          cancel  (none)        Abbruch          new
          print   Strg+IntlYen  (none)           no longer described

        """,
    }
  })
}

test "a mistake in a call line, or its word in a shortcut, ends the tool with 2" with scenarios {
  with_tool(() => {
    for (text, message) in [
      (
        with_calls(german_text, ["Primary Strg"]),
        "de:2: 'Primary' isn't one of Ctrl, Alt, Shift, Meta, ",
      ),
      (
        with_calls(german_text, ["Shift Umschalt"]) + "\n  call Shift Umsch",
        "de:11: this layout already has a word for Shift",
      ),
      (with_calls(german_text, ["PageUp Bild auf"]), "de:2: expected 'call KEY WORD'"),
      (
        with_calls(german_text, ["Delete Ü"]),
        "de:2: with this word, Ü and Del would have the same label",
      ),
      (
        with_calls(german_text, ["Ctrl Strg"]) + "\ncommand save Save\n  letter Strg+S",
        "de:12: 'Strg' isn't Primary, Ctrl, Alt, Shift or Meta",
      ),
    ] {
      write_file("de", text)
      ran = run_command("paint windows de")
      expect ran.exit_code == 2 and ran.stdout == ""
      expect ran.stderr.starts_with("shortcut-maps: {message}")
    }
  })
}

test "a word is refused if it only differs from another label in how its accents are written"
    with scenarios {
  with_tool(() => {
    write_file("fr", french_on_windows + "\n  call Home e\u{301}")
    expect run_command("paint fr")
      == mistake("fr:14: with this word, é and Home would have the same label on windows/fr")

    write_file("fr", french_on_windows + "\n  call Home D\u{e9}but\n  call End DE\u{301}BUT")
    expect run_command("paint fr")
      == mistake("fr:15: with this word, Home and End would have the same label on windows/fr")
  })
}
