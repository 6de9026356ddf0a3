import ./keys { Modifiers }
import ./samples { german_text, letter, position, us_text, without }
import ./shortcuts { Held }

const machines = """
  system gnome linux GNOME Desktop
    reserve letter Alt+Tab Primary+Q
    reserve position Ctrl+`
    reserve modifiers Meta
  system macos mac macOS
  {german_text}
  {us_text}
    on macos
  """

const commands = """
  command smaller Smaller Brush
    letter [ ]
    with larger Larger Brush
    in brush eraser
    position Alt+, Alt+. on macos
  command about About
  exclusive brush eraser
  modes brush eraser
  """

fn read(text: Str) -> Description {
  parse([Source { name: "a", text }, Source { name: "b", text: machines }])
}

fn complaint(text: Str) -> Text {
  _ = read(text) catch e { return e.message }
  "none"
}

test "commands are read, and may refer to names that come later" {
  described = read(commands)
  expect described.exclusive_sets == [Set.of(["brush", "eraser"])]
  expect described.groups == [
    Group {
      commands: [
        Command { id: "smaller", title: "Smaller Brush" },
        Command { id: "larger", title: "Larger Brush" },
      ],
      scope: :in_modes(["brush", "eraser"]),
      preferences: [
        Preference { shortcuts: [letter("["), letter("]")] },
        Preference { shortcuts: [position("Alt+,"), position("Alt+.")], systems: ["macos"] },
      ],
    },
    Group { commands: [Command { id: "about", title: "About" }] },
  ]
}

test "a command is active in the modes of all its in lines" {
  described = read("modes a b c\ncommand x X\n in a\n letter X\n in b c")
  expect described.groups[0].scope == :in_modes(["a", "b", "c"])
}

test "every modes and exclusive line counts, and each exclusive line is a set of its own" {
  described = read("modes a b\nexclusive a b\nmodes c\nexclusive b c")
  expect described.exclusive_sets == [Set.of(["a", "b"]), Set.of(["b", "c"])]
}

test "a layout is on the systems of all its on lines, and a preference on all that it names" {
  described = parse([
    Source { name: "a", text: "{machines}\n  on gnome\ncommand x X\n  letter X on macos gnome" },
  ])
  expect described.layouts[1].systems == ["macos", "gnome"]
  expect described.groups[0].preferences[0].systems == ["macos", "gnome"]
}

test "systems and layouts are read, and combined" {
  described = read("")
  expect described.systems[0] == System {
    id: "gnome",
    title: "GNOME Desktop",
    family: :linux,
    reserved: [
      :shortcut(letter("Alt+Tab")),
      :shortcut(letter("Primary+Q")),
      :shortcut(position("Ctrl+`")),
      :modifiers(shortcuts.parse_held("Meta")),
    ],
  }

  expect described.layouts[0].keycap(:key_e)
    == layouts.Keycap { plain: :symbol('e'), shifted: :symbol('E'), alt_gr: :symbol('€') }
  expect described.layouts[0].keycap(:backquote).plain == :dead('^')
  expect described.keyboards().map(keyboard => keyboard.id())
    == ["gnome/de", "macos/de", "macos/us"]
}

test "every word of every reserve line counts" {
  described = read("""
    system other linux Other
      reserve modifiers Meta Ctrl+Alt
      reserve position Alt+1 Alt+2
      reserve modifiers Primary+Shift
    """)
  expect described.systems[0].reserved == [
    :modifiers(Held { modifiers: Modifiers { meta: true } }),
    :modifiers(Held { modifiers: Modifiers { ctrl: true, alt: true } }),
    :shortcut(position("Alt+1")),
    :shortcut(position("Alt+2")),
    :modifiers(Held { modifiers: Modifiers { shift: true }, primary: true }),
  ]
}

test "mistakes in commands and modes are located" {
  expect complaint("tool x")
    == "a:1: expected modes, exclusive, system, layout or command, but found 'tool'"
  expect complaint("command x") == "a:1: expected 'command NAME TITLE'"
  expect complaint("command x X\n with x Y") == "a:2: the command 'x' is already described at a:1"
  expect complaint("command x X\n in paint") == "a:2: there's no mode named 'paint'"
  expect complaint("command x X\n in") == "a:2: expected the name of a mode"
  expect complaint("command x X\n key A")
    == "a:2: expected letter, position, in or with, but found 'key'"
  expect complaint("command x X\n letter A on beos") == "a:2: there's no system named 'beos'"
  expect complaint("command x X\n letter Cmd+A")
    == "a:2: 'Cmd' isn't Primary, Ctrl, Alt, Shift or Meta"
  expect complaint("command x X\n with y Y\n letter A")
    == "a:3: expected 2 shortcuts, one for each command"
  expect complaint("modes a\nexclusive a a") == "a:2: expected two or more modes"
  expect complaint("modes a\nexclusive a b") == "a:2: there's no mode named 'b'"
  expect complaint("modes a\n b") == "a:2: nothing goes below 'modes'"
}

test "mistakes in systems and layouts are located" {
  expect complaint("system x beos X") == "a:1: 'beos' isn't windows, mac or linux"
  expect complaint("system macos mac X") == "b:5: the system 'macos' is already described at a:1"
  expect complaint("system x mac X\n reserve Meta+Q Meta+H")
    == "a:2: 'Meta+Q' isn't letter, position or modifiers"
  expect complaint("layout x big X") == "a:1: 'big' isn't ansi, iso, abnt or jis"
  expect complaint("layout x iso X") == "a:1: expected 4 'keys' lines, but found 0"
  rows = " keys a\n".repeat(4)
  expect complaint("layout x iso X\n{rows}") == "a:2: row 1 of the iso board has 13 keys, not 1"
  expect complaint("layout x iso X\n shift A\n{rows}")
    == "a:2: each 'shift' line needs its own 'keys' line above it"
  expect parse([]) fails Invalid { message: "no system is described" }
  expect parse([Source { name: "a", text: "system x mac X" }]) fails Invalid {
    message: "no layout is described for the system 'x'",
  }
}

test "a line that's misspelled or given twice is refused, and not passed over" {
  expect complaint("system x mac X\n reserved letter Meta+Q")
    == "a:2: expected reserve, but found 'reserved'"
  expect complaint("system x mac X\n reserve modifiers Meta Cmd")
    == "a:2: 'Cmd' isn't Primary, Ctrl, Alt, Shift or Meta"
  row = "a ".repeat(13)
  layout = "layout x iso X\n keys {row}\n altgr {row}\n"
  rest = " keys a\n".repeat(3)
  expect complaint("{layout} option {row}\n{rest}")
    == "a:4: expected keys, shift, altgr, call or on, but found 'option'"
  expect complaint("{layout} altgr {row}\n{rest}")
    == "a:4: each 'altgr' line needs its own 'keys' line above it"
}

test "a name can't lead out of its folder, or differ from another only by case" {
  expect complaint("system {each("..", "a/b", "Mac", "mac.")} mac X").contains("can't be a name")
}

test "a damaged description is read or refused, and doesn't panic" (at: u16, new_byte: u8?) {
  var bytes = copy "{commands}\n{machines}".bytes
  index = Int(at) % bytes.size
  if new_byte is some(byte) { bytes[index] = byte } else { bytes.truncate(index) }
  _ = parse([Source { name: "a", text: bytes.utf8_lossy() }]) catch _ { return }
}

test "however a line is broken, the next is read or refused, and never swallowed" {
  line_break = each("\r\n", "\r", "\u{b}", "\u{c}", "\u{85}", "\u{2028}", "\u{2029}")
  lines = "# A comment\nsystem other mac Other\n  reserve letter Meta+Q\n{commands}".lines()
  at = each(1..lines.size)
  broken = lines[..at].join("\n") + line_break + lines[at..].join("\n")
  described = read(broken) catch _ {
    expect line_break != "\r\n"
    return
  }

  expect described == read(lines.join("\n"))
}

// The lines begin at a:2. With no shift lines, the keys are named by their small letters.
fn layout_with(lines: Str) -> Text {
  without("shift", us_text).replace("us ansi English", "x ansi X\n{lines}")
}

test "a call line may come anywhere in a layout, and counts for that one alone" {
  lines = machines.lines()
  at = each(6..=14)
  text = lines[..at].join("\n") + "\n  call PageUp Bild↑\n" + lines[at..].join("\n")
  var expected = read("")
  expected.layouts[0].words["PageUp"] = "Bild↑"
  expect parse([Source { name: "a", text }]) == expected
}

test "just the modifiers and the fifteen named keys can have a word" {
  names =
    "Ctrl, Alt, Shift, Meta, Escape, Tab, Space, Enter, Backspace, Insert, Delete, Home, End, "
      + "PageUp, PageDown, ArrowUp, ArrowDown, ArrowLeft, ArrowRight"
  for name in names.split_text(", ") {
    expect read(layout_with(" call {name} Wort")).layouts[0].words.get(name) == "Wort"
  }

  for name in ["Primary", "F1", "KeyA", "A", "Del", "ctrl", "Win", "Ctrl+Alt", "CapsLock"] {
    expect complaint(layout_with(" call {name} Wort")) == "a:2: '{name}' isn't one of {names}"
  }
}

test "a call line has one word, and a key has one line" {
  for line in [" call", " call Ctrl", " call PageUp Bild auf"] {
    expect complaint(layout_with(line)) == "a:2: expected 'call KEY WORD'"
  }

  for word in ["Bild\u{a0}auf", "前\u{3000}頁", "\u{a0}", "\u{200d}"] {
    expect complaint(layout_with(" call PageUp {word}"))
      == "a:2: expected one word for PageUp, which can be seen and has no spaces"
  }

  expect complaint(layout_with(" call Ctrl Strg\n call Ctrl Strg"))
    == "a:3: this layout already has a word for Ctrl"

  // Persian spells some words with a non-joiner.
  expect complaint(layout_with(" call Backspace پس\u{200c}بر")) == "none"
}

test "words that give two chords the same label are refused, at the last line that's to blame" {
  for (lines, number, both, system) in [
    (" call Ctrl Shift", 2, "Ctrl+` and Shift+`", "gnome"),
    (" call Alt super", 2, "Alt+` and Super+`", "gnome"),
    (" call Meta Ctrl+Alt", 2, "Ctrl+Alt+` and Super+`", "gnome"),
    (" call Delete E\n call Ctrl Strg", 2, "e and Del", "gnome"),
    (" call Home F1", 2, "F1 and Home", "gnome"),
    (" call Home E\u{200d}nd", 2, "Home and End", "gnome"),
    (" call PageUp Bild\n call PageDown BILD\n call End Ende", 3, "PgUp and PgDn", "gnome"),
    (" call Home Strg+A\n call Ctrl Strg", 3, "Ctrl+a and Home", "gnome"),
    (" call Home ⌘Q\n call Meta Logo", 2, "⌘q and Home", "macos"),
    (" call ArrowLeft ⌫\n call Backspace Rück", 2, "⌫ and Left", "macos"),
  ] {
    expect complaint(layout_with(lines))
      == "a:{number}: with this word, {both} would have the same label on {system}/x"
  }
}

test "words that leave every chord its own label are accepted" {
  lines = each(
    " call Home End\n call End Home",
    " call Ctrl Alt\n call Alt Ctrl",
    " call PageUp Bild+\n call PageDown Bild-",
    " call Shift ↑\n call ArrowUp ↑",
    " call Ctrl Ctrl\n call Delete Del",
    " call Alt Win",
    " on gnome\n call Backspace ⌫\n call Home ⌘Q",
    " on macos\n call Ctrl Shift\n call Insert Home\n call Delete End\n call Home Del",
  )
  expect complaint(layout_with(lines)) == "none"
}
