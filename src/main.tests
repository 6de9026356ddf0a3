// Helpers that run the real main on a simulated machine, and tests of its command line. The other
// runs are in main_*.tests, by subject.
import json
import server/scenarios { CommandResult, run_command, start_command, write_file }
import ./exports { Binding, KeymapFile }
import ./samples { french_text, us_text }

pub const french_on_windows = """
  system windows windows Windows
    reserve letter Alt+F4
  {french_text}
  """

pub const paint_commands = """
  modes brush
  command undo Undo
    letter Primary+Z
  command smaller Smaller Brush
    with larger Larger Brush
    in brush
    letter [ ]
  command about About
  """

// Runs the scene on a machine that has these descriptions.
pub fn with_tool(scene: fn()) {
  scenarios.run(
    main,
    autostart: false,
    files: [
      ("fr", french_on_windows),
      ("us", us_text),
      ("paint", paint_commands),
      ("windows", "system windows windows Windows"),
      ("macos", "system macos mac macOS"),
      ("gnome", "system gnome linux GNOME"),
    ],
    scene,
  )
}

// Writes a keymap.json under maps/. Each line has a command's name, its modifiers and key, and any
// modes, as in "flow Alt+KeyF brush".
pub fn write_old_keymap(keyboard_id: Str, lines: [Str]) {
  bindings = lines.map(line => {
    words = line.words().map(word => "{word}")
    var modifiers = words[1].split('+').map(name => "{name}")
    key = modifiers.pop() else panic("a chord ends with its key")
    Binding { command: words[0], key, modifiers, modes: words[2..] }
  })

  ids = keyboard_id.split('/').list()
  file = KeymapFile { system: ids[0], layout: ids[1], bindings }
  write_file("maps/{keyboard_id}/keymap.json", json.encode(file))
}

// Returns how a run ends if its input is wrong.
pub fn mistake(message: Str) -> CommandResult {
  CommandResult { exit_code: 2, stderr: "shortcut-maps: {message}\n" }
}

test "files are read in the order given, with either line ending, and # can be a key"
    with scenarios {
  with_tool(() => {
    tools = """
      \u{feff}# The tools.
      command smudge Smudge
        in brush
        # The next line isn't a comment.
        letter #

      command ruler Ruler
        letter R

      """
    write_file("tools", tools.replace("\n", "\r\n"))
    write_file(
      "menus",
      """
        command grid Grid
          letter #
        command rotate Rotate
          in brush
          letter R
        command about About
        modes brush
        """,
    )
    expect run_command("tools menus us macos") == CommandResult {
      stdout: """
        macos/us: 2 as preferred, 2 moved
          grid    ⌥⇧3  ⇧3 is taken by smudge
          rotate  ⇧R   R is taken by ruler

        """,
    }
  })
}

test "input that's missing or wrong ends the tool with 2" with scenarios {
  with_tool(() => {
    expect run_command("x")
      == CommandResult { exit_code: 2, stderr: "shortcut-maps: x: no such file or folder\n" }
    expect run_command("fr paint paint") == CommandResult {
      exit_code: 2,
      stderr: "shortcut-maps: paint:1: the mode 'brush' is already described at paint:1\n",
    }

    expect run_command("").exit_code == 2
    expect run_command("--help").stdout.contains("usage")
  })
}

test "a reader that goes away ends the tool with 141" with scenarios {
  with_tool(() => {
    process = start_command("paint fr")
    process.close_output()
    expect process.wait_for_exit(1m) == 141
  })
}
