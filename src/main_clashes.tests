// Runs of main: which shortcuts commands get, and the report's reasons for those that moved.
import server/scenarios { CommandResult, run_command, write_file }
import ./main { with_tool }
import ./samples { french_text, us_text, without }

test "the report lists the commands that moved" with scenarios {
  with_tool(() => {
    expect run_command("paint fr") == CommandResult {
      stdout: """
        windows/fr: 1 as preferred, 2 moved
          smaller larger  ) =  there's no easy key for [ ]

        """,
    }
  })
}

test "the report gives each reason, and a command that goes without is an error" with scenarios {
  with_tool(() => {
    write_file(
      "more",
      """
        command wand Wand
          position Ctrl+W
        command close Close
          letter Alt+F4
        command export Export
          letter Ctrl+Alt+E
        command hat Hat
          position Ctrl+[
        command yen Yen
          position Ctrl+IntlYen
        command one One
          with two Two
          letter Primary+F1 Ctrl+F1
          letter F1 F2
        command umlaut Umlaut
          letter ö
        """,
    )
    expect run_command("paint more fr") == CommandResult {
      exit_code: 1,
      stdout: """
        windows/fr: 1 as preferred, 9 moved, 1 left without a shortcut
          smaller larger  ) =           there's no easy key for [ ]
          wand            Ctrl+Shift+Z  Ctrl+Z is taken by undo
          close           Alt+Shift+F4  Alt+F4 is reserved
          export          Ctrl+Alt+Z    Ctrl+Alt+E types a character
          hat             Ctrl+P        Ctrl+BracketLeft is a dead key
          yen             Ctrl+=        Ctrl+IntlYen is missing
          one two         F1 F2         Ctrl+F1 is asked for twice
          umlaut          (none)        there's no easy key for ö

        """,
      stderr: "shortcut-maps: some commands were left without a shortcut\n",
    }
  })
}

test "a pair that goes without on one keyboard is an error, though a later one has room"
    with scenarios {
  with_tool(() => {
    write_file("linux", "system linux linux Linux")
    write_file(
      "pair",
      """
        command one One
          with two Two
          letter ö ä on windows
          letter F1 F2 on linux
        """,
    )
    expect run_command("pair fr linux") == CommandResult {
      exit_code: 1,
      stdout: """
        windows/fr: 0 as preferred, 0 moved, 2 left without a shortcut
          one two  (none)  there's no easy key for ö ä
        linux/fr: 2 as preferred, 0 moved

        """,
      stderr: "shortcut-maps: some commands were left without a shortcut\n",
    }
  })
}

test "a character that's asked for with a Shift that it already needs gets a fallback"
    with scenarios {
  with_tool(() => {
    write_file("help", "command help Help\n  letter Shift+£\n  letter Shift+?")
    expect run_command("help fr") == CommandResult {
      stdout: "windows/fr: 0 as preferred, 1 moved\n  help  Shift+!  £ already needs Shift\n",
    }
  })
}

test "letters and positions clash in different places on each layout" with scenarios {
  with_tool(() => {
    write_file("fr", without("altgr", french_text))
    write_file(
      "ru",
      """
        layout ru ansi Russian
          keys ё 1 2 3 4 5 6 7 8 9 0 - =
          keys й ц у к е н г ш щ з х ъ \\
          shift Й Ц У К Е Н Г Ш Щ З Х Ъ /
          keys ф ы в а п р о л д ж э
          shift Ф Ы В А П Р О Л Д Ж Э
          keys я ч с м и т ь б ю .
          shift Я Ч С М И Т Ь Б Ю ,
        """,
    )
    write_file(
      "paint",
      """
        command undo Undo
          letter Primary+Z
        command wand Wand
          position Primary+W
        command zoom Zoom
          position Primary+Z
        command actual Actual
          letter Primary+1
        command first-layer First-Layer
          position Primary+Shift+1
        """,
    )
    expect run_command("windows us fr ru paint") == CommandResult {
      stdout: """
        windows/us: 4 as preferred, 1 moved
          zoom  Ctrl+Shift+Z  Ctrl+Z is taken by undo
        windows/fr: 3 as preferred, 2 moved
          wand         Ctrl+Shift+Z      Ctrl+Z is taken by undo
          first-layer  Ctrl+Alt+Shift+&  Ctrl+Shift+& is taken by actual
        windows/ru: 4 as preferred, 1 moved
          zoom  Ctrl+Shift+Я  Ctrl+Я is taken by undo

        """,
    }
  })
}

test "a letter, a position and modifiers can each be reserved" with scenarios {
  with_tool(() => {
    write_file(
      "systems",
      """
        system macos mac macOS
          reserve letter Primary+H Primary+Q
          reserve position Primary+Shift+3
        system gnome linux GNOME
          reserve modifiers Meta Ctrl+Alt
        """,
    )
    write_file("us", us_text + "\n  on gnome")
    write_file("fr", without("altgr", french_text) + "\n  on macos")
    write_file(
      "paint",
      """
        command hide Hide
          letter Primary+H
        command quick-mask Quick-Mask
          position Primary+A
        command third Third
          position Primary+Shift+3
        command tile Tile
          letter Meta+T
          letter F4 on gnome
        command trim Trim
          letter Ctrl+Alt+T
        """,
    )
    expect run_command("systems us fr paint") == CommandResult {
      exit_code: 1,
      stdout: """
        macos/fr: 2 as preferred, 3 moved
          hide        ⇧⌘H   ⌘H is reserved
          quick-mask  ⇧⌘Q   ⌘Q is reserved
          third       ⌥⇧⌘"  ⇧⌘" is reserved
        gnome/us: 3 as preferred, 1 moved, 1 left without a shortcut
          tile  F4      Super+T is reserved
          trim  (none)  Ctrl+Alt+T is reserved

        """,
      stderr: "shortcut-maps: some commands were left without a shortcut\n",
    }
  })
}

test "fallbacks add modifiers in their order, and then go to the nearest free keys" with scenarios {
  with_tool(() => {
    crowd = List.filled_by(12, at => "command g{at + 1} G{at + 1}\n  letter G\n").join("")
    write_file("paint", crowd + "command fill Fill\n  letter F")
    expect run_command("windows us paint") == CommandResult {
      stdout: """
        windows/us: 2 as preferred, 11 moved
          g2   Shift+G           G is taken by g1
          g3   Alt+G             G is taken by g1
          g4   Ctrl+G            G is taken by g1
          g5   Ctrl+Shift+G      G is taken by g1
          g6   Alt+Shift+G       G is taken by g1
          g7   Ctrl+Alt+G        G is taken by g1
          g8   Ctrl+Alt+Shift+G  G is taken by g1
          g9   H                 G is taken by g1
          g10  T                 G is taken by g1
          g11  B                 G is taken by g1
          g12  R                 G is taken by g1

        """,
    }
  })
}

test "every first preference comes before a second, and every preference before a fallback"
    with scenarios {
  with_tool(() => {
    write_file(
      "paint",
      """
        command brush Brush
          letter B
        command blur Blur
          letter B
          letter R
          letter U
        command rotate Rotate
          letter R
        command burn Burn
          letter B
        command bucket Bucket
          letter Shift+B
        command soft Soft
          with medium Medium
          with hard Hard
          letter J K L
        command lasso Lasso
          letter L
        command help Help
          letter Primary+Alt+Shift+F2
        command previous Previous
          with next Next
          letter Primary+Alt+Shift+F1 Primary+Alt+Shift+F2
        command older Older
          with newer Newer
          letter Primary+Y Ctrl+Y
        """,
    )
    expect run_command("gnome us paint") == CommandResult {
      exit_code: 1,
      stdout: """
        gnome/us: 7 as preferred, 5 moved, 2 left without a shortcut
          blur           U                                    B is taken by brush
          burn           Alt+B                                B is taken by brush
          lasso          Shift+L                              L is taken by hard
          previous next  Ctrl+Alt+Shift+F3 Ctrl+Alt+Shift+F4  Ctrl+Alt+Shift+F2 is taken by help
          older newer    (none)                               Ctrl+Y is asked for twice

        """,
      stderr: "shortcut-maps: some commands were left without a shortcut\n",
    }
  })
}

test "modes that are exclusive in pairs only exclude their own partners" with scenarios {
  with_tool(() => {
    write_file(
      "pairs",
      """
        modes brush eraser mask select
        exclusive brush eraser
        exclusive eraser mask
        exclusive select brush
        exclusive mask select
        command soften Soften
          in brush
          letter H
        command harden Harden
          in eraser
          letter H
        command hide Hide
          in mask
          letter H
        command hollow Hollow
          in select
          letter H
        command heal Heal
          in brush select
          letter H
        """,
    )
    expect run_command("pairs windows us") == CommandResult {
      stdout: """
        windows/us: 2 as preferred, 3 moved
          hide    Shift+H  H is taken by soften
          hollow  Shift+H  H is taken by harden
          heal    Alt+H    H is taken by soften

        """,
    }
  })
}
