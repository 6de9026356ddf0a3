// Runs of main: which shortcuts commands get, and the report's reasons for those that moved.
import server/scenarios { CommandResult, run_command, write_file }
import ./main { with_tool }

test "the report lists the commands that moved" with scenarios {
  with_tool(() => {
    expect run_command("paint fr") == CommandResult {
      stdout: """
        windows/fr: 1 as preferred, 2 moved
          smaller larger  ) =  there's no easy key for [ ]

        """,
    }
  })
}

test "the report gives each reason, and a command that goes without is an error" with scenarios {
  with_tool(() => {
    write_file(
      "more",
      """
        command wand Wand
          position Ctrl+W
        command close Close
          letter Alt+F4
        command export Export
          letter Ctrl+Alt+E
        command hat Hat
          position Ctrl+[
        command yen Yen
          position Ctrl+IntlYen
        command one One
          with two Two
          letter Primary+F1 Ctrl+F1
          letter F1 F2
        command umlaut Umlaut
          letter ö
        """,
    )
    expect run_command("paint more fr") == CommandResult {
      exit_code: 1,
      stdout: """
        windows/fr: 1 as preferred, 9 moved, 1 left without a shortcut
          smaller larger  ) =           there's no easy key for [ ]
          wand            Ctrl+Shift+Z  Ctrl+Z is taken by undo
          close           Alt+Shift+F4  Alt+F4 is reserved
          export          Ctrl+Alt+Z    Ctrl+Alt+E types a character
          hat             Ctrl+P        Ctrl+BracketLeft is a dead key
          yen             Ctrl+=        Ctrl+IntlYen is missing
          one two         F1 F2         Ctrl+F1 is asked for twice
          umlaut          (none)        there's no easy key for ö

        """,
      stderr: "shortcut-maps: some commands were left without a shortcut\n",
    }
  })
}

test "a pair that goes without on one keyboard is an error, though a later one has room"
    with scenarios {
  with_tool(() => {
    write_file("linux", "system linux linux Linux")
    write_file(
      "pair",
      """
        command one One
          with two Two
          letter ö ä on windows
          letter F1 F2 on linux
        """,
    )
    expect run_command("pair fr linux") == CommandResult {
      exit_code: 1,
      stdout: """
        windows/fr: 0 as preferred, 0 moved, 2 left without a shortcut
          one two  (none)  there's no easy key for ö ä
        linux/fr: 2 as preferred, 0 moved

        """,
      stderr: "shortcut-maps: some commands were left without a shortcut\n",
    }
  })
}

test "a character that's asked for with a Shift that it already needs gets a fallback"
    with scenarios {
  with_tool(() => {
    write_file("help", "command help Help\n  letter Shift+£\n  letter Shift+?")
    expect run_command("help fr") == CommandResult {
      stdout: "windows/fr: 0 as preferred, 1 moved\n  help  Shift+!  £ already needs Shift\n",
    }
  })
}

test "modes that are exclusive in pairs only exclude their own partners" with scenarios {
  with_tool(() => {
    write_file(
      "pairs",
      """
        modes brush eraser mask select
        exclusive brush eraser
        exclusive eraser mask
        exclusive select brush
        exclusive mask select
        command soften Soften
          in brush
          letter H
        command harden Harden
          in eraser
          letter H
        command hide Hide
          in mask
          letter H
        command hollow Hollow
          in select
          letter H
        command heal Heal
          in brush select
          letter H
        """,
    )
    expect run_command("pairs windows us") == CommandResult {
      stdout: """
        windows/us: 2 as preferred, 3 moved
          hide    Shift+H  H is taken by soften
          hollow  Shift+H  H is taken by harden
          heal    Alt+H    H is taken by soften

        """,
    }
  })
}
