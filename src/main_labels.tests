// Runs of main: keys whose characters are invisible, alike or need a dotted circle.
import server/scenarios { CommandResult, read_file, run_command, write_file }
import ./main { french_on_windows, with_tool }
import ./samples { us_text }

test "a key that types something invisible isn't used, since no label could name it"
    with scenarios {
  with_tool(() => {
    // A Persian keyboard has a zero-width joiner in this corner.
    write_file("joiner", french_on_windows.replace("²", "\u{200d}"))
    write_file("grid", "command grid Grid\n  position Ctrl+`")
    expect run_command("grid joiner") == CommandResult {
      stdout: """
        windows/fr: 0 as preferred, 1 moved
          grid  Ctrl+&  Ctrl+Backquote types nothing that can be seen

        """,
    }
  })
}

test "keys that type a semicolon and a Greek question mark are twins" with scenarios {
  with_tool(() => {
    write_file("us", us_text.replace("keys  q", "keys  \u{37e}").replace("shift Q", "shift --"))
    write_file(
      "marks",
      "command ask Ask\n  position Primary+Q\ncommand guides Guides\n  position Primary+;",
    )
    expect run_command("marks windows us") == CommandResult {
      stdout: """
        windows/us: 0 as preferred, 2 moved
          ask     Ctrl+W  Ctrl+KeyQ looks like another key
          guides  Ctrl+L  Ctrl+Semicolon looks like another key

        """,
    }
  })
}

test "a Thai vowel sign or tone mark is shown on a dotted circle" with scenarios {
  with_tool(() => {
    write_file(
      "thai",
      """
        command new New
          letter Primary+N
        command new-layer New Layer
          letter Primary+N
        command hand Hand
          letter H
        command heal Heal
          letter H
        command eraser Eraser
          letter E
        command ellipse Ellipse
          letter E
        command move Move
          letter V
        command vector Vector
          letter V
        layout th ansi Thai
          keys _ ๅ / - ภ ถ \u{0e38} \u{0e36} ค ต จ ข ช
          keys ๆ ไ ำ พ ะ \u{0e31} \u{0e35} ร น ย บ ล ฃ
          keys ฟ ห ก ด เ \u{0e49} \u{0e48} า ส ว ง
          keys ผ ป แ อ \u{0e34} \u{0e37} ท ม ใ ฝ
        """,
    )
    expect run_command("thai windows macos --out maps") == CommandResult {
      stdout: """
        windows/th: 4 as preferred, 4 moved
          new-layer  Ctrl+Shift+◌ื  Ctrl+◌ื is taken by new
          heal       Shift+◌้       ◌้ is taken by hand
          ellipse    Shift+◌ำ      ◌ำ is taken by eraser
          vector     Shift+อ       อ is taken by move
        macos/th: 4 as preferred, 4 moved
          new-layer  ⇧⌘◌ื  ⌘◌ื is taken by new
          heal       ⇧◌้   ◌้ is taken by hand
          ellipse    ⇧◌ำ  ◌ำ is taken by eraser
          vector     ⇧อ   อ is taken by move

        """,
    }

    expect read_file("maps/windows/th/menu.json")?.contains(`"Ctrl+◌ื"`) == true
    expect read_file("maps/windows/th/keyboard.svg")?.contains(">Ctrl+◌ื<") == true
  })
}

test "a reason shows a Hindi sign on a dotted circle, even where no key has it" with scenarios {
  with_tool(() => {
    write_file(
      "hindi",
      """
        command fill Fill
          letter Primary+F
        command find Find
          letter Primary+F
        command smudge Smudge
          letter Shift+\u{0901}
          letter K
        layout hi ansi Hindi
          keys \u{094a} 1 2 3 4 5 6 7 8 9 0 - \u{0943}
          keys \u{094c} \u{0948} \u{093e} \u{0940} \u{0942} ब ह ग द ज ड \u{093c} \u{0949}
          keys \u{094b} \u{0947} \u{094d} \u{093f} \u{0941} प र क त च ट
          keys \u{0946} \u{0902} म न व ल स , . य
          shift ऎ \u{0901} ण ऩ ऴ ळ श ष । य़
        """,
    )
    expect run_command("hindi gnome us") == CommandResult {
      stdout: """
        gnome/hi: 1 as preferred, 2 moved
          find    Ctrl+Shift+◌ि  Ctrl+◌ि is taken by fill
          smudge  क              ◌ँ already needs Shift
        gnome/us: 1 as preferred, 2 moved
          find    Ctrl+Shift+F  Ctrl+F is taken by fill
          smudge  K             there's no easy key for ◌ँ

        """,
    }
  })
}
