// Runs of main: the files that --out writes, and what can go wrong in writing them.
import file_details
import json
import server/scenarios { check_concurrent, read_file, run_command, write_file }
import ./main { mistake, with_tool }

test "the keymap names positions, and the menu names what's printed on them" with scenarios {
  with_tool(() => {
    expect run_command("paint fr --out maps").exit_code == 0
    expect read_file("maps/windows/fr/keymap.json")
      == json.pretty(
        `{"system":"windows","layout":"fr","bindings":[`
          + `{"command":"undo","key":"KeyW","modifiers":["Ctrl"],"modes":[]},`
          + `{"command":"smaller","key":"Minus","modifiers":[],"modes":["brush"]},`
          + `{"command":"larger","key":"Equal","modifiers":[],"modes":["brush"]}]}`
      ) + "\n"
    expect read_file("maps/windows/fr/menu.json")
      == json.pretty(
        `{"system":"windows","layout":"fr","items":[`
          + `{"command":"undo","title":"Undo","shortcut":"Ctrl+Z"},`
          + `{"command":"smaller","title":"Smaller Brush","shortcut":")"},`
          + `{"command":"larger","title":"Larger Brush","shortcut":"="},`
          + `{"command":"about","title":"About"}]}`
      ) + "\n"
  })
}

test "a mistake in the description leaves the old files alone" with scenarios {
  with_tool(() => {
    expect run_command("paint fr --out maps").exit_code == 0
    before = read_file("maps/windows/fr/keymap.json")
    write_file("paint", "command undo")
    expect run_command("paint fr --out maps").exit_code == 2
    expect read_file("maps/windows/fr/keymap.json") == before
  })
}

test "output that can't be written ends the tool with 3" with scenarios {
  with_tool(() => {
    write_file("maps", "a file")
    ran = run_command("paint fr --out maps")
    expect ran.exit_code == 3 and ran.stdout == "" and ran.stderr.contains("maps")
  })
}

test "a link in place of a keyboard's or a system's folder is a mistake" with scenarios {
  with_tool(() => {
    expect run_command("paint fr --out maps").exit_code == 0
    before = read_file("maps/windows/fr/keymap.json")

    file_details.make_symlink("fr", "maps/windows/us")
    expect run_command("paint fr us --out maps")
      == mistake("maps/windows/us: it's a link, but has to be a folder of its own")

    file_details.make_symlink("windows", "maps/gnome")
    expect run_command("paint fr gnome --out maps")
      == mistake("maps/gnome: it's a link, but has to be a folder of its own")

    expect read_file("maps/windows/fr/keymap.json") == before
  })
}

test "two runs at once leave the files of one of them" with scenarios {
  with_tool(() => {
    write_file("other", "command undo Undo\n  letter F9")
    check_concurrent("paint fr --out maps", "other fr --out maps")
  })
}

test "whatever fails, old labels are never left beside a new keymap" with scenarios {
  with_tool(() => {
    expect run_command("paint fr --out maps").exit_code == 0
    write_file("other", "command undo Undo\n  letter F9")
    simulate(() => _ = run_command("other fr --out maps"))

    files = ["keymap.json", "menu.json", "keyboard.svg"].filter_map(
      name => read_file("maps/windows/fr/{name}")
    )
    old_count = files.count(file => file.lower_ascii().contains("larger"))
    expect old_count == 0 or old_count == files.size
  })
}
