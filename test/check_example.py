#!/usr/bin/env python3
"""Checks the example's report, and that it leaves Option's dead keys alone on every layout that it gives a Mac."""
import json, re
from pathlib import Path

from helpers.program import EXAMPLE, run_on
from model import is_dead, read_layouts

LAYOUTS = read_layouts(EXAMPLE["layouts"])
# The accent that Option starts on a real Mac, by what the key types. A new layout needs a line here.
ENGLISH = {"`": "`", "e": "´", "u": "¨", "i": "ˆ", "n": "˜"}
ACCENTS = {"us": ENGLISH, "dvorak": ENGLISH, "de": {"u": "¨", "n": "~"}}


def report_for(commands, *options):
    ran = run_on(EXAMPLE | {"paint": commands}, *options)
    assert ran.returncode == 0, ran.stderr
    return ran.stdout


def count(pattern, report):
    return len(re.findall(pattern, report, re.MULTILINE))


def check_report():
    report = report_for(EXAMPLE["paint"])
    assert count("as preferred", report) == 13
    assert count("hide-edges .*⇧⌘H .*⌘H is reserved", report) > 0
    assert count(r"invert-mask .*Strg\+Umschalt\+I .*Strg\+I is taken", report) == 2
    assert count(r"invert-mask .*Ctrl\+Maj\+I .*Ctrl\+I is taken", report) == 2


def check_option():
    """A command that asks for Option+E is told why it moves. Then every key is asked for, and no dead one is given."""
    report = report_for("command erase Erase\n  letter Alt+E\n")
    assert count("^macos/.*: 0 as preferred, 1 moved", report) == count("⌥⌘E  ⌥E types a character", report) == 3

    wanted = sorted({f"{held}+{code}" for layout in LAYOUTS.values() for code in layout.keys for held in ("Alt", "Alt+Shift")})
    report_for("".join(f"command c{number} C\n  position {keys}\n" for number, keys in enumerate(wanted)), "--out", "maps")
    for folder in sorted(Path("maps/macos").iterdir()):
        layout, accents = LAYOUTS[folder.name], ACCENTS[folder.name.removesuffix("-mac")]
        given = {layout.keys[each["key"]] for each in json.loads((folder / "keymap.json").read_bytes())["bindings"]
                 if set(each["modifiers"]) - {"Shift"} == {"Alt"}}
        assert given and given.isdisjoint(accents), f"{folder.name} gives out Option with {sorted(given & set(accents))}"
        assert {layout.keys[code]: word[1] for code, word in layout.altgr.items() if is_dead(word)} == accents, folder.name

        # It differs from the layout that other systems have only in what Option types.
        elsewhere = LAYOUTS[folder.name.removesuffix("-mac")]
        assert (layout.board, layout.keys, layout.shift) == (elsewhere.board, elsewhere.keys, elsewhere.shift), folder.name

    names = {system.name: {folder.name for folder in system.iterdir()} for system in Path("maps").iterdir()}
    assert names["macos"] == {"us-mac", "dvorak-mac", "de-mac"}
    assert names["windows"] == names["gnome"] == {"us", "dvorak", "de", "fr", "ru"}


check_report()
check_option()
