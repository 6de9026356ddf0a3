#!/usr/bin/env python3
"""Checks that the example leaves Option's dead keys alone, on every layout that it gives a Mac."""
import json
from pathlib import Path

from helpers.program import EXAMPLE, run_on
from model import is_dead, read_layouts

LAYOUTS = read_layouts(EXAMPLE["layouts"])

# The accent that Option starts on a real Mac, by what the key types. A new layout needs a line here.
ENGLISH = {"`": "`", "e": "´", "u": "¨", "i": "ˆ", "n": "˜"}
ACCENTS = {"us": ENGLISH, "dvorak": ENGLISH, "de": {"u": "¨", "n": "~"}}

wanted = sorted({f"{held}+{code}" for layout in LAYOUTS.values() for code in layout.keys for held in ("Alt", "Alt+Shift")})
commands = "".join(f"command c{number} C\n  position {keys}\n" for number, keys in enumerate(wanted))
ran = run_on(EXAMPLE | {"paint": commands}, "--out", "maps")
assert ran.returncode == 0, ran.stderr

for folder in sorted(Path("maps/macos").iterdir()):
    layout, accents = LAYOUTS[folder.name], ACCENTS[folder.name.removesuffix("-mac")]
    given = {layout.keys[each["key"]] for each in json.loads((folder / "keymap.json").read_bytes())["bindings"]
             if set(each["modifiers"]) - {"Shift"} == {"Alt"}}
    assert given and given.isdisjoint(accents), f"{folder.name} gives out Option with {sorted(given & set(accents))}"
    assert {layout.keys[code]: word[1] for code, word in layout.altgr.items() if is_dead(word)} == accents, folder.name

    # It differs from the layout that other systems have only in what Option types.
    elsewhere = LAYOUTS[folder.name.removesuffix("-mac")]
    assert (layout.board, layout.keys, layout.shift) == (elsewhere.board, elsewhere.keys, elsewhere.shift), folder.name

names = {system.name: {folder.name for folder in system.iterdir()} for system in Path("maps").iterdir()}
assert names["macos"] == {"us-mac", "dvorak-mac", "de-mac"}
assert names["windows"] == names["gnome"] == {"us", "dvorak", "de", "fr", "ru"}
