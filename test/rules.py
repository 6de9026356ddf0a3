#!/usr/bin/env python3
"""Runs the built program on random descriptions, and checks the rules from its files alone.

It shares nothing with the program but the example's layouts, which it reads for itself.
"""
import json, os, random, subprocess
from pathlib import Path
from xml.etree import ElementTree

LAYOUTS = Path(__file__).parent.parent / "example/layouts.keys"
SYSTEMS = {"windows": "windows", "macos": "mac", "gnome": "linux"}
ALT_GR = {"windows": {"Ctrl", "Alt"}, "macos": {"Alt"}, "gnome": None}
WORDS = {"Ctrl+": "Ctrl", "Alt+": "Alt", "Shift+": "Shift", "Win+": "Meta", "Super+": "Meta",
         "⌃": "Ctrl", "⌥": "Alt", "⇧": "Shift", "⌘": "Meta"}


def board_rows(board):
    letters = lambda text: ["Key" + letter for letter in text]
    rows = [["Backquote", *("Digit" + digit for digit in "1234567890"), "Minus", "Equal"],
            letters("QWERTYUIOP") + ["BracketLeft", "BracketRight"],
            letters("ASDFGHJKL") + ["Semicolon", "Quote"],
            letters("ZXCVBNM") + ["Comma", "Period", "Slash"]]
    rows[1 if board == "ansi" else 2].append("Backslash")
    if board == "iso":
        rows[3].insert(0, "IntlBackslash")
    return rows


def read_layouts():
    """Returns what each key types, by layout, level and code."""
    layouts = {}
    for words in map(str.split, LAYOUTS.read_text("utf-8").splitlines()):
        if words[:1] == ["layout"]:
            levels = layouts[words[1]] = {"keys": {}, "shift": {}, "altgr": {}}
            rows = iter(board_rows(words[2]))
        elif words and words[0] in ("keys", "shift", "altgr"):
            if words[0] == "keys":
                row = next(rows)
            levels[words[0]].update((code, word) for code, word in zip(row, words[1:]) if word != "--")
    return layouts


def chord_for(system, layout, follow, modifiers, letter):
    held = {("Meta" if system == "macos" else "Ctrl") if name == "Primary" else name for name in modifiers}
    found = [code for code, typed in layout["keys"].items() if typed == letter.lower()]
    return frozenset(held), found[0] if follow == "letter" and found else "Key" + letter


def chords_named_by(label, layout):
    """Returns every chord that someone who reads the label might press."""
    held = set()
    for word, modifier in WORDS.items():
        if label.startswith(word):
            held.add(modifier)
            label = label[len(word):]
    return [(frozenset(held), code) for code, typed in layout["keys"].items() if typed == label.lower()]


def describe(rng, group_count, mode_count, letters):
    def shortcuts(count):
        follow = rng.choice(["letter", "position"])
        modifiers = rng.choice([[], ["Shift"], ["Primary"], ["Primary", "Shift"], ["Primary", "Alt"], ["Meta"]])
        return follow, modifiers, rng.sample(letters, count)

    def written(follow, modifiers, keys):
        return " ".join([follow] + ["+".join(modifiers + [key]) for key in keys])

    modes = [f"m{number}" for number in range(mode_count)]
    sets = [rng.sample(modes, rng.randint(mode_count // 2, mode_count)) for _ in range(2)]
    reserved = {system: [shortcuts(1) for _ in range(6)] for system in SYSTEMS}
    lines = ["modes " + " ".join(modes)] + ["exclusive " + " ".join(each) for each in sets]
    for system, family in SYSTEMS.items():
        lines += [f"system {system} {family} S"] + ["  reserve " + written(*each) for each in reserved[system]]

    groups = []
    for number in range(group_count):
        ids = [f"c{number}-{at}" for at in range(rng.choice([1, 1, 2]))]
        scope = rng.sample(modes, rng.choice([0, 1, 1, 1, 2]))
        preferences = [shortcuts(len(ids)) for _ in range(rng.randint(1, 3))]
        groups.append((ids, scope, preferences))
        lines += [f"command {ids[0]} <{number}>"] + [f"  with {other} & Co" for other in ids[1:]]
        lines += ["  in " + " ".join(scope)] * bool(scope) + ["  " + written(*each) for each in preferences]

    Path("random.keys").write_text("\n".join(lines))
    return sets, reserved, groups


def check(folder, layout, sets, reserved, groups):
    """Returns whether every command has a shortcut."""
    system = folder.parent.name
    bindings = json.loads((folder / "keymap.json").read_bytes())["bindings"]
    labels = {item["command"]: item.get("shortcut") for item in json.loads((folder / "menu.json").read_bytes())["items"]}
    printed = set(ElementTree.parse(folder / "keyboard.svg").getroot().itertext())
    chords = {each["command"]: (frozenset(each["modifiers"]), each["key"]) for each in bindings}
    assert len(chords) == len(bindings)
    banned = {chord_for(system, layout, follow, held, keys[0]) for follow, held, keys in reserved[system]}
    holders = {}
    for each in bindings:
        holders.setdefault(chords[each["command"]], []).append(each)

    def together(a, b):
        return not a or not b or any(x == y or not any(x in s and y in s for s in sets) for x in a for y in b)

    def is_free(chord, scope, ignored):
        held, code = chord
        is_awkward = len(layout["keys"][code]) > 1 or (held - {"Shift"} == ALT_GR[system] and code in layout["altgr"])
        return not is_awkward and chord not in banned and not any(
            other["command"] not in ignored and together(scope, other["modes"]) for other in holders.get(chord, []))

    for ids, scope, preferences in groups:
        given = [chords[name] for name in ids if name in chords]
        assert len(given) in (0, len(ids)) and len({held for held, _ in given}) <= 1, f"{ids} were parted"
        for name in ids:
            if name in chords:
                assert is_free(chords[name], scope, [name]), f"{name} clashes, or is reserved or awkward"
                assert chords_named_by(labels[name], layout) == [chords[name]], f"{name} has the wrong label"
                assert labels[name] in printed
            else:
                assert labels[name] is None
        for follow, held, keys in preferences:
            wanted = [chord_for(system, layout, follow, held, key) for key in keys]
            if wanted == given:
                break
            assert not all(is_free(chord, scope, ids) for chord in wanted), f"{ids} lost a free preference"

    return len(chords) == len(labels)


layouts = read_layouts()
# Many small descriptions that crowd a few keys, and one that has more commands than there are keys.
for seed, size in enumerate([(25, 5, "AQWZME")] * 20 + [(1200, 40, "ABCDEFGHIJKLMNOPQRSTUVWXYZ")]):
    print("seed", seed)
    described = describe(random.Random(seed), *size)
    run = subprocess.run([os.environ["PROGRAM"], "random.keys", LAYOUTS, "--out", "maps"], capture_output=True)
    folders = list(Path("maps").glob("*/*"))
    assert run.returncode in (0, 1) and len(folders) == 13, run.stderr
    complete = [check(folder, layouts[folder.name], *described) for folder in folders]
    assert run.returncode == (0 if all(complete) else 1)
