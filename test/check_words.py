#!/usr/bin/env python3
"""Gives a layout awkward words. They have to be refused just if two chords would share a label, and else change no shortcut."""
import random, re
from itertools import combinations

from helpers.descriptions import BOARDS, draw_description, draw_keys, draw_layout
from helpers.program import files_in, run_on
from model import MODIFIERS, Keyboard, as_read, read_layouts

AWKWARD = ["Ctrl", "shift", "Alt", "Win", "Super", "Ctrl+Alt", "Alt+Shift", "Ctrl+A", "Shift+F1", "Alt+", "Ctrl++", "+", "++",
           "E", "ü", "Я", "F1", "F13", "End", "E\u200dnd", "Del", "Delete", "Insert", "Enter", "⌫", "↩", "⌘", "⌘Q", "⇧⌘", "⌘⇧Q",
           "Wort", "WORT", "Wort+Wort", "Wort+A", "◌\u0301", "\u0301"]
# The words in each of these only differ in how they're written, apart from the last two.
SPELLINGS = [["\u00e9", "e\u0301", "E\u200d\u0301"], ["\u1ec7", "e\u0323\u0302", "e\u0302\u0323", "\u00ca\u0323", "e\u0302\u034f\u0323"],
             ["\ud55c", "\u1112\u1161\u11ab", "\ud558\u11ab"], ["\u212bs", "\u00e5s", "A\u030aS"], ["Ctrl+\u037e", "Ctrl+;"],
             ["a\u0301\u0300", "a\u0300\u0301", "aa"], ["\ufb01n", "fin", "f\u0456n"]]
ALL_HELD = [frozenset(held) for count in range(5) for held in combinations(MODIFIERS, count)]


def has_lookalikes(keyboard):
    labels = [keyboard.label((held, code)) for held in ALL_HELD for code in keyboard.names]
    return len({as_read(label) for label in labels}) < len(labels)


def answer_to(described, layouts, out):
    return run_on({"random": described.text, "layouts": layouts}, "--out", out), files_in(out)


def run(seed, draw_words):
    """Returns whether the words were refused."""
    print("seed", seed)
    rng = random.Random(seed)
    keys = draw_keys(rng)
    described = draw_description(rng, 25, 5, keys)
    board, other_board = rng.sample(BOARDS, 2)
    systems = rng.sample(list(described.systems), rng.randint(1, 3))
    layouts = draw_layout(rng, board, keys, draw_words(rng)) + f"  on {' '.join(systems)}\n"
    layouts += draw_layout(rng, other_board, keys, [])
    ran, files = answer_to(described, layouts, f"maps-{seed}")

    layout = read_layouts(layouts)[f"odd-{board}"]
    if any(has_lookalikes(Keyboard(described.systems[name], layout)) for name in systems):
        assert (ran.returncode, ran.stdout, files) == (2, "", {}), ran.stderr
        blamed = re.search(r"layouts.keys:(\d+): with this word", ran.stderr)
        assert layouts.split("\n")[int(blamed[1]) - 1].startswith("  call "), ran.stderr
        return True

    plain, plain_files = answer_to(described, re.sub("  call .*\n", "", layouts), f"plain-{seed}")
    assert ran.returncode == plain.returncode and files.keys() == plain_files.keys() and files, ran.stderr
    for path in files:
        if path.name == "keymap.json" or path.parent.name == f"odd-{other_board}":
            assert files[path] == plain_files[path], path
    return False


refused = [run(seed, lambda rng: rng.sample(AWKWARD, 5)) for seed in range(200)]
assert 40 < sum(refused) < 160
refused = [run(seed, lambda rng: rng.sample(rng.choice(SPELLINGS), 2)) for seed in range(200, 300)]
assert 10 < sum(refused) < 90
