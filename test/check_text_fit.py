#!/usr/bin/env python3
"""Checks that no text in a picture leaves its key, its column or the page, or overlaps other text, in DejaVu Sans."""
import random
from itertools import combinations
from unicodedata import category

from helpers.drawing import UNSEEN, Box, box_of, measure
from helpers.program import EXAMPLE, draw_pictures
from model import MODIFIERS, NAMED_KEYS, Keyboard, System, board_rows, read_layouts

# Wide and narrow letters, pairs that are kerned apart, letters that join or take accents, and some that the font lacks.
ALPHABETS = ["abcdefghijklmnopqrstuvwxyz", "WMm@%", "il.'", "AA-JoT", "ЖШЩЮыждф", "ǄǱ‱⟶ᙱ", "אבגשם\u05b8\u05bc", "سصضطكلامهي\u064e", "ກຂຄງ\u0eb3\u0eb4",
             "ẨỄặdo\u0301\u030c\u031b\u0323", "A\u0301\u0302\u0308", "o\u0489\u20dd", "改行キー한😀𝓦", "กขค\u0e34कि"]


def check_within(room, texts):
    boxes = [(text.text, box_of(text)) for text in texts if text.text]
    for text, box in boxes:
        assert room.left < box.left and box.right < room.right, f"{text} is too wide"
        assert room.top < box.top and box.bottom < room.bottom, f"{text} is too tall"
    for (one, a), (other, b) in combinations(boxes, 2):
        assert a.right < b.left or b.right < a.left or a.bottom < b.top or b.bottom < a.top, f"{one} overlaps {other}"


def check_fit(picture):
    _, _, width, height = map(int, picture.get("viewBox").split())
    keys = []
    for outline, *texts in picture.findall("{*}g"):
        x, y, wide, tall = (int(outline.get(name)) for name in ("x", "y", "width", "height"))
        keys.append(Box(x, y, x + wide, y + tall))
        check_within(keys[-1], texts)

    heading, legend, *listed = picture.findall("{*}text")
    check_within(Box(0, 0, width, min(key.top for key in keys)), [heading, legend])

    # A column has its headings a little to the left of its rules.
    for left, right in {(int(rule.get("x")) - 14, int(rule.get("x")) + int(rule.get("width")) + 4) for rule in picture.findall("{*}rect")[1:]}:
        column = [text for text in listed if left < int(text.get("x")) < right]
        check_within(Box(left, max(key.bottom for key in keys), min(right, width), height), column)
        listed = [text for text in listed if text not in column]
    assert not listed


def texts_of(picture):
    return {text.text.translate(UNSEEN).replace("\u2003", "") for text in picture.findall(".//{*}text") if text.text}


def check_example_with(name, keyboard, whole, *edits):
    description = EXAMPLE["systems"] + EXAMPLE["paint"] + EXAMPLE["layouts"]
    for before, after in edits:
        description = description.replace(before, after)
    _, pictures = draw_pictures(description, name)
    assert set(whole) <= texts_of(pictures[keyboard])
    for picture in pictures.values():
        check_fit(picture)


def check_example():
    """It needs nothing shortened or printed smaller."""
    _, pictures = draw_pictures("".join(EXAMPLE.values()), "example")
    for picture in pictures.values():
        check_fit(picture)
        assert all(text.endswith(("Open…", "Save As…", "Export…", "Curves…")) for text in texts_of(picture) if "…" in text)
        assert [text.get("font-size") for text in picture.findall("{*}text")[:2]] == ["28", "14"]
        assert all(text.get("font-size") == ("14" if text.get("font-weight") else "13") for text in picture.findall("{*}text")[2:])
        for _, name, others, *lines in picture.findall("{*}g"):
            assert name.get("font-size") in ("13", "17") and others.get("font-size") == "13"
            assert all(line.get("font-size") == "10" for line in lines)


def check_random(seed):
    """Every text that a description can put in the picture has a random length and alphabet."""
    print("seed", seed)
    rng = random.Random(seed)

    def word():
        return "".join(rng.choices(rng.choice(ALPHABETS), k=1 + int(rng.expovariate(1 / rng.choice([3, 10, 60])))))

    family, board = rng.choice(["windows", "mac", "linux"]), rng.choice(["ansi", "iso", "abnt", "jis"])
    system_title, layout_title = word(), f"{word()} {word()}"
    modes = [letter * rng.randint(1, 50) for letter in "mwi0"]
    lines = [f"modes {' '.join(modes)}", f"exclusive {' '.join(modes)}", f"system s {family} {system_title}", f"layout l {board} {layout_title}"]
    lines += [f"  {level} " + " ".join(word()[0] for _ in row) for row in board_rows(board) for level in ("keys", "shift", "altgr")]
    lines += [f"  call {key} {word()}{number:02}" for number, key in enumerate([*MODIFIERS, *NAMED_KEYS]) if rng.random() < 0.7]
    keyboard = Keyboard(System(family, [], []), read_layouts("\n".join(lines))["l"])
    whole = {f"{layout_title} on {system_title}", *keyboard.fixed_names.values()}
    codes = rng.sample(sorted(keyboard.fixed_names), 12) + rng.sample(sum(board_rows(board), []), 4)
    chords = {(frozenset(rng.sample(MODIFIERS, rng.randint(0, 4))), rng.choice(codes)): None for _ in range(60)}
    for number, (held, code) in enumerate(filter(keyboard.is_usable, chords)):
        lines += [f"command c{number} {word()} {word()}", "  position " + "+".join([*held, code])]
        lines += [f"  in {mode}" for mode in rng.sample(modes, rng.randint(0, 2))]
        whole.add(keyboard.label((held, code)))

    _, pictures = draw_pictures("\n".join(lines), f"random-{seed}")
    assert whole <= texts_of(pictures["s/l"]), whole - texts_of(pictures["s/l"])
    check_fit(pictures["s/l"])


def check_every_character():
    """Each character of the font fills a word, in bold on its key and in regular in the list."""
    characters = [character for character in map(chr, range(0x20000))
                  if category(character)[0] not in "CZ" and measure(character).is_in_font]
    lines = ["system s linux S"] + [f"command {key.lower()} {'Title ' * 9}\n  position {key}" for key in NAMED_KEYS]
    for start in range(0, len(characters), len(NAMED_KEYS)):
        lines += [f"layout l{start} ansi L"] + ["  keys" + " --" * len(row) for row in board_rows("ansi")]
        lines += [f"  call {key} {number:02}{character * 100}" for number, (key, character) in enumerate(zip(NAMED_KEYS, characters[start:]))]
    for picture in draw_pictures("\n".join(lines), "every")[1].values():
        check_fit(picture)


check_example()
for seed in range(150):
    check_random(seed)
check_every_character()
check_example_with("words", "windows/ru", ["Предыдущая", "СЛЕДУЮЩАЯ"],
                   ("ansi Russian", "ansi Russian\n  call PageUp Предыдущая\n  call PageDown СЛЕДУЮЩАЯ"))
check_example_with("title", "windows/de", ["Strg+Umschalt+Rücktaste"],
                   ("command about", "command dup Дублировать выделенный слой\n  letter Primary+Shift+Backspace\ncommand about"))
check_example_with("heading", "gnome/de", ["German (Switzerland, Macintosh, no dead keys) on Ubuntu 24.04 LTS (GNOME)"],
                   ("iso German\n", "iso German (Switzerland, Macintosh, no dead keys)\n"), ("linux GNOME", "linux Ubuntu 24.04 LTS (GNOME)"))
