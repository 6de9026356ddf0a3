#!/usr/bin/env python3
"""Checks that no text in a picture leaves its key, its column or the page, or overlaps other text, in DejaVu Sans."""
from itertools import combinations
from pathlib import Path

from drawing import Box, box_of
from pictures import run

EXAMPLE = {path.stem: path.read_text("utf-8") for path in (Path(__file__).parent.parent / "example").glob("*.keys")}


def check_within(room, texts):
    boxes = [(text.text, box_of(text)) for text in texts if text.text]
    for text, box in boxes:
        assert room.left < box.left and box.right < room.right, f"{text} is too wide"
        assert room.top < box.top and box.bottom < room.bottom, f"{text} is too tall"
    for (one, a), (other, b) in combinations(boxes, 2):
        assert a.right < b.left or b.right < a.left or a.bottom < b.top or b.bottom < a.top, f"{one} overlaps {other}"


def check_fit(picture):
    _, _, width, height = map(int, picture.get("viewBox").split())
    keys = []
    for outline, *texts in picture.findall("{*}g"):
        x, y, wide, tall = (int(outline.get(name)) for name in ("x", "y", "width", "height"))
        keys.append(Box(x, y, x + wide, y + tall))
        check_within(keys[-1], texts)

    heading, legend, *listed = picture.findall("{*}text")
    check_within(Box(0, 0, width, min(key.top for key in keys)), [heading, legend])

    # A column has its headings a little to the left of its rules.
    for left, right in {(int(rule.get("x")) - 14, int(rule.get("x")) + int(rule.get("width")) + 4) for rule in picture.findall("{*}rect")[1:]}:
        column = [text for text in listed if left < int(text.get("x")) < right]
        check_within(Box(left, max(key.bottom for key in keys), min(right, width), height), column)
        listed = [text for text in listed if text not in column]
    assert not listed


def texts_of(picture):
    return [text.text for text in picture.findall(".//{*}text")]


def check_example_with(name, keyboard, whole, *edits):
    description = EXAMPLE["systems"] + EXAMPLE["paint"] + EXAMPLE["layouts"]
    for before, after in edits:
        description = description.replace(before, after)
    _, pictures = run(description, name)
    assert set(whole) <= set(texts_of(pictures[keyboard]))
    for picture in pictures.values():
        check_fit(picture)


check_example_with("words", "windows/ru", ["Предыдущая", "СЛЕДУЮЩАЯ"],
                   ("ansi Russian", "ansi Russian\n  call PageUp Предыдущая\n  call PageDown СЛЕДУЮЩАЯ"))
check_example_with("title", "windows/de", ["Strg+Umschalt+Rücktaste"],
                   ("command about", "command dup Дублировать выделенный слой\n  letter Primary+Shift+Backspace\ncommand about"))
check_example_with("heading", "gnome/de", ["German (Switzerland, Macintosh, no dead keys) on Ubuntu 24.04 LTS (GNOME)"],
                   ("iso German\n", "iso German (Switzerland, Macintosh, no dead keys)\n"), ("linux GNOME", "linux Ubuntu 24.04 LTS (GNOME)"))
