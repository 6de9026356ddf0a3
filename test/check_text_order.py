#!/usr/bin/env python3
"""Checks the order in which the pictures' text is drawn."""
import random
from pathlib import Path

from helpers.drawing import from_the_left, side_by_side
from helpers.program import draw_pictures
from model import MODIFIERS, NAMED_KEYS, Keyboard, System, board_rows, read_layouts, shown

HEBREW = """
system windows windows Windows
layout he ansi Hebrew
  keys ; 1 2 3 4 5 6 7 8 9 0 - =
  keys / ' ק ר א ט ו ן ם פ ] [ \\
  keys ש ד ג כ ע י ח ל ך ף ,
  keys ז ס ב ה נ מ צ ת ץ .
  call Ctrl קונטרול
  call Alt אלט
  call Shift שיפט
command help Help
  letter Primary+F1
command tips Tips
  letter Primary+F1
command save Save
  letter Primary+S
command sharpen Sharpen
  letter Primary+S
"""
# Hebrew, Arabic, Arabic's and Hebrew's presentation forms, N'Ko, Adlam, Phoenician, Arabic digits, Latin and Cyrillic.
SCRIPTS = ["אבגדהוזחטי", "بتثجحسشصلم", "ﻻﺏﺕﭖﮊ", "\ufb21\ufb22\ufb2a\ufb2e", "ߊߋߌߍߎߏߓ", "𞤢𞤣𞤤𞤥𞤦", "𐤀𐤁𐤂𐤃𐤄", "٠١٢٣٤٥٦", "abcdefghijklmnopqrstuvwxyz", "жзийклмн"]
NO_DIRECTION = "0123456789+-()[]<↑!.,۱۲"


def check_hebrew():
    ctrl, alt, shift, dalet = "קונטרול", "אלט", "שיפט", "ד"
    report, pictures = draw_pictures(HEBREW, "hebrew")
    drawn = [from_the_left(text.text) for text in pictures["windows/he"].findall("{*}text")]
    assert side_by_side("⌃ ", ctrl, " · ⌥ ", alt, " · ⇧ ", shift, " · ❖ Win") in drawn
    assert side_by_side(ctrl, "+", shift, "+F1") in drawn and side_by_side(ctrl, "+", shift, "+", dalet) in drawn

    assert f'"{ctrl}+{shift}+F1"' in Path("hebrew/windows/he/menu.json").read_text("utf-8")
    assert report == ("windows/he: 2 as preferred, 2 moved\n"
                      f"  tips     {ctrl}+{shift}+F1  {ctrl}+F1 is taken by help\n"
                      f"  sharpen  {ctrl}+{shift}+{dalet}   {ctrl}+{dalet} is taken by save\n")


def draw_word(rng, size):
    """Returns letters of one or two scripts, perhaps with a digit or a sign at either end."""
    letters = rng.choices("".join(rng.sample(SCRIPTS, rng.choice([1, 1, 2]))), k=size)
    before, after = (rng.choice(["", rng.choice(NO_DIRECTION)]) for _ in range(2))
    return before + "".join(letters) + after


def check_order(seed):
    """Every text on the page has its parts from left to right, whatever their scripts."""
    print("order", seed)
    rng = random.Random(seed)
    family, board = rng.choice(["windows", "mac", "linux"]), rng.choice(["ansi", "iso", "abnt", "jis"])
    system_title, layout_title = draw_word(rng, 3), f"{draw_word(rng, 3)} {draw_word(rng, 3)}"
    characters = rng.sample("".join(SCRIPTS) + NO_DIRECTION, 60)
    lines = [f"system s {family} {system_title}", f"layout l {board} {layout_title}"]
    for row in board_rows(board):
        lines.append("  keys " + " ".join(characters.pop() for _ in row))
        lines += [f"  {level} " + " ".join(rng.choice(rng.choice([*SCRIPTS, NO_DIRECTION])) for _ in row) for level in ("shift", "altgr")]
    lines += [f"  call {key} {draw_word(rng, 6)}" for key in [*MODIFIERS, *NAMED_KEYS] if rng.random() < 0.8]
    keyboard = Keyboard(System(family, [], []), read_layouts("\n".join(lines))["l"])

    marks = dict(zip(MODIFIERS, "⌃⌥⇧⌘" if family == "mac" else "⌃⌥⇧❖"))
    words = {name: word[:-1] for name, word in zip(MODIFIERS, keyboard.words)}
    spelled = [[marks[name], " ", words[name]] for name in MODIFIERS]
    expected = [[layout_title, " on ", system_title], *([name] for name in keyboard.names.values())]
    expected += [[shown(keyboard.layout.shift[code]), " ", shown(typed)] for code, typed in keyboard.layout.altgr.items()
                 if keyboard.layout.shift[code].lower() != keyboard.layout.keys[code]]
    if family != "mac":
        expected += [*spelled, [part for each in spelled for part in [" · ", *each]][1:]]
    for number, code in enumerate(keyboard.names):
        held, title = [name for name in MODIFIERS if rng.random() < 0.5], draw_word(rng, 1)
        if keyboard.is_usable((frozenset(held), code)):
            lines += [f"command c{number} {title}", "  position " + "+".join([*held, code])]
            prefix = [part for name in held for part in ([marks[name]] if family == "mac" else [words[name], "+"])]
            expected += [[*prefix, keyboard.names[code]], [*map(marks.get, held), title], [title]]

    _, pictures = draw_pictures("\n".join(lines), f"order-{seed}")
    drawn = {from_the_left(text.text) for text in pictures["s/l"].findall(".//{*}text") if text.text}
    for parts in expected:
        assert side_by_side(*parts) in drawn, parts


check_hebrew()
for seed in range(100):
    check_order(seed)
