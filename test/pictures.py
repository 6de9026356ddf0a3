#!/usr/bin/env python3
"""Checks how the pictures' text is drawn."""
import os, subprocess
from pathlib import Path
from xml.etree import ElementTree

from drawing import from_the_left, side_by_side

HEBREW = """
system windows windows Windows
layout he ansi Hebrew
  keys ; 1 2 3 4 5 6 7 8 9 0 - =
  keys / ' ק ר א ט ו ן ם פ ] [ \\
  keys ש ד ג כ ע י ח ל ך ף ,
  keys ז ס ב ה נ מ צ ת ץ .
  call Ctrl קונטרול
  call Alt אלט
  call Shift שיפט
command help Help
  letter Primary+F1
command tips Tips
  letter Primary+F1
command save Save
  letter Primary+S
command sharpen Sharpen
  letter Primary+S
"""


def run(description, out):
    """Returns the report, and each keyboard's picture."""
    Path("paint.keys").write_text(description, "utf-8")
    ran = subprocess.run([os.environ["PROGRAM"], "paint.keys", "--out", out], capture_output=True, text=True)
    assert ran.returncode == 0, ran.stderr
    return ran.stdout, {str(path.parent.relative_to(out)): ElementTree.parse(path).getroot()
                        for path in Path(out).glob("*/*/keyboard.svg")}


def check_hebrew():
    ctrl, alt, shift, dalet = "קונטרול", "אלט", "שיפט", "ד"
    report, pictures = run(HEBREW, "hebrew")
    drawn = [from_the_left(text.text) for text in pictures["windows/he"].findall("{*}text")]
    assert side_by_side("⌃ ", ctrl, " · ⌥ ", alt, " · ⇧ ", shift, " · ❖ Win") in drawn
    assert side_by_side(ctrl, "+", shift, "+F1") in drawn and side_by_side(ctrl, "+", shift, "+", dalet) in drawn

    assert f'"{ctrl}+{shift}+F1"' in Path("hebrew/windows/he/menu.json").read_text("utf-8")
    assert report == ("windows/he: 2 as preferred, 2 moved\n"
                      f"  tips     {ctrl}+{shift}+F1  {ctrl}+F1 is taken by help\n"
                      f"  sharpen  {ctrl}+{shift}+{dalet}   {ctrl}+{dalet} is taken by save\n")


check_hebrew()
