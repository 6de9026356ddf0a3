#!/usr/bin/env python3
"""Checks that README.md's first run goes as it's shown."""
import re
from pathlib import Path

from helpers.program import PROJECT, files_in, run

description, commands, report = re.findall("```\n(.*?)```\n", (PROJECT / "README.md").read_text("utf-8"), re.DOTALL)[:3]
Path("paint.keys").write_text(description, "utf-8")
ran = run(*commands.removeprefix("stet build\ntmp/main ").split())
assert (ran.returncode, ran.stdout, ran.stderr) == (0, report, ""), ran
assert {path.name for path in files_in("tmp/maps") if path.match("windows/de/*")} == {"keymap.json", "menu.json", "keyboard.svg"}
