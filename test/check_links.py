#!/usr/bin/env python3
"""Puts a link at every name in the --out folder, leading to every kind of place, and looks at what a run does.

It refuses a link in place of a described folder, and changes nothing. With any other, a keyboard only gets its own files.
"""
import fcntl, os, shutil, time
from itertools import product
from pathlib import Path

from helpers.program import run, start

ROWS = ["` 1 2 3 4 5 6 7 8 9 0 - =", "q w e r t y u i o p [ ] \\", "a s d f g h j k l ; '", "z x c v b n m , . /"]
SYSTEMS, LAYOUTS = ["windows", "gnome"], ["de", "at"]
FILES = ["keymap.json", "menu.json", "keyboard.svg"]
KEYBOARDS = [f"{system}/{layout}" for system in SYSTEMS for layout in LAYOUTS]

PLACES = [*SYSTEMS, *KEYBOARDS, "macos", "windows/ru",
          *(f"{keyboard}/{name}" for keyboard in ["windows/de", "gnome/at"] for name in [*FILES, ".keymap.json.new"])]
TARGETS = ["maps", "maps/windows", "maps/gnome", "maps/windows/at", "maps/gnome/de", "maps/windows/at/keymap.json",
           "maps/gnome/de/menu.json", "maps/gnome/de/new", "maps/gone", "outside", "outside/keymap.json", "gone"]


def contents(top):
    """Returns each link's target and each file's bytes, and None for each folder."""
    paths = (Path(folder, name) for folder, folders, files in os.walk(top) for name in folders + files)
    return {str(path.relative_to(top)): os.readlink(path) if path.is_symlink() else None if path.is_dir() else path.read_bytes()
            for path in paths}


def describe(shortcut):
    Path("paint.keys").write_text(
        "".join(f"system {name} linux {name}\n" for name in SYSTEMS)
        + "".join(f"layout {name} ansi {name}\n" + "".join(f"  keys {row}\n" for row in ROWS) for name in LAYOUTS)
        + f"command undo Undo\n  letter {shortcut}\n")


def check(place, target, is_absolute, out, options):
    print(place, target, is_absolute, out, options)
    shutil.rmtree("site", ignore_errors=True)
    shutil.copytree("old", "site/maps")
    shutil.copytree("old/windows/de", "site/outside")
    Path("site/latest").symlink_to("maps")
    link, end = Path("site/maps", place), Path("site", target)
    shutil.rmtree(link) if link.is_dir() else link.unlink(missing_ok=True)
    link.symlink_to(end.absolute() if is_absolute else os.path.relpath(end, link.parent))

    before = contents("site")
    ran = run("paint.keys", "--out", out, *options)
    after = contents("site")
    if place in SYSTEMS + KEYBOARDS:
        assert (ran.returncode, ran.stdout) == (2, "") and f"{out}/{place}: it's a link" in ran.stderr, ran
        assert after == before
    elif place.endswith(".new"):  # The unfinished keymap can't be saved, so the run stops there.
        assert ran.returncode == 3 and all(held in (before.get(name), written.get(name)) for name, held in after.items()), ran
    else:
        assert ran.returncode == 0 and after == before | written, ran


def check_late_link():
    """The last keyboard's folder becomes a link while the run is waiting for its turn at the second's."""
    shutil.copytree("old", "late")
    lock = os.open("late/windows/at", os.O_RDONLY)
    fcntl.flock(lock, fcntl.LOCK_EX)
    with start("paint.keys", "--out", "late") as running:
        while running.poll() is None and Path("late/windows/de/keymap.json").read_bytes() != written["maps/windows/de/keymap.json"]:
            time.sleep(0.01)
        shutil.rmtree("late/gnome/at")
        Path("late/gnome/at").symlink_to("de")
        os.close(lock)
    assert running.returncode == 3 and contents("late/gnome/de") == contents("new/gnome/de")


for shortcut, out in [("Z", "old"), ("Y", "new")]:
    describe(shortcut)
    assert run("paint.keys", "--out", out).returncode == 0
written = {f"maps/{name}": held for name, held in contents("new").items()}

for place, target in product(PLACES, TARGETS):
    check(place, target, False, "site/maps", [])
    check(place, target, True, "site/latest", [])
    if not place.endswith("keymap.json"):  # That would be read as the old keymap.
        check(place, target, False, "site/maps", ["--keep", "site/maps", "--renew", "undo"])
check_late_link()
