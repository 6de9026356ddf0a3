"""Finds the example, and runs the built program. A check starts in an empty folder, and works there."""
import os, subprocess
from pathlib import Path
from xml.etree import ElementTree

PROJECT = Path(__file__).parent.parent.parent
EXAMPLE = {name: (PROJECT / f"example/{name}.keys").read_text("utf-8") for name in ("layouts", "paint", "systems")}


def start(*arguments, **options):
    return subprocess.Popen([os.environ["PROGRAM"], *arguments], encoding="utf-8", **options)


def run(*arguments, **options):
    with start(*arguments, stdout=subprocess.PIPE, stderr=subprocess.PIPE, **options) as running:
        stdout, stderr = running.communicate()
    return subprocess.CompletedProcess(running.args, running.returncode, stdout, stderr)


def run_on(descriptions, *arguments, **options):
    """Writes each description to NAME.keys, and runs the program on those."""
    for name, text in descriptions.items():
        Path(f"{name}.keys").write_text(text, "utf-8")
    return run(*(f"{name}.keys" for name in descriptions), *arguments, **options)


def files_in(out):
    """Returns the bytes of every keyboard's files."""
    return {path.relative_to(out): path.read_bytes() for path in Path(out).glob("*/*/*")}


def draw_pictures(description, out):
    """Returns the report, and each keyboard's picture."""
    ran = run_on({"paint": description}, "--out", out)
    assert ran.returncode == 0, ran.stderr
    return ran.stdout, {str(path.parent.relative_to(out)): ElementTree.parse(path).getroot()
                        for path in Path(out).glob("*/*/keyboard.svg")}
