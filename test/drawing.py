"""Says how a picture's text is drawn, by asking the libraries that librsvg draws it with."""
import ctypes, os, sys
from ctypes import byref, c_int, c_uint32
from pathlib import Path


def skip(reason):
    Path(os.environ["SKIP_FILE"]).write_text(reason)
    sys.exit()


def load(name):
    try:
        return ctypes.CDLL(name)
    except OSError:
        skip(f"{name} isn't installed")


fribidi = load("libfribidi.so.0")
LEFT_TO_RIGHT, OWN_DIRECTION = 0x110, 0x40
# The marks that set a direction, and what FriBidi leaves in place of a letter that has joined another.
UNSEEN = dict.fromkeys([0x200e, 0x200f, *range(0x202a, 0x202f), *range(0x2066, 0x206a), 0xfeff])


def from_the_left(text, direction=LEFT_TO_RIGHT):
    """Returns the characters in the order in which they're drawn. SVG's own direction is left to right."""
    codes = (c_uint32 * len(text))(*map(ord, text))
    drawn = (c_uint32 * len(text))()
    assert fribidi.fribidi_log2vis(codes, len(text), byref(c_int(direction)), drawn, None, None, None)
    return "".join(map(chr, drawn)).translate(UNSEEN)


def side_by_side(*parts):
    """Returns the same for parts that go from left to right, and each read in their own direction."""
    return "".join(from_the_left(part, OWN_DIRECTION) for part in parts)
