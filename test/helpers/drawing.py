"""Says how a picture's text is drawn, by asking the libraries that librsvg draws it with."""
import ctypes, os, sys
from collections import namedtuple
from ctypes import byref, c_int, c_uint32, c_void_p
from functools import cache
from pathlib import Path


def skip(reason):
    Path(os.environ["SKIP_FILE"]).write_text(reason)
    sys.exit()


def load(name):
    try:
        return ctypes.CDLL(name)
    except OSError:
        skip(f"{name} isn't installed")


fribidi = load("libfribidi.so.0")
LEFT_TO_RIGHT, OWN_DIRECTION = 0x110, 0x40
# The marks that set a direction, and what FriBidi leaves in place of a letter that has joined another.
UNSEEN = dict.fromkeys([0x200e, 0x200f, *range(0x202a, 0x202f), *range(0x2066, 0x206a), 0xfeff])


def from_the_left(text, direction=LEFT_TO_RIGHT):
    """Returns the characters in the order in which they're drawn. SVG's own direction is left to right."""
    codes = (c_uint32 * len(text))(*map(ord, text))
    drawn = (c_uint32 * len(text))()
    assert fribidi.fribidi_log2vis(codes, len(text), byref(c_int(direction)), drawn, None, None, None)
    return "".join(map(chr, drawn)).translate(UNSEEN)


def side_by_side(*parts):
    """Returns the same for parts that go from left to right, and each read in their own direction."""
    return "".join(from_the_left(part, OWN_DIRECTION) for part in parts)


pango = load("libpangocairo-1.0.so.0")
Box = namedtuple("Box", "left top right bottom")
Extent = namedtuple("Extent", "advance ink is_in_font")  # The ink's box is from the start of the baseline.


def make(function, *arguments):
    function.restype = c_void_p
    return c_void_p(function(*arguments))


# As in librsvg, there's no hinting or rounding.
context = make(pango.pango_font_map_create_context, make(pango.pango_cairo_font_map_get_default))
options = make(pango.cairo_font_options_create)
pango.cairo_font_options_set_hint_style(options, 1)
pango.cairo_font_options_set_hint_metrics(options, 1)
pango.pango_cairo_context_set_font_options(context, options)
pango.pango_context_set_round_glyph_positions(context, 0)


@cache
def layout_for(is_bold):
    layout = make(pango.pango_layout_new, context)
    pango.pango_layout_set_auto_dir(layout, 0)
    font = make(pango.pango_font_description_from_string, b"DejaVu Sans Bold 100px" if is_bold else b"DejaVu Sans 100px")
    pango.pango_layout_set_font_description(layout, font)
    return layout


@cache
def measure(text, is_bold=False):
    """Returns a text's extent in DejaVu Sans, in hundredths of the font's size."""
    layout, ink, whole = layout_for(is_bold), (c_int * 4)(), (c_int * 4)()
    pango.pango_layout_set_text(layout, text.encode(), -1)
    pango.pango_layout_get_extents(layout, ink, whole)
    top = ink[1] - pango.pango_layout_get_baseline(layout)
    box = Box(*(units / 1024 for units in (ink[0], top, ink[0] + ink[2], top + ink[3])))
    return Extent(whole[2] / 1024, box, pango.pango_layout_get_unknown_glyphs_count(layout) == 0)


def box_of(element):
    """Returns the part of the page that a <text> element takes up."""
    advance, ink, _ = measure(element.text, element.get("font-weight") == "bold")
    scale = float(element.get("font-size")) / 100
    x, y = float(element.get("x")) - advance * scale * (element.get("text-anchor") == "end"), float(element.get("y"))
    return Box(x + min(ink.left, 0) * scale, y + ink.top * scale, x + max(ink.right, advance) * scale, y + ink.bottom * scale)


if round(measure("Wi").advance) != 124:
    skip("DejaVu Sans isn't installed")
