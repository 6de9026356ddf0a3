"""Prints src/font_widths.txt, from the DejaVu Sans that's installed. It's run by hand."""
from unicodedata import category

from helpers.drawing import measure

JOINER = "\u200d"
# The font moves some pairs apart. These characters are on the right in the widest such pairs.
KERNED = [chr(code) for code in [*range(0x21, 0x7f), *range(0xc0, 0x180), *range(0x2018, 0x201f)]]


def room(text, is_bold):
    advance, ink, _ = measure(text, is_bold)
    return max(advance, ink.right) - min(ink.left, 0)


def width(character, is_bold):
    """Returns the most that the character adds to a text, whatever is beside it."""
    def advance(text):
        return measure(text, is_bold).advance

    if category(character).startswith("M"):
        return max(advance(base + character) - advance(base) for base in "◌o")
    forms = [character, JOINER + character, character + JOINER, JOINER + character + JOINER]
    kerning = max(advance(character + after) - advance(character) - advance(after) for after in KERNED) if character < "\u2100" else 0
    return max(room(form, is_bold) for form in forms) + max(kerning, 0)


print("# The widths of the characters in DejaVu Sans 2.37, in hundredths of the font's size. Each line has")
print("# a code point, and then a regular and a bold width for it and for each one after it.")
print("# test/generate_font_widths.py prints this file.", end="")
last = count = 0
for code in range(0x20, 0x20000):
    character = chr(code)
    if category(character) not in ("Cc", "Cn", "Cs", "Zl", "Zp") and measure(character).is_in_font:
        if code != last + 1 or count == 32:
            print(f"\n{code:04x}", end="")
            count = 0
        print("", *(max(int(width(character, is_bold) + 0.99), 0) for is_bold in (False, True)), end="")
        last, count = code, count + 1
print()
