"""What README.md and NOTES.md say about keyboards and clashes, written plainly and apart from the program.

A chord is a frozenset of modifiers and a key's code.
"""
import re
from collections import namedtuple
from functools import cache
from string import ascii_letters
from unicodedata import category, normalize

Shortcut = namedtuple("Shortcut", "follow held key")
System = namedtuple("System", "family shortcuts modifiers")  # The last two are what it reserves.
Layout = namedtuple("Layout", "board systems keys shift altgr calls")  # The last four map codes to words.
Old = namedtuple("Old", "chord modes")

FUNCTION_KEYS = [f"F{number}" for number in range(1, 13)]
NAMED_KEYS = {"Escape": "Esc", "Delete": "Del", "PageUp": "PgUp", "PageDown": "PgDn",
              **{name: name for name in ["Tab", "Space", "Enter", "Backspace", "Insert", "Home", "End"]},
              **{"Arrow" + name: name for name in ["Up", "Down", "Left", "Right"]}}
MAC_SIGNS = {"Backspace": "\u232b", "Delete": "\u2326", "Enter": "\u21a9"}
ALT_GR = {"windows": {"Ctrl", "Alt"}, "mac": {"Alt"}, "linux": None}
WORDS = {"windows": ["Ctrl+", "Alt+", "Shift+", "Win+"], "mac": "⌃⌥⇧⌘", "linux": ["Ctrl+", "Alt+", "Shift+", "Super+"]}
MODIFIERS = ["Ctrl", "Alt", "Shift", "Meta"]
SHIFT = frozenset(["Shift"])
LATIN = set(ascii_letters)
# Spaces, a soft hyphen, joiners, fillers, a variation selector and a tag.
INVISIBLE = list("\u00a0\u1680\u202f\u3000\u00ad\u034f\u200b\u200c\u200d\u2060\ufeff\u115f\u3164\ufe0f\U000e0041")


def board_rows(board):
    letters = lambda text: ["Key" + letter for letter in text]
    rows = [["Backquote", *("Digit" + digit for digit in "1234567890"), "Minus", "Equal"],
            letters("QWERTYUIOP") + ["BracketLeft", "BracketRight"],
            letters("ASDFGHJKL") + ["Semicolon", "Quote"],
            letters("ZXCVBNM") + ["Comma", "Period", "Slash"]]
    rows[1 if board == "ansi" else 2].append("Backslash")
    if board in ("iso", "abnt"):
        rows[3].insert(0, "IntlBackslash")
    if board in ("abnt", "jis"):
        rows[3].append("IntlRo")
    if board == "jis":
        rows[0].append("IntlYen")
    return rows


@cache
def places(board):
    """Returns each key's row and column, with Q, A and Z in column 1. Missing keys have one too."""
    found = {"IntlYen": (0, 13), "IntlBackslash": (3, 0), "IntlRo": (3, 11)}
    for row, codes in enumerate(board_rows(board)):
        first = 0 if codes[0] in ("Backquote", "IntlBackslash") else 1
        found |= {code: (row, column) for column, code in enumerate(codes, first)}
    return found


US_CODES = sum(board_rows("ansi"), [])
US_PLAIN = dict(zip(US_CODES, "`1234567890-=qwertyuiop[]\\asdfghjkl;'zxcvbnm,./"))
US_SHIFTED = dict(zip(US_CODES, '~!@#$%^&*()_+QWERTYUIOP{}|ASDFGHJKL:"ZXCVBNM<>?'))
US_CHORDS = {**{typed: (frozenset(), code) for code, typed in US_PLAIN.items()},
             **{typed: (SHIFT, code) for code, typed in US_SHIFTED.items()}}


def read_layouts(text):
    layouts = {}
    for line in text.splitlines():
        words = re.findall("[^ ]+", line)
        if words[:1] == ["layout"]:
            layout = layouts[words[1]] = Layout(words[2], [], {}, {}, {}, {})
            rows = iter(board_rows(words[2]))
        elif words[:1] == ["on"]:
            layout.systems.extend(words[1:])
        elif words[:1] == ["call"]:
            layout.calls[words[1]] = words[2]
        elif words and words[0] in ("keys", "shift", "altgr"):
            if words[0] == "keys":
                row = next(rows)
            getattr(layout, words[0]).update((code, word) for code, word in zip(row, words[1:]) if word != "--")
    return layouts


def is_dead(word):
    return len(word) == 3


def needs_circle(character):
    return category(character).startswith("M") or character in "\u0e33\u0eb3"


def shown(word):
    """Returns how a character, or a dead key's accent, is written for a reader."""
    character = word[1] if is_dead(word) else word
    return "\u25cc" * needs_circle(character) + character


def as_read(text):
    """Returns what's left of a label without its case, its invisible characters and the way its accents are written."""
    return normalize("NFD", text.lower().translate(dict.fromkeys(map(ord, INVISIBLE))))


class Keyboard:
    def __init__(self, system, layout):
        self.family, self.layout = system.family, layout
        self.primary = "Meta" if system.family == "mac" else "Ctrl"

        # The keys that are the same on every layout, and what this system calls them.
        self.fixed_names = NAMED_KEYS | {code: code for code in FUNCTION_KEYS}
        if system.family == "mac":
            self.fixed_names |= MAC_SIGNS
            del self.fixed_names["Insert"]

        # What a label calls each key. Dead keys, invisible ones and twins are left out.
        printed = {code: layout.shift[code] if layout.shift.get(code, "").lower() == typed else typed
                   for code, typed in layout.keys.items() if not is_dead(typed) and typed not in INVISIBLE}
        letters = [as_read(typed) for typed in layout.keys.values()] + list(self.fixed_names.values())
        self.names = {code: shown(name) for code, name in printed.items() if letters.count(as_read(layout.keys[code])) == 1}

        # The layout's words come last, since they make no twins. A Mac keeps its signs.
        self.calls = {key: word for key, word in layout.calls.items()
                      if system.family != "mac" or key not in [*MODIFIERS, *MAC_SIGNS, "Insert"]}
        self.words = [self.calls[name] + "+" if name in self.calls else usual for name, usual in zip(MODIFIERS, WORDS[system.family])]
        self.fixed_names = {code: self.calls.get(code, name) for code, name in self.fixed_names.items()}
        self.names |= self.fixed_names

        self.reserved_modifiers = [self.real(held) for held in system.modifiers]
        self.reserved = {chord for shortcut in system.shortcuts for chord in self.covered_by(shortcut)}
        self.resolve, self.is_usable = cache(self.resolve), cache(self.is_usable)

    def real(self, held):
        return frozenset(self.primary if name == "Primary" else name for name in held)

    def legends(self, code):
        """Returns what the picture has on a key that types: first by itself, then with Shift and AltGr."""
        plain, shift, altgr = (level.get(code) for level in (self.layout.keys, self.layout.shift, self.layout.altgr))
        if shift and not is_dead(shift) and shift.lower() == plain:
            plain, shift = shift, None
        return plain and shown(plain), " ".join(shown(word) for word in (shift, altgr) if word) or None

    def ways_to_type(self, character):
        return ([(frozenset(), code) for code, typed in self.layout.keys.items() if typed.lower() == character]
                + [(SHIFT, code) for code, typed in self.layout.shift.items() if typed == character])

    def us_position(self, shortcut):
        chord = US_CHORDS.get(shortcut.key.lower()) if len(shortcut.key) == 1 else (frozenset(), shortcut.key)
        return chord and (self.real(shortcut.held) | chord[0], chord[1])

    def resolve(self, shortcut):
        """Returns the chord that a shortcut asks for, or None if there's no easy key for it."""
        if shortcut.follow == "position" or len(shortcut.key) > 1:
            return self.us_position(shortcut)
        ways = sorted(self.ways_to_type(shortcut.key.lower()), key=lambda way: way[1] not in self.names)
        if not ways:
            chord = self.us_position(shortcut)
            return chord if shortcut.key in LATIN and self.layout.keys.get(chord[1]) not in LATIN else None
        held, (needed, code) = self.real(shortcut.held), ways[0]
        return None if held & needed else (held | needed, code)

    def start(self, shortcuts):
        """Returns the chords from which a preference's fallbacks set out, or None."""
        for find in (self.resolve, self.us_position):
            chords = tuple(map(find, shortcuts))
            if None not in chords:
                return chords

    def step(self, before, after):
        """Returns how far down and right one key is from another, or None if no fallback goes there."""
        place = places(self.layout.board)
        if before in place and after in place:
            return place[after][0] - place[before][0], place[after][1] - place[before][1]
        if before in FUNCTION_KEYS and after in FUNCTION_KEYS:
            return 0, FUNCTION_KEYS.index(after) - FUNCTION_KEYS.index(before)
        return (0, 0) if before == after else None

    def covered_by(self, shortcut):
        if shortcut.follow == "position" or len(shortcut.key) > 1:
            return [self.us_position(shortcut)]
        character = shortcut.key.lower()
        ways = self.ways_to_type(character)
        if character in US_CHORDS and all(needed > US_CHORDS[character][0] for needed, _ in ways):
            ways.append(US_CHORDS[character])
        for needed, level in [(set(), self.layout.keys), (SHIFT, self.layout.shift), (ALT_GR[self.family], self.layout.altgr)]:
            if needed is not None:
                case = str if needed == SHIFT and "Shift" not in shortcut.held else str.lower
                ways += [(needed, code) for code, typed in level.items() if case(typed) in (character, f"({character})")]
        return [(self.real(shortcut.held) | needed, code) for needed, code in ways]

    def is_reserved(self, chord):
        return chord in self.reserved or any(held <= chord[0] for held in self.reserved_modifiers)

    def is_awkward(self, chord):
        held, code = chord
        return (code not in self.names
                or ("Shift" in held and is_dead(self.layout.shift.get(code, "")))
                or (held - SHIFT == ALT_GR[self.family] and code in self.layout.altgr))

    def is_usable(self, chord):
        return not self.is_reserved(chord) and not self.is_awkward(chord)

    def why_unusable(self, chord):
        held, code = chord
        typed = self.layout.keys.get(code, "")
        reasons = [(not typed and code not in self.fixed_names, "is missing"),
                   (is_dead(typed) or ("Shift" in held and is_dead(self.layout.shift.get(code, ""))), "is a dead key"),
                   (typed in INVISIBLE, "types nothing that can be seen"),
                   (held - SHIFT == ALT_GR[self.family] and code in self.layout.altgr, "types a character"),
                   (self.is_reserved(chord), "is reserved"),
                   (code not in self.names, "looks like another key")]
        return next(reason for applies, reason in reasons if applies)

    def label(self, chord):
        """Returns what the report calls a chord, or the lack of one."""
        if not chord:
            return "(none)"
        held, code = chord
        return "".join(word for word, name in zip(self.words, MODIFIERS) if name in held) + self.names.get(code, code)

    def is_possible_fallback(self, shortcuts, chords):
        """Whether the chords are this preference, or one change to all of it that a fallback may make."""
        start = self.start(shortcuts)
        on_board = sum(board_rows(self.layout.board), FUNCTION_KEYS)
        changes = set()
        for (held, code), (new_held, new_code) in zip(start or [], chords):
            step = self.step(code, new_code)
            if not step or new_code not in [code, *on_board] or not held <= new_held <= held | {"Shift", "Alt", self.primary}:
                return False
            changes.add((new_held - held, step))
        return len(changes) == 1

    def chords_named_by(self, label):
        """Returns every chord that someone who reads the label might press."""
        held = set()
        for word, modifier in zip(self.words, MODIFIERS):
            if label.startswith(word) and label != word:
                held.add(modifier)
                label = label[len(word):]
        return [(frozenset(held), code) for code, name in self.names.items() if name == label]


@cache
def together(sets, a, b):
    """Whether commands with these two lists of modes can both be active."""
    return not a or not b or any(x == y or not any(x in s and y in s for s in sets) for x in a for y in b)


def keep(keyboard, sets, groups, old, renewed):
    """Returns the chords of the commands that are kept, and the reason why each other one isn't."""
    kept, holders, reasons = {}, {}, dict.fromkeys(old, "no longer described")

    def has_new_modes(group):
        return any(name not in old or old[name].modes != set(group.scope) for name in group.ids)

    def why_not(ids, scope, preferences):
        if not preferences:
            return "no preference here"
        if set(ids) & set(renewed):
            return "renewed"
        if not all(name in old for name in ids):
            return "partners move together" if len(ids) > 1 else "new"
        chords = [old[name].chord for name in ids]
        if len(ids) > 1 and not any(keyboard.is_possible_fallback(each, chords) for each in preferences):
            return "partners move together"
        for at, chord in enumerate(chords):
            if not keyboard.is_usable(chord):
                return f"{keyboard.label(chord)} {keyboard.why_unusable(chord)}"
            if chord in chords[:at]:
                return f"{keyboard.label(chord)} is asked for twice"
            for name, other in holders.get(chord, []):
                if together(sets, scope, other):
                    return f"{keyboard.label(chord)} is taken by {name}"

    for group in sorted(groups, key=has_new_modes):
        reason = why_not(*group)
        for name in group.ids:
            reasons[name] = reason
            if not reason:
                kept[name] = old[name].chord
                holders.setdefault(kept[name], []).append((name, group.scope))
    return kept, reasons


def plan(keyboard, sets, groups, kept):
    """Returns each command's chord, by the steps under "How a clash is settled" in README.md."""
    place = places(keyboard.layout.board)
    on_board = sum(board_rows(keyboard.layout.board), [])
    key_at = {place[code]: code for code in on_board}
    additions = [keyboard.real(held.split()) for held in
                 ["Shift", "Alt", "Primary", "Primary Shift", "Alt Shift", "Primary Alt", "Primary Alt Shift"]]
    nothing = frozenset()

    def slid(code, down, right):
        if code in place:
            return key_at.get((place[code][0] + down, place[code][1] + right))
        return f"F{int(code[1:]) + right}" if code in FUNCTION_KEYS and down == 0 else None

    @cache
    def slides(start):
        """Returns the keys at the end of each step that all the chords can take."""
        steps = {keyboard.step(start[0][1], code) for code in on_board + FUNCTION_KEYS} - {None, (0, 0)}
        ends = {(down, right): [slid(code, down, right) for _, code in start] for down, right in steps}
        return [((down ** 2 + right ** 2, abs(down), down, right), codes)
                for (down, right), codes in ends.items() if None not in codes]

    def moved(start, added, codes):
        return None if any(held & added for held, _ in start) else [(held | added, code) for (held, _), code in zip(start, codes)]

    def on_same_keys(starts, tries):
        return (moved(start, added, [code for _, code in start]) for added in tries for start in starts)

    def on_other_keys(starts):
        nearest = sorted((distance, rank, codes) for rank, start in enumerate(starts) for distance, codes in slides(start))
        return (moved(starts[rank], added, codes) for added in [nothing] + additions for _, rank, codes in nearest)

    given, scopes_using = dict(kept), {}
    for group in groups:
        for name in kept.keys() & group.ids:
            scopes_using.setdefault(kept[name], []).append(group.scope)

    def is_free(chord, scope):
        return (chord is not None and keyboard.is_usable(chord)
                and not any(together(sets, scope, other) for other in scopes_using.get(chord, [])))

    def everyone_tries(choices):
        for group in groups:
            for chords in choices(group.preferences) if group.ids[0] not in given else []:
                if chords and all(is_free(chord, group.scope) for chord in chords) and len(set(chords)) == len(chords):
                    given.update(zip(group.ids, chords))
                    for chord in chords:
                        scopes_using.setdefault(chord, []).append(group.scope)
                    break

    def starts(preferences):
        return list(filter(None, map(keyboard.start, preferences)))

    for rank in range(max(len(group.preferences) for group in groups)):
        everyone_tries(lambda preferences: [list(map(keyboard.resolve, each)) for each in preferences[rank:rank + 1]])
    everyone_tries(lambda preferences: on_same_keys(starts(preferences), [nothing]))
    everyone_tries(lambda preferences: on_same_keys(starts(preferences), additions))
    everyone_tries(lambda preferences: on_other_keys(starts(preferences)))
    return given
