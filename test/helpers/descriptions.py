"""Draws random descriptions, and returns both their text and what it should mean."""
from collections import namedtuple
from string import ascii_uppercase

from model import FUNCTION_KEYS, INVISIBLE, MAC_SIGNS, MODIFIERS, NAMED_KEYS, US_PLAIN, US_SHIFTED, Shortcut, System, board_rows

Group = namedtuple("Group", "ids scope preferences")
Preference = namedtuple("Preference", "shortcuts systems")
Description = namedtuple("Description", "text sets systems groups")

FAMILIES = {"windows": "windows", "macos": "mac", "gnome": "linux"}
PUNCTUATION = "`-=[]\\;',./~!@#$%^&*()_+{}|:\"<>?"
ONLY_LETTERS = [*"öÜéßЯ€", *MAC_SIGNS.values()]
# Marks of each kind, Thai and Lao AM, a vowel that needs no circle, and the circle itself.
MARKS = list("\u0301\u0e37\u093f\u20dd\U0001d165\u0e33\u0eb3\u0e32\u25cc")
ONLY_POSITIONS = ["IntlBackslash", "IntlRo", "IntlYen", "Backslash", "BracketLeft", "KeyZ"]
KINDS_OF_KEY = [list(ascii_uppercase), list(PUNCTUATION), list("[]{}\\+"), list("0123456789"), FUNCTION_KEYS,
                list(NAMED_KEYS), ONLY_LETTERS, MARKS, ONLY_POSITIONS]
HELD = [(), (), ("Shift",), ("Alt",), ("Ctrl",), ("Meta",), ("Primary",), ("Primary", "Shift"), ("Primary", "Alt"),
        ("Shift", "Alt", "Ctrl"), ("Meta", "Shift"), ("Ctrl", "Meta", "Alt")]
RESERVED_HELD = [("Meta",), ("Primary",), ("Alt",), ("Ctrl", "Alt"), ("Primary", "Shift"), ("Meta", "Ctrl")]
# Whichever keys have these words, no two chords get the same label.
OWN_WORDS = ["Strg", "Umschalt", "Échap", "Bild↑", "Bild+", "Ввод", "改行", "オルト", "<&\">", "#1", "on", "--", "Steuerungstaste" * 2]
BOARDS = ["ansi", "iso", "abnt", "jis"]
# Many small descriptions that crowd a few keys, and two that have more commands than there are keys. Each size has
# the number of groups and of modes, the keys unless they're to be drawn, and the boards that get an odd layout.
SIZES = [(25, 5, "AQWZME", [])] * 20 + [(25, 5, None, BOARDS)] * 30
SIZES += [(1200, 40, ascii_uppercase, []), (300, 5, sum(KINDS_OF_KEY, []), BOARDS)]


def title(name):
    """It's short enough to fit on a key after four marks, and has to be escaped."""
    number, at = name[1:].split("-")
    return f"<{int(number):x}{at}&"


def draw_keys(rng):
    """Returns a few keys of each kind, so that commands often want the same ones."""
    return [rng.choice(kind) for kind in KINDS_OF_KEY + rng.sample(KINDS_OF_KEY, 2)]


def draw_layout(rng, board, keys, words=OWN_WORDS):
    """Returns a US layout with some keys exchanged, others that are dead, blank, invisible or twins, and some of the words."""
    rows = board_rows(board)
    caps = {code: [US_PLAIN.get(code, "¥"), US_SHIFTED.get(code, "--"), "--"] for row in rows for code in row}
    # The last three are other ways to write ;, ` and U+0301.
    characters = [key.lower() for key in keys if len(key) == 1] + list("öéяÜ€^⌘⇧⌫⌦↩\u037e\u1fef\u0341")
    characters += rng.sample(INVISIBLE, 2) + rng.sample(MARKS, 2)
    for _ in range(8):
        one, other = rng.sample(list(caps), 2)
        caps[one], caps[other] = caps[other], caps[one]
    for cap in caps.values():
        if rng.random() < 0.1:
            cap[0], cap[1] = cap[1], cap[0]
        for level, chance in enumerate([0.2, 0.2, 0.4]):
            if rng.random() < chance:
                character = rng.choice(characters)
                cap[level] = rng.choice([character, character, f"({character})", "--"])
    lines = [f"  {keyword} " + " ".join(caps[code][level] for code in row)
             for row in rows for level, keyword in enumerate(["keys", "shift", "altgr"])]
    count = rng.randint(0, len(words))
    for key, word in zip(rng.sample([*MODIFIERS, *NAMED_KEYS], count), rng.sample(words, count)):
        lines.insert(rng.randint(0, len(lines)), f"  call {key} {word}")
    return "\n".join([f"layout odd-{board} {board} Odd"] + lines) + "\n"


def written(some):
    return " ".join([some[0].follow] + ["+".join([*each.held, each.key]) for each in some])


def in_lines(rng, start, words):
    """Shares the words between up to two lines."""
    cut = rng.randint(0, len(words))
    return [" ".join([start, *part]) for part in (words[:cut], words[cut:]) if part]


def group_lines(rng, group):
    ids, scope, preferences = group
    return ([f"command {ids[0]} {title(ids[0])}"] + [f"  with {other} {title(other)}" for other in ids[1:]]
            + in_lines(rng, "  in", scope)
            + ["  " + " ".join([written(some), *(["on", *on] if on else [])]) for some, on in preferences])


def draw_description(rng, group_count, mode_count, keys):
    def shortcuts(count):
        follow = rng.choice(["letter", "position"])
        choices = [key for key in keys if key not in (ONLY_POSITIONS if follow == "letter" else ONLY_LETTERS + MARKS)]
        held, key = rng.choice(HELD), rng.choice(choices)
        # Partners differ by their keys, by their modifiers or by both, and now and then not at all.
        differ = rng.choice(["key", "key", "held", "both"])
        return [Shortcut(follow, held if differ == "key" else rng.choice(HELD),
                         key if differ == "held" else rng.choice(choices)) for _ in range(count)]

    modes = [f"m{number}" for number in range(mode_count)]
    sets = tuple(tuple(rng.sample(modes, rng.randint(mode_count // 2, mode_count))) for _ in range(2))
    lines = in_lines(rng, "modes", modes) + ["exclusive " + " ".join(each) for each in sets]

    systems = {}
    for name, family in FAMILIES.items():
        reserved = [shortcuts(rng.randint(1, 2)) for _ in range(6)]
        modifiers = rng.sample(RESERVED_HELD, rng.choice([0, 0, 1, 2, 3]))
        systems[name] = System(family, sum(reserved, []), modifiers)
        lines += [f"system {name} {family} S"] + ["  reserve " + written(each) for each in reserved]
        lines += in_lines(rng, "  reserve modifiers", ["+".join(held) for held in modifiers])

    groups = []
    for number in range(group_count):
        ids = [f"c{number}-{at}" for at in range(rng.choice([1, 1, 1, 1, 2, 2, 2, 3]))]
        scope = tuple(rng.sample(modes, rng.choice([0, 1, 1, 1, 2, 3])))
        preferences = [Preference(shortcuts(len(ids)), rng.sample(list(systems), rng.choice([0, 0, 0, 0, 1, 2])))
                       for _ in range(rng.choice([0, 1, 1, 1, 2, 2, 3, 3]))]
        groups.append(Group(ids, scope, preferences))
        lines += group_lines(rng, groups[-1])

    return Description("\n".join(lines), sets, systems, groups)


def draw_next_release(rng, described, other):
    """Returns the description after some edits, whose new parts come from another of the same size."""
    groups = []
    for group, donor in zip(described.groups, other.groups, strict=True):
        ids, scope, preferences = group
        alone = [Group([name], scope, [Preference([some[at]], on) for some, on in preferences]) for at, name in enumerate(ids)]
        new = donor._replace(ids=["n" + name[1:] for name in donor.ids])
        edits = [[], [donor], [new, group], alone, [group._replace(scope=donor.scope)], [group._replace(ids=ids[::-1])],
                 [Group(ids, scope[::-1], preferences[::-1])], [group._replace(preferences=preferences[1:])]]
        groups += rng.choice(edits) if rng.random() < 0.5 else [group]
    rng.shuffle(groups)
    setting = rng.choice([described, other])
    lines = [setting.text.split("\ncommand ")[0]] + [line for group in groups for line in group_lines(rng, group)]
    return setting._replace(text="\n".join(lines), groups=groups)


def tamper(rng, bindings):
    """Edits a keymap as no run would have, so that it may have clashes and unusable keys."""
    for binding in rng.sample(bindings, len(bindings) // 4):
        other = rng.choice(bindings)
        binding |= rng.choice([{"key": other["key"], "modifiers": other["modifiers"]}, {"modes": ["gone"]},
                               {"key": rng.choice([*US_PLAIN, *ONLY_POSITIONS, "Insert"])},
                               {"modifiers": rng.sample(MODIFIERS, rng.randint(0, 4))}])
    rng.shuffle(bindings)
