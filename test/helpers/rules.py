"""Checks a run on a random description against the rules, from its files and its report alone.

It shares nothing with the program but the example's layouts, which it reads for itself.
"""
import json, re
from collections import Counter
from xml.etree import ElementTree

from helpers.descriptions import title
from helpers.program import EXAMPLE, run_on
from model import MODIFIERS, Keyboard, Old, board_rows, keep, needs_circle, plan, read_layouts, shown, together


def check(folder, report, keyboard, sets, groups, old, renewed, news):
    """Returns whether every command that asked for a shortcut has one. `old` is None if there's no old keymap."""
    kept, reasons = keep(keyboard, sets, groups, old or {}, renewed)
    bindings = json.loads((folder / "keymap.json").read_bytes())["bindings"]
    items = json.loads((folder / "menu.json").read_bytes())["items"]
    labels = {item["command"]: item.get("shortcut") for item in items}
    chords = {each["command"]: (frozenset(each["modifiers"]), each["key"]) for each in bindings}
    scopes = {name: group.scope for group in groups for name in group.ids}
    assert len(chords) == len(bindings) and all(tuple(each["modes"]) == scopes[each["command"]] for each in bindings)
    assert [(item["command"], item["title"]) for item in items] == [(name, title(name)) for name in scopes]
    holders = {}
    for name, chord in chords.items():
        holders.setdefault(chord, []).append(name)

    def is_free(chord, scope, ignored):
        return keyboard.is_usable(chord) and not any(
            other not in ignored and together(sets, scope, scopes[other]) for other in holders.get(chord, []))

    def could_have(ids, scope, shortcuts):
        wanted = [keyboard.resolve(shortcut) for shortcut in shortcuts]
        return None not in wanted and len(set(wanted)) == len(wanted) and all(is_free(chord, scope, ids) for chord in wanted)

    for ids, scope, preferences in groups:
        given = [chords[name] for name in ids if name in chords]
        assert len(given) in (0, len(ids)), f"{ids} were parted"
        if given and (len(ids) > 1 or ids[0] not in kept):
            assert any(is_moved_whole(keyboard, each, given) for each in preferences), f"{ids} were parted"
        for name in ids:
            if name in chords:
                assert is_free(chords[name], scope, [name]), f"{name} clashes, or is reserved or awkward"
                assert keyboard.chords_named_by(labels[name]) == [chords[name]], f"{name} has the wrong label"
            else:
                assert labels[name] is None
        for shortcuts in preferences:
            if ids[0] in kept or list(map(keyboard.resolve, shortcuts)) == given:
                break
            assert not could_have(ids, scope, shortcuts), f"{ids} lost a free preference"

    differences = chords.items() ^ plan(keyboard, sets, groups, kept).items()
    assert not differences, f"the plain planner disagrees about {differences}"
    check_report(report, keyboard, sets, groups, chords, labels, kept, could_have)
    if old is not None:
        check_news(news, keyboard, scopes, chords, old, reasons)
    check_picture(ElementTree.parse(folder / "keyboard.svg").getroot(), keyboard, scopes, chords, labels)
    return all(group.ids[0] in chords for group in groups if group.preferences)


def check_report(report, keyboard, sets, groups, chords, labels, kept, could_have):
    """It has a row for each group that missed its first preference, and counts the commands."""
    heading, *lines = report
    asking = [group for group in groups if group.preferences]
    missed = [group for group in asking
              if group.ids[0] not in chords or list(map(chords.get, group.ids)) != list(map(keyboard.resolve, group.preferences[0]))]
    scopes = {name: group.scope for group in groups for name in group.ids}
    for (ids, scope, preferences), line in zip(missed, lines, strict=True):
        names, given, reason = re.split("  +", line.strip())
        assert names == " ".join(ids) and given == (" ".join(map(labels.get, ids)) if ids[0] in chords else "(none)"), line
        assert all(before == "◌" for before, after in zip(line, line[1:]) if needs_circle(after)), line
        if ids[0] in kept:
            assert reason == "kept" + ", though its first preference is free" * could_have(ids, scope, preferences[0]), line
        elif awkward := [shown(each.key.lower()) for each in preferences[0] if not keyboard.resolve(each)]:
            shift = keyboard.calls.get("Shift", "Shift")
            assert reason in ["there's no easy key for " + " ".join(awkward), *(f"{key} already needs {shift}" for key in awkward)], line
        if " is taken by " in reason:
            label, rival = reason.split(" is taken by ")
            assert labels[rival] == label and together(sets, scope, scopes[rival]), line
            assert chords[rival] in map(keyboard.resolve, preferences[0]), line

    moved = sum(name in chords for group in missed for name in group.ids)
    without = sum(name not in chords for group in asking for name in group.ids)
    assert heading == f"{len(chords) - moved} as preferred, {moved} moved" + f", {without} left without a shortcut" * bool(without)


def check_news(news, keyboard, described, chords, old, reasons):
    """It has a row for each command whose shortcut isn't what it was, and counts them."""
    counts, rows = dict.fromkeys(["same", "changed", "new", "lost"], 0), []
    for name in dict.fromkeys([*described, *old]):
        before, after = old[name].chord if name in old else None, chords.get(name)
        if before or after:
            counts["same" if before == after else "new" if not before else "changed" if after else "lost"] += 1
        if before != after:
            rows.append([name, keyboard.label(before), keyboard.label(after), reasons[name] if before else "new"])
    heading, *lines = news
    assert heading == ", ".join(f"{count} {kind}" for kind, count in counts.items()), heading
    for line, row in zip(lines, rows, strict=True):
        assert re.split("  +", line.strip()) == row, (line, row)


def check_picture(picture, keyboard, scopes, chords, labels):
    """Each command is on its own key with its modifiers' marks, and in the list under its modes."""
    marks = "⌃⌥⇧⌘" if keyboard.family == "mac" else "⌃⌥⇧❖"
    expected = {}
    for name, (held, code) in chords.items():
        marked = "".join(mark for mark, modifier in zip(marks, MODIFIERS) if modifier in held)
        expected.setdefault(code, []).append(marked + title(name))

    # The keys that type are known by their order on the page, and the others by their names.
    keys = sorted(picture.findall("{*}g"), key=lambda key: (int(key[0].get("y")), int(key[0].get("x"))))
    typing = [key for key in keys if key[1].get("font-size") == "17"]
    drawn = dict(zip(sum(board_rows(keyboard.layout.board), []), typing, strict=True))
    for code, (_, name, others, *_) in drawn.items():
        assert (name.text, others.text) == keyboard.legends(code), f"{code} is drawn with {name.text} and {others.text}"
    for code, name in keyboard.fixed_names.items():
        named = [key for key in keys if key not in typing and key[1].text == name]
        assert len(named) == 1, f"{len(named)} keys are drawn as {name}"
        drawn[code] = named[0]
    assert len(keys) == len(drawn) + 6, "only Caps Lock and five modifiers should be drawn besides"
    spelled = [f"{mark} {word[:-1]}" for mark, word in zip(marks, keyboard.words)]
    besides = {key[1].text for key in keys if key not in drawn.values()}
    assert besides == {"Caps Lock", *(marks if keyboard.family == "mac" else spelled)}, besides
    legend = picture.findall("{*}text")[1].text
    assert legend == ("⌃ Control · ⌥ Option · ⇧ Shift · ⌘ Command" if keyboard.family == "mac" else " · ".join(spelled)), legend
    for code, (_, name, _, *lines) in drawn.items():
        lines, here = [line.text for line in lines], expected.get(code, [])
        assert name.text == keyboard.names.get(code, name.text), f"{code} is drawn as {name.text}"
        if len(here) > 4:
            assert (Counter(lines[:3]) & Counter(here)).total() == 3 and lines[3:] == [f"and {len(here) - 3} more"], (code, lines)
        else:
            assert sorted(lines) == sorted(here), (code, lines)

    listed = []
    texts = iter(picture.findall("{*}text")[2:])  # The title and the legend come first.
    for text in texts:
        if text.get("font-weight") == "bold":
            heading = text.text
        else:
            listed.append((heading, text.text, next(texts).text))
    assert sorted(listed) == sorted(
        ("In " + " or ".join(scopes[name]) if scopes[name] else "Everywhere", title(name), labels[name]) for name in chords)


def split_report(text):
    """Returns each keyboard's heading and rows, by its name."""
    parts = (part.split(": ", 1) for part in re.split("\n(?! )", text.rstrip("\n")))
    return {name: rest.split("\n") for name, rest in parts}


def is_moved_whole(keyboard, shortcuts, given):
    """Whether the chords all came from this preference, by the same step and added modifiers."""
    start = keyboard.start(shortcuts)
    if not start or not all(before[0] <= after[0] for before, after in zip(start, given)):
        return False
    changes = {(after[0] - before[0], keyboard.step(before[1], after[1])) for before, after in zip(start, given)}
    return len(changes) == 1 and changes.pop()[1] is not None


def read_old(path):
    if path.exists():
        return {each["command"]: Old((frozenset(each["modifiers"]), each["key"]), set(each["modes"]))
                for each in json.loads(path.read_bytes())["bindings"]}


def with_example(odd_layouts):
    return EXAMPLE["layouts"] + "".join(odd_layouts)


def run_random(described, odd_layouts, *options):
    return run_on({"random": described.text, "layouts": with_example(odd_layouts)}, *options)


def run_and_check(described, odd_layouts, out, is_keeping=False, renewed=()):
    olds = {f"{folder.parent.name}/{folder.name}": read_old(folder / "keymap.json") for folder in out.glob("*/*") if is_keeping}
    options = ["--out", out] + ["--keep", out] * is_keeping + [word for name in renewed for word in ("--renew", name)]
    ran = run_random(described, odd_layouts, *options)
    assert ran.returncode in (0, 1) and len(list(out.glob("*/*"))) == 13 + 3 * len(odd_layouts), ran.stderr

    reports = split_report(ran.stdout)
    complete = []
    for system_name, system in described.systems.items():
        groups = [group._replace(preferences=[shortcuts for shortcuts, on in group.preferences if not on or system_name in on])
                  for group in described.groups]
        for layout_name, layout in read_layouts(with_example(odd_layouts)).items():
            if not layout.systems or system_name in layout.systems:
                name = f"{system_name}/{layout_name}"
                print(" ", name)
                old = olds.get(name)
                news = None if old is None else reports.pop(f"{name} since last time")
                keyboard = Keyboard(system, layout)
                complete.append(check(out / name, reports.pop(name), keyboard, described.sets, groups, old, renewed, news))
    assert not reports and ran.returncode == (0 if all(complete) else 1)
    return ran.returncode
