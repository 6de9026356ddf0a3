#!/usr/bin/env python3
"""Goes from a random release to the next with --keep, and checks that one as check_rules.py does."""
import json, random
from pathlib import Path

from helpers.descriptions import SIZES, draw_description, draw_keys, draw_layout, draw_next_release, tamper
from helpers.program import files_in
from helpers.rules import run_and_check, run_random


def check_keeping_changes_nothing(described, layouts, out, exit_code):
    again = Path(f"{out}-again")
    ran = run_random(described, layouts, "--keep", out, "--out", again)
    assert ran.returncode == exit_code and files_in(again) == files_in(out), ran.stderr
    assert ran.stdout.count(" same, 0 changed, 0 new, 0 lost\n") == len(list(out.glob("*/*")))


def run(seed, group_count, mode_count, keys, odd_boards):
    print("seed", seed)
    rng = random.Random(seed)
    keys = keys or draw_keys(rng)
    described = draw_description(rng, group_count, mode_count, keys)
    layouts = [draw_layout(rng, board, keys) for board in odd_boards]
    out = Path(f"maps-{seed}")
    exit_code = run_random(described, layouts, "--out", out).returncode
    check_keeping_changes_nothing(described, layouts, out, exit_code)

    removed, *edited = rng.sample(sorted(out.glob("*/*/keymap.json")), 7)
    removed.unlink()
    for path in edited:
        keymap = json.loads(path.read_bytes())
        tamper(rng, keymap["bindings"])
        path.write_text(json.dumps(keymap))

    described = draw_next_release(rng, described, draw_description(rng, group_count, mode_count, keys))
    layouts = [rng.choice([layout, draw_layout(rng, board, keys)]) for layout, board in zip(layouts, odd_boards)]
    renewed = [rng.choice(rng.choice(described.groups).ids) for _ in range(rng.randint(0, 3))]
    exit_code = run_and_check(described, layouts, out, is_keeping=True, renewed=renewed)
    check_keeping_changes_nothing(described, layouts, out, exit_code)


for seed, size in enumerate(SIZES):
    run(seed, *size)
