#!/usr/bin/env python3
"""Runs the built program on random descriptions, and checks the rules from its output alone."""
import random
from pathlib import Path

from helpers.descriptions import SIZES, draw_description, draw_keys, draw_layout
from helpers.rules import run_and_check


def run(seed, group_count, mode_count, keys, odd_boards):
    print("seed", seed)
    rng = random.Random(seed)
    keys = keys or draw_keys(rng)
    described = draw_description(rng, group_count, mode_count, keys)
    return run_and_check(described, [draw_layout(rng, board, keys) for board in odd_boards], Path(f"maps-{seed}"))


exit_codes = {run(seed, *size) for seed, size in enumerate(SIZES)}
assert exit_codes == {0, 1}
