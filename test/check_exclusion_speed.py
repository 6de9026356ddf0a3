#!/usr/bin/env python3
"""Checks that a large description is planned in seconds, however its exclusions are written."""
import random, resource
from itertools import combinations
from string import ascii_uppercase

from helpers.program import EXAMPLE, run_on

SECONDS = 10  # Of the processor's time, since other scripts run beside this one.


def report(tools, lines):
    """Each of 2,000 commands is in up to ten tools."""
    rng = random.Random(1)
    text = [f"modes {' '.join(tools)}"] + [f"exclusive {' '.join(line)}" for line in lines]
    for number in range(2000):
        text += [f"command c{number} Command {number}", f"  in {' '.join(rng.sample(tools, rng.randint(1, 10)))}",
                 f"  letter {rng.choice(['', 'Shift+', 'Primary+'])}{rng.choice(ascii_uppercase)}"]
    ran = run_on(EXAMPLE | {"paint": "\n".join(text)},
                 preexec_fn=lambda: resource.setrlimit(resource.RLIMIT_CPU, (SECONDS, SECONDS)))
    assert ran.returncode in (0, 1), f"{len(lines)} lines for {len(tools)} tools took too long, or failed: {ran.stderr}"
    return ran.stdout


def named(count):
    return [f"tool-{number}" for number in range(count)]


def split_up(rng, tools, size):
    """Returns lines of this size, which between them have every pair of the tools."""
    lines, missing = [], set(combinations(tools, 2))
    for pair in combinations(tools, 2):
        if pair in missing:
            line = {*pair, *rng.sample(tools, size - 2)}
            lines.append([tool for tool in tools if tool in line])
            missing -= set(combinations(lines[-1], 2))
    return lines


rng, tools = random.Random(2), named(100)
expected = report(tools, [tools])
for size in [2, 3, 8, 16, 18, 50, 70]:
    assert report(tools, split_up(rng, tools, size)) == expected, size

# Some tools can be on together: each of the first ten with a partner, or a part of all the pairs.
pairs = list(combinations(tools, 2))
loose = list(zip(tools[:10], tools[10:20]))
assert report(tools, [pair for pair in pairs if pair not in loose]) == report(
    tools, [tools[:10] + tools[20:], tools[10:], *((a, b) for a in tools[:10] for b in tools[10:20] if (a, b) not in loose)])
for share in [0.99, 0.9, 0.5]:
    report(tools, [pair for pair in pairs if rng.random() < share])

# More tools, in pairs and on one line.
assert report(named(300), list(combinations(named(300), 2))) == report(named(300), [named(300)])
report(named(20_000), [named(20_000)])
