#!/usr/bin/env python3
"""Checks that a large description is planned in seconds, however its exclusions are written."""
import os, random, resource, subprocess
from itertools import combinations
from pathlib import Path
from string import ascii_uppercase

EXAMPLE = Path(__file__).parent.parent / "example"
SECONDS = 10  # Of the processor's time, since other scripts run beside this one.


def report(tools, lines):
    """Each of 2,000 commands is in up to ten tools."""
    rng = random.Random(1)
    text = [f"modes {' '.join(tools)}"] + [f"exclusive {' '.join(line)}" for line in lines]
    for number in range(2000):
        text += [f"command c{number} Command {number}", f"  in {' '.join(rng.sample(tools, rng.randint(1, 10)))}",
                 f"  letter {rng.choice(['', 'Shift+', 'Primary+'])}{rng.choice(ascii_uppercase)}"]
    Path("paint.keys").write_text("\n".join(text))
    ran = subprocess.run([os.environ["PROGRAM"], "paint.keys", EXAMPLE / "systems.keys", EXAMPLE / "layouts.keys"], capture_output=True,
                         preexec_fn=lambda: resource.setrlimit(resource.RLIMIT_CPU, (SECONDS, SECONDS)))
    assert ran.returncode in (0, 1), f"{len(lines)} lines for {len(tools)} tools took too long, or failed: {ran.stderr}"
    return ran.stdout


def named(count):
    return [f"tool-{number}" for number in range(count)]


tools = named(100)
assert report(tools, list(combinations(tools, 2))) == report(tools, [tools])
