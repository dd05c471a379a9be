#!/usr/bin/env python3
"""Checks that the built program, $PROGRAM, is quick whatever order the holdings come in."""
import filecmp
import os
import random
import subprocess
import time

VOLUMES = 500_000
OWNERS = "Brown Chicago Columbia Cornell Dartmouth Duke Harvard MIT Penn Princeton Stanford Yale".split()

# A build takes about a second, or eight minutes if its time is quadratic.
MOST_SECONDS = 30
rng = random.Random(1)


def shuffled(items):
    items = list(items)
    rng.shuffle(items)
    return items


def build(name, lines):
    """Builds a register from pairs of a volume's index and its owners, and returns its path."""
    with open(name, "w") as held:
        held.writelines(f"J{i // 50}\t{i % 50}\t{','.join(owners)}\n" for i, owners in lines)
    start = time.monotonic()
    command = [os.environ["PROGRAM"], "build", name, "--minimum", "3", "-o", f"{name}.lcr"]
    subprocess.run(command, check=True, timeout=MOST_SECONDS)
    print(f"{time.monotonic() - start:6.2f} s  {name}")
    return f"{name}.lcr"


tidy = build("tidy", ((i, OWNERS) for i in range(VOLUMES)))
mixed = build("mixed", ((i, shuffled(OWNERS)) for i in range(VOLUMES)))
assert filecmp.cmp(tidy, mixed, shallow=False)
