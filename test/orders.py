#!/usr/bin/env python3
"""Checks that the built program, $PROGRAM, is quick whatever order the holdings come in."""
import filecmp
import os
import random
import subprocess
import time
import zlib

VOLUMES = range(500_000)
OWNERS = "Brown Chicago Columbia Cornell Dartmouth Duke Harvard MIT Penn Princeton Stanford Yale".split()
MANY = OWNERS + [f"{name} Law" for name in OWNERS]

# A build takes about a second, or eight minutes if its time is quadratic.
MOST_SECONDS = 30
rng = random.Random(1)


def shuffled(items):
    items = list(items)
    rng.shuffle(items)
    return items


def build(name, lines):
    """Builds a register from pairs of a volume's index and its owners, and returns its path."""
    with open(name, "w") as held:
        held.writelines(f"J{i // 50}\t{i % 50}\t{','.join(owners)}\n" for i, owners in lines)
    start = time.monotonic()
    command = [os.environ["PROGRAM"], "build", name, "--minimum", "3", "-o", f"{name}.lcr"]
    subprocess.run(command, check=True, timeout=MOST_SECONDS)
    print(f"{time.monotonic() - start:6.2f} s  {name}")
    return f"{name}.lcr"


def in_two_runs():
    """One set of many owners, as two sorted lists that were joined."""
    owners = shuffled(MANY)
    return sorted(owners[:12]) + sorted(owners[12:])


def in_two_lines(volume):
    owners = shuffled(OWNERS)
    return [(volume, owners[:10]), (volume, owners[8:])]


def check_same(owners, **untidy):
    tidy = build("tidy", ((i, owners) for i in VOLUMES))
    for name, lines in untidy.items():
        assert filecmp.cmp(tidy, build(name, lines), shallow=False), name


check_same(
    OWNERS,
    mixed=((i, shuffled(OWNERS)) for i in VOLUMES),
    repeated=((i, shuffled(OWNERS + OWNERS[:2])) for i in VOLUMES),
    scattered=shuffled(line for i in VOLUMES for line in in_two_lines(i)),
)
check_same(MANY, joined=((i, in_two_runs()) for i in VOLUMES))

# How sets are looked up also shapes the tree, so this one is compared with an earlier version's.
varied = ((i, shuffled(n for k, n in enumerate(MANY) if i**3 % 65521 >> k & 1)) for i in range(20_000))
with open(build("varied", varied), "rb") as saved:
    assert zlib.adler32(saved.read()) == 0x2076993a
