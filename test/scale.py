#!/usr/bin/env python3
"""Runs every command of the built program, $PROGRAM, on a made-up consortium of 300 libraries.

It compares the output with what it works out for itself, and prints the times. The argument is the
number of volumes, which is two million by default.
"""
import filecmp
import os
import random
import shutil
import subprocess
import sys
import time

LIBRARIES = [f"L{number:03}" for number in range(300)]
MINIMUM = 3
RULES = ["--minimum", str(MINIMUM), "--promises", "promised", "--exceptions", "excepted"]
rng = random.Random(1)


def some_libraries(count):
    """Picks libraries, favoring the large ones."""
    return {LIBRARIES[int(len(LIBRARIES) * rng.random() ** 2)] for _ in range(count)}


def make_run(packages):
    """Returns a title's owners by volume. They start near a publisher's package, and drift."""
    owners = rng.choice(packages) ^ some_libraries(rng.randrange(3))
    listed = sorted(owners)
    run = {}
    for volume in range(1, rng.randrange(2, 100)):
        luck = rng.random()
        if luck < 0.2:
            cancels = owners and luck < 0.1
            owners = owners ^ ({rng.choice(listed)} if cancels else some_libraries(1))
            listed = sorted(owners)
        if luck > 0.99:
            continue
        is_one_lost = luck > 0.9 and owners
        run[volume] = sorted(owners - {rng.choice(listed)}) if is_one_lost else listed
    return run


def minimum_for(volume, promise, excepted):
    covering = [n for first, last, n in excepted if first <= volume <= last] or [MINIMUM]
    return max(*covering, promise if 5 <= volume <= 20 else 0)


def gap_line(title, first, last, held):
    ranges = []
    for volume in range(first, last + 1):
        if volume in held:
            continue
        if ranges and ranges[-1][1] == volume - 1:
            ranges[-1][1] = volume
        else:
            ranges.append([volume, volume])
    text = ",".join(str(a) if a == b else f"{a}-{b}" for a, b in ranges)
    return f"{title}\t{text}\n" if ranges else ""


def lastcopies(*arguments, exit_code=0):
    """Runs a command with its output in the file `out`, and returns its lines of errors."""
    start = time.monotonic()
    with open("out", "w") as out:
        command = [os.environ["PROGRAM"], *arguments]
        done = subprocess.run(command, stdout=out, stderr=subprocess.PIPE, text=True)
    print(f"{time.monotonic() - start:6.2f} s  {' '.join(arguments)}")
    assert done.returncode == exit_code, f"the exit code was {done.returncode}: {done.stderr}"

    # The development build that tests use says so when it skips a slow contract.
    return [line for line in done.stderr.splitlines() if not line.startswith("note: Testing a ")]


def printed():
    with open("out") as out:
        return out.read()


def check_members():
    """A list leaves the register the same, and one build reports each of very many strangers."""
    with open("members", "w") as members:
        members.writelines(f"{name}\n" for name in LIBRARIES)
    strangers = [f"Stranger {number}" for number in range(100_000)]
    with open("more", "w") as more:
        more.writelines(f"Cell\t1\tL000,{name}\n" for name in strangers * 2)

    options = [*RULES, "--members", "members"]
    lastcopies("build", "held", *options, "-o", "listed")
    assert lastcopies("build", "held", "more", *options, "-o", "listed", exit_code=2) == [
        f'lastcopies: more:{line}: "{name}" isn\'t on the list of members'
        for line, name in enumerate(strangers, 1)
    ]
    assert filecmp.cmp("reg", "listed", shallow=False)


def check_records(verdicts, shelves, lowered):
    """Records what check approved, keeps it through a rebuild, and cancels it."""
    shutil.copy("reg", "kept")
    lastcopies("withdraw", "kept", "asked", exit_code=1)
    assert printed() == verdicts
    approved = [line.split("\t") for line in verdicts.splitlines() if line.endswith("\tapproved")]
    records = sorted((title, int(volume), library) for title, volume, library, _ in approved)
    listing = "".join(f"{title}\t{volume}\t{library}\n" for title, volume, library in records)
    print(len(records), "records,", os.path.getsize("kept"), "bytes")

    lastcopies("check", "kept", "asked", exit_code=1)
    assert "\tapproved\n" not in printed()

    # The higher minimum is one that some volumes have already been taken below. For
    # others, it's lower than the promise or the exception that this build isn't given.
    warnings = lastcopies("build", "held", "--minimum", str(MINIMUM + 1), "-o", "kept")
    title, volume = lowered[0]
    assert warnings.pop(0) == f'lastcopies: minimums lowered: {len(lowered)}, first "{title}" {volume}'
    assert [line.split("\t")[1:] for line in warnings] == [
        [title, str(volume), library]
        for title, volume, library in records
        if len(shelves[title, volume]) <= MINIMUM
    ]

    lastcopies("dump", "kept")
    with open("held") as held, open("out") as dumped:
        for before, after in zip(held, dumped, strict=True):
            title, volume, _ = before.split("\t")
            shelf = shelves.get((title, int(volume)))
            left = before if shelf is None else f"{title}\t{volume}\t{','.join(sorted(shelf))}\n"
            assert after == left

    lastcopies("withdrawals", "kept", "--pending")
    assert printed() == listing
    os.rename("out", "recorded")
    lastcopies("cancel", "kept", "recorded")
    lastcopies("dump", "kept")
    assert filecmp.cmp("held", "out", shallow=False)


def main(wanted_volumes):
    packages = [some_libraries(int(2 * 40 ** rng.random())) for _ in range(2000)]
    gaps, library_gaps, requests, shelves, minimums = [], [], [], {}, {}
    exceptions, lowered, idle_promises, idle_exceptions = [], [], [], []
    volumes = copies = titles = 0
    with open("held", "w") as held, open("promised", "w") as promised:
        while volumes < wanted_volumes:
            run = make_run(packages)
            if not run:
                continue
            title = f"Journal {titles:07}"
            titles += 1
            volumes += len(run)
            copies += sum(map(len, run.values()))
            held.writelines(f"{title}\t{n}\t{','.join(owners)}\n" for n, owners in run.items())

            gaps.append(gap_line(title, min(run), max(run), {n for n in run if run[n]}))
            own = {n for n in run if "L000" in run[n]}
            if own:
                library_gaps.append(gap_line(title, min(own), max(own), own))

            promise = rng.randrange(12)
            promised.write(f"{title}\t5-20\t{promise}\n")
            if run.keys().isdisjoint(range(5, 21)):
                idle_promises.append(f"promised:{titles}")
            volume = rng.choice(list(run))
            shelves[title, volume] = set(run[volume])

            # Every tenth title has two exceptions, which overlap each other and its promise.
            excepted = [] if titles % 10 else [(1, 12, titles % 3), (8, 30, titles % 7)]
            for first, last, n in excepted:
                exceptions.append(f"{title}\t{first}-{last}\t{n}\n")
                if run.keys().isdisjoint(range(first, last + 1)):
                    idle_exceptions.append(f"excepted:{len(exceptions)}")
            minimums[title, volume] = minimum_for(volume, promise, excepted)
            lowered += [(title, n) for n in run if minimum_for(n, promise, excepted) > MINIMUM + 1]
            requests += [(title, volume, library) for library in run[volume] + ["L001"]]

    with open("excepted", "w") as file:
        file.writelines(exceptions)

    assert lastcopies("build", "held", *RULES, "-o", "reg") == [
        f"lastcopies: {place}: covers no listed volume" for place in idle_promises + idle_exceptions
    ]
    lastcopies("stats", "reg")
    stats = {name: int(n) for name, n in (line.split("\t") for line in printed().splitlines())}
    size = os.path.getsize("reg")
    print(stats, f"{copies} copies, {os.path.getsize('held')} bytes in, {size} bytes out")
    assert stats["volumes"] == volumes and stats["depth"] <= 8
    assert stats["stored changes"] < 3 * stats["owner sets"] and size < 5 * volumes

    check_members()

    lastcopies("dump", "reg")
    assert filecmp.cmp("held", "out", shallow=False)
    lastcopies("who", "reg", title, str(volume))
    assert printed().splitlines()[1:] == run[volume]
    lastcopies("gaps", "reg")
    assert printed() == "".join(gaps)
    lastcopies("gaps", "reg", "--library", "L000")
    assert printed() == "".join(library_gaps)

    rng.shuffle(requests)
    with open("asked", "w") as asked:
        asked.writelines(f"{title}\t{volume}\t{library}\n" for title, volume, library in requests)
    lastcopies("check", "reg", "asked", exit_code=1)
    for (title, volume, library), line in zip(requests, printed().splitlines(), strict=True):
        shelf = shelves[title, volume]
        is_safe = library in shelf and len(shelf) > minimums[title, volume]
        if is_safe:
            shelf.remove(library)
        verdict = "approved" if is_safe else "refused"
        assert line.split("\t")[:4] == [title, str(volume), library, verdict], line
    print(len(requests), "requests")

    check_records(printed(), shelves, lowered)


main(int(sys.argv[1]) if len(sys.argv) > 1 else 2_000_000)
