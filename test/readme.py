#!/usr/bin/env python3
"""Runs README.md's example with the built program, $PROGRAM, and compares what it prints."""
import os
import pathlib
import re
import subprocess

readme = (pathlib.Path(__file__).parent.parent / "README.md").read_text()
os.symlink(os.environ["PROGRAM"], "lastcopies")

# Each step is an indented command after "$ ", and then the indented lines that it prints.
steps = re.findall(r"^    \$ (.*)\n((?:    [^$].*\n)*)", readme, re.MULTILINE)
assert steps
for command, shown in steps:
    done = subprocess.run(command, shell=True, capture_output=True, text=True)
    expected = "".join(f"{line[4:]}\n" for line in shown.splitlines())
    exit_code = int("\trefused\t" in expected)
    assert (done.stdout, done.stderr, done.returncode) == (expected, "", exit_code), done
