#!/usr/bin/env python3
"""Runs the examples in README.md in order, and expects each to print what's shown below it."""
import os
import pathlib
import re
import shlex
import subprocess

readme = (pathlib.Path(__file__).resolve().parent.parent / "README.md").read_text(encoding="utf-8")
examples = re.findall(r"^    \$ tiers (.*)\n((?:    [^$].*\n)*)", readme, re.MULTILINE)
assert examples and len(examples) == readme.count("$ tiers")

for arguments, shown in examples:
    command = [os.environ["PROGRAM"], *shlex.split(arguments)]
    run = subprocess.run(command, capture_output=True, encoding="utf-8")
    expected = re.sub(r"^    ", "", shown, flags=re.MULTILINE)
    outcome = (1, "", expected) if expected.startswith("tiers: refused") else (0, expected, "")
    assert (run.returncode, run.stdout, run.stderr) == outcome, run
