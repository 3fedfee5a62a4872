#!/usr/bin/env python3
"""Checks that each example in README.md prints what's shown below it."""
import pathlib
import re
import subprocess
import textwrap

PROJECT = pathlib.Path(__file__).resolve().parent.parent

# An example is an indented command, and the indented or empty lines up to the next one.
EXAMPLE = re.compile(r"^    \$ (.*)\n((?:    (?!\$ ).*\n|\n)*)", re.MULTILINE)

examples = EXAMPLE.findall((PROJECT / "README.md").read_text())
assert examples
for command, shown in examples:
    result = subprocess.run(
        command.replace("tmp/main", '"$PROGRAM"'),
        shell=True, cwd=PROJECT, capture_output=True, text=True,
    )
    assert result.stdout + result.stderr == textwrap.dedent(shown).rstrip() + "\n", result
