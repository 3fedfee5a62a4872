#!/usr/bin/env python3
"""Runs a program on rows of patches that are longer than the table's largest distance.

    slow/longest_rows.py PROGRAM

It takes about ten minutes, and 10 GB of memory.
"""
import subprocess
import sys


def expect_undecided(row):
    command = [sys.argv[1], "--effort", "0", "--memory", "1", "--table-memory", "10000"]
    result = subprocess.run(command, input=row, capture_output=True, text=True)
    assert result.returncode == 3 and result.stdout.startswith("Undecided: any two"), result


# The squares of these droplets' distances add up to more than an Int holds. The audit also has to
# work back from the meetings, since the table doesn't have the longest distances.
expect_undecided("@" * 100_000)
