"""What the scripts share: running the program, drawing mazes, and replaying a sequence.

The replay has its own copy of the rules, so that it can't share a mistake with the program.
"""
import os
import random
import re
import subprocess

MOVES = {"U": ("^", -1, 0), "D": ("v", 1, 0), "L": ("<", 0, -1), "R": (">", 0, 1)}


def run(rows, *options, **settings):
    return subprocess.run(
        [os.environ["PROGRAM"], *options],
        input="\n".join(rows), capture_output=True, text=True, **settings,
    )


def run_on_one_core_too(rows, *options):
    """Also checks that one core prints the same, if this system can hold a program to one."""
    together = run(rows, *options)
    if hasattr(os, "sched_setaffinity"):
        core = min(os.sched_getaffinity(0))
        alone = run(rows, *options, preexec_fn=lambda: os.sched_setaffinity(0, {core}))
        assert (alone.stdout, alone.stderr) == (together.stdout, together.stderr)
    return together


def replay(rows, letters):
    tiles = {(y, x): symbol for y, row in enumerate(rows, 1) for x, symbol in enumerate(row, 1)}

    def roll(here, letter):
        arrow, down, right = MOVES[letter]
        while True:
            ahead = (here[0] + down, here[1] + right)
            if any(tiles.get(place, "#") not in ".o~@" + arrow for place in (here, ahead)):
                return here
            here = ahead
            if tiles[here] in "~@":
                return here

    droplets = {place for place, symbol in tiles.items() if symbol in "o@"}
    for letter in letters:
        droplets = {roll(place, letter) for place in droplets}
    return droplets


def gathering_length(rows, result):
    assert result.returncode == 0, result
    heading, letters, _ = result.stdout.splitlines()
    _, row, column, length = re.findall(r"\d+", heading.replace(",", ""))
    assert replay(rows, letters) == {(int(row), int(column))}, heading
    assert len(letters) == int(length), heading
    return len(letters)


def maze(side, rng=None):
    """Draws a maze with no loops, a droplet on every cell, and a patch at every junction."""
    rng = rng or random.Random(side)
    cells, path = {(0, 0)}, [(0, 0)]
    steps = [move[1:] for move in MOVES.values()]
    while path:
        y, x = path[-1]
        ways = [
            (a, b) for a, b in steps
            if 0 <= y + 2 * a < side and 0 <= x + 2 * b < side and (y + 2 * a, x + 2 * b) not in cells
        ]
        if not ways:
            path.pop()
            continue
        a, b = rng.choice(ways)
        path.append((y + 2 * a, x + 2 * b))
        cells |= {(y + a, x + b), path[-1]}

    def symbol(y, x):
        if (y, x) not in cells:
            return "#"
        return "@" if sum((y + a, x + b) in cells for a, b in steps) > 2 else "o"

    return ["".join(symbol(y, x) for x in range(side)) for y in range(side)]
