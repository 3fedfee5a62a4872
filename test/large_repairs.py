#!/usr/bin/env python3
"""Has the built program repair large trays, and checks each repair by running its drawing."""
import random
import re

from helpers import gathering_length, maze, run, run_on_one_core_too


def patched(rows, places):
    return [
        "".join({".": "~", "o": "@"}[s] if (y, x) in places else s for x, s in enumerate(row, 1))
        for y, row in enumerate(rows, 1)
    ]


def patches_in_repair(rows):
    """Checks all that a repair of a tray with --fill says, and counts its patches."""
    options = ["--fill", "--effort", "1", "--memory", "32"]
    result = run(rows, "--repair", *options, timeout=120)
    assert result.returncode == 4, result
    words, drawing = result.stdout.split("\n\n")
    lines = words.splitlines()
    places = [tuple(map(int, re.findall(r"\d+", line))) for line in lines[3:]]
    assert places == sorted(set(places)) and drawing.splitlines() == patched(rows, places), words

    plain = run(drawing.splitlines(), *options)
    aside = f", after adding {len(places)} patch{'es' * (len(places) > 1)}:"
    assert lines[:3] == plain.stdout.replace(":", aside).splitlines(), words
    gathering_length(drawing.replace(".", "o").replace("~", "@").splitlines(), plain)
    for place in places:
        assert run(patched(rows, set(places) - {place}), *options).returncode == 1, place
    return len(places)


def bare_maze(side):
    return [re.sub("[o@]", ".", row) for row in maze(side)]


def a_maze_without_patches_is_repaired():
    assert patches_in_repair(bare_maze(65)) <= 41


def an_open_tray_is_repaired():
    rng = random.Random(128)
    rows = [["#" if rng.random() < 1 / 20 else "." for _ in range(128)] for _ in range(128)]

    # A droplet in one of these pockets slides past its door, unless a patch stops it there. So
    # all but one of the six need a patch.
    for at in range(10, 128, 20):
        for y, line in enumerate([".......", ".##.##.", ".#...#.", ".#####.", "......."]):
            rows[at + y][at:at + 7] = line
    assert patches_in_repair(["".join(row) for row in rows]) == 5


def a_repair_is_the_same_on_one_core():
    options = "--repair --fill --effort 1 --memory 32 --stats".split()
    result = run_on_one_core_too(bare_maze(41), *options)
    assert result.returncode == 4, result


def a_repair_is_given_up_at_the_limits():
    result = run(bare_maze(127), "--repair", "--fill", "--effort", "0", "--memory", "1", timeout=60)
    assert result.returncode == 1 and result.stdout.endswith("but one may exist.\n"), result


def a_long_chain_of_rooms_does_not_slow_down_a_repair():
    ends = ["#.#", "...", "#.#", "o.."]
    rows = [("o>" * 10_000 if y == 1 else "#" * 20_000) + end for y, end in enumerate(ends)]
    result = run(rows, "--repair", "--effort", "0", "--memory", "64", timeout=60)
    assert result.returncode == 4 and "after adding 1 patch:" in result.stdout, result


a_maze_without_patches_is_repaired()
an_open_tray_is_repaired()
a_repair_is_the_same_on_one_core()
a_repair_is_given_up_at_the_limits()
a_long_chain_of_rooms_does_not_slow_down_a_repair()
