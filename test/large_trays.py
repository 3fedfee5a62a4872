#!/usr/bin/env python3
"""Runs the built program on large trays, and replays its answers by a separate copy of the rules."""
import re

from helpers import MOVES, gathering_length, maze, run, run_on_one_core_too

CLOCKWISE = str.maketrans("^>v<", ">v<^")


def the_beam_steps_millions_of_boards_and_shortens_the_sequence():
    rows = maze(31)
    first = run(rows, "--effort", "0", "--memory", "1")
    best = run(rows, "--stats", "--memory", "128")
    assert gathering_length(rows, best) < 0.8 * gathering_length(rows, first)
    assert int(best.stderr.split()[0].replace(",", "")) > 2_000_000, best.stderr
    assert "shortest" not in best.stdout, best.stdout


def one_core_gives_the_same_answer():
    rows = maze(41)
    gathering_length(rows, run_on_one_core_too(rows, "--effort", "1", "--memory", "32", "--stats"))


def thousands_of_droplets_are_gathered():
    rows = maze(127)
    gathering_length(rows, run(rows, "--effort", "2", "--memory", "128"))


def a_pair_is_checked_over_millions_of_placements():
    rows = maze(127)
    result = run([left + "#" + right for left, right in zip(rows, reversed(rows))])
    assert result.returncode == 1, result
    *pair, placements = map(int, re.findall(r"\d+", result.stdout.replace(",", "")))
    assert pair == [1, 1, 1, 129] and placements > 1_000_000, result


def a_large_table_is_audited_before_the_answer_is_undecided():
    result = run(maze(127), "--effort", "0", "--memory", "1")
    assert result.returncode == 3 and result.stdout.startswith("Undecided: any two"), result


def one_droplet_needs_no_tilts_however_large_the_tray():
    rows = ["@" + "~" * 999] + ["~" * 1000] * 999
    assert gathering_length(rows, run(rows)) == 0


def a_table_of_pairs_that_would_take_all_the_memory_is_refused():
    for side, mebibytes in (600, 123597), (300, 7725), (257, 4161):
        result = run(["@@".ljust(side, "~")] + ["~" * side] * (side - 1), timeout=60)
        assert (result.returncode, result.stdout) == (2, ""), result
        assert f"table of pairs needs {mebibytes} MiB" in result.stderr, result


def a_blocked_gap_does_not_slow_down_an_open_tray():
    rows = ["o" * 600] * 600
    rows[300] = "o" * 300 + ">#" + "o" * 298
    result = run(rows, timeout=60)
    assert result.returncode == 0 and " in 3 tilts:" in result.stdout, result


def nor_do_traps_that_catch_droplets_on_any_tilt():
    inner = ["o" * 598] * 598
    pockets = ["o" + "^" * 597] + inner
    pinwheel = [list(row) for row in inner]
    for at, (arrow, down, right) in zip((100, 200, 300, 400), MOVES.values()):
        pinwheel[at][at], pinwheel[at + down][at + right] = arrow, "#"

    # Any first tilt puts droplets in a trap, which those on the rim can't get to.
    result = run(map("".join, pinwheel), timeout=60)
    assert result.returncode == 1 and "can't all be gathered" in result.stdout, result

    for _ in MOVES:
        pockets = ["".join(row).translate(CLOCKWISE) for row in zip(*reversed(pockets))]
        result = run(pockets, timeout=60)
        assert result.returncode == 0 and " in 2 tilts:" in result.stdout, result


def a_long_sequence_is_found_if_its_boards_fit_in_memory():
    rows = maze(127)
    gathering_length(rows, run(rows, "--effort", "0", "--memory", "8"))


def a_limit_on_tilts_only_fails_a_tray_as_far_as_lengths_were_ruled_out():
    rows, options = maze(127), ["--effort", "0", "--memory", "8", "--stats"]
    usual = run(rows, *options)
    _, letters, standing = usual.stdout.splitlines()
    ruled_out = int(re.search(r"\d+", standing)[0])
    for limit, code in (ruled_out, 1), (ruled_out + 1, 3), (len(letters) - 1, 3), (len(letters), 0):
        result = run(rows, *options, "--within", str(limit))
        assert (result.returncode, result.stderr) == (code, usual.stderr), result
        if code == 0:
            assert result.stdout == usual.stdout, result
        else:
            assert letters not in result.stdout, result


the_beam_steps_millions_of_boards_and_shortens_the_sequence()
one_core_gives_the_same_answer()
thousands_of_droplets_are_gathered()
a_pair_is_checked_over_millions_of_placements()
a_large_table_is_audited_before_the_answer_is_undecided()
one_droplet_needs_no_tilts_however_large_the_tray()
a_table_of_pairs_that_would_take_all_the_memory_is_refused()
a_blocked_gap_does_not_slow_down_an_open_tray()
nor_do_traps_that_catch_droplets_on_any_tilt()
a_long_sequence_is_found_if_its_boards_fit_in_memory()
a_limit_on_tilts_only_fails_a_tray_as_far_as_lengths_were_ruled_out()
