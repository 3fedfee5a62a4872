#!/usr/bin/env python3
"""Checks that the built program soon gives up on a tray whose room no patches can gather."""
from helpers import run

HALL = """
ooo@oooooooo@oo@
ooooooooo@oooooo
@oo#oooo#oo@oo@o
@ooo#ooo@ooooooo
ooooo@@@ooo#oooo
ooooo@oooooooooo
o#oooo@o@@ooo@@o
#oooo#oooooo##o@
@@oo#o@@@oo@o#@o
@o@oo@oo#ooo@oo@
""".split()

DOOR_AND_ROOM = ["##v", ">^.@@", "o@<^.", "~>@~v", "^~v^", "v..>^"]

NO_REPAIR = "No repair was found, but one may exist.\n"


def walled(rows, side):
    return [row.ljust(side, "#") for row in rows + [""] * (side - len(rows))]


def a_crowded_hall_does_not_slow_down_the_answer():
    result = run(walled(HALL + DOOR_AND_ROOM, 16), "--repair", timeout=60)
    assert result.returncode == 1 and result.stdout == (
        "The droplets can't all be gathered, although any two of them can meet.\n"
        "A complete search found that every sequence leaves two or more.\n" + NO_REPAIR
    ), result


def nor_does_a_hall_whose_table_of_pairs_would_take_gigabytes():
    # The droplet in this pocket slides past its door, so the usual answer needs no table.
    pocket = [".......", ".##.##.", ".#o..#.", ".#####.", "......."]
    hall = [row.ljust(240, "~") for row in pocket + [""] * 235]
    result = run(walled(hall + DOOR_AND_ROOM, 246), "--repair", timeout=30)
    assert result.returncode == 1 and result.stdout.endswith(NO_REPAIR), result


def no_repair_is_tried_if_the_tray_is_undecided():
    result = run(walled(HALL + DOOR_AND_ROOM, 16), "--repair", "--memory", "1", "--effort", "0")
    assert result.returncode == 3 and result.stdout == (
        "Undecided: any two droplets can meet, but no sequence was found that gathers them all.\n"
        "An unpruned search ruled out up to 7 tilts before it reached --memory.\n"
        "No repair was tried, since the tray may not need one.\n"
    ), result


a_crowded_hall_does_not_slow_down_the_answer()
nor_does_a_hall_whose_table_of_pairs_would_take_gigabytes()
no_repair_is_tried_if_the_tray_is_undecided()
