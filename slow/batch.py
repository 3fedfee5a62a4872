#!/usr/bin/env python3
"""Times a program on a designer's batch of trays, and checks that its answers haven't changed.

    slow/batch.py PROGRAM [WORD]   runs the trays, or those with WORD in their names
    slow/batch.py --draw NAME      prints one tray

batch.expected has a digest of all that the first, untuned version printed for each tray.
"""
import hashlib
import pathlib
import random
import shutil
import subprocess
import sys
import tempfile
import time

sys.path.insert(0, str(pathlib.Path(__file__).resolve().parent.parent / "test"))
import helpers

MOVES = list(helpers.MOVES.values())


def open_tray(side, rng):
    tiles = {
        (y, x): "#" if (roll := rng.random()) < 1 / 6 else "~" if roll < 1 / 6 + 1 / 20 else "."
        for y in range(side) for x in range(side)
    }
    for _ in range(3 + side // 32):
        tiles[rng.randrange(side), rng.randrange(side)] = rng.choice("^v<>")
    return tiles


def dry_maze(side, rng):
    rows = [row.replace("o", ".").replace("@", "~") for row in helpers.maze(side, rng)]
    return {(y, x): symbol for y, row in enumerate(rows) for x, symbol in enumerate(row)}


def slide(tiles, here, move):
    arrow, down, right = move
    while True:
        ahead = (here[0] + down, here[1] + right)
        if any(tiles.get(place, "#") not in ".~" + arrow for place in (here, ahead)):
            return here
        here = ahead
        if tiles[here] == "~":
            return here


def without_traps(tiles, rng):
    """Walls up every cell from which a droplet can't get back to the others."""
    while True:
        sources = {place: [] for place, symbol in tiles.items() if symbol != "#"}
        for place in sources:
            for move in MOVES:
                sources[slide(tiles, place, move)].append(place)

        def basin(home):
            for _ in range(50):
                home = slide(tiles, home, rng.choice(MOVES))
            found, waiting = {home}, [home]
            while waiting:
                new = set(sources[waiting.pop()]) - found
                found |= new
                waiting += sorted(new)
            return found

        traps = sources.keys() - max(map(basin, rng.sample(sorted(sources), 5)), key=len)
        if not traps:
            return tiles
        tiles |= dict.fromkeys(traps, "#")


def cut_in_two(tiles, side):
    return tiles | {(y, side // 2 + 1): "#" for y in range(side)}


# Each kind has a way to draw it, and a number of droplets if there isn't one on every open cell.
KINDS = {
    "open": (lambda side, rng: without_traps(open_tray(side, rng), rng), None),
    "open-few": (open_tray, 36),
    "open-traps": (open_tray, None),
    "open-cut": (lambda side, rng: cut_in_two(open_tray(side, rng), side), None),
    "maze": (dry_maze, None),
    "maze-few": (dry_maze, 36),
    "maze-cut": (lambda side, rng: cut_in_two(dry_maze(side, rng), side), None),
}


def draw(name):
    kind, side = name.rsplit("-", 1)
    rng, side = random.Random(name), int(side)
    make, droplets = KINDS[kind]
    tiles = make(side, rng)
    places = [place for place, symbol in tiles.items() if symbol in ".~"]
    for place in rng.sample(places, droplets) if droplets else places:
        tiles[place] = "o" if tiles[place] == "." else "@"
    return "".join("".join(tiles[y, x] for x in range(side)) + "\n" for y in range(side))


def measure(program, name):
    """Returns a digest of the output, the seconds that it took, and the most megabytes in use.

    The last is 0 if GNU time isn't installed.
    """
    with tempfile.NamedTemporaryFile("r") as peak:
        timer = shutil.which("time")
        command = ([timer, "-f", "%M", "-o", peak.name] if timer else []) + [program, "--stats"]
        drawing, start = draw(name), time.monotonic()
        run = subprocess.run(command, input=drawing, capture_output=True, text=True)
        seconds = time.monotonic() - start
        digest = hashlib.sha256(f"{run.returncode}{run.stdout}{run.stderr}".encode()).hexdigest()
        return digest[:16], seconds, int((peak.read() or "0").split()[-1]) // 1000


def main(program, word=""):
    lines = pathlib.Path(__file__).with_suffix(".expected").read_text().splitlines()
    expected = dict(line.split() for line in lines)
    names = [f"{kind}-{side}" for side in (16, 32, 64, 128, 256) for kind in KINDS]
    total, peak, changed = 0, 0, False
    for name in (name for name in names if word in name):
        digest, seconds, megabytes = measure(program, name)
        note = "" if digest == expected.get(name) else f"  CHANGED to {digest}"
        print(f"{name:15} {seconds:7.3f} s {megabytes:5} MB{note}", flush=True)
        total, peak, changed = total + seconds, max(peak, megabytes), changed or bool(note)
    print(f"{'all':15} {total:7.3f} s {peak:5} MB")
    return int(changed)


if sys.argv[1] == "--draw":
    print(draw(sys.argv[2]), end="")
else:
    sys.exit(main(*sys.argv[1:]))
