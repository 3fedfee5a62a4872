# One Tilt Moves Them All

Tilt a tray, and every droplet on it slides. Droplets that meet become one. This command finds one sequence of tilts that gathers them all, or says why there's none.

Build it with `stet build`, which writes tmp/main.

    $ cat examples/courtyard.txt
    ###########
    #o.~.#...o#
    #.#..~.#..#
    #.~o.#.~o.#
    ##v###.<..#
    #o..~...#o#
    ###########
    $ tmp/main examples/courtyard.txt
    Gathered 6 droplets at row 6, column 2 in 7 tilts:
    ULDRDLL
    This is a shortest sequence, as an unpruned search confirmed.
    $ tmp/main examples/two-wells.txt
    The droplets at row 3, column 2 and row 3, column 8 can never meet.
    Checked every placement that they can reach (2 in all).
    $ tmp/main examples/dilemma.txt
    The droplets can't all be gathered, although any two of them can meet.
    A complete search found that every sequence leaves two or more.
    $ tmp/main --fill examples/rockery.txt
    Gathered 812 droplets at row 1, column 1 in 32 tilts:
    ULDRURRDRDLLURRURULLURURULURDLUL
    A shorter one may exist. An unpruned search ruled out up to 12 tilts before it reached --memory.

## Drawing a tray

A tray is a rectangle of any size, and its rim is a wall whether you draw one or not. It's read from the file that you name, or from standard input.

| Symbol | What it is |
|-|-|
| `#` | A wall |
| `.` and `o` | Floor, and floor with a droplet |
| `~` and `@` | A sticky patch, and one with a droplet. A droplet that slides onto it stops there until the next tilt |
| `^` `v` `<` `>` | A one-way gap. A droplet enters and leaves it only along the arrow |

A tilt is `U`, `D`, `L` or `R`. Each droplet slides that way until something stops it. Droplets don't block each other, and those that stop on the same cell merge.

| Option | What it does |
|-|-|
| `--fill` | Starts with a droplet on every floor cell and patch |
| `--show` | Draws the tray after each tilt |
| `--effort N` | Sets how hard the beam search tries. The default, 10, takes about two seconds |
| `--memory MIB` | Sets roughly how much memory a search may fill with boards (512). More can confirm a longer sequence as the shortest |
| `--stats` | Says how many boards were stepped, on standard error |

It exits with 0 for a sequence, 1 if there can be none, and 2 for bad input. It exits with 3 if it's undecided, which means that every pair can meet, but the searches reached their limits without a sequence. Try more `--memory` and `--effort` then.

## How it works

src/solver.stet runs these in turn. The last three step whole-tray bitboards (src/bitboard.stet), where a tilt is a few masked shifts however many droplets there are.

1. **src/pairs.stet** works out how many tilts each pair of resting places needs to meet. If two droplets never can, src/apart.stet confirms it from the plain rules in src/rules.stet, and that's the answer.
2. **src/greedy.stet** finds a first sequence by merging the nearest pair, and backs up when that strands a droplet. If it runs out of boards, there's no sequence.
3. **src/beam.stet** looks for a shorter one on all cores, keeping the boards whose droplets are closest to meeting. src/widening.stet runs wider beams until the effort is spent.
4. **src/unpruned.stet** tries every shorter sequence, as far as memory allows.

These are random trays with a droplet on every open cell, at the default settings on four cores.

| Tray | Droplets | Tilts | Boards stepped | Time | Memory |
|-|-:|-:|-:|-:|-:|
| 32 by 32 | 812 | 32 | 11.7 million | 2.6 s | 0.5 GB |
| 64 by 64 | 3,237 | 82 | 3.0 million | 2.9 s | 0.5 GB |
| 128 by 128 | 13,008 | 229 | 440,000 | 4.6 s | 0.5 GB |
| 256 by 256 | 52,167 | 790 | 89,000 | 37 s | 1.3 GB |

The table of pairs comes on top of `--memory`. If droplets can rest on n cells it takes n² bytes, and more while it's built, so a tray with 100,000 such cells is too much for most machines.

## What's proved, and what's tested

The proofs are about the plain rules, which slide one droplet at a time. That a slide obeys the table of symbols above is only tested, against a separate model.

- **Proved:** a tilt never raises the number of droplets, never loses one, and never moves one into a wall or off the tray.
- **Checked on every run:** a sequence is replayed by the plain rules before it's printed. It's proved that the solver returns no sequence without that, and that one which passes brings every droplet to the cell that it names.
- **Checked on every run:** a pair is only declared apart after a visit to every placement that it can reach. It's proved that no sequence of any length brings such a pair together. The printed count of placements is only tested.
- **Proved:** the solver calls a sequence shortest only if the unpruned search reported it, or reported nothing shorter. It says that no sequence exists for a tray whose pairs can all meet only if a search reported that it ran out of boards. That those reports are right is only tested.
- **Only tested:** the bitboards, the table of pairs and the three searches, which are compared with plain versions on generated trays; reading the drawing; and the wording of the answer. test/large_trays.py replays the built program's answers on mazes of up to 127 by 127.
