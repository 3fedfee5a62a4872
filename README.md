# One Tilt Moves Them All

Tilt a tray, and every droplet on it slides. Droplets that meet become one. This command finds one sequence of tilts that gathers them all, or says why there's none.

Build it with `stet build`, which writes tmp/main.

    $ cat examples/courtyard.txt
    ###########
    #o.~.#...o#
    #.#..~.#..#
    #.~o.#.~o.#
    ##v###.<..#
    #o..~...#o#
    ###########
    $ tmp/main examples/courtyard.txt
    Gathered 6 droplets at row 6, column 2 in 7 tilts:
    ULDRDLL
    This is a shortest sequence, as an unpruned search confirmed.
    $ tmp/main examples/two-wells.txt
    The droplets at row 3, column 2 and row 3, column 8 can never meet.
    Checked every placement that they can reach (2 in all).
    $ tmp/main examples/dilemma.txt
    The droplets can't all be gathered, although any two of them can meet.
    A complete search found that every sequence leaves two or more.
    $ tmp/main --fill examples/rockery.txt
    Gathered 812 droplets at row 1, column 1 in 32 tilts:
    ULDRURRDRDLLURRURULLURURULURDLUL
    A shorter one may exist. An unpruned search ruled out up to 12 tilts before it reached --memory.

## Drawing a tray

A tray is a rectangle of any size, and its rim is a wall whether you draw one or not. It's read from the file that you name, or from standard input.

| Symbol | What it is |
|-|-|
| `#` | A wall |
| `.` and `o` | Floor, and floor with a droplet |
| `~` and `@` | A sticky patch, and one with a droplet. A droplet that slides onto it stops there until the next tilt |
| `^` `v` `<` `>` | A one-way gap. A droplet enters and leaves it only along the arrow |

A tilt is `U`, `D`, `L` or `R`. Each droplet slides that way until something stops it. Droplets don't block each other, and those that stop on the same cell merge.

| Option | What it does |
|-|-|
| `--fill` | Starts with a droplet on every floor cell and patch |
| `--show` | Draws the tray after each tilt |
| `--effort N` | Sets how hard the beam search tries. The default, 10, takes under a second |
| `--memory MIB` | Limits how many boards a search may reach, to about those that would fill this much memory (512). On a large tray it usually needs far less. More can confirm a longer sequence as the shortest |
| `--stats` | Says how many boards were stepped, on standard error |

It exits with 0 for a sequence, 1 if there can be none, and 2 for bad input. It exits with 3 if it's undecided, which means that every pair can meet, but the searches reached their limits without a sequence. Try more `--memory` and `--effort` then. It exits with 101 if the answer couldn't be written, and with 102 if the machine refuses it memory.

## How it works

src/solver.stet runs these in turn. The last two step whole-tray bitboards (src/boards.stet), eight at a time, where a tilt is a few masked shifts however many droplets there are.

1. **src/herding.stet** looks for two droplets that have no cell in common to get to, and shows that the pairs before them can meet. That settles most hopeless trays at once.
2. **src/pairs.stet** otherwise works out how many tilts each pair of resting places needs to meet (src/triangle.stet). If either step finds two droplets that never can, src/apart.stet confirms it from the plain rules in src/rules.stet, and that's the answer.
3. **src/greedy.stet** finds a first sequence by merging the nearest pair, and backs up when that strands a droplet. If it runs out of boards, there's no sequence.
4. **src/beam.stet** looks for a shorter one, keeping the boards whose droplets are closest to meeting. src/widening.stet runs wider beams until the effort is spent.
5. **src/unpruned.stet** tries every shorter sequence, as far as `--memory` allows.

If steps 3 and 4 end with no sequence, src/audit.stet checks the table of pairs before an answer rests on it. That takes about as long as making the table did.

These trays have a droplet on every open cell. They were run at the default settings on four shared cores with AVX-512, where times vary by a third from run to run. With only AVX2, the largest take up to twice as long.

| Tray | Droplets | Tilts | Boards stepped | Time | Memory |
|-|-:|-:|-:|-:|-:|
| Open, 32 by 32 | 853 | 23 | 8.8 million | 0.9 s | 190 MB |
| Open, 64 by 64 | 3,415 | 63 | 2.9 million | 0.9 s | 95 MB |
| Open, 128 by 128 | 13,555 | 183 | 430,000 | 0.7 s | 60 MB |
| Open, 256 by 256 | 54,574 | 555 | 86,000 | 2.8 s | 470 MB |
| Maze, 256 by 256 | 32,767 | 10,755 | 160,000 | 2.1 s | 530 MB |

`slow/batch.py tmp/main` times these and 30 more, and checks that no answer has changed.

The table of pairs comes on top of `--memory`. If droplets can rest on n cells it takes up to n² bytes, or about half that for an open tray, so a tray with 200,000 such cells is too much for most machines. That holds even for two droplets, though not for one.

Two kinds of full tray are much slower than those above. If it's nearly all patches and has traps, the greedy search measures every pair after each tilt, which takes 17 s at 150 by 150. And a sequence is replayed a cell at a time, which takes 7 s for one open row of 80,000 cells.

## What's proved, and what's tested

The claims about the answers are on `solve` in src/solver.stet, and the longer proofs are in src/proofs/. They're about the tray and the droplets that were read, and about runs that give an answer. Where something is checked on a run, a failed check stops the program with a panic and no answer. That it never comes to that, and that a run ends, is only tested.

**Proved**
- A droplet slides straight the way that the tray is tilted, and stops at the first place where a wall, the rim, a patch or a gap stops it, and nowhere else (src/geometry.stet).
- A tilt never raises the number of droplets, never loses one, and never moves one into a wall or off the tray.
- The unpruned search's tilt of a bitboard moves every droplet just as sliding them one at a time would, on a tray of any shape.
- If a sequence is called shortest, no shorter one gathers these droplets on this tray. If up to N tilts are ruled out, no sequence of N or fewer does. Both come from an unpruned search of this puzzle. Its fingerprints aren't trusted: each run checks that a board is only skipped for one that was kept, and compares the two in full.
- Once a tray has been solved, the command exits with that answer's code only if its output was written.

**Checked on every run that gives the answer,** with a proof that the check is made and is enough
- A sequence is replayed by the plain rules, so it brings every droplet to the cell that's named.
- A pair is only declared apart after a visit to every placement that it can reach, so no sequence of any length brings it together. The count is exactly the number of those placements. The start is one of them, and swapping the two droplets makes another.
- "Any two can meet" is only said after the table of pairs has passed its audit, so it's true of every two droplets.
- A tray is only called impossible if no sequence of any length gathers it. Either the unpruned search ran out of boards, or the greedy search did. In that case, each board that it didn't tilt is checked to have a pair that the audited table says can't meet.

**Only tested**
- Reading the drawing, `--fill`, `--show`, turning the solver's answer into words, rows and columns and printing those, and which exit code each answer has.
- That the pair which is named is the first.
- That the searches find a sequence when there's room, and give up only at `--memory` or `--effort`. The proofs would allow "undecided" for any tray whose pairs can all meet.
- The distances in the table of pairs, and the beam, with its own way of tilting a board that's mostly empty. A slip there could only give a longer sequence, a less decided answer or a panic.

The searches and the table are compared with plain versions on generated trays. test/large_trays.py replays the built program's answers on mazes of up to 127 by 127, and test/same_answers.sh compares them with those of the first, untuned version. `slow/longest_rows.py tmp/main` tries distances too long for the table, in ten minutes and 10 GB.
