# One Tilt Moves Them All

This command is for people who design tilt puzzles. A puzzle is a tray with walls and droplets on it. When you tilt the tray, every droplet slides, and droplets that meet become one. You draw a tray as text, and the command finds one sequence of tilts that gathers all the droplets, or says why there's none. It can also check that a tray takes no more than so many tilts, and suggest how to repair one that can't be gathered.

## Solving a tray

Build the command with `stet build`, which writes tmp/main. Then give it a drawing, as a file or on standard input.

    $ cat examples/courtyard.txt
    ###########
    #o.~.#...o#
    #.#..~.#..#
    #.~o.#.~o.#
    ##v###.<..#
    #o..~...#o#
    ###########
    $ tmp/main examples/courtyard.txt
    Gathered 6 droplets at row 6, column 2 in 7 tilts:
    ULDRDLL
    This is a shortest sequence, as an unpruned search confirmed.

The second line of the answer is the sequence, where `U`, `D`, `L` and `R` tilt the tray up, down, left and right. Each droplet slides that way until something stops it. Droplets don't block each other, and those that stop on the same cell merge. Add `--show` to see the tray after each tilt.

## Drawing a tray

A tray is a rectangle of any size, and its rim is a wall whether you draw one or not.

| Symbol | What it is |
|-|-|
| `#` | A wall |
| `.` and `o` | Floor, and floor with a droplet |
| `~` and `@` | A sticky patch, and one with a droplet. A droplet that slides onto it stops there until the next tilt |
| `^` `v` `<` `>` | A one-way gap. A droplet enters and leaves it only along the arrow |

## Reading the answer

The answers and the options refer to three parts of the command's work. In all of them, a *board* is one arrangement of the droplets on the tray.

- The **table of pairs** comes first. It says whether any two droplets can ever meet, and in how many tilts.
- The **beam search** looks for a short sequence. It tilts many boards at once and keeps only the most promising, so it's fast, but it can miss the shortest.
- The **unpruned search** then tries every shorter sequence, until it has finished or has reached its limit on memory. Only this search can show that a sequence is the shortest.

There are four answers. The first is **a sequence,** as above. On a large tray, the unpruned search usually can't finish, and the answer says how far it got. Here `--fill` puts a droplet on every floor cell and patch.

    $ tmp/main --fill examples/rockery.txt
    Gathered 812 droplets at row 1, column 1 in 32 tilts:
    ULDRURRDRDLLURRURULLURURULURDLUL
    A shorter one may exist. An unpruned search ruled out up to 12 tilts before it reached --memory.

The second is **a pair of droplets that can never meet.** If there are several such pairs, it names the first in reading order.

    $ tmp/main examples/two-wells.txt
    The droplets at row 3, column 2 and row 3, column 8 can never meet.
    Checked every placement that they can reach (2 in all).

The third is that **the droplets can't all be gathered,** because bringing some together always strands another.

    $ tmp/main examples/dilemma.txt
    The droplets can't all be gathered, although any two of them can meet.
    A complete search found that every sequence leaves two or more.

The fourth is that the tray is **undecided.** Every pair can meet, but the searches reached their limits without finding a sequence. Try more `--memory` and `--effort` then.

## Options and exit codes

| Option | What it does |
|-|-|
| `--fill` | Starts with a droplet on every floor cell and patch |
| `--show` | Draws the tray after each tilt. Each drawing is called a frame |
| `--within N` | Fails a tray that takes more than N tilts |
| `--repair` | Says where to add sticky patches, if the tray can't be gathered |
| `--effort N` | Sets how hard the beam search tries. The default is 10 |
| `--memory MIB` | Limits how many boards a search may reach. The default is 512, and more can confirm a longer sequence as the shortest |
| `--table-memory MIB` | Refuses a tray whose table of pairs would be larger than this. The default is 4096 |
| `--stats` | Says how many boards were stepped, or tilted, on standard error |

| Exit code | What it means |
|-|-|
| 0 | A sequence was printed |
| 1 | There can be no sequence, or none that meets `--within` |
| 2 | The input is bad, or its table of pairs is too large |
| 3 | The tray is undecided |
| 4 | `--repair` repaired the tray |
| 101 | The answer couldn't be written |
| 102 | The machine refused the command memory |

## Checking a limit on tilts

Use `--within N` to check that a tray can be gathered in N tilts or fewer.

    $ tmp/main --within 6 examples/courtyard.txt
    The droplets can't be gathered within 6 tilts.
    $ tmp/main --within 20 --fill examples/rockery.txt
    Undecided: no sequence was found within 20 tilts, but one may exist.
    The best that was found has 32 tilts. An unpruned search ruled out up to 12 tilts before it reached --memory.

It runs the same searches, and then holds their answer to the limit. It can't be used with `--repair`.

| What the searches found | It prints | Exit code |
|-|-|-|
| A sequence of N tilts or fewer | The usual answer | 0 |
| A longer one, and that N tilts aren't enough | The first answer above, with no frames | 1 |
| A longer one, but N tilts weren't ruled out | The second, with no frames | 3 |
| No sequence | The usual answer | 1 or 3, as usual |

So **a script should treat 3 as "not known",** and not as a failed level. On a large tray that covers a wide range of limits, such as 13 to 31 for the rockery. More `--effort` may find a shorter sequence, and more `--memory` may rule out more tilts.

## Repairing a tray

Use `--repair` to find a few sticky patches that let a tray be gathered.

    $ tmp/main --repair examples/crossing.txt
    Gathered 2 droplets at row 3, column 1 in 2 tilts, after adding 1 patch:
    DL
    This is a shortest sequence, as an unpruned search confirmed.
    Add a patch at row 3, column 2.

    .o.
    #.#
    o~.
    #.#

It only acts on a tray that can't be gathered, for either reason, and only turns floor into patches. The drawing is yours with those patches, and without the droplets that `--fill` added. The first three lines are what that drawing gets with the same options, and `--show` draws its frames. The patches may not be the fewest possible, but without any one of them the drawing gets no sequence with those options. `--memory`, `--effort` and `--table-memory` apply to each tray that's tried, and `--stats` counts the boards of them all.

An undecided tray gets its usual answer and this line, and exits with 3.

    No repair was tried, since the tray may not need one.

If there's no repair, it prints the usual answer and one of these lines, and exits with 1.

    No patches can help: walls or gaps part the droplets at row 1, column 2 and row 4, column 5.
    No repair was found, but one may exist.

The first names the first two droplets in reading order that have no cell which both could reach, even a step at a time. The second means either that there's no repair although no two droplets are parted, as in `<o>.<o>`, or that the search [missed one](#where-a-repair-can-be-missed).

## What's proved, and what's tested

The proofs cover the answer that's worked out for a tray. Reading your drawing and options beforehand, and printing the answer afterwards, are only tested.

**Proved**
- A droplet slides straight the way that the tray is tilted, until a wall, the rim, a patch or a gap first stops it.
- A tilt never raises the number of droplets, never loses one, and never moves one into a wall or off the tray.
- The search for a shortest sequence tilts the whole tray at once. That moves every droplet just as sliding them one at a time would.
- If a sequence is called shortest, no shorter one gathers the droplets.
- If up to N tilts are "ruled out", or the droplets "can't be gathered within N tilts", no sequence of N or fewer gathers them.
- `--within N` never answers with a sequence of more than N tilts, or with a repair. Unless the usual answer has a longer sequence, you get the usual answer.
- If the sequence found is too long for `--within N`, and N tilts have been ruled out, the tray fails. It isn't left undecided.
- A repair is only looked for if the tray can't be gathered. If `--repair` gets an answer with no sequence, it either looks for one or says that it didn't.
- No table of pairs is made whose estimate is over `--table-memory`, for your tray or any that `--repair` tries. A tray is only refused for its table if that estimate is over the limit, and then it gets no answer.
- The command never exits with the code of an answer or a repair if what it printed couldn't be written.

**Checked on every run.** The program checks these answers before it gives them, and panics if a check fails. It's proved that each check is made, and is enough.
- A sequence brings every droplet to the cell that's named.
- If two droplets "can never meet", no sequence of any length brings them together. The count of placements that they can reach is exact. It includes the start, and the same two cells with the droplets swapped count as another placement.
- If it says that any two droplets can meet, each pair has a sequence that brings it together.
- If the droplets "can't all be gathered", no sequence of any length gathers them.
- A repaired tray differs from yours only in that the listed cells of floor are patches. Its sequence gathers every droplet, and is the one that the repaired tray gets with the same `--memory` and `--effort`.
- Take any one of a repair's patches away, and no sequence is found with that `--memory` and `--effort`. That tray may only be undecided, so a longer search might do without the patch.
- If "no patches can help", the two droplets that are named never meet, whichever floor is patched.

**Only tested**
- Reading the drawing, and reading and applying options such as `--fill`, `--memory` and `--effort`.
- Printing the answer: its words, rows and columns, the frames of `--show`, the repaired drawing and its list of patches, and the count of `--stats`.
- Which exit code each answer has, and what `--help` says of them.
- That the estimate of a table's size is close, that the default is enough for 256 by 256, and that a tray which isn't refused gets the same answer whatever `--table-memory` is.
- That a run ends, and doesn't panic.
- That the pair which is named is the first in reading order.
- That a sequence is found unless `--memory` or `--effort` runs out, and that it's fairly short even when it isn't called shortest. The proofs would allow "undecided" for any tray whose pairs can all meet.
- That `--repair` finds a repair where this page says it does, uses few patches, notices droplets that no patches can help, and soon gives up on a tray that has a room whose droplets can neither leave nor be gathered. The proofs would allow "No repair was found" for any tray.

The claims are in src/geometry.stet and src/rules.stet (tilts), src/solver.stet (answers), src/verdicts.stet (`--within`), src/repair.stet (repairs) and src/main.stet (the command). The longer proofs are in src/proofs/.

The searches and the table are compared with plain versions on generated trays. test/large_trays.py replays the built program's answers on mazes of up to 127 by 127, test/large_repairs.py checks its repairs, test/doomed_rooms.py checks that it gives up in time, test/readme_examples.py runs the examples on this page, and test/same_answers.sh compares the program's answers with those of the first, untuned version. `slow/longest_rows.py tmp/main` tries distances too long for the table, in ten minutes and 10 GB.

## Limits and timings

### What the options limit

`--within` and `--effort` take a whole number from 0 to 1000000000. `--memory` and `--table-memory` take one from 1 to 1000000000.

The beam search takes under a second at the default `--effort`. `--memory` holds each search to about as many boards as would fill that many MiB, though on a large tray it usually needs far less. The table of pairs is on top of that.

### Trays that are too large

This draws a tray of 300 by 300 patches, which is refused.

    $ python3 -c "for _ in range(300): print('~' * 300)" | tmp/main --fill
    tilt: the table of pairs needs 7725 MiB, which is more than --table-memory allows

If droplets can come to rest on n cells, the table of pairs is estimated at n² bytes, rounded up to whole MiB. Cells that droplets only start on, and that every tilt treats alike, count as one. The table may take about 1% more, or only half as much on an open tray. If the estimate is over `--table-memory`, the tray is refused before that memory is taken, and gets no answer. Give the number that's named, and it isn't refused.

The default is enough for any tray of up to 256 by 256. A tray that needs no table is never refused: one with a single droplet, and most that have two which can't get to the same cell. Checking such a pair can take a bit for each two cells that they could be on, which no option limits.

### How long an answer takes

These trays have a droplet on every open cell. They were run at the default settings on four shared cores with AVX-512, where times vary by a third from run to run. With only AVX2, the largest take up to twice as long.

| Tray | Droplets | Tilts | Boards stepped | Time | Memory |
|-|-:|-:|-:|-:|-:|
| Open, 32 by 32 | 853 | 23 | 8.8 million | 0.9 s | 190 MB |
| Open, 64 by 64 | 3,415 | 63 | 2.9 million | 0.9 s | 95 MB |
| Open, 128 by 128 | 13,555 | 183 | 430,000 | 0.7 s | 60 MB |
| Open, 256 by 256 | 54,574 | 555 | 86,000 | 2.8 s | 470 MB |
| Maze, 256 by 256 | 32,767 | 10,755 | 160,000 | 2.1 s | 530 MB |

`slow/batch.py tmp/main` times these and 30 more, and checks that no answer has changed.

Two kinds of full tray are much slower than those above. If it's nearly all patches and has traps, which are places that a droplet can't slide out of, the search for a first sequence measures every pair after each tilt, which takes 17 s at 150 by 150. And a sequence is replayed a cell at a time, which takes 7 s for one open row of 80,000 cells.

### Where a repair can be missed

`--repair` tries many choices of patches, and each makes a tray of its own. It can miss a repair in three cases.

- A choice was undecided at `--memory` and `--effort`.
- A choice had a table of pairs that's too large for `--table-memory`. Such a choice gets no sequence, even if that misses a repair whose own table would fit, since the search may try more patches on the way than a repair would keep. That can happen even if your tray needed no table, but at the default it can't on a tray of up to 256 by 256.
- The tray has gaps, and none of the choices that it tries works. It adds patches that lead out of each trap, then adds up to 2,047 more around the droplets that are stuck, and takes none away until it has a sequence. So it can miss a repair that needs some floor left bare, or patches far from those droplets.

A small tray gets more tries, as this table says.

| Cells that aren't walls | Floor cells, with or without droplets | A repair is found whenever |
|-|-|-|
| Up to 256 | Up to 8 | Any choice of patches gets a sequence |
| Up to 256 | More | A single patch gets a sequence |

### How long a repair can take

These times are at the defaults, and nothing is printed until the end.

- **Finding one.** The solver runs once for each patch, to show that it's needed. So with `--fill`, a patchless maze of 65 by 65 (30 to 45 patches) takes about 2 s and an open tray of 128 by 128 (5 to 10) takes 2 to 4 s. But a maze of 129 by 129 (190) takes 15 s, and an open tray of 256 by 256 (25) takes 45 s.
- **Giving up on a tray that a room dooms.** A room is a part of the tray that droplets can't leave. If a short search shows that its droplets can't be gathered, the rest of the tray isn't searched. That usually adds under a second to the usual answer. If the room has more than 8 floor cells or 256 cells, a dozen tables of pairs may still be made, each of which takes up to 10 s at 256 by 256.
- **Giving up otherwise.** Each choice of patches that a short search can't decide gets the whole solver, which takes up to about 20 s, even if it ends in "can't all be gathered". A tray with up to 256 cells that aren't walls can have about 270 such choices, so **at worst it takes over an hour.** A larger tray has about a dozen, or a few more without gaps. That's rare, and less `--memory` and `--effort` shorten it.
- **Very large trays.** Each trap is tried as the place to gather, across the whole tray. Five droplets on 1000 by 1000, with 30% of the cells walls, were stopped after nine minutes of that.

## How it works

src/main.stet reads the drawing, src/verdicts.stet works out what to say, and src/wording.stet puts that into words. A verdict starts from the answer of src/solver.stet, which runs these five steps in turn. The last two step whole-tray bitboards (src/boards.stet), eight at a time, where a tilt is a few masked shifts however many droplets there are.

1. **src/herding.stet** looks for two droplets that have no cell in common to get to, and shows that the pairs before them can meet. That settles most hopeless trays at once.
2. **src/pairs.stet** otherwise works out how many tilts each pair of resting places needs to meet (src/triangle.stet). If either step finds two droplets that never can, src/apart.stet confirms it from the plain rules in src/rules.stet, and that's the answer.
3. **src/greedy.stet** finds a first sequence by merging the nearest pair, and backs up when that strands a droplet. If it runs out of boards, there's no sequence.
4. **src/beam.stet** looks for a shorter one, keeping the boards whose droplets are closest to meeting. src/widening.stet runs wider beams until the effort is spent.
5. **src/unpruned.stet** tries every shorter sequence, as far as `--memory` allows.

If steps 3 and 4 end with no sequence, src/audit.stet checks the table of pairs before an answer rests on it. That takes about as long as making the table did.

src/measures.stet says what `--memory` and `--effort` count.

src/repair.stet starts from the solver's answer. src/parting.stet looks for two droplets that no patches can help. Otherwise src/drains.stet finds the traps that a droplet can't slide out of, and the fewest patches on the way from each to one of them. Both use the graphs in src/moves.stet. src/patching.stet adds more patches if that isn't enough, tries a small tray's choices one by one (src/choices.stet), and drops the patches that steps 2 and 3 can do without (src/trials.stet). The droplets of each room are tried alone first (src/rooms.stet). Last, the whole solver runs without each patch, and with them all.
