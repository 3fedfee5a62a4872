# Notes

## Open questions about the spec
1. Is `--table-memory` "too small" for a repair if the repaired tray's table would fit, but not that of a choice with more patches, which the search tries on the way? For now it is: that choice gets no sequence, and the search adds no more to it. At the default, no tray of up to 256 by 256 is affected.

## Rules that must always hold
1. A tilt never raises the number of droplets, and never loses one.
2. Every sequence that's printed leaves exactly one droplet.
3. If two droplets are said never to meet, no sequence of tilts brings them together. Every placement that they can reach has been checked, and the printed count is the number of those.
4. A sequence is called shortest only when an unpruned search of this tray and these droplets has found none shorter. The same goes for the lengths that are said to be ruled out, and for "can't be gathered within N tilts".
5. A tray is called impossible only if no sequence gathers it, and never just because a search gave up or its table of pairs didn't fit.
6. A tilt of the bitboard moves every droplet just as sliding them one at a time would.
7. If any two droplets are said to be able to meet, each pair has a sequence that brings it together.
8. A droplet slides straight ahead, to the first place where README.md's table of symbols says that it stops.
9. The command never exits with an answer's code if that answer couldn't be written.
10. A repair's sequence gathers every droplet on the printed drawing, with the same options, and that drawing differs from the designer's only by the listed patches.
11. If any one added patch is taken away, the drawing gets no sequence with the same options.
12. "No patches can help" is said only if no choice of patches lets those two droplets meet.
13. With `--within N`, no printed sequence has more than N tilts.
14. No table of pairs is made whose estimated size is over `--table-memory`.

## Other rules
- There are four answers: a sequence, a pair that can never meet, a tray that's impossible although every pair can meet, and undecided. `--within` adds two: a tray that takes more tilts than that, and one that's undecided at that limit.
- A patch holds a droplet only until the next tilt, and a gap is never crossed sideways.
- The unpruned search skips only boards that it has already seen. So a long sequence may be the shortest without being called so.
- The table of pairs comes first, for two or more droplets that aren't plainly apart. Only such a tray is refused for `--table-memory`, with any options, and that one line is all that it gets, even with `--stats`.
- The MiB that a refusal names have no commas, so that they can be passed back. They can be more than `--table-memory` takes, but only above some 32 million cells.
- The same tray and options give the same answer on every run, with any number of cores.
- A tray with no droplets is bad input. One with a single droplet is gathered in 0 tilts, and its sequence is an empty line.
- A sequence is always the second line of the output, with nothing else on it.
- Rows and columns count from 1, and include any border that was drawn.
- Blanks at the end of a row or of the drawing are ignored. Any other space, an unknown symbol or a row of another width is refused.
- If several pairs can never meet, the first in reading order is named.
- A droplet can come to rest in a gap whose far side is blocked, and then never leaves it. `--show` draws it as `o`.
- `--effort 0` skips the beam search. More effort usually gives a shorter sequence, but not always.
- `--memory` and `--effort` are counted by the tray's size, the boards reached and their droplets (src/measures.stet), and not by the memory or time that's really used. The search for a first sequence is charged at most about 4 bytes for each droplet on a board and 80 for the board, however large the tray is.
- `--repair` acts only on a tray that can't be gathered, in either wording. It only turns floor into patches, and keeps them few, though not always the fewest.
- A repair exits with 4. Its first three lines are what the printed drawing gets with the same options, but for ", after adding …". The drawing leaves out the droplets that `--fill` added.
- "No patches can help" names the first pair in reading order with no cell that both could step to. It comes after the usual answer, as "No repair was found" does, and both exit with 1.
- On a tray without gaps, `--repair` gives up only at `--memory`, `--effort` or `--table-memory`.
- On a tray with up to 256 cells that aren't walls, `--repair` finds a repair whenever a single patch would do. If up to 8 of them are floor, it finds one whenever any choice would do.
- A tray that a room dooms gets "No repair was found, but one may exist.", even where it has been shown that there's none.
- `--repair` on an undecided tray adds "No repair was tried, …", and still exits with 3.
- `--memory`, `--effort` and `--table-memory` apply to each tray that `--repair` tries, and `--stats` counts the boards of them all.
- `--within N` changes no search, and so no count of `--stats`. It only replaces an answer whose sequence has more than N tilts, and `--show` then draws no frames.
- If the sequence has more than N tilts, but N weren't ruled out, the tray is undecided and exits with 3.
- A tray that takes more than N tilts gets one line, and exits with 1. One that can't be gathered at all, or for which no sequence was found, gets its usual answer, whatever lengths were ruled out.
- N is a whole number from 0 to 1,000,000,000. Anything else is bad input, and so is `--within` with `--repair`. Both are refused before the tray is read.
