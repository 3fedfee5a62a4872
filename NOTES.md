# Notes

## Rules that must always hold
1. A tilt slides each droplet straight ahead, to the first place where README.md's table of symbols says that it stops. That's so whether the droplets move one at a time or all at once, as a bitboard.
2. A tilt never raises the number of droplets, and never loses one.
3. Every sequence that's printed leaves exactly one droplet. With `--within N`, it has at most N tilts.
4. A sequence is called shortest only when an unpruned search of this tray and these droplets has found none shorter. The same goes for the lengths that are said to be ruled out, and for "can't be gathered within N tilts".
5. If two droplets are said never to meet, no sequence of tilts brings them together. Every placement that they can reach has been checked, and the printed count is the number of those.
6. If any two droplets are said to be able to meet, each pair has a sequence that brings it together.
7. A tray is called impossible only if no sequence gathers it, and never just because a search gave up or its table of pairs didn't fit.
8. A repair's drawing differs from the designer's only by the listed patches. With the same options, it gets the printed sequence, and it gets none if any one of those patches is taken away.
9. "No patches can help" is said only if no choice of patches lets those two droplets meet.
10. No table of pairs is made whose estimated size is over `--table-memory`.
11. The command never exits with an answer's code if that answer couldn't be written.

## Other rules
These are the ones that neither SPEC.md nor README.md gives.

- The same tray and options give the same answer on every run, with any number of cores.
- Blanks at the end of a row or of the drawing are ignored. Any other space, an unknown symbol or a row of another width is refused.
- A tray with no droplets is bad input. One with a single droplet is gathered in 0 tilts.
- A sequence is always the second line of the output, with nothing else on it. That line is empty for 0 tilts.
- Rows and columns count from 1, and include any border that was drawn.
- A droplet can come to rest in a gap whose far side is blocked, and then never leaves it. `--show` draws it as `o`.
- Bad options are refused before the tray is read.
- The unpruned search skips only boards that it has already seen. So a long sequence may be the shortest without being called so.
- `--effort 0` skips the beam search. More effort usually gives a shorter sequence, but not always.
- `--memory` and `--effort` are counted by the tray's size, the boards reached and their droplets (src/measures.stet), and not by the memory or time that's really used. The search for a first sequence is charged at most about 4 bytes for each droplet on a board and 80 for the board, however large the tray is.
- A tray that's refused for `--table-memory` gets just that one line, with any options, even `--stats`. The MiB that it names have no commas, so that they can be passed back. They can be more than `--table-memory` takes, but only above some 32 million cells.
- `--within` changes no count of `--stats`.
- On a tray without gaps, `--repair` gives up only at `--memory`, `--effort` or `--table-memory`.
- A tray that a room dooms gets "No repair was found, but one may exist.", even where it has been shown that there's none.
