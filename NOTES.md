# Notes

## Open questions about the spec
- **It names two answers, and there are four.** Every pair may be able to meet while the whole set can't, because merging one pair strands another droplet. The command says so when a complete search shows it. That question is PSPACE-complete for automata in general, so if the searches reach their limits first, it says that it's undecided, with an exit code of its own.
- **Does a sticky patch hold a droplet for good?** Taken as no: it stops a droplet that slides onto it, and the next tilt moves that droplet on.
- **Can a one-way gap be crossed sideways?** Taken as no: it's a gap in a wall, so a droplet enters and leaves it only along its arrow.
- **May the "unpruned search" skip boards that are provably useless?** Taken as no: it skips only boards that it has already seen. So a long sequence may be the shortest without being called so.
- **Must the table of pairs always come first?** Taken as yes, for two or more droplets that aren't plainly apart. So even two neighbors on 1,000 by 1,000 patches run out of memory, whatever `--memory` says. The alternative is to skip a table that's larger than `--memory` and search without it, which would answer those, but leave some large trays undecided that get a sequence today.

## Rules that must always hold
1. A tilt never raises the number of droplets, and never loses one.
2. Every sequence that's printed leaves exactly one droplet.
3. If two droplets are said never to meet, no sequence of tilts brings them together. Every placement that they can reach has been checked, and the printed count is the number of those.
4. A sequence is called shortest only when an unpruned search of this tray and these droplets has found none shorter. The same goes for the lengths that are said to be ruled out.
5. A tray is called impossible only if no sequence gathers it, and never just because a search gave up.
6. A tilt of the bitboard moves every droplet just as sliding them one at a time would.
7. If any two droplets are said to be able to meet, each pair has a sequence that brings it together.
8. A droplet slides straight ahead, to the first place where README.md's table of symbols says that it stops.
9. The command never exits with an answer's code if that answer couldn't be written.

## Other rules
- The same tray and options give the same answer on every run, with any number of cores.
- A tray with no droplets is bad input. One with a single droplet is gathered in 0 tilts, and its sequence is an empty line.
- A sequence is always the second line of the output, with nothing else on it.
- Rows and columns count from 1, and include any border that was drawn.
- Blanks at the end of a row or of the drawing are ignored. Any other space, an unknown symbol or a row of another width is refused.
- If several pairs can never meet, the first in reading order is named.
- A droplet can come to rest in a gap whose far side is blocked, and then never leaves it. `--show` draws it as `o`.
- `--effort 0` skips the beam search. More effort usually gives a shorter sequence, but not always.
- `--memory` and `--effort` are counted by the tray's size, the boards reached and their droplets (src/measures.stet), and not by the memory or time that's really used. The search for a first sequence is charged at most about 4 bytes for each droplet on a board and 80 for the board, however large the tray is.
