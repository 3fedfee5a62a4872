# Reviews

## 2027-01-08, at 025b054

**No bug was found.**

### What was tried
- About 54,000 random trays, of up to 16 by 16 or strips of up to 4 by 129, against a separate model, at the default limits and at tiny ones. It checked sequences, pairs and their counts, frames, `--within` at each edge, and about 1,170 repairs. It checked "shortest" and "ruled out" wherever its own search finished. Nothing differed.
- About 7,000 mazes, open trays, rooms and regular patterns, most of up to 128 by 128 and a few of 255 by 255, many with `--repair`. None panicked. The slowest repair that was timed took 78 s, for 4,095 patches at 255 by 255.
- Odd text (empty, CRLF, a byte order mark, bad UTF-8, NUL), bad and extreme options, a full disk, and 1, 2 and 4 cores.
- Larger trays are not covered: the machine stopped during that batch, and its results were lost.

### Known gaps, for the owner to decide
README.md or NOTES.md names each of these. A `/` in a drawing starts a new row.

1. **`--memory` doesn't cover the table of pairs.** Draw 181 by 181 of `~`, starting with `@@`. One tilt gathers it, but with `--memory 1` it takes 1,049 MB, with no warning. At 128 by 128 it takes 273 MB, so doubling the side costs about 16 times as much. Should a tray whose table won't fit be refused first?
2. **`--within` can't decide a wide range of limits.** With `--fill`, examples/rockery.txt exits with 1 at 12, with 3 at 13 and at 31, and with 0 at 32. `--help` only mentions exit 1, so a script that tests for 1 would pass a level that may be over its limit. This is the open question in NOTES.md.
3. **`--repair` does nothing for an undecided tray, and doesn't say so.** Take examples/rockery.txt, draw a droplet on every floor cell and patch, and make its first row all `@`. Add the rows `v/o#<./.o^o/v..~/<o~>`, each padded on the right with walls. It exits with 3 after 5 s. Yet one patch, at row 37, column 2, gets it gathered in 43 tilts.
4. **`--repair` can miss a simple repair on a tray with gaps.** Both of these get "No repair was found, but one may exist."
   - `<o.>/oo>o/v#~./~#^^`. With two patches, making the first row `<@~>`, RLDRU gathers it.
   - `<o>^/<.o</o<.~/.o>v`, padded on the right and below with walls to 17 columns and 16 rows. With one column of wall less, it's repaired by a patch at row 2, column 2.

## 2027-01-08, second review, at 1195e7b

**One bug was found, and it's slowness.** No wrong answer or panic was seen.

### Bug: `--repair` can take nearly nine minutes on a 16 by 16 tray
Run `tmp/main --repair --stats` on this. Its lower room was found by searching for a hard case, and none of the random trays below was slow.

    ooo@oooooooo@oo@
    ooooooooo@oooooo
    @oo#oooo#oo@oo@o
    @ooo#ooo@ooooooo
    ooooo@@@ooo#oooo
    ooooo@oooooooooo
    o#oooo@o@@ooo@@o
    #oooo#oooooo##o@
    @@oo#o@@@oo@o#@o
    @o@oo@oo#ooo@oo@
    ##v#############
    >^.@@###########
    o@<^.###########
    ~>@~v###########
    ^~v^############
    v..>^###########

- **What it did.** It printed nothing for 520 s, and stepped 1,561,128,340 boards. Then it said that the droplets can't all be gathered, and "No repair was found, but one may exist." Without `--repair` it answers in 2 s.
- **The right answer** is the same one, in seconds. The five droplets below row 11 can't leave their room, and a separate model shows that none of the 32 ways to patch its floor gathers them. So no patch in the upper room can matter. With the upper room's droplets taken away, `--repair` gives this answer in 0.01 s.
- **README.md doesn't warn of it.** It allows 15 s for each tray that's undecided on the way. But of the 122 trays that have one more patch than this, only one is undecided, and the other 121 exit with 1.

### What was tried
- Large trays, one at a time: nearly empty ones of up to 2000 by 2000, open ones of up to 1000 by 1000, mazes of up to 513 by 513, a tray cut in two, and a row and a column of a million cells. The slowest took 25 s, or 49 s with `--repair`. A separate model replayed the repairs of the mazes, and the sequences of the nearly empty trays with up to 300,000 droplets. The other answers were only timed.
- About 12,500 random trays, with `--repair` where it applies, that have a room behind a one-way gap, or many patches and gaps. Their sequences and repairs were replayed, and none took over 8 s. Then about 190,000 small two-room trays, in a search for those whose pairs can all meet but which can't be gathered.
- Links, a loop of links, a folder, pipes, a slow writer, odd file names, a file cut short, a drawing given twice, closed standard streams, and the program's output piped back into it.
- Odd spellings of the number after `--within`, distances of 253 to 257 tilts, `--memory 4096`, the largest `--effort` and `--memory`, and `--show` for 10,755 tilts.

### Known gaps, for the owner to decide
The four above are still open. Gap 1 also shows at the default limits: five droplets on 1000 by 1000, with 30% of the cells walls, exit with 102 and a stack trace, and a full maze of 513 by 513 takes 8 GB. README.md warns of both.
