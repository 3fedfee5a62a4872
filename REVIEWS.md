# Reviews

## 2027-01-08, at 025b054

**No bug was found.**

### What was tried
- About 54,000 random trays, of up to 16 by 16 or strips of up to 4 by 129, against a separate model, at the default limits and at tiny ones. It checked sequences, pairs and their counts, frames, `--within` at each edge, and about 1,170 repairs. It checked "shortest" and "ruled out" wherever its own search finished. Nothing differed.
- About 7,000 mazes, open trays, rooms and regular patterns, most of up to 128 by 128 and a few of 255 by 255, many with `--repair`. None panicked. The slowest repair that was timed took 78 s, for 4,095 patches at 255 by 255.
- Odd text (empty, CRLF, a byte order mark, bad UTF-8, NUL), bad and extreme options, a full disk, and 1, 2 and 4 cores.
- Larger trays are not covered: the machine stopped during that batch, and its results were lost.

### Known gaps, for the owner to decide
README.md or NOTES.md names each of these. A `/` in a drawing starts a new row.

1. **`--memory` doesn't cover the table of pairs.** Draw 181 by 181 of `~`, starting with `@@`. One tilt gathers it, but with `--memory 1` it takes 1,049 MB, with no warning. At 128 by 128 it takes 273 MB, so doubling the side costs about 16 times as much. Should a tray whose table won't fit be refused first?
2. **`--within` can't decide a wide range of limits.** With `--fill`, examples/rockery.txt exits with 1 at 12, with 3 at 13 and at 31, and with 0 at 32. `--help` only mentions exit 1, so a script that tests for 1 would pass a level that may be over its limit. This is the open question in NOTES.md.
3. **`--repair` does nothing for an undecided tray, and doesn't say so.** Take examples/rockery.txt, draw a droplet on every floor cell and patch, and make its first row all `@`. Add the rows `v/o#<./.o^o/v..~/<o~>`, each padded on the right with walls. It exits with 3 after 5 s. Yet one patch, at row 37, column 2, gets it gathered in 43 tilts.
4. **`--repair` can miss a simple repair on a tray with gaps.** Both of these get "No repair was found, but one may exist."
   - `<o.>/oo>o/v#~./~#^^`. With two patches, making the first row `<@~>`, RLDRU gathers it.
   - `<o>^/<.o</o<.~/.o>v`, padded on the right and below with walls to 17 columns and 16 rows. With one column of wall less, it's repaired by a patch at row 2, column 2.
