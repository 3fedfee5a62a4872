// These tests run the real main on a simulated machine.
import server/scenarios { CommandResult, run_command }
import ./plain
import ./samples
import ./spots { Spots }

// This tray has just one shortest sequence, so the answer doesn't depend on how ties are broken.
const chute = "o.\n#v\n#o\n"

const rockery: Str = embed "../examples/rockery.txt"

// A row of patches takes a tilt for each cell, and a mebibyte doesn't hold all the boards on the
// way.
const long_row: Text = "@{"~".repeat(19)}".repeat(125)

// A droplet can rest on every cell of this tray.
fn sticky_square(side: Int, droplets: Str) -> Text {
  "{droplets.pad_end(side, '~')}\n{"{"~".repeat(side)}\n".repeat(side - 1)}"
}

fn with_tool(scene: fn()) {
  scenarios.run(main, autostart: false, files: [("chute", chute)], scene)
}

fn refusal(message: Str) -> CommandResult {
  CommandResult { exit_code: 2, stderr: "tilt: {message}\n" }
}

fn boards_stepped(options: Str, drawing: Str) -> Int {
  stats = run_command("--stats {options}", input: drawing).stderr
  stats.cut(' ').0.replace(",", "").to_int() else panic("there's no count")
}

fn help_for(option: Str) -> Text {
  help = run_command("--help").stdout
  "{help.lines().first_where(line => line.trim_start().starts_with(option)) else panic("no help")}"
}

const chute_answer = """
  Gathered 2 droplets at row 3, column 2 in 2 tilts:
  RD
  This is a shortest sequence, as an unpruned search confirmed.

  """

// The usual answers

test "the tray comes from a file or from standard input" with scenarios {
  with_tool(() => {
    expected = CommandResult { stdout: chute_answer }
    expect run_command("chute") == expected
    expect run_command(each("", "-"), input: chute) == expected
  })
}

test "a file may have CR LF, and blanks after a row or the drawing" with scenarios {
  with_tool(() => {
    scenarios.write_file("chute.txt", "o. \r\n#v\r\n#o\r\n\r\n")
    expect run_command("chute.txt") == CommandResult { stdout: chute_answer }
  })
}

test "one droplet needs no tilts" with scenarios {
  with_tool(() => {
    lines = run_command("", input: ".o").stdout.lines().map(line => "{line}")
    expect lines[..2] == ["Gathered 1 droplet at row 1, column 2 in 0 tilts:", ""]
  })
}

test "--fill starts with a droplet everywhere" with scenarios {
  with_tool(() => {
    expect run_command("--fill", input: "..\n#v\n#.").stdout
      == chute_answer.replace("2 droplets", "3 droplets")
  })
}

test "--show draws each tilt, and --stats counts the boards" with scenarios {
  frames = """

    Start: 2 droplets
    o.
    #v
    #o

    Tilt 1, right: 2 droplets
    .o
    #v
    #o

    Tilt 2, down: 1 droplet
    ..
    #v
    #o

    """
  with_tool(() => {
    expect run_command("chute --show").stdout == chute_answer + frames
    expect run_command("chute --stats").stderr == "16 boards were stepped.\n"
  })
}

test "--show draws a droplet that rests in a gap" with scenarios {
  stdout = """
    Gathered 2 droplets at row 1, column 5 in 2 tilts:
    RR
    This is a shortest sequence, as an unpruned search confirmed.

    Start: 2 droplets
    o>@.>#

    Tilt 1, right: 2 droplets
    .>@.o#

    Tilt 2, right: 1 droplet
    .>~.o#

    """
  with_tool(() => {
    expect run_command("--show", input: "o>@.>#\n") == CommandResult { stdout }
  })
}

test "a pair that can never meet is named" with scenarios {
  stdout = """
    The droplets at row 1, column 1 and row 2, column 3 can never meet.
    Checked every placement that they can reach (2 in all).

    """
  with_tool(() => {
    expect run_command("", input: "o#.\n.#o").stdout == stdout.replace("2 in", "3 in")
    expect run_command("", input: "o##\n.#o") == CommandResult { exit_code: 1, stdout }
  })
}

test "a tray can be impossible although every pair can meet" with scenarios {
  stdout = """
    The droplets can't all be gathered, although any two of them can meet.
    A complete search found that every sequence leaves two or more.

    """
  with_tool(() => {
    expect run_command("", input: samples.dilemma) == CommandResult { exit_code: 1, stdout }
  })
}

fn bound_for_long_row() -> Text {
  :out_of_memory(ruled_out) = plain.unpruned_search(Puzzle.parse(long_row), none, 1 << 20).finding
    else panic("the plain search finished")
  "An unpruned search ruled out up to {ruled_out.with_commas()} tilts before it reached --memory."
}

test "it says when a search reached its limit" with scenarios {
  set_time_limit(120s)
  stdout = """
    Undecided: any two droplets can meet, but no sequence was found that gathers them all.
    {bound_for_long_row()}

    """
  with_tool(() => {
    expect run_command("--memory 1 --effort 0", input: long_row)
      == CommandResult { exit_code: 3, stdout }
  })
}

test "the beam gets past that limit, since it keeps far less of each board" with scenarios {
  set_time_limit(120s)
  bound = bound_for_long_row()
  with_tool(() => {
    gathered = run_command("--memory 1 --effort 1", input: long_row)
    expect gathered.exit_code == 0
    expect gathered.stdout.lines()[1].size == 2480
    expect gathered.stdout.lines()[2] == "A shorter one may exist. {bound}"
  })
}

test "with no effort and little memory, it gives the first sequence that it found" with scenarios {
  stdout = """
    Gathered 812 droplets at row 1, column 1 in 49 tilts:
    LULDRURDLURULLURDRURURULULUDLDLDRURURURULLURRULUL
    A shorter one may exist. An unpruned search ruled out up to 6 tilts before it reached --memory.

    """
  with_tool(() => {
    expect run_command("--fill --memory 1 --effort 0", input: rockery) == CommandResult { stdout }
  })
}

test "bad input is refused" with scenarios {
  with_tool(() => {
    expect run_command("chute --memory 0").exit_code == 2
    expect run_command("x") == refusal("\"x\": no such file or folder")
    expect run_command("", input: "") == refusal("the drawing is empty")
    expect run_command("", input: "o.\n.")
      == refusal("row 2 is 1 wide, but the first row is 2 wide")
    expect run_command("", input: "o.o\n..\n")
      == refusal("row 2 is 2 wide, but the first row is 3 wide")
    expect run_command("", input: "ox")
      == refusal("row 1, column 2: expected one of # . o ~ @ ^ v < >")
    expect run_command("", input: each("..", ".~.\n"))
      == refusal("there are no droplets: draw some as o, or use --fill")
  })
}

// --repair

test "--repair leaves a tray that can be gathered alone" with scenarios {
  with_tool(() => {
    expect run_command("chute --repair") == CommandResult { stdout: chute_answer }
    expect run_command("chute --repair --show --stats") == run_command("chute --show --stats")
  })
}

test "--repair names the first two droplets that no patches can help" with scenarios {
  walled = """
    The droplets at row 1, column 2 and row 3, column 1 can never meet.
    Checked every placement that they can reach (6 in all).
    No patches can help: walls or gaps part the droplets at row 1, column 2 and row 4, column 5.

    """
  gapped = """
    The droplets at row 1, column 1 and row 1, column 5 can never meet.
    Checked every placement that they can reach (1 in all).
    No patches can help: walls or gaps part the droplets at row 1, column 1 and row 1, column 5.

    """
  with_tool(() => {
    expect run_command("--repair", input: ".o.##\n#.###\no..##\n#.##o\n")
      == CommandResult { exit_code: 1, stdout: walled }
    expect run_command("--repair", input: "o<o>o\n")
      == CommandResult { exit_code: 1, stdout: gapped }
  })
}

test "--repair says when it found nothing" with scenarios {
  stdout = """
    The droplets at row 1, column 2 and row 1, column 6 can never meet.
    Checked every placement that they can reach (3 in all).
    No repair was found, but one may exist.

    """
  with_tool(() => {
    expect run_command(each("--repair", "--repair --show"), input: "<o>.<o>\n")
      == CommandResult { exit_code: 1, stdout }
  })
}

test "--repair says where to add a patch" with scenarios {
  stdout = """
    Gathered 2 droplets at row 3, column 1 in 2 tilts, after adding 1 patch:
    DL
    This is a shortest sequence, as an unpruned search confirmed.
    Add a patch at row 3, column 2.

    .o.
    #.#
    o~.
    #.#

    """
  with_tool(() => {
    expect run_command("--repair", input: samples.crossing)
      == CommandResult { exit_code: 4, stdout }
  })
}

test "a repaired drawing leaves out the droplets that --fill added" with scenarios {
  stdout = """
    Gathered 11 droplets at row 4, column 3 in 6 tilts, after adding 1 patch:
    ULDLRD
    This is a shortest sequence, as an unpruned search confirmed.
    Add a patch at row 2, column 3.

    ##o#
    #o~.
    .#.#
    oo~.
    #.##

    """
  with_tool(() => {
    expect run_command("--repair --fill", input: "##o#\n#o..\n.#.#\noo~.\n#.##\n")
      == CommandResult { exit_code: 4, stdout }
  })
}

test "--show draws the repaired tray's frames" with scenarios {
  stdout = """
    Gathered 5 droplets at row 3, column 4 in 4 tilts, after adding 1 patch:
    LRDR
    This is a shortest sequence, as an unpruned search confirmed.
    Add a patch at row 1, column 2.

    ~@.<
    ^o#o
    o@>.
    v#>#

    Start: 5 droplets
    ~@.<
    ^o#o
    o@>.
    v#>#

    Tilt 1, left: 4 droplets
    @~.<
    ^o#o
    o~>.
    v#>#

    Tilt 2, right: 4 droplets
    ~@.<
    ^o#o
    .@>.
    v#>#

    Tilt 3, down: 2 droplets
    ~~.<
    ^.#.
    .@>o
    v#>#

    Tilt 4, right: 1 droplet
    ~~.<
    ^.#.
    .~>o
    v#>#

    """
  with_tool(() => {
    expect run_command("--repair --show", input: "~o.<\n^o#o\no@>.\nv#>#\n")
      == CommandResult { exit_code: 4, stdout }
  })
}

test "--repair lists several patches in reading order" with scenarios {
  stdout = """
    Gathered 4 droplets at row 2, column 5 in 4 tilts, after adding 2 patches:
    UDRR
    This is a shortest sequence, as an unpruned search confirmed.
    Add a patch at row 2, column 2.
    Add a patch at row 2, column 4.

    #o#o#
    .@.~o
    #.#.#

    """
  with_tool(() => {
    expect run_command("--repair", input: "#o#o#\n.o..o\n#.#.#\n")
      == CommandResult { exit_code: 4, stdout }
  })
}

test "--repair finds a single patch however many walls there are" with scenarios {
  words = """
    Gathered 4 droplets at row 4, column 3 in 8 tilts, after adding 1 patch:
    DRLRDLDR
    This is a shortest sequence, as an unpruned search confirmed.
    Add a patch at row 2, column 2.
    """
  width = each(16, 17)
  repaired = samples.walled("<o>^\n<~o<\no<.~\n.o>v", width, 16)
  with_tool(() => {
    expect run_command("--repair", input: samples.walled(samples.awkward[0], width, 16))
      == CommandResult { exit_code: 4, stdout: "{words}\n\n{repaired}\n" }
  })
}

test "--repair finds two patches that only work while other floor is bare" with scenarios {
  stdout = """
    Gathered 4 droplets at row 2, column 4 in 5 tilts, after adding 2 patches:
    RLDRU
    This is a shortest sequence, as an unpruned search confirmed.
    Add a patch at row 1, column 2.
    Add a patch at row 1, column 3.

    <@~>
    oo>o
    v#~.
    ~#^^

    """
  with_tool(() => {
    expect run_command("--repair", input: samples.awkward[1])
      == CommandResult { exit_code: 4, stdout }
  })
}

// The droplet in the pocket slides past its door, which shows without a table.
test "--repair finds nothing if the repaired tray's table is too large" with scenarios {
  pocket = [".......", ".##.##.", ".#o..#.", ".#####.", "......."].map(row => row.pad_end(40, '~'))
  drawing = "{pocket.join("\n")}\n{sticky_square(40, "@")}"
  with_tool(() => {
    usual = run_command("--table-memory 1", input: drawing)
    expect usual.exit_code == 1
    expect run_command("--repair --table-memory 1", input: drawing) == CommandResult {
      ..usual,
      stdout: "{usual.stdout}No repair was found, but one may exist.\n",
    }

    expect run_command("--repair --table-memory 4 --memory 1 --effort 0", input: drawing).exit_code
      == 4
  })
}

test "--repair says that it tried nothing for an undecided tray" with scenarios {
  set_time_limit(120s)
  with_tool(() => {
    usual = run_command("--memory 1 --effort 0", input: long_row).stdout
    expect run_command("--memory 1 --effort 0 --repair", input: long_row) == CommandResult {
      exit_code: 3,
      stdout: "{usual}No repair was tried, since the tray may not need one.\n",
    }
  })
}

test "--stats counts the boards of every tray that a repair tried" with scenarios {
  with_tool(() => {
    repaired = run_command("--repair", input: samples.dilemma).stdout.cut_text("\n\n").1
      else panic("there's no drawing")
    expect boards_stepped("--repair", samples.dilemma)
      > boards_stepped("", samples.dilemma) + boards_stepped("", repaired)
  })
}

// --within

const courtyard = """
  ###########
  #o.~.#...o#
  #.#..~.#..#
  #.~o.#.~o.#
  ##v###.<..#
  #o..~...#o#
  ###########

  """

fn over_limit(tilts: Str) -> CommandResult {
  CommandResult { exit_code: 1, stdout: "The droplets can't be gathered within {tilts}.\n" }
}

test "--within leaves a sequence that's short enough alone" with scenarios {
  stdout = """
    Gathered 6 droplets at row 6, column 2 in 7 tilts:
    ULDRDLL
    This is a shortest sequence, as an unpruned search confirmed.

    """
  with_tool(() => {
    expect run_command("--within {each(7, 8, 1_000_000_000)}", input: courtyard)
      == CommandResult { stdout }
    expect run_command("chute --within 2 --show --stats") == run_command("chute --show --stats")
  })
}

test "--within fails a tray that takes more tilts, and draws no frames" with scenarios {
  with_tool(() => {
    expect run_command("--within 6", input: courtyard) == over_limit("6 tilts")
    expect run_command("--within 1 --show", input: chute) == over_limit("1 tilt")
    expect boards_stepped("--within 1", courtyard) == boards_stepped("", courtyard)
  })
}

test "only a single droplet passes --within 0" with scenarios {
  stdout = """
    Gathered 1 droplet at row 1, column 1 in 0 tilts:

    This is a shortest sequence, as an unpruned search confirmed.

    """
  with_tool(() => {
    expect run_command("--within 0", input: "o..\n") == CommandResult { stdout }
    expect run_command("--within 0 --fill", input: "o..\n") == over_limit("0 tilts")
  })
}

test "--within writes a large limit with commas" with scenarios {
  with_tool(() => {
    expect run_command("--within 1000 --effort 0", input: "@{"~".repeat(1000)}@")
      == over_limit("1,000 tilts")
  })
}

test "--within leaves the answer for a tray that can't be gathered at all" with scenarios {
  stdout = """
    The droplets at row 1, column 2 and row 3, column 1 can never meet.
    Checked every placement that they can reach (6 in all).

    """
  with_tool(() => {
    expect run_command("--within 3", input: samples.crossing)
      == CommandResult { exit_code: 1, stdout }
    expect run_command("--within {each(1, 3)}", input: samples.dilemma)
      == run_command("", input: samples.dilemma)
  })
}

test "--within leaves the answer for a tray that got no sequence" with scenarios {
  set_time_limit(120s)
  with_tool(() => {
    expect run_command("--memory 1 --effort 0 --within 0", input: long_row)
      == run_command("--memory 1 --effort 0", input: long_row)
  })
}

test "--within is undecided if the sequence is too long, but a shorter one may do" with scenarios {
  stdout = """
    Undecided: no sequence was found within 40 tilts, but one may exist.
    The best that was found has 50 tilts. An unpruned search ruled out up to 12 tilts before it reached --memory.

    """
  maze = samples.maze(15, 1)
  with_tool(() => {
    expect run_command("--within 40 --memory 1 --effort 0 --show", input: maze)
      == CommandResult { exit_code: 3, stdout }
    expect run_command("--within 40 --memory 1 --effort 1", input: maze).exit_code == 0
  })
}

test "--within counts the tilts that the droplets of --fill take" with scenarios {
  stdout = """
    Undecided: no sequence was found within 20 tilts, but one may exist.
    The best that was found has 49 tilts. An unpruned search ruled out up to 6 tilts before it reached --memory.

    """
  with_tool(() => {
    expect run_command("--fill --memory 1 --effort 0 --within 20 --show", input: rockery)
      == CommandResult { exit_code: 3, stdout }
  })
}

test "--within takes a whole number from 0 to 1,000,000,000" with scenarios {
  with_tool(() => {
    limit = each("-1", "1000000001", "99999999999999999999", "2.5", "1,000", "1e3", "few", "")
    refused = run_command("--within {limit}", input: chute)
    expect refused.exit_code == 2 and refused.stdout == ""
    expect refused.stderr.lines()[0].contains("--within")
  })
}

test "--within is refused with --repair, whatever the tray" with scenarios {
  with_tool(() => {
    options = each("--within 5 --repair", "--repair --within 0")
    expect run_command(options, input: each(chute, samples.dilemma, "ox"))
      == refusal("--within can't be used with --repair (see --help)")
  })
}

// --table-memory

fn table_refusal(mebibytes: Int) -> CommandResult {
  refusal("the table of pairs needs {mebibytes} MiB, which is more than --table-memory allows")
}

test "a tray whose table of pairs is too large is refused" with scenarios {
  with_tool(() => {
    options = each("", "--repair", "--within 5", "--show --stats")
    expect run_command("--table-memory {each(1, 2)} {options}", input: sticky_square(40, "@@"))
      == table_refusal(3)
  })
}

test "it isn't refused with the number that was named, and --memory doesn't count" with scenarios {
  stdout = """
    Gathered 2 droplets at row 1, column 1 in 1 tilt:
    L
    This is a shortest sequence, as an unpruned search confirmed.

    """
  with_tool(() => {
    limit = each(3, 16, 1_000_000_000)
    expect run_command("--table-memory {limit} --memory 1", input: sticky_square(40, "@@"))
      == CommandResult { stdout }
  })
}

test "a tray that needs no table isn't refused" with scenarios {
  stdout = """
    Gathered 1 droplet at row 1, column 1 in 0 tilts:

    This is a shortest sequence, as an unpruned search confirmed.

    """
  apart = """
    The droplets at row 1, column 1 and row 1, column 3 can never meet.
    Checked every placement that they can reach (1,559 in all).

    """
  with_tool(() => {
    expect run_command("--table-memory 1", input: sticky_square(40, "@"))
      == CommandResult { stdout }

    parted = sticky_square(40, "@#@").replace("\n~", "\n#")
    expect run_command("--table-memory 1", input: parted)
      == CommandResult { exit_code: 1, stdout: apart }
  })
}

test "--table-memory takes a whole number from 1 to 1,000,000,000" with scenarios {
  with_tool(() => {
    refused = run_command("chute --table-memory {each("0", "-1", "1000000001", "1.5")}")
    expect refused.exit_code == 2 and refused.stdout == ""
    expect refused.stderr.lines()[0].contains("--table-memory")
  })
}

test "the default is just enough for the largest table of a tray of 256 by 256" with scenarios {
  expect table_mebibytes(Spots.new(Puzzle.parse(sticky_square(256, "@@")))) == 4096
  with_tool(() => {
    expect help_for("--table-memory").contains("(4096 by default)")
  })
}

// --help

test "--help says what 0, 1 and 3 mean with --within" with scenarios {
  with_tool(() => {
    expect help_for("--within").contains(
      each(
        "exit with 0 for a sequence of at most N tilts",
        "1 if there is none",
        "3 if that's undecided",
      )
    )
  })
}

test "--help explains each exit code that some limit on tilts gets" with scenarios {
  maze = samples.maze(15, 1)
  with_tool(() => {
    meanings = help_for("--within").cut_last('(').0.words().map(word => word.to_int())
    for limit in 0..=60 by 10 {
      code = run_command("--within {limit} --memory 1 --effort 0", input: maze).exit_code
      expect meanings.has(Int(code))
    }
  })
}
