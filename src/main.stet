// tilt [FILE]
//
// Reads the drawing of a tray, and prints tilts that gather its droplets, or why there are none.
import cli
import io
import ./pairs { PairTable, table_mebibytes }
import ./repair { Remedy }
import ./solver { Answer, Limits }
import ./tray { Cell, Puzzle }
import ./wording

const exit_bad_input: u8 = 2
const exit_repaired: u8 = 4
const exit_lost_output: u8 = 101

table exit_code(answer: Answer) -> u8 {
  :gathered(_, _, _)         => 0
  :pair_apart(_, _, _)       => 1
  :no_sequence               => 1
  :undecided(_)              => 3
  :over_limit(_)             => 1
  :undecided_within(_, _, _) => 3
}

// These ranges only keep the counts of work and bytes inside an Int.
type Effort = Int where 0 <= it <= 1_000_000_000
type Mebibytes = Int where 1 <= it <= 1_000_000_000

type TiltLimit = Int where 0 <= it <= 1_000_000_000

const work_per_effort = 500_000_000

// Finds one sequence of tilts that gathers every droplet in a maze. In the drawing, # is a wall,
// . is floor, o is a droplet, ~ is a sticky patch, @ is a droplet on one, and ^ v < > are one-way
// gaps.
data Options {
  file: cli.FileOrDash?,           // the drawing, which is otherwise read from standard input
  fill: Bool,                      // start with a droplet on every floor cell and sticky patch
  effort: Effort = 10,             // how hard the beam search tries; its time grows in proportion
  memory: Mebibytes = 512,         // the MiB of boards that a search may keep
  table_memory: Mebibytes = 4096,  // the MiB that the table of pairs may take, on top of --memory
  repair: Bool,                    // if it can't be gathered, say where to add sticky patches
  show: Bool,                      // draw the tray after each tilt
  stats: Bool,                     // say how many boards were stepped, on standard error

  // exit with 0 for a sequence of at most N tilts, 1 if there is none, and 3 if that's undecided
  within: TiltLimit?,
} where within is none or not repair, "--within can't be used with --repair"

Options is cli.Cli {
  file as "FILE", memory as "--memory MIB", table_memory as "--table-memory MIB"
}

// `drawn` has the puzzle's droplets, without those that --fill added.
data Input { puzzle: Puzzle, drawn: Set<Cell> }

fn read_input(options: Options) -> Input {
  drawing = io.reader_or_stdin(options.file?.path()).read_all()
  var puzzle = Puzzle.parse(drawing.utf8_lossy())
  drawn = copy puzzle.droplets
  if options.fill { puzzle.fill() }
  Input { puzzle, drawn }
}

fn print_answer(input: Input, answer: Answer, remedy: Remedy?, shows_frames: Bool) {
  if remedy is some(:repaired(found)) {
    Console.print(wording.describe_repair(found, input.drawn))
    if shows_frames {
      wording.each_frame(found.puzzle, found.tilts, frame => Console.print(frame))
    }

    return
  }

  Console.print(wording.describe(input.puzzle, answer))
  if shows_frames and answer is :gathered(tilts, _, _) {
    wording.each_frame(input.puzzle, tilts, frame => Console.print(frame))
  }

  if remedy is some(:parted(first, second)) {
    Console.print(wording.describe_parted(input.puzzle.tray, first, second))
  } else if remedy is some(:not_found) {
    Console.print(wording.no_repair_found)
  }
}

fn main() -> u8 {
  // What's put into words is the solver's answer to the puzzle that was read, at the limit given.
  claim before wording.describe(shown, answer) {
    any read_input(asked) returned input {
      identical(input.puzzle, shown)
        and any solver.solve_within(solved, _, max_tilts) returned run {
          identical(solved, shown) and max_tilts == asked.within and run.answer == answer
        }
    }
  }

  // With --within, no longer sequence is put into words or drawn, and no repair is looked for.
  claim before wording.describe(_, answer) {
    every read_input(asked) returned _ {
      if answer is :gathered(tilts, _, _) and asked.within is some(most) { tilts.size <= most }
    }
  }

  claim before wording.each_frame(_, tilts, _) {
    every read_input(asked) returned _ {
      if asked.within is some(most) { tilts.size <= most }
    }
  }

  claim before repair.search(_, _) {
    every read_input(asked) returned _ { asked.within is none }
  }

  // Only the puzzle that was read is repaired, with the same limits, and only if it's impossible.
  claim before repair.search(broken, given) {
    (any read_input(asked) returned input { asked.repair and identical(input.puzzle, broken) })
      and any solver.solve_within(solved, used, _) returned run {
        identical(solved, broken)
          and used == given
          and run.answer is :pair_apart(_, _, _) | :no_sequence
      }
  }

  // What's put into words about patches is what that search returned.
  claim before wording.describe_repair(shown, drawn) {
    (any read_input(_) returned input { identical(input.drawn, drawn) })
      and any repair.search(_, _) returned run {
        run.remedy is :repaired(found) and identical(found, shown)
      }
  }

  claim before wording.describe_parted(_, first, second) {
    any repair.search(_, _) returned run {
      run.remedy is :parted(a, b) and a == first and b == second
    }
  }

  // If --repair gets an answer with no sequence, it looks for patches or says that it didn't.
  claim before Stdout.flush() {
    (every read_input(asked) returned _ { not asked.repair })
      or (every solver.solve_within(_, _, _) returned run { run.answer is :gathered(_, _, _) })
      or repair.search called
      or Console.print(wording.no_repair_tried) called
  }

  // No table of pairs is made that's larger than --table-memory, for any tray that's tried.
  claim before PairTable.new(spots, _) {
    every read_input(asked) returned _ { table_mebibytes(spots) <= asked.table_memory }
  }

  // It exits with an answer's code just when all that it printed has been written.
  claim before Console.print(_) { Stdout.flush never called }
  claim if repair.search never called {
    every solver.solve_within(_, _, _) returned run {
      result == if Stdout.flush returned :done { exit_code(run.answer) } else { exit_lost_output }
    }
  }

  claim if solver.solve_within failed _ { result == exit_bad_input and Console.print never called }
  claim every repair.search(_, _) returned run {
    code = if run.remedy is :repaired(_) { exit_repaired } else { 1 }
    result == if Stdout.flush returned :done { code } else { exit_lost_output }
  }

  options = cli.read<Options>("tilt") catch e { return cli.report(e) }
  input = read_input(options) catch e { return io.report(exit_bad_input, "tilt: {e}") }
  if input.puzzle.droplets.is_empty() {
    return io.report(exit_bad_input, "tilt: there are no droplets: draw some as o, or use --fill")
  }

  limits = Limits {
    max_work: options.effort * work_per_effort,
    max_bytes: options.memory << 20,
    max_table_mebibytes: options.table_memory,
  }

  outcome = solver.solve_within(input.puzzle, limits, options.within) catch e {
    return io.report(exit_bad_input, "tilt: {e}")
  }

  var remedy: Remedy? = none, boards_stepped = outcome.boards_stepped
  if options.repair and outcome.answer.is_impossible() {
    report = repair.search(input.puzzle, limits)
    boards_stepped += report.boards_stepped
    remedy = report.remedy
  }

  print_answer(input, outcome.answer, remedy, options.show)
  if options.repair and outcome.answer is :undecided(_) { Console.print(wording.no_repair_tried) }
  if options.stats {
    io.print_error("{boards_stepped.with_commas()} boards were stepped.")
  }

  if Stdout.flush() is not :done {
    return io.report(exit_lost_output, "tilt: couldn't write the answer")
  }

  if remedy is some(:repaired(_)) { exit_repaired } else { exit_code(outcome.answer) }
}
