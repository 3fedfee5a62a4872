// tilt [FILE]
//
// Reads the drawing of a tray, and prints tilts that gather its droplets, or why there are none.
import cli
import io
import ./measures { work_per_effort }
import ./pairs { PairTable, table_mebibytes }
import ./repair
import ./solver { Answer, Limits }
import ./tray { Cell, Puzzle }
import ./verdicts { Request, Verdict }
import ./wording

const exit_gathered: u8 = 0
const exit_impossible: u8 = 1
const exit_refused: u8 = 2  // The input is bad, or its table of pairs is too large.
const exit_undecided: u8 = 3
const exit_repaired: u8 = 4
const exit_lost_output: u8 = 101

fn exit_code(verdict: Verdict) -> u8 {
  match verdict {
    :with_remedy(_, :repaired(_)) => exit_repaired
    :usual(answer) | :with_remedy(answer, _) => usual_exit_code(answer)
    :over_limit(_) => exit_impossible
    :undecided_within(_, _, _) => exit_undecided
  }
}

table usual_exit_code(answer: Answer) -> u8 {
  :gathered(_, _, _)   => exit_gathered
  :pair_apart(_, _, _) => exit_impossible
  :no_sequence         => exit_impossible
  :undecided(_)        => exit_undecided
}

// These ranges only keep the counts of work and bytes inside an Int.
type Effort = Int where 0 <= it <= 1_000_000_000
type Mebibytes = Int where 1 <= it <= 1_000_000_000

type TiltLimit = Int where 0 <= it <= 1_000_000_000

// Finds one sequence of tilts that gathers every droplet in a maze. In the drawing, # is a wall,
// . is floor, o is a droplet, ~ is a sticky patch, @ is a droplet on one, and ^ v < > are one-way
// gaps.
data Options {
  file: cli.FileOrDash?,           // the drawing, which is otherwise read from standard input
  fill: Bool,                      // start with a droplet on every floor cell and sticky patch
  effort: Effort = 10,             // how hard the beam search tries; its time grows in proportion
  memory: Mebibytes = 512,         // the MiB of boards that a search may keep
  table_memory: Mebibytes = 4096,  // the MiB that the table of pairs may take, on top of --memory
  repair: Bool,                    // if it can't be gathered, say where to add sticky patches
  show: Bool,                      // draw the tray after each tilt
  stats: Bool,                     // say how many boards were stepped, on standard error

  // exit with 0 for a sequence of at most N tilts, 1 if there is none, and 3 if that's undecided
  within: TiltLimit?,
} where within is none or not repair, "--within can't be used with --repair"

Options is cli.Cli {
  file as "FILE", memory as "--memory MIB", table_memory as "--table-memory MIB"
}

fn Options.limits(self) -> Limits {
  Limits {
    max_work: @effort * work_per_effort,
    max_bytes: @memory << 20,
    max_table_mebibytes: @table_memory,
  }
}

fn Options.request(self) -> Request {
  if @within is some(max_tilts) { :within(max_tilts) } else if @repair { :repair } else { :usual }
}

// `drawn` has the puzzle's droplets, without those that --fill added.
data Input { puzzle: Puzzle, drawn: Set<Cell> }

fn read_input(options: Options) -> Input {
  drawing = io.reader_or_stdin(options.file?.path()).read_all()
  var puzzle = Puzzle.parse(drawing.utf8_lossy())
  drawn = copy puzzle.droplets
  if options.fill { puzzle.fill() }
  Input { puzzle, drawn }
}

fn main() -> u8 {
  // What's put into words is the verdict on the puzzle that was read, for what was asked of it.
  claim before wording.describe(shown, _, verdict) {
    any read_input(asked) returned input {
      identical(input.puzzle, shown) and any verdicts.decide(solved, _, request) returned run {
        identical(solved, shown) and run.verdict == verdict and match request {
          :within(most) => asked.within == most
          :usual | :repair => asked.within is none and asked.repair == (request is :repair)
        }
      }
    }
  }

  // With --within, no longer sequence is put into words or drawn, and no repair is looked for.
  claim before wording.describe_answer(_, answer) {
    every read_input(asked) returned _ {
      if answer is :gathered(tilts, _, _) and asked.within is some(most) { tilts.size <= most }
    }
  }

  claim before wording.draw_sequence(_, tilts, _) {
    every read_input(asked) returned _ {
      if asked.within is some(most) { tilts.size <= most }
    }
  }

  claim before repair.search(_, _) {
    every read_input(asked) returned _ { asked.within is none }
  }

  // Only the puzzle that was read is repaired, with the same limits, and only if it's impossible.
  claim before repair.search(broken, given) {
    (any read_input(asked) returned input { asked.repair and identical(input.puzzle, broken) })
      and any solver.solve(solved, used) returned run {
        identical(solved, broken)
          and used == given
          and run.answer is :pair_apart(_, _, _) | :no_sequence
      }
  }

  // What's put into words about patches is what that search returned.
  claim before wording.describe_repair(shown, drawn) {
    (any read_input(_) returned input { identical(input.drawn, drawn) })
      and any repair.search(_, _) returned run {
        run.remedy is :repaired(found) and identical(found, shown)
      }
  }

  claim before wording.describe_parted(_, first, second) {
    any repair.search(_, _) returned run {
      run.remedy is :parted(a, b) and a == first and b == second
    }
  }

  // If --repair gets an answer with no sequence, it looks for patches or says that it didn't.
  claim before Stdout.flush() {
    (every read_input(asked) returned _ { not asked.repair })
      or (every verdicts.decide(_, _, _) returned run { run.verdict is :usual(:gathered(_, _, _)) })
      or repair.search called
      or any Console.print(words) returned _ { words.ends_with(wording.no_repair_tried) }
  }

  // No table of pairs is made that's larger than --table-memory, for any tray that's tried.
  claim before PairTable.new(spots, _) {
    every read_input(asked) returned _ { table_mebibytes(spots) <= asked.table_memory }
  }

  // A tray that's refused for its table gets no answer.
  claim if verdicts.decide failed _ { result == exit_refused and Console.print never called }

  // It exits with a verdict's code just when all that it printed has been written.
  claim before Console.print(_) { Stdout.flush never called }
  claim every verdicts.decide(_, _, _) returned run {
    result == if Stdout.flush returned :done { exit_code(run.verdict) } else { exit_lost_output }
  }

  claim every repair.search(_, _) returned run {
    code = if run.remedy is :repaired(_) { exit_repaired } else { exit_impossible }
    result == if Stdout.flush returned :done { code } else { exit_lost_output }
  }

  options = cli.read<Options>("tilt") catch e { return cli.report(e) }
  input = read_input(options) catch e { return io.report(exit_refused, "tilt: {e}") }
  if input.puzzle.droplets.is_empty() {
    return io.report(exit_refused, "tilt: there are no droplets: draw some as o, or use --fill")
  }

  report = verdicts.decide(input.puzzle, options.limits(), options.request()) catch e {
    return io.report(exit_refused, "tilt: {e}")
  }

  Console.print(wording.describe(input.puzzle, input.drawn, report.verdict))
  if options.show {
    wording.each_frame(input.puzzle, report.verdict, frame => Console.print(frame))
  }

  if options.stats {
    io.print_error("{report.boards_stepped.with_commas()} boards were stepped.")
  }

  if Stdout.flush() is not :done {
    return io.report(exit_lost_output, "tilt: couldn't write the answer")
  }

  exit_code(report.verdict)
}
