// tilt [FILE]
//
// Reads the drawing of a tray, and prints tilts that gather its droplets, or why there are none.
import cli
import io
import ./repair
import ./solver { Answer, Limits }
import ./tray { Puzzle }
import ./wording

const exit_bad_input: u8 = 2
const exit_lost_output: u8 = 101

table exit_code(answer: Answer) -> u8 {
  :gathered(_, _, _)   => 0
  :pair_apart(_, _, _) => 1
  :no_sequence         => 1
  :undecided(_)        => 3
}

// These ranges only keep the counts of work and bytes inside an Int.
type Effort = Int where 0 <= it <= 1_000_000_000
type Mebibytes = Int where 1 <= it <= 1_000_000_000

const work_per_effort = 500_000_000

// Finds one sequence of tilts that gathers every droplet in a maze. In the drawing, # is a wall,
// . is floor, o is a droplet, ~ is a sticky patch, @ is a droplet on one, and ^ v < > are one-way
// gaps.
data Options {
  file: cli.FileOrDash?,    // the drawing, which is otherwise read from standard input
  fill: Bool,               // start with a droplet on every floor cell and sticky patch
  effort: Effort = 10,      // how hard the beam search tries; its time grows in proportion
  memory: Mebibytes = 512,  // the MiB of boards that a search may keep
  repair: Bool,             // if it can't be gathered, say where to add sticky patches
  show: Bool,               // draw the tray after each tilt
  stats: Bool,              // say how many boards were stepped, on standard error
}

Options is cli.Cli { file as "FILE", memory as "--memory MIB" }

fn read_puzzle(options: Options) -> Puzzle {
  drawing = io.reader_or_stdin(options.file?.path()).read_all()
  var puzzle = Puzzle.parse(drawing.utf8_lossy())
  if options.fill { puzzle.fill() }
  puzzle
}

fn main() -> u8 {
  // What's put into words is the solver's answer to the puzzle that was read.
  claim before wording.describe(shown, answer) {
    (any read_puzzle(_) returned drawn { identical(drawn, shown) })
      and any solver.solve(solved, _) returned run {
        identical(solved, shown) and run.answer == answer
      }
  }

  // It exits with an answer's code just when all that it printed has been written.
  claim before Console.print(_) { Stdout.flush never called }
  claim every solver.solve(_, _) returned run {
    result == if Stdout.flush returned :done { exit_code(run.answer) } else { exit_lost_output }
  }

  options = cli.read<Options>("tilt") catch e { return cli.report(e) }
  puzzle = read_puzzle(options) catch e { return io.report(exit_bad_input, "tilt: {e}") }
  if puzzle.droplets.is_empty() {
    return io.report(exit_bad_input, "tilt: there are no droplets: draw some as o, or use --fill")
  }

  limits = Limits { max_work: options.effort * work_per_effort, max_bytes: options.memory << 20 }
  outcome = solver.solve(puzzle, limits)
  Console.print(wording.describe(puzzle, outcome.answer))
  if options.repair and outcome.answer.is_impossible() {
    Console.print(wording.describe_remedy(puzzle.tray, repair.search(puzzle)))
  }

  if options.show and outcome.answer is :gathered(tilts, _, _) {
    wording.each_frame(puzzle, tilts, frame => Console.print(frame))
  }

  if options.stats {
    io.print_error("{outcome.boards_stepped.with_commas()} boards were stepped.")
  }

  if Stdout.flush() is not :done {
    return io.report(exit_lost_output, "tilt: couldn't write the answer")
  }

  exit_code(outcome.answer)
}
