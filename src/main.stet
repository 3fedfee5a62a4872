// tilt [FILE]
//
// Reads the drawing of a tray, and prints it as it was understood.
import cli
import io
import ./tray { Puzzle }

const exit_bad_input: u8 = 2

// Finds one sequence of tilts that gathers every droplet in a maze. In the drawing, # is a wall,
// . is floor, o is a droplet, ~ is a sticky patch, @ is a droplet on one, and ^ v < > are one-way
// gaps.
data Options {
  file: cli.FileOrDash?,  // the drawing, which is otherwise read from standard input
  fill: Bool,             // start with a droplet on every floor cell and sticky patch
}

Options is cli.Cli { file as "FILE" }

fn read_puzzle(options: Options) -> Puzzle {
  drawing = io.reader_or_stdin(options.file?.path()).read_all()
  var puzzle = Puzzle.parse(drawing.utf8_lossy())
  if options.fill { puzzle.fill() }
  puzzle
}

fn main() -> u8 {
  options = cli.read<Options>("tilt") catch e { return cli.report(e) }
  puzzle = read_puzzle(options) catch e { return io.report(exit_bad_input, "tilt: {e}") }
  if puzzle.droplets.is_empty() {
    return io.report(exit_bad_input, "tilt: there are no droplets: draw some as o, or use --fill")
  }

  Console.print(puzzle.tray.draw(puzzle.droplets).trim_end())
  0
}
