import ./solver { Limits }
import ./tray { Puzzle }

const roomy = Limits { max_work: 1_000_000, max_bytes: 1 << 30 }

test "thinning keeps just the patch that's needed" {
  puzzle = Puzzle.parse(".o.\n#.#\no..\n#.#")
  var trials = Trials.new(puzzle, roomy)
  expect thinned(edit trials, [0, 1, 2, 4, 6, 7, 8, 10]) == [7]
}

test "it gives up only where all of the solver's searches do" {
  puzzle = Puzzle.parse(".o.\n#.#\no..\n#.#")
  var found_late = 0
  for max_bytes in 0..600 {
    var trials = Trials.new(puzzle, Limits { ..roomy, max_bytes })
    works = trials.solve([7]) is :gathered(_, _, _)
    expect propose(edit trials) == if works { [7] } else { none }
    found_late += Int(works and trials.glance([7]) is not :gathers)
  }

  expect found_late > 0
}
