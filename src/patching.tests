import ./moves { Walks }
import ./samples { roomy }
import ./solver { Limits }
import ./tray { Puzzle }

test "thinning keeps just the patch that's needed" {
  puzzle = Puzzle.parse(samples.crossing)
  walks = Walks.new(puzzle.tray)
  var trials = Trials.new(puzzle, walks, roomy)
  expect thinned([0, 1, 2, 4, 6, 7, 8, 10], rest => trials.glance(rest) is :gathers) == [7]
}

test "it gives up only where all of the solver's searches do" {
  puzzle = Puzzle.parse(samples.crossing)
  walks = Walks.new(puzzle.tray)
  var found_late = 0
  for max_bytes in 0..600 {
    var trials = Trials.new(puzzle, walks, Limits { ..roomy, max_bytes })
    works = trials.solve([7]) is :gathered(_, _, _)
    expect propose(edit trials) == if works { [7] } else { none }
    found_late += Int(works and trials.glance([7]) is not :gathers)
  }

  expect found_late > 0
}

// Returns how many patches draining takes, if that's enough, and how many are proposed.
fn counts(drawing: Str) -> (Size?, Size?) {
  puzzle = Puzzle.parse(drawing)
  walks = Walks.new(puzzle.tray)
  var trials = Trials.new(puzzle, walks, roomy)
  drained = drains.patches_for(puzzle, walks, []) else panic("these droplets share no cell")
  is_enough = trials.glance(drained) is :gathers
  (if is_enough { drained.size } else { none }, propose(edit trials)?.size)
}

test "traps that a droplet is only pushed into are drained too" {
  expect counts("o#.#.o#\n.oo.o##\n.#..o.#\n..#..#o\n.#..o..\n..#o###") == (none, 2)
}

test "droplets that move in step are brought together" {
  expect counts(samples.carousel(each(5, 17))) == (none, 1)
}

test "droplets are kept from falling through gaps" {
  expect counts("o.^oo.\n.>o.oo\no>v.^v") == (none, 2)
}

test "a single patch is preferred to several" {
  expect counts("o...#\n^^.<^\no#.o^\no#.o.\n#.o.o\n.<o~#") == (none, 1)
}
