import ./model
import ./samples { Mix }
import ./tray { Puzzle }

fn placements_in(drawing: Str) -> Size? {
  puzzle = Puzzle.parse(drawing)
  [first, second] = puzzle.droplets.keys() else panic("expected two droplets")
  placements_apart(puzzle.tray, first, second)
}

test "it counts the placements of a pair that never meets" {
  expect placements_in("o#o") == 1
  expect placements_in("o.#o.") == 2
  expect placements_in("o~.#.o.") == 5
}

test "a pair that can meet isn't apart" { expect placements_in(each("oo", "o.>.o")) is none }

test "a pair is apart just when the model can't gather it" (mix: Mix, seed: u64) {
  samples.each_small_drawing(mix, seed, drawing => {
    puzzle = Puzzle.parse(drawing)
    [first, .., last] = puzzle.droplets.keys() else return
    places = model.droplets_in(drawing)
    expected = model.search(drawing, [places[0], places[places.size - 1]])
    expect (placements_apart(puzzle.tray, first, last) is none) == (expected.shortest is not none)
  })
}
