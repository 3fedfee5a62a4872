import ./model
import ./samples { Mix }

fn pair_apart(drawing: Str) -> (Cell, Cell)? {
  puzzle = Puzzle.parse(drawing)
  PairTable.new(puzzle).first_pair_apart(puzzle)
}

test "it names the first pair that can't meet" {
  expect pair_apart("oo#o") == (0, 3)
  expect pair_apart(".o.>.o.") is none
  expect pair_apart("o.<o>.o") == (0, 6)
}

test "a spread sums up every pair" {
  table = PairTable.new(Puzzle.parse("o~."))
  var stops = List<Stop>()
  expect table.spread([0b111], edit stops)
    == Spread { droplets: 3, nearest: 1, farthest: 2, sum_of_squares: 6 }
}

test "a board with a pair that can't meet has no spread" {
  var stops = List<Stop>()
  expect PairTable.new(Puzzle.parse("oo#o")).spread([0b1011], edit stops) is none
}

test "the distance between two stops is the model's" (mix: Mix, seed: u64, picks: (u8, u8)) {
  samples.each_small_drawing(mix, seed, drawing => {
    puzzle = Puzzle.parse(drawing)
    table = PairTable.new(puzzle)
    stops = find_stops(puzzle)
    (a, b) = (stops[picks.0 % stops.size], stops[picks.1 % stops.size])
    places = Set.of([a, b]).map(cell => (cell / puzzle.tray.width, cell % puzzle.tray.width))
    expect table.distances[position(table.stop(a), table.stop(b))]
      == (model.search(drawing, places).shortest else cannot_meet)
  })
}

test "the pair that's apart is the model's" (mix: Mix, seed: u64) {
  drawing = samples.random_drawing(mix, 5, 4, seed)
  expected = model.first_pair_apart(drawing)
  expect pair_apart(drawing).map(((a, b)) => ((a / 5, a % 5), (b / 5, b % 5))) == expected
}

// This is not a tray, but a small machine whose pairs are known to take very long to meet: a ring
// that turns, and a second move that merges 0 into 1.
test "a distance too long to store doesn't wrap around, or pass for a pair that can't meet" {
  set_time_limit(120s)
  size = 400
  turn = List.filled_by(size, stop => List.filled(1, Stop((stop + size - 1) % size)))
  var merge = List.filled_by(size, stop => List.filled(1, Stop(stop)))
  merge[0].clear()
  merge[1].push(0)
  distances = find_distances([turn, merge], size)
  expect distances.max() == far
  expect distances.count(distance => distance == 0) == size
}

test "in a table that takes many jobs, each pair is one tilt further than its best next pair" {
  set_time_limit(120s)
  puzzle = Puzzle.parse(samples.random_drawing(:sticky, 32, 32, 1))
  table = PairTable.new(puzzle)
  expect any level in 1..40 {
    table.distances.count(distance => distance == level) > pairs_per_job
  }

  stops = find_stops(puzzle)
  landings = stops.map(cell => Tilt.all.map(tilt => table.stop(slide(puzzle.tray, cell, tilt))))
  for a in 0..stops.size {
    for b in 0..a {
      var best = cannot_meet
      for way in 0..4 {
        best = min(best, table.distances[position(landings[a][way], landings[b][way])])
      }

      expect table.distances[position(Stop(a), Stop(b))]
        == if best == cannot_meet { best } else { best + 1 }
    }
  }
}
