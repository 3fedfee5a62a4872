import random
import ./model
import ./samples { Mix }
import ./tray { Cell, Puzzle }

fn spots_of(drawing: Str) -> Spots { Spots.new(Puzzle.parse(drawing)) }

fn pair_apart(drawing: Str) -> (Cell, Cell)? {
  spots = spots_of(drawing)
  PairTable.new(spots).first_pair_apart(spots).map(((a, b)) => (spots.cells[a], spots.cells[b]))
}

fn spread_of_all_stops(drawing: Str) -> Spread {
  spots = spots_of(drawing)
  var gauge = Gauge.new()
  PairTable.new(spots).spread(List.filled_by(spots.stop_count(), stop => Spot(stop)), edit gauge)
}

test "it names the first pair that can't meet" {
  expect pair_apart("oo#o") == (0, 3)
  expect pair_apart(".o.>.o.") is none
  expect pair_apart("o.<o>.o") == (0, 6)
  expect pair_apart("o#o#o") == (0, 2)
}

test "a spread sums up every pair" {
  expect spread_of_all_stops("o~.") == Spread { nearest: 1, farthest: 2, sum_of_squares: 6 }
}

test "a spread says if a pair can't meet" {
  expect spread_of_all_stops("oo#o").farthest == cannot_meet
}

test "the distance between two stops is the model's" (mix: Mix, seed: u64, picks: (u8, u8)) {
  samples.each_small_drawing(mix, seed, drawing => {
    spots = spots_of(drawing)
    (a, b) = (Spot(picks.0 % spots.stop_count()), Spot(picks.1 % spots.stop_count()))
    places = Set.of([a, b]).map(stop => model.place_of(drawing, spots.cells[stop]))
    expect PairTable.new(spots).distance(a, b)
      == (model.search(drawing, places).shortest else cannot_meet)
  })
}

test "the pair that's apart is the model's" (mix: Mix, seed: u64) {
  drawing = samples.random_drawing(mix, 5, 4, seed)
  expected = model.first_pair_apart(drawing)
  expect pair_apart(drawing)
      .map(((a, b)) => (model.place_of(drawing, a), model.place_of(drawing, b)))
    == expected
}

type Side = Int where 1 <= it <= 16

test "the pair that's apart is the first that trying every pair finds" (
  mix: Mix,
  width: Side,
  height: Side,
  seed: u64,
) {
  spots = spots_of(samples.random_drawing(mix, width, height, seed))
  table = PairTable.new(spots)
  var apart = List<(Spot, Spot)>()
  for at, a in spots.start {
    for b in spots.start[at + 1..] {
      (from_a, from_b) = (spots.landings[a], spots.landings[b])
      if every way in 0..4 { table.distance(from_a[way], from_b[way]) == cannot_meet } {
        apart.push((a, b))
      }
    }
  }

  expect table.first_pair_apart(spots) == apart.first()
}

// Only the true distances have this property.
fn check_every_pair(spots: Spots, table: PairTable) {
  var all_meet = true
  for a in 0..spots.stop_count() {
    for b in 0..a {
      var best = cannot_meet
      for way in 0..4 {
        best = min(best, table.distance(spots.landings[a][way], spots.landings[b][way]))
      }

      expect table.distance(Spot(a), Spot(b)) == if best == cannot_meet { best } else { best + 1 }
      all_meet &= best != cannot_meet
    }
  }

  expect table.all_meet == all_meet
}

fn expect_same(spread: Spread, plain: Spread) {
  expect spread == plain or spread.farthest == plain.farthest == cannot_meet
}

fn check_spreads(spots: Spots, table: PairTable) {
  var rng = random.new(1), gauge = Gauge.new()
  var boards = List<List<Spot>>(), expected = List<Spread>()
  all_stops = List.filled_by(spots.stop_count(), stop => Spot(stop))
  keys = all_stops.map(stop => table.key_of(stop))
  for size in [0, 1, 2, 3, 4, 5, 6, 7, 8, 9, 16, 17, 33, 64, 150, 900] {
    var stops =
      Set.of(List.filled_by(size, _ => Spot(rng.below(spots.stop_count())))).keys().sorted()
    var plain = Spread {}
    for at, a in stops {
      for b in stops[..at] {
        distance = table.distance(a, b)
        plain.nearest = min(plain.nearest, distance)
        plain.farthest = max(plain.farthest, distance)
        plain.sum_of_squares += Int(distance) * distance
      }
    }

    expect_same(table.spread(stops, edit gauge), plain)
    rng.shuffle(edit stops)
    if stops.size <= table.most_few {
      few = table.spread_of_few(stops, keys, edit gauge)
      expect_same(Spread { ..few, nearest: plain.nearest }, plain)
    }

    boards.push(stops)
    expected.push(plain)
  }

  for at, spread in table.spread_of_each(boards.map(stops => stops[..]), all_stops) {
    expect_same(spread, expected[at])
  }
}

test "in a table that takes many jobs, each pair is one tilt further than its best next pair" {
  set_time_limit(120s)
  spots = spots_of(match each(0..4) {
    0 => samples.random_drawing(:sticky, 32, 32, 1)
    1 => samples.random_drawing(:gapped, 28, 28, 2)
    2 => samples.random_drawing(:open, 45, 45, 3)
    else => samples.maze(35, 4)
  })

  table = PairTable.new(spots)
  check_every_pair(spots, table)
  check_spreads(spots, table)
}

test "distances that turn out not to fit in a byte are measured again" {
  set_time_limit(120s)
  spots = spots_of("o{"~".repeat(each(252, 253, 254, 255, 300))}o")
  table = PairTable.new(spots, tries_bytes: each(true, false))
  check_every_pair(spots, table)
  check_spreads(spots, table)
}

fn bytes_in(table: PairTable) -> Int {
  match table.table {
    :narrow(narrow) => narrow.entries.size
    :wide(wide) => 2 * wide.entries.size
  }
}

test "the estimate is within a mebibyte of a table with two bytes for each pair" {
  spots = spots_of(each(samples.random_drawing(:sticky, 50, 50, 1), samples.maze(65, 1)))
  estimate = table_mebibytes(spots) << 20
  expect (bytes_in(PairTable.new(spots, tries_bytes: false)) - estimate).abs() < 1 << 20
  expect bytes_in(PairTable.new(spots)) < estimate + (1 << 20)
}

test "more patches never make the table's rows fewer" (mix: Mix, seed: u64) {
  samples.each_small_drawing(mix, seed, drawing => {
    rows = spots_of(drawing).is_twin.count(is_twin => not is_twin)
    for place in model.floor_in(drawing) {
      expect spots_of(model.patched(drawing, [place])).is_twin.count(is_twin => not is_twin) >= rows
    }
  })
}
