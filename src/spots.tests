import ./rules { slide }
import ./samples { Mix }

type Side = Int where 1 <= it <= 20

fn check_against_rules(drawing: Str) {
  puzzle = Puzzle.parse(drawing)
  spots = Spots.new(puzzle)
  expect spots.start.map(spot => spots.cells[spot]) == puzzle.droplets.keys().sorted()
  expect Set.of(spots.cells).size == spots.cells.size
  expect spots.cells.size == puzzle.tray.tiles.count(tile => tile != :wall)
  for spot, cell in spots.cells {
    for way, tilt in Tilt.all {
      expect spots.cells[spots.landings[spot][way]] == slide(puzzle.tray, cell, tilt)
    }
  }

  var stops = Set<Cell>(), waiting = puzzle.droplets.keys()
  while waiting.pop() is some(cell) {
    for tilt in Tilt.all {
      landing = slide(puzzle.tray, cell, tilt)
      if stops.add(landing) { waiting.push(landing) }
    }
  }

  expect Set.of(spots.cells[..spots.stop_count()]) == stops
  for stop, is_twin in spots.is_twin {
    if not is_twin { continue }
    for way in 0..4 {
      (own, other) = (spots.landings[stop][way], spots.landings[stop - 1][way])
      expect if own == stop { other == stop - 1 } else { own == other }
    }
  }
}

test "the landings and the stops are those of the plain rules" (
  mix: Mix,
  width: Side,
  height: Side,
  seed: u64,
) {
  check_against_rules(samples.random_drawing(mix, width, height, seed))
}

test "a maze is numbered along its corridors, with twins in the middle of them" {
  drawing = samples.maze(21, each(u64(1), 2))
  check_against_rules(drawing)
  spots = Spots.new(Puzzle.parse(drawing))
  expect is_winding(spots.journey, spots.stop_count())
  expect spots.is_twin.count(is_twin => is_twin) > 20
}

test "the curve goes from each cell to a neighbor" {
  tray = Puzzle.parse("........\n".repeat(8)).tray
  cells = List.filled_by(64, cell => Cell(cell))
  places = curve_places(tray, cells)
  path = cells.sorted_by(cell => places[cell])
  for at in 1..64 { expect (path[at] - path[at - 1]).abs() is 1 | 8 }
}
