import ./model
import ./samples { Mix }

type Side = Int where 1 <= it <= 14

test "a true table passes, however many of its distances are taken as vague" (
  mix: Mix,
  width: Side,
  height: Side,
  seed: u64,
  vague: u8,
) {
  puzzle = Puzzle.parse(samples.random_drawing(mix, width, height, seed))
  spots = Spots.new(puzzle)
  pairs = PairTable.new(spots)
  expect passes(proof_only(puzzle), spots, pairs)
  expect passes(proof_only(puzzle), spots, pairs, vague % 8)
}

test "a true table passes with cells that no droplet can reach, twins or long distances" {
  puzzle = Puzzle.parse(each("oo#..", samples.maze(15, 1), "o{"~".repeat(260)}o"))
  spots = Spots.new(puzzle)
  expect passes(proof_only(puzzle), spots, PairTable.new(spots))
}

fn agrees_with_model(drawing: Str, spots: Spots, pairs: PairTable) -> Bool {
  places = spots.cells.map(cell => model.place_of(drawing, cell))
  every a in 0..pairs.stop_count(), b in 0..a {
    (pairs.distance(Spot(a), Spot(b)) == cannot_meet)
      == (model.search(drawing, [places[a], places[b]]).shortest is none)
  }
}

test "another tray's table fails if it's wrong about any pair" {
  drawings = List.filled_by(40, seed => samples.random_drawing(:crowded, 3, 3, u64(seed)))
  tables = drawings.map(drawing => PairTable.new(Spots.new(Puzzle.parse(drawing))))
  var wrong_tables = 0
  for drawing in drawings {
    puzzle = Puzzle.parse(drawing)
    spots = Spots.new(puzzle)
    for pairs in tables {
      if pairs.stop_count() != spots.stop_count() or agrees_with_model(drawing, spots, pairs) {
        continue
      }

      wrong_tables += 1
      expect not passes(proof_only(puzzle), spots, pairs)
      expect not passes(proof_only(puzzle), spots, pairs, vague: 1)
    }
  }

  expect wrong_tables > 100
}
