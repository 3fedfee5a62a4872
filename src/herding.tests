import ./pairs { PairTable }
import ./samples { Mix }
import ./tray { Puzzle }

type Side = Int where 1 <= it <= 14

test "a pair that it names is the table's" (
  mix: Mix,
  width: Side,
  height: Side,
  seed: u64,
  moves: u16,
) {
  spots = Spots.new(Puzzle.parse(samples.random_drawing(mix, width, height, seed)))
  if first_pair_apart(spots, 8 * Int(moves)) is some(pair) {
    expect PairTable.new(spots).first_pair_apart(spots) == pair
  }
}

fn reach_of(spots: Spots, start: Spot) -> Set<Spot> {
  var found = Set.of([start]), waiting: List<Spot> = [start]
  while waiting.pop() is some(spot) {
    for end in spots.landings[spot] {
      if found.add(end) { waiting.push(end) }
    }
  }

  found
}

// It can't name a pair that's apart although both can reach one spot, so those trays don't count.
test "it finds the pair in most trays where that's plainly apart" {
  set_time_limit(120s)
  var trays = 0, found = 0
  for seed in 0..60 {
    spots = Spots.new(Puzzle.parse(samples.random_drawing(Mix.all[seed % 5], 14, 14, u64(seed))))
    expected = PairTable.new(spots).first_pair_apart(spots)
    pair = first_pair_apart(spots, 1_000_000)
    expect pair is none or pair == expected
    (a, b) = expected else continue
    trays += Int(not reach_of(spots, a).has_any(reach_of(spots, b)))
    found += Int(pair is not none)
  }

  expect trays > 25 and 10 * found > 9 * trays
}

test "it herds a whole maze together on the way to a sealed cell" {
  spots = Spots.new(Puzzle.parse(samples.maze(21, 1) + "#".repeat(21) + "\no" + "#".repeat(20)))
  expect first_pair_apart(spots, 1_000_000) == (spots.start[0], spots.start[spots.start.size - 1])
  expect first_pair_apart(spots, 1000) is none
}
