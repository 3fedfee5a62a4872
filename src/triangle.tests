import random

// A plain breadth-first search, backward from the pairs that have met.
fn plain_distances(landings: [NextStates]) -> List<List<Int?>> {
  size = landings.size
  var sources = List.filled(4 * size, List<Int>())
  for state, to in landings {
    for way in 0..4 { sources[4 * Int(to[way]) + way].push(state) }
  }

  var distances = List.filled(size, List<Int?>.filled(size, none))
  var level = List.filled_by(size, state => (state, state)), distance = 0
  while not level.is_empty() {
    for (a, b) in level.take() {
      if distances[a][b] is not none { continue }
      distances[a][b] = distance
      for way in 0..4 {
        for from_a in sources[4 * a + way] {
          for from_b in sources[4 * b + way] { level.push((from_a, from_b)) }
        }
      }
    }

    distance += 1
  }

  distances
}

fn check_table<T: Entry + Plain>(table: Triangle<T>, plain: [List<Int?>]) {
  for a, row in plain {
    for b, distance in row[..=a] {
      expect table.entries[table.row_starts[a] + b].number()
        == (distance.map(tilts => max(T.most() - tilts, 1)) else 0)
    }
  }

  expect table.all_meet == plain.all(row => not row.has(none))
}

type States = Int where 1 <= it <= 140
type Reach = Int where 1 <= it <= 20

// These machines aren't trays: a move goes to any state up to `jump` away, so strips have many
// bridges.
test "it agrees with a plain search on any machine" (
  size: States,
  jump: u8,
  reach: Reach,
  seed: u64,
) {
  var rng = random.new(seed)
  landings = List.filled_by(size, state => {
    var to = [u32(0); 4]
    for edit end in to {
      end = u32((state + rng.below(2 * Int(jump) + 1) - jump).floor_mod(size))
    }

    to
  })

  plain = plain_distances(landings)
  check_table(measure<u16, 32>(landings, reach), plain)
  narrow = measure<u8, 64>(landings, reach)
  if not narrow.is_saturated { check_table(narrow, plain) }
  expect narrow.is_saturated == plain.any(row => row.has(254))
}

// This is a small machine whose pairs are known to take very long to meet: a ring that turns, and a
// second move that merges 0 into 1.
test "a distance too long to store doesn't wrap around, or pass for a pair that can't meet" {
  set_time_limit(120s)
  size = 400
  landings = List.filled_by(size, state => {
    [u32((state + 1) % size), u32(max(state, 1)), u32(state), u32(state)]
  })

  wide = measure<u16, 32>(landings, 16)
  expect wide.is_saturated and wide.all_meet
  check_table(wide, plain_distances(landings))
  expect measure<u8, 64>(landings, 16).is_saturated
}
