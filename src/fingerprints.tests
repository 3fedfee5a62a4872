import random
import ./replay_tree { Child }

test "it holds what a Map does, as it grows to its expected size and beyond" {
  var rng = random.new(1)
  var set = Fingerprints.new<2>(each(0, 3000, 1 << 40))
  var model = Map<u64, u64>()
  pool = List.filled_by(6000, at => fingerprint_of(if at < 9 { u64(at) -% 5 } else { rng.next() }))
  for count in [0, 1, 40, 300, 2 * min_parallel_count, 7, 2 * min_parallel_count] {
    items = List.filled_by(count, _ => {
      Child { fingerprint: pool[rng.below(min(pool.size, 2 * count))], link: rng.next() }
    })

    var expected = List<(Int, u64)>(), repeats = List<(Int, u64)>()
    for position, item in items {
      if model.get(item.fingerprint) is some(value) {
        expected.push((position, value))
      } else {
        model[item.fingerprint] = item.link
      }
    }

    set.add_all(items, repeat => repeats.push((repeat.position, repeat.note)))
    expect repeats.sorted() == expected
    for fingerprint in pool { expect set.has(fingerprint) == model.has(fingerprint) }
  }
}
