part of audit

spec fn landing(spots: Spots, spot: Int, way: Int) -> Int {
  claim result >= 0

  if 0 <= spot < spots.landings.size and 0 <= way < 4 { spots.landings[spot][way] } else { 0 }
}

proof fn apart_by_landings(tray: Tray, spots: Spots, a: Int, b: Int) {
  require spots.follows_rules(tray), 0 <= a < spots.cells.size, 0 <= b < spots.cells.size
  claim are_apart(tray, spots, a, b) == are_apart(tray, spots, b, a)
  claim are_apart(tray, spots, a, b)
    == (a != b and every way in 0..4 {
      are_apart(tray, spots, spots.landings[a][way], spots.landings[b][way])
    })

  rules.never_meet_by_tilts(tray, spots.cells[a], spots.cells[b])
}

spec fn says_apart(pairs: PairTable, a: Int, b: Int) -> Bool {
  0 <= a < pairs.stop_count() and 0 <= b < pairs.stop_count() and pairs.listed(a, b) == cannot_meet
}

spec fn stays_apart(spots: Spots, pairs: PairTable, a: Int, b: Int) -> Bool {
  not pairs.all_meet and every way in 0..4 {
    says_apart(pairs, landing(spots, a, way), landing(spots, b, way))
  }
}

spec fn gets_nearer(spots: Spots, pairs: PairTable, a: Int, b: Int) -> Bool {
  any way in 0..4 {
    (first, second) = (landing(spots, a, way), landing(spots, b, way))
    pairs.says_meet(first, second) and 0 <= pairs.listed(first, second) < pairs.listed(a, b)
  }
}

spec fn is_checked(spots: Spots, pairs: PairTable, a: Int, b: Int, is_exact: Bool) -> Bool {
  if pairs.listed(a, b) == cannot_meet {
    stays_apart(spots, pairs, a, b)
  } else {
    not is_exact or gets_nearer(spots, pairs, a, b)
  }
}

// A pair that can always get nearer meets in the end.
proof fn meets(tray: Tray, spots: Spots, pairs: PairTable, a: Int, b: Int) {
  require spots.follows_rules(tray), 0 <= b <= a < spots.cells.size, pairs.says_meet(a, b)
  require every c in 0..pairs.stop_count(), d in 0..c {
    pairs.listed(c, d) == cannot_meet or gets_nearer(spots, pairs, c, d)
  }

  decreases max(pairs.listed(a, b), 0)
  claim not are_apart(tray, spots, a, b) and not are_apart(tray, spots, b, a)

  apart_by_landings(tray, spots, a, b)
  if a == b { return }
  prove every way in 0..4 {
    (first, second) = (landing(spots, a, way), landing(spots, b, way))
    if pairs.says_meet(first, second) and 0 <= pairs.listed(first, second) < pairs.listed(a, b) {
      not are_apart(tray, spots, first, second)
    }
  } by {
    meets(
      tray,
      spots,
      pairs,
      max(landing(spots, a, way), landing(spots, b, way)),
      min(landing(spots, a, way), landing(spots, b, way)),
    )
  }
}

proof fn never_meets(tray: Tray, spots: Spots, pairs: PairTable, a: Int, b: Int, tilts: [Tilt]) {
  require spots.follows_rules(tray), pairs.stop_count() <= spots.cells.size, says_apart(pairs, a, b)
  require every c in 0..pairs.stop_count(), d in 0..c {
    if pairs.listed(c, d) == cannot_meet { stays_apart(spots, pairs, c, d) }
  }

  decreases tilts.size
  claim rules.destination(tray, spots.cells[a], tilts)
    != rules.destination(tray, spots.cells[b], tilts)

  if tilts.first() is some(tilt) {
    prove Tilt.all[Int(tilt)] == tilt and stays_apart(spots, pairs, max(a, b), min(a, b))
    never_meets(
      tray,
      spots,
      pairs,
      landing(spots, a, Int(tilt)),
      landing(spots, b, Int(tilt)),
      tilts[1..],
    )
    rules.first_tilt(tray, spots.cells[a], tilts)
  }
}

proof fn is_right_both_ways(tray: Tray, spots: Spots, pairs: PairTable) {
  spec stops = pairs.stop_count()

  require spots.follows_rules(tray), stops <= spots.cells.size
  require every a in 0..stops, b in 0..a {
    if pairs.listed(a, b) == cannot_meet { stays_apart(spots, pairs, a, b) }
  }

  require every a in 0..stops, b in 0..a {
    if pairs.says_meet(a, b) { not are_apart(tray, spots, a, b) }
  }

  claim is_right(tray, spots, pairs)
  claim if pairs.all_meet {
    every a in 0..stops, b in 0..stops { pairs.says_meet(a, b) }
  }

  prove every a in 0..stops, b in 0..stops {
    (pairs.listed(a, b) == cannot_meet) == are_apart(tray, spots, a, b)
  } by {
    if says_apart(pairs, a, b) {
      prove every sequence: rules.Sequence {
        rules.destination(tray, spots.cells[a], sequence.tilts)
          != rules.destination(tray, spots.cells[b], sequence.tilts)
      } by {
        never_meets(tray, spots, pairs, a, b, sequence.tilts)
      }
    }
  }
}

proof fn droplets_meet(puzzle: Puzzle, spots: Spots, pairs: PairTable) {
  spec stops = pairs.stop_count()

  require spots.describes(puzzle),
    is_right(puzzle.tray, spots, pairs),
    pairs.says_any_two_meet(spots)
  require every spot in spots.start, way in 0..4 { spots.landings[spot][way] < stops }
  require if pairs.all_meet {
    every a in 0..stops, b in 0..stops { pairs.says_meet(a, b) }
  }

  claim any_two_can_meet(puzzle)

  prove every i in 0..spots.start.size, j in 0..spots.start.size {
    not never_meet(puzzle.tray, spots.cells[spots.start[i]], spots.cells[spots.start[j]])
  } by {
    (a, b) = (spots.start[min(i, j)], spots.start[max(i, j)])
    if pairs.all_meet {
      prove pairs.says_meet(spots.landings[a][0], spots.landings[b][0])
    }

    apart_by_landings(puzzle.tray, spots, a, b)
  }
}

spec fn have_met(tray: Tray, spots: Spots, met: [List<u64>], waiting: [(Spot, Spot)]) -> Bool {
  (every pair in waiting { not are_apart(tray, spots, pair.0, pair.1) })
    and every a in 0..met.size, b in 0..a {
      if is_set(met[a], b) { not are_apart(tray, spots, a, b) }
    }
}

spec fn are_sources(spots: Spots, sources: [List<Spot>]) -> Bool {
  every at in 0..sources.size, source in sources[at] {
    source < spots.landings.size and spots.landings[source][at % 4] == at / 4
  }
}
