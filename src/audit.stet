// Checks which pairs can meet, before an answer rests on the table of pairs. Nothing is proved
// about how that table is built.
part proofs/audit

import parallel
import ./bit_sets { is_set }
import ./pairs { PairTable }
import ./rules { any_two_can_meet, never_meet }
import ./spots { Spot, Spots }
import ./spreads { Distance, cannot_meet }
import ./tray { Puzzle, Tilt, Tray }

type Verdict = exact | vague | wrong

pub spec fn are_apart(tray: Tray, spots: Spots, a: Int, b: Int) -> Bool {
  opaque

  spots.cells.get(a) is some(first)
    and spots.cells.get(b) is some(second)
    and never_meet(tray, first, second)
}

pub spec fn is_right(tray: Tray, spots: Spots, pairs: PairTable) -> Bool {
  every a in 0..pairs.stop_count(), b in 0..pairs.stop_count() {
    (pairs.listed(a, b) == cannot_meet) == are_apart(tray, spots, a, b)
  }
}

// A distance of `vague` or more may stand for any longer one. Only tests pass that.
pub fn passes(
  puzzle: ProofOnly<Puzzle>,
  spots: Spots,
  pairs: PairTable,
  vague: Distance = cannot_meet - 1,
) -> Bool {
  proved require spots.describes(puzzle)
  claim if result { is_right(puzzle.tray, spots, pairs) }
  claim if result and pairs.says_any_two_meet(spots) { any_two_can_meet(puzzle) }

  stops = pairs.stop_count()
  if stops > spots.cells.size { return false }
  if spots.start.any(spot => any way in 0..4 { spots.landings[spot][way] >= stops }) {
    return false
  }

  rows = parallel.filled_by(stops, a => check_row(spots, pairs, Spot(a), vague))
  if rows.has(:wrong) { return false }
  if rows.has(:vague) {
    if not search_agrees(proof_only(puzzle.tray), spots, pairs) { return false }
  } else {
    prove every a in 0..stops, b in 0..a {
      if pairs.says_meet(a, b) { not are_apart(puzzle.tray, spots, a, b) }
    } by {
      meets(puzzle.tray, spots, pairs, a, b)
    }
  }

  proof is_right_both_ways(puzzle.tray, spots, pairs)
  proof if pairs.says_any_two_meet(spots) { droplets_meet(puzzle, spots, pairs) }
  true
}

// Checks a stop's pairs with the earlier stops against the pairs that the tilts take them to.
fn check_row(spots: Spots, pairs: PairTable, a: Spot, vague: Distance) -> Verdict {
  claim if result is not :wrong {
    every b in 0..Int(a) { is_checked(spots, pairs, a, b, result is :exact) }
  }

  from_a = spots.landings[a]
  var is_exact = true
  for b in 0..Int(a) {
    invariant every done in 0..b { is_checked(spots, pairs, a, done, is_exact) }

    (distance, from_b) = (pairs.distance(a, Spot(b)), spots.landings[b])
    has_nearer = any way in 0..4 { pairs.distance(from_a[way], from_b[way]) < distance }
    if distance == cannot_meet {
      if has_nearer or pairs.all_meet { return :wrong }
    } else if distance >= vague {
      is_exact = false
    } else if not has_nearer {
      return :wrong
    }
  }

  if is_exact { :exact } else { :vague }
}

// Vague distances don't show the way to a meeting, so this works back from the meetings instead.
fn search_agrees(tray: ProofOnly<Tray>, spots: Spots, pairs: PairTable) -> Bool {
  proved require spots.follows_rules(tray), pairs.stop_count() <= spots.cells.size
  claim if result {
    every a in 0..pairs.stop_count(), b in 0..a {
      if pairs.says_meet(a, b) { not are_apart(tray, spots, a, b) }
    }
  }

  stops = pairs.stop_count()
  var sources = List.filled(4 * stops, List<Spot>())
  for stop in 0..stops {
    invariant are_sources(spots, sources)

    for way, end in spots.landings[stop] { sources[4 * Int(end) + way].push(Spot(stop)) }
  }

  var met = List.filled_by(stops, a => bit_sets.empty(a.ceil_div(64)))
  var waiting = List.filled_by(stops, stop => (Spot(stop), Spot(stop)))
  prove every stop in 0..stops { not are_apart(tray, spots, stop, stop) }

  while not waiting.is_empty() {
    invariant have_met(tray, spots, met, waiting)

    for (a, b) in waiting.take() {
      for way in 0..4 {
        for first in sources[4 * Int(a) + way] {
          for second in sources[4 * Int(b) + way] {
            if first == second { continue }
            proof apart_by_landings(tray, spots, first, second)
            if bit_sets.set(edit met[max(first, second)], min(first, second)) {
              waiting.push((first, second))
            }
          }
        }
      }
    }
  }

  every a in 0..stops, b in 0..a {
    pairs.distance(Spot(a), Spot(b)) == cannot_meet or bit_sets.has(met[a], Spot(b))
  }
}
