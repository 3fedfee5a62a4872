// Finds a first sequence quickly, by always bringing the nearest two droplets together.
//
// If every pair of stops can meet, that never goes wrong. Otherwise a merge can strand a third
// droplet, and the search goes back to the best board that it hasn't tried. It drops only boards
// with a pair that can't meet, so if it runs out of boards, there's no sequence.
//
// It takes one board at a time, and most have few droplets, so it moves them one by one.
part proofs/greedy

import ./audit
import ./board_tree { BoardTree, hash_of }
import ./measures { Measures, untried_bytes }
import ./packer { Packer, holds }
import ./pairs { Gauge, PairTable }
import ./rules { Sequence, cannot_be_gathered, destination, gathers_at }
import ./spots { Spot, Spots }
import ./spreads { Distance, cannot_meet }
import ./tray { Cell, Puzzle, Tilt, Tray }

pub type Finding = sequence(List<Tilt>) | no_sequence | out_of_memory

pub data Report { finding: Finding, boards_stepped: Int }

// A board's pairs are only measured if that decides which board is next. Until then, its `nearest`
// is 0, so it comes before the measured boards with as many droplets.
type Untried { droplets: Int, nearest: Distance = 0, sum_of_squares: i128 = 0, number: Int }

fn is_better(a: Untried, b: Untried) -> Bool {
  (a.droplets, a.nearest, a.sum_of_squares, a.number)
    < (b.droplets, b.nearest, b.sum_of_squares, b.number)
}

pub fn search(spots: Spots, pairs: PairTable, measures: Measures, max_bytes: Int) -> Report {
  claim if result.finding is :no_sequence {
    every puzzle: Puzzle {
      if spots.describes(puzzle) and audit.is_right(puzzle.tray, spots, pairs) {
        cannot_be_gathered(puzzle)
      }
    }
  }

  var packer = Packer.new(spots.cells.size), gauge = Gauge.new()
  packer.pack(spots.start)
  spec (full_size, start) = (packer.full_size(), packer.words)
  var tree = BoardTree.new(packer.words), untried = Heap<Untried>(), boards_stepped = 0
  var parent = List<Spot>(), was_tilted = List<Bool>()
  var kept_bytes = measures.packed_bytes(spots.start.size)
  untried.push(Untried { droplets: spots.start.size, number: 0 }, is_better)
  while untried.pop(is_better) is some(best) {
    invariant have_children(spots, full_size, tree.all, was_tilted)

    if best.droplets == 1 {
      return Report { finding: :sequence(tree.tilts_to(best.number)), boards_stepped }
    }

    packer.unpack(tree.board(best.number), edit parent)
    if best.nearest == 0 and untried.peek()?.droplets == best.droplets {
      if measured(best, parent, pairs, edit gauge) is some(board) { untried.push(board, is_better) }
      continue
    }

    if kept_bytes + untried.size * untried_bytes > max_bytes {
      return Report { finding: :out_of_memory, boards_stepped }
    }

    if parent[0] == parent[1] { panic("a board lists a droplet twice") }
    spec (known, words) = (tree.all, tree.all[best.number])
    for way, tilt in Tilt.all {
      invariant packer.full_size() == full_size and known.is_prefix_of(tree.all)
      invariant every done in 0..way {
        any other in tree.all { is_child(spots, full_size, words, done, other) }
      }

      boards_stepped += 1
      packer.pack_landings(parent, spots.landings, way)
      prove is_child(spots, full_size, words, way, packer.words)
      child = Untried { droplets: packer.spots.size, number: tree.size() }
      if not tree.add(packer.words, hash_of(packer.words), best.number, tilt) { continue }
      kept_bytes += measures.packed_bytes(packer.spots.size)

      // A board that's no use mustn't be charged for a place in the queue.
      if pairs.all_meet {
        untried.push(child, is_better)
      } else if measured(child, packer.spots, pairs, edit gauge) is some(board) {
        untried.push(board, is_better)
      }
    }

    was_tilted.grow_to(tree.size(), false)
    was_tilted[best.number] = true
  }

  if not are_the_rest_stranded(tree, was_tilted, packer, pairs) {
    panic("the greedy search dropped a board")
  }

  prove every puzzle: Puzzle {
    if spots.describes(puzzle) and audit.is_right(puzzle.tray, spots, pairs) {
      cannot_be_gathered(puzzle)
    }
  } by {
    is_hopeless(puzzle, spots, pairs, full_size, tree.all, start)
  }

  Report { finding: :no_sequence, boards_stepped }
}

// Returns none if the board has a pair that can't meet.
fn measured(board: Untried, stops: [Spot], pairs: PairTable, edit gauge: Gauge) -> Untried? {
  spread = pairs.spread(stops, edit gauge)
  if spread.farthest == cannot_meet { return none }
  Untried { ..board, nearest: spread.nearest, sum_of_squares: spread.sum_of_squares }
}

// Says whether every board that wasn't tilted has a pair that the table says can't meet. That
// confirms what the queue and the spreads did, so nothing has to be proved about those.
fn are_the_rest_stranded(
  tree: BoardTree,
  was_tilted: [Bool],
  packer: Packer,
  pairs: PairTable,
) -> Bool {
  claim if result {
    every number in 0..tree.all.size {
      was_tilted.get(number) == true or is_stranded(pairs, packer.full_size(), tree.all[number])
    }
  }

  var stops = List<Spot>()
  for number in 0..tree.size() {
    if was_tilted.get(number) == true { continue }
    packer.unpack(tree.board(number), edit stops)
    if every a in 0..stops.size, b in a + 1..stops.size {
      pairs.distance(stops[a], stops[b]) != cannot_meet
    } {
      return false
    }
  }

  true
}
