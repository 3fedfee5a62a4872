// Finds a first sequence quickly, by always bringing the nearest two droplets together.
//
// If every pair of stops can meet, that never goes wrong. Otherwise a merge can strand a third
// droplet, and the search goes back to the best board that it hasn't tried. It drops only boards
// with a pair that can't meet, so if it runs out of boards, there's no sequence.
//
// It takes one board at a time, and most have few droplets, so it moves them one by one.
import ./board_tree { BoardTree, hash_of }
import ./measures { Measures }
import ./pairs { Gauge, PairTable }
import ./spots { Spot, Spots }
import ./spreads { Distance, cannot_meet }
import ./tray { Tilt }

pub type Finding = sequence(List<Tilt>) | no_sequence | out_of_memory

pub data Report { finding: Finding, boards_stepped: Int }

// A board's pairs are only measured if that decides which board is next. Until then, its `nearest`
// is 0, so it comes before the measured boards with as many droplets.
type Untried { droplets: Int, nearest: Distance = 0, sum_of_squares: Int = 0, number: Int }

const untried_bytes = 4 * 8

fn is_better(a: Untried, b: Untried) -> Bool {
  (a.droplets, a.nearest, a.sum_of_squares, a.number)
    < (b.droplets, b.nearest, b.sum_of_squares, b.number)
}

// Turns sets of spots into words and back. The words are a bit for each spot, or if it's shorter, a
// sorted list with two spots in each word, which repeats the last if it has to.
type Packer { bits: List<u64>, spots: List<Spot> = [], words: List<u64> = [] }

pub fn search(spots: Spots, pairs: PairTable, measures: Measures, max_bytes: Int) -> Report {
  var packer = Packer { bits: List.filled(spots.cells.size.ceil_div(64), 0) }, gauge = Gauge.new()
  packer.pack(spots.start, spot => spot)
  var tree = BoardTree.new(packer.words), untried = Heap<Untried>(), boards_stepped = 0
  var parent = List<Spot>()
  untried.push(Untried { droplets: spots.start.size, number: 0 }, is_better)
  while untried.pop(is_better) is some(best) {
    if best.droplets == 1 {
      return Report { finding: :sequence(tree.tilts_to(best.number)), boards_stepped }
    }

    packer.unpack(tree.board(best.number), edit parent)
    if best.nearest == 0 and untried.peek()?.droplets == best.droplets {
      if measured(best, parent, pairs, edit gauge) is some(board) { untried.push(board, is_better) }
      continue
    }

    if tree.size() * measures.board_bytes() + untried.size * untried_bytes > max_bytes {
      return Report { finding: :out_of_memory, boards_stepped }
    }

    for way, tilt in Tilt.all {
      boards_stepped += 1
      packer.pack(parent, spot => spots.landings[spot][way])
      child = Untried { droplets: packer.spots.size, number: tree.size() }
      if not tree.add(packer.words, hash_of(packer.words), best.number, tilt) { continue }

      // A board that's no use mustn't count toward the memory.
      if pairs.all_meet {
        untried.push(child, is_better)
      } else if measured(child, packer.spots, pairs, edit gauge) is some(board) {
        untried.push(board, is_better)
      }
    }
  }

  Report { finding: :no_sequence, boards_stepped }
}

// Returns none if the board has a pair that can't meet.
fn measured(board: Untried, stops: [Spot], pairs: PairTable, edit gauge: Gauge) -> Untried? {
  spread = pairs.spread(stops, edit gauge)
  if spread.farthest == cannot_meet { return none }
  Untried { ..board, nearest: spread.nearest, sum_of_squares: spread.sum_of_squares }
}

// Leaves the spots that these go to in `spots`, sorted and with no repeats, and in `words`.
inline fn Packer.pack(edit self, from: [Spot], landing: fn(Spot) -> Spot) {
  @bits.fill(0)
  for spot in from { @bits[landing(spot) / 64] |= u64(1) << (landing(spot) % 64) }
  list_bits(@bits, edit @spots)
  @words.clear()
  if @spots.size.ceil_div(2) >= @bits.size {
    @words.extend(@bits)
  } else {
    for two in @spots.chunks(2) { @words.push(u64(two[0]) | (u64(two[two.size - 1]) << 32)) }
  }
}

fn Packer.unpack(self, words: [u64], edit spots: List<Spot>) {
  if words.size == @bits.size { return list_bits(words, edit spots) }
  spots.clear()
  for word in words { spots.extend([Spot.wrap(word), Spot(word >> 32)]) }
  if spots[spots.size - 1] == spots[spots.size - 2] { spots.pop() }
}

simd fn list_bits(words: [u64], edit spots: List<Spot>) {
  spots.clear()
  for at, word in words {
    var left = word
    while left != 0 {
      spots.push(Spot(at * 64 + left.trailing_zeros()))
      left &= left - 1
    }
  }
}
