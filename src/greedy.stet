// Finds a first sequence quickly, by always bringing the nearest two droplets together.
//
// If every pair of stops can meet, that never goes wrong. Otherwise a merge can strand a third
// droplet, and the search goes back to the best board that it hasn't tried. It drops only boards
// with a pair that can't meet, so if it runs out of boards, there's no sequence.
import ./bitboard { Stepper }
import ./board_tree { BoardTree, hash_of }
import ./pairs { PairTable, Gauge }
import ./spots { Spot }
import ./tray { Tilt }

pub type Finding = sequence(List<Tilt>) | no_sequence | out_of_memory

pub data Report { finding: Finding, boards_stepped: Int }

type Untried { droplets: Int, nearest: Int, sum_of_squares: Int, number: Int }

const untried_bytes = 4 * 8

fn is_better(a: Untried, b: Untried) -> Bool {
  (a.droplets, a.nearest, a.sum_of_squares, a.number)
    < (b.droplets, b.nearest, b.sum_of_squares, b.number)
}

pub fn search(stepper: Stepper, pairs: PairTable, start: [u64], max_bytes: Int) -> Report {
  var tree = BoardTree.new(start), untried = Heap<Untried>(), boards_stepped = 0
  var scratch = stepper.scratch(), stops = List<Spot>(), gauge = Gauge.new()
  untried.push(
    Untried { droplets: bitboard.count_droplets(start), nearest: 0, sum_of_squares: 0, number: 0 },
    is_better,
  )

  while untried.pop(is_better) is some(best) {
    if best.droplets == 1 {
      return Report { finding: :sequence(tree.tilts_to(best.number)), boards_stepped }
    }

    if tree.bytes() + untried.size * untried_bytes > max_bytes {
      return Report { finding: :out_of_memory, boards_stepped }
    }

    parent = copy tree.range(best.number, best.number + 1)
    stepper.each_tilted_batch(parent, edit scratch, (_, tilt, board) => {
      boards_stepped += 1
      number = tree.size()
      if not tree.add(board, hash_of(board), best.number, tilt) { return }
      spread = pairs.spread_of_board(board, edit stops, edit gauge) else return
      untried.push(
        Untried {
          droplets: stops.size,
          nearest: spread.nearest,
          sum_of_squares: spread.sum_of_squares,
          number,
        },
        is_better,
      )
    })
  }

  Report { finding: :no_sequence, boards_stepped }
}
