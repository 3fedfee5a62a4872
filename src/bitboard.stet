// Tilts every droplet at once. A board is a row of 64-bit words, with one bit for each cell.
//
// A tilt is a few hops, each of which shifts all the droplets under a mask by the same distance.
// The first hop is one cell, which takes droplets off their sticky patches. The rest are falling
// powers of two, and each moves the droplets that still have that far to go. So a tray whose
// longest slide is 16 cells needs five hops, however many droplets it has.
//
// No hop takes a droplet off its board. So boards that lie end to end can hop as one long row of
// words, in a loop that fills the processor's vectors even if the tray is tiny.
import ./rules { slide }
import ./tray { Cell, Tilt, Tray }

// A batch and one tilt's masks should fit in the first-level cache.
const batch_words = 256

type BitOffset = Int where 0 <= it < 64

// Bit i of the result is bit i of the input under `stay`, or else the bit that's
// 64 * word_offset + bit_offset further on under `arrive`. The masks repeat for a whole batch.
type Hop { word_offset: Int, bit_offset: BitOffset, stay: List<u64>, arrive: List<u64> }

pub type Stepper {
  pub readonly words: Size,  // This is the size of one board.
  boards_per_batch: Size,
  hops: List<List<Hop>>,  // Each tilt has a list.
}

// Hops go back and forth between these two. Each has a margin at both ends for the shifts to read.
pub type Scratch { front: List<u64>, back: List<u64> }

pub fn Stepper.new(tray: Tray) -> Stepper {
  words = tray.tiles.size.ceil_div(64)
  boards_per_batch = batch_words.ceil_div(words)
  hops = Tilt.all.map(tilt => plan_hops(tray, tilt, words, boards_per_batch))
  Stepper { words, boards_per_batch, hops }
}

pub fn Stepper.board_of(self, droplets: Set<Cell>) -> List<u64> {
  var board = List.filled(@words, u64(0))
  for cell in droplets { toggle(edit board, cell) }
  board
}

pub fn Stepper.scratch(self) -> Scratch {
  size = @boards_per_batch * @words + 2 * @margin()
  Scratch { front: List.filled(size, 0), back: List.filled(size, 0) }
}

fn Stepper.margin(self) -> Size { @words + 1 }

// Tilts each of the boards, which lie end to end, in all four ways. `visit` gets the position of a
// batch's first board, a tilt, and the boards that the batch becomes.
pub inline fn Stepper.each_tilted_batch(
  self,
  boards: [u64],
  edit scratch: Scratch,
  visit: fn(Int, Tilt, [u64]),
) {
  count = boards.size / @words
  for first in 0..count by @boards_per_batch {
    batch = boards[first * @words..min(first + @boards_per_batch, count) * @words]
    for tilt in Tilt.all {
      @tilt_batch(batch, tilt, edit scratch)
      visit(first, tilt, scratch.front[@margin()..@margin() + batch.size])
    }
  }
}

// Leaves the result in scratch.front, after the margin.
simd fn Stepper.tilt_batch(self, batch: [u64], tilt: Tilt, edit scratch: Scratch) {
  start = @margin()
  end = start + batch.size
  scratch.front[start..end].copy_from(batch)
  for hop in @hops[Int(tilt)] {
    here = scratch.front[start..end]
    low = scratch.front[start + hop.word_offset..end + hop.word_offset]
    high = scratch.front[start + hop.word_offset + 1..end + hop.word_offset + 1]
    stay = hop.stay[..batch.size]
    arrive = hop.arrive[..batch.size]
    shift = hop.bit_offset
    edit out = scratch.back[start..end]
    for i in 0..batch.size {
      out[i] = (here[i] & stay[i]) | (word_at(low[i], high[i], shift) & arrive[i])
    }

    swap(edit scratch.front, edit scratch.back)
  }
}

// Returns the 64 bits that start at an offset into two neighboring words.
inline fn word_at(low: u64, high: u64, offset: BitOffset) -> u64 {
  (low >> offset) | ((high <<% 1) <<% (63 - offset))
}

fn plan_hops(tray: Tray, tilt: Tilt, words: Size, copies: Size) -> List<Hop> {
  stride = tilt.row_step * tray.width + tilt.column_step
  lengths = List.filled_by(tray.tiles.size, cell => (slide(tray, cell, tilt) - cell) / stride)
  longest = lengths.max() else 0
  if longest == 0 { return [] }

  var hops = List<Hop>()
  hops.push(Hop.new(lengths.map(length => length > 0), stride, words, copies))
  for power in reverse 0..u64(longest - 1).bit_width() {
    moves = List.filled_by(lengths.size, cell => {
      lengths[cell] >= 1 << power and tray.tiles[cell] != :sticky
    })

    hops.push(Hop.new(moves, stride * (1 << power), words, copies))
  }

  hops
}

// The hop adds `distance` to the cell of each droplet for which `moves` is true.
fn Hop.new(moves: [Bool], distance: Int, words: Size, copies: Size) -> Hop {
  var stay = List.filled(copies * words, u64.max_value())
  var arrive = List.filled(copies * words, u64(0))
  for board in 0..copies {
    for cell, is_moved in moves {
      if not is_moved { continue }
      toggle(edit stay, board * words * 64 + cell)
      toggle(edit arrive, board * words * 64 + cell + distance)
    }
  }

  Hop {
    word_offset: (-distance).floor_div(64),
    bit_offset: (-distance).floor_mod(64),
    stay,
    arrive,
  }
}

fn toggle(edit words: [u64], bit: Size) { words[bit / 64] ^= u64(1) << (bit % 64) }

pub inline fn count_droplets(board: [u64]) -> Int {
  var count = 0
  for word in board { count += word.count_ones() }
  count
}

// Visits the droplets' cells in ascending order.
pub inline fn each_droplet(board: [u64], visit: fn(Int)) {
  for at, word in board {
    var left = word
    while left != 0 {
      visit(at * 64 + left.trailing_zeros())
      left &= left - 1
    }
  }
}
