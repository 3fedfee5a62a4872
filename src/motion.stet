// How one tilt moves a board's bits. The spec functions here tilt one board a word at a time, and
// are proved to move each droplet as the plain rules do. src/boards.stet does the same in vectors.
part proofs/motion

import ./bit_sets { is_set }
import ./layout { Layout }
import ./rules { cells_ahead, slide, step }
import ./tray { Cell, Tilt, Tray }

// Hops of 1, 2, 4, 8, 16 and 32 cells cross any word.
pub const max_hops = 6

pub data Motion {
  can_leave: List<u64>,  // These are the cells that a droplet can leave,
  slides_on: List<u64>,  // and these are the ones that it slides through.
  word_step: Int,
  rotation: Int,  // Rotating a bit left by this moves it one cell, in its own word or in the next.
  edge: u64,      // These bits' next cell is in the next word.
}

pub fn Motion.new(tray: Tray, layout: Layout, tilt: Tilt) -> Motion {
  proved require layout.fits(tray)
  claim result.follows(tray, layout, tilt)
  claim result.word_step == tilt.row_step * layout.row_words() + tilt.column_step

  (can_leave, slides_on) = masks(tray, layout, tilt)
  is_forward = tilt.row_step + tilt.column_step > 0
  (rotation, edge) =
    shift_by(if tilt.row_step != 0 { min(layout.stride, 64) } else { 1 }, is_forward)
  word_step = tilt.row_step * layout.row_words() + tilt.column_step
  Motion { can_leave, slides_on, word_step, rotation, edge }
}

fn masks(tray: Tray, layout: Layout, tilt: Tilt) -> (List<u64>, List<u64>) {
  proved require layout.fits(tray)
  claim result.0.size == layout.words and result.1.size == layout.words
  claim are_masks(tray, layout, tilt, result.0, result.1, tray.tiles.size)

  var can_leave = bit_sets.empty(layout.words), slides_on = bit_sets.empty(layout.words)
  proof layout.has_own_bits(tray)
  for cell, tile in tray.tiles {
    invariant are_masks(tray, layout, tilt, can_leave, slides_on, cell)

    if step(tray, cell, tilt) is none { continue }
    bit = layout.bit_of(cell)
    bit_sets.set(edit can_leave, bit)
    if tile != :sticky { bit_sets.set(edit slides_on, bit) }
  }

  (can_leave, slides_on)
}

// Returns the rotation and the edge for a step of this many bits.
fn shift_by(bits: Int, is_forward: Bool) -> (Int, u64) {
  proved require bits is 1 | 2 | 4 | 8 | 16 | 32 | 64
  claim result.0 == (if is_forward { bits } else { 64 - bits }) % 64
  claim is_shift(result.0, result.1, is_forward)

  low_bits = u64.max_value() >> (64 - bits)
  if is_forward { (bits % 64, low_bits.rotate_right(bits % 64)) } else { (64 - bits, low_bits) }
}

// The cells of a word from which a droplet slides at least 2^hop cells, without leaving the word.
pub spec fn runway(slides_on: u64, rotation: Int, edge: u64, hop: Int) -> u64 {
  if hop <= 0 { return slides_on & ~edge }
  half = runway(slides_on, rotation, edge, hop - 1)
  half & half.rotate_right(hop_rotation(rotation, hop - 1))
}

pub spec fn hop_rotation(rotation: Int, hop: Int) -> Int {
  require hop >= 0

  (rotation << hop) % 64
}

// Adds the cells of a word that droplets slide to in the first hops.
pub spec fn hopped(entered: u64, slides_on: u64, rotation: Int, edge: u64, hops: Int) -> u64 {
  if hops <= 0 { return entered }
  passed = hopped(entered, slides_on, rotation, edge, hops - 1)
  passed | (passed & runway(slides_on, rotation, edge, hops - 1)).rotate_left(
    hop_rotation(rotation, hops - 1)
  )
}

pub spec fn word_of(board: [u64], at: Int) -> u64 {
  if 0 <= at < board.size { board[at] } else { 0 }
}

// The cells of a word that some droplet enters, given those that it enters from the word before.
pub spec fn Motion.entered(self, board: [u64], at: Int, carry: u64) -> u64 {
  leaving = word_of(board, at) & word_of(@can_leave, at)
  first = (leaving & ~@edge).rotate_left(@rotation) | carry
  hopped(first, word_of(@slides_on, at), @rotation, @edge, max_hops)
}

// The cells of a word that some droplet leaves.
pub spec fn Motion.left(self, board: [u64], at: Int) -> u64 {
  decreases max(if @word_step > 0 { at + 1 } else { board.size - at }, 0)

  if at < 0 or at >= board.size or @word_step == 0 { return 0 }
  carry = (@left(board, at - @word_step) & @edge).rotate_left(@rotation)
  (board[at] & word_of(@can_leave, at)) | (@entered(board, at, carry) & word_of(@slides_on, at))
}

pub spec fn Motion.carry_into(self, board: [u64], at: Int) -> u64 {
  opaque

  (@left(board, at - @word_step) & @edge).rotate_left(@rotation)
}

// The droplets that can't leave their cells, and those that enter one and don't slide through it.
pub spec fn Motion.tilted_word(self, board: [u64], at: Int) -> u64 {
  opaque

  entered = @entered(board, at, @carry_into(board, at))
  (word_of(board, at) & ~word_of(@can_leave, at)) | (entered & ~word_of(@slides_on, at))
}

pub spec fn Motion.tilted(self, board: [u64]) -> [u64] {
  opaque

  claim result.size == board.size
  claim every at in 0..board.size { result[at] == @tilted_word(board, at) }

  range_list(0, board.size).map(at => @tilted_word(board, at))
}

// A tilted board has the landing of each droplet, and nothing else.
pub proof fn Motion.tilts_by_the_rules(self, tray: Tray, layout: Layout, tilt: Tilt, board: [u64]) {
  require @follows(tray, layout, tilt), layout.is_board(board)
  claim every cell in 0..tray.tiles.size {
    if is_set(board, layout.position(cell)) {
      is_set(@tilted(board), layout.position(slide(tray, cell, tilt)))
    }
  } by {
    lands(self, tray, layout, tilt, board, cell)
  }

  claim every bit: Int {
    if is_set(@tilted(board), bit) { is_landing(tray, layout, tilt, board, bit) }
  } by {
    has_source(self, tray, layout, tilt, board, bit)
  }
}

pub spec fn is_landing(tray: Tray, layout: Layout, tilt: Tilt, board: [u64], bit: Int) -> Bool {
  any cell in 0..tray.tiles.size {
    is_set(board, layout.position(cell)) and layout.position(slide(tray, cell, tilt)) == bit
  }
}
