// Says where each cell is on a board. A board is a row of 64-bit words, with one bit for each cell.
// A word has a whole number of the tray's rows, or else a row has a whole number of words.
import ./bit_sets { is_set }
import ./rules { step }
import ./tray { Cell, Tilt, Tray }

// The position of a cell's bit on a board.
pub type Bit = u32

pub type Layout {
  pub readonly width: Size,
  pub readonly height: Size,
  pub readonly stride: Size,  // This is the number of bits in a row, with its padding.
  pub readonly words: Size,   // This is the size of one board.
} where 0 < width <= stride
  claim @stride is 1 | 2 | 4 | 8 | 16 | 32 or @stride % 64 == 0
  claim @words == (@height * @stride + 63) / 64

pub fn Layout.new(tray: Tray) -> Layout {
  claim result.fits(tray)

  (width, height) = (tray.width, tray.tiles.size / tray.width)
  stride = if width > 64 { width.round_up(64) } else { 1 << (width - 1).bit_width() }
  Layout { width, height, stride, words: (height * stride).ceil_div(64) }
}

pub spec fn Layout.fits(self, tray: Tray) -> Bool {
  @width == tray.width and @height * @width == tray.tiles.size
}

pub spec fn Layout.position(self, cell: Int) -> Int {
  opaque

  cell / @width * @stride + cell % @width
}

pub inline fn Layout.bit_of(self, cell: Cell) -> Bit {
  claim result == @position(cell)

  Bit(cell / @width * @stride + cell % @width)
}

pub spec fn Layout.cell_at(self, bit: Int) -> Int {
  opaque

  bit / @stride * @width + bit % @stride
}

// The words from one row to the next, or 1 if a word has several rows.
pub fn Layout.row_words(self) -> Size { @stride.ceil_div(64) }

// A board has no bits but those of cells.
pub spec fn Layout.is_board(self, board: [u64]) -> Bool {
  board.size == @words and every bit: Int {
    if is_set(board, bit) {
      any cell in 0..@height * @width { @position(cell) == bit }
    }
  }
}

// Each of the tray's cells has a bit of its own.
pub proof fn Layout.has_own_bits(self, tray: Tray) {
  require @fits(tray)
  claim every cell in 0..tray.tiles.size {
    0 <= @position(cell) < 64 * @words and @cell_at(@position(cell)) == cell
  }
}

// A bit has its cell's row and column.
pub proof fn Layout.splits(self, cell: Int) {
  require 0 <= cell < @height * @width
  claim 0 <= @position(cell) < @height * @stride
  claim @position(cell) / @stride == cell / @width and @position(cell) % @stride == cell % @width
}

// A step moves every cell's bit by the same amount.
pub proof fn Layout.steps_evenly(self, tray: Tray, cell: Cell, tilt: Tilt) {
  require @fits(tray)
  claim if step(tray, cell, tilt) is some(next) {
    @position(next) == @position(cell) + tilt.row_step * @stride + tilt.column_step
  }
}

pub proof fn Layout.starts_a_row(self, word: Int) {
  require word >= 0, word % @row_words() == 0
  claim 64 * word % @stride == 0
}

// Returns the board that has just these droplets.
pub fn Layout.draw(self, droplets: Set<Cell>) -> List<u64> {
  claim result.size == @words
  claim every cell in droplets { is_set(result, @position(cell)) }
  claim every bit: Int {
    if is_set(result, bit) {
      any cell in droplets { @position(cell) == bit }
    }
  }

  var board = bit_sets.empty(@words)
  for cell in droplets { bit_sets.set(edit board, @bit_of(cell)) }
  board
}
