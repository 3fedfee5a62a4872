// Says where each cell is on a board. A board is a row of 64-bit words, with one bit for each cell.
// A word has a whole number of the tray's rows, or else a row has a whole number of words.
import ./bit_sets { is_set }
import ./tray { Cell, Tray }

// The position of a cell's bit on a board.
pub type Bit = u32

pub type Layout {
  pub readonly width: Size,
  pub readonly height: Size,
  pub readonly stride: Size,  // This is the number of bits in a row, with its padding.
  pub readonly words: Size,   // This is the size of one board.
} where 0 < width <= stride
  claim @stride is 1 | 2 | 4 | 8 | 16 | 32 or @stride % 64 == 0
  claim @words == (@height * @stride + 63) / 64

pub fn Layout.new(tray: Tray) -> Layout {
  claim result.fits(tray)

  (width, height) = (tray.width, tray.tiles.size / tray.width)
  stride = if width > 64 { width.round_up(64) } else { 1 << (width - 1).bit_width() }
  Layout { width, height, stride, words: (height * stride).ceil_div(64) }
}

pub spec fn Layout.fits(self, tray: Tray) -> Bool {
  @width == tray.width and @height * @width == tray.tiles.size
}

pub spec fn Layout.position(self, cell: Int) -> Int {
  opaque

  cell / @width * @stride + cell % @width
}

pub inline fn Layout.bit_of(self, cell: Cell) -> Bit {
  claim result == @position(cell)

  Bit(cell / @width * @stride + cell % @width)
}

// Each of the tray's cells has a bit of its own.
pub proof fn has_own_bits(layout: Layout, tray: Tray) {
  require layout.fits(tray)
  claim every cell in 0..tray.tiles.size { 0 <= layout.position(cell) < 64 * layout.words } by {
    splits(layout, cell)
  }

  claim every a in 0..tray.tiles.size, b in 0..tray.tiles.size {
    if layout.position(a) == layout.position(b) { a == b }
  } by {
    splits(layout, a)
    splits(layout, b)
  }
}

// A bit has its cell's row and column.
pub proof fn splits(layout: Layout, cell: Int) {
  require 0 <= cell < layout.height * layout.width
  claim 0 <= layout.position(cell) < layout.height * layout.stride
  claim layout.position(cell) / layout.stride == cell / layout.width
  claim layout.position(cell) % layout.stride == cell % layout.width

  unfold layout.position(cell)
  quotient_bound(cell, layout.width, layout.height)
  index_splits(cell / layout.width, cell % layout.width, layout.stride)
}

// Returns the board that has just these droplets.
pub fn Layout.draw(self, droplets: Set<Cell>) -> List<u64> {
  claim result.size == @words
  claim every cell in droplets { is_set(result, @position(cell)) }
  claim every bit: Int {
    if is_set(result, bit) {
      any cell in droplets { @position(cell) == bit }
    }
  }

  var board = bit_sets.empty(@words)
  for cell in droplets { bit_sets.set(edit board, @bit_of(cell)) }
  board
}
