// What the searches count, and the order in which they take boards. Both decide which answer is
// printed, so they go by the numbers of cells and droplets, and not by the memory that's in use.
import ./tray { Tray }

const batch_words = 256

// A board is remembered by a link and up to four slots of a hash table.
const overhead_bytes = 8 + 4 * 8

pub type Measures {
  pub readonly words: Size,  // A board counts as this many words, with a bit for each cell.
  batch_size: Size,
} where batch_size > 0

pub fn Measures.new(tray: Tray) -> Measures {
  words = tray.tiles.size.ceil_div(64)
  Measures { words, batch_size: batch_words.ceil_div(words) }
}

// The memory that the unpruned search is charged for each board that it has reached.
pub fn Measures.board_bytes(self) -> Size { 8 * @words + overhead_bytes }

// The greedy search keeps a board as a list, with two droplets in a word, if that's shorter.
pub fn Measures.packed_bytes(self, droplets: Size) -> Size {
  8 * min(@words, droplets.ceil_div(2)) + overhead_bytes
}

// The children of `count` parents are taken a batch of parents at a time, and a tilt at a time
// within that. This returns the position of one.
pub inline fn Measures.position(self, parent: Size, way: Size, count: Size) -> Size {
  proved require parent < count, way < 4
  claim result < 4 * count and @child_at(result, count) == 4 * parent + way

  first = parent - parent % @batch_size
  size = min(@batch_size, count - first)
  position = 4 * first + way * size + parent - first
  proof {
    division_is_unique(position, 4 * @batch_size, parent / @batch_size, position - 4 * first)
  }

  position
}

// The child at a position, as 4 times its parent plus its tilt. So no two have the same position.
pub spec fn Measures.child_at(self, position: Int, count: Int) -> Int {
  opaque

  within = position % (4 * @batch_size)
  first = (position - within) / 4
  size = max(min(@batch_size, count - first), 1)
  4 * (first + within % size) + within / size
}
