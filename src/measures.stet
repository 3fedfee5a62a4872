// What --memory and --effort count, and the order in which the searches take boards. Both decide
// which answer is printed, so they go by the numbers of cells and droplets, and not by the memory
// or time that's really used.
//
// Changing any number here changes answers, and counts of --stats. So leave these charges as they
// are, even if a search becomes smaller or faster. A few numbers that steer one search do the same,
// and each says so. src/plain.tests and slow/batch.py compare the searches with what they were.
import ./tray { Tray }

// The beam's work is counted in the pairs of droplets that it measures.
pub const work_per_effort = 500_000_000
const work_per_board = 200
const work_per_word = 4

const batch_words = 256

// The greedy search is charged this much more for each board that it has yet to try.
pub const untried_bytes = 4 * 8

// A board is remembered by a link and up to four slots of a hash table.
const overhead_bytes = 8 + 4 * 8

pub type Measures {
  words: Size,  // A board counts as this many words, with a bit for each cell.
  batch_size: Size,
} where batch_size > 0

pub fn Measures.new(tray: Tray) -> Measures {
  words = tray.tiles.size.ceil_div(64)
  Measures { words, batch_size: batch_words.ceil_div(words) }
}

// The memory that the unpruned search is charged for each board that it has reached.
pub fn Measures.board_bytes(self) -> Size { 8 * @words + overhead_bytes }

// The greedy search keeps a board as a list, with two droplets in a word, if that's shorter.
pub fn Measures.packed_bytes(self, droplets: Size) -> Size {
  8 * min(@words, droplets.ceil_div(2)) + overhead_bytes
}

// The memory that a beam is charged for each unit of its width, after so many tilts. That's for a
// board, its four children and their ranks, and the fingerprints that it leaves behind.
pub fn Measures.bytes_per_width(self, length: Size) -> Int { 5 * 8 * @words + 4 * 96 + 48 * length }

// The work that a beam is charged for each board that it steps.
pub inline fn Measures.work_to_step(self) -> Int { work_per_board + work_per_word * @words }

// It's also charged for scoring each board that it hasn't seen before.
pub inline fn work_to_score(droplets: Size) -> Int { droplets * droplets / 2 }

// The children of `count` parents are taken a batch of parents at a time, and a tilt at a time
// within that. This returns the position of one.
pub inline fn Measures.position(self, parent: Size, way: Size, count: Size) -> Size {
  proved require parent < count, way < 4
  claim result < 4 * count and @child_at(result, count) == 4 * parent + way

  first = parent - parent % @batch_size
  size = min(@batch_size, count - first)
  position = 4 * first + way * size + parent - first
  proof {
    division_is_unique(position, 4 * @batch_size, parent / @batch_size, position - 4 * first)
  }

  position
}

// The child at a position, as 4 times its parent plus its tilt. So no two have the same position.
pub spec fn Measures.child_at(self, position: Int, count: Int) -> Int {
  opaque

  within = position % (4 * @batch_size)
  first = (position - within) / 4
  size = max(min(@batch_size, count - first), 1)
  4 * (first + within % size) + within / size
}
