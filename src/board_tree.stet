// Remembers each board that a search has reached, and the tilts that led to it.
import ./tray { Tilt }

// A slot holds a board's number plus one, below the top bits of its hash. 0 is an empty slot.
const number_mask: u64 = (1 << 40) - 1

// An exact set: two boards count as the same only if all their words are, whatever their hashes.
// Boards are numbered as they're added, and board 0 is the start.
pub type BoardTree {
  boards: List<u64>,
  starts: List<Int>,  // Board n is from starts[n] up to starts[n + 1].
  slots: List<u64>,
  links: List<Int>,  // Each is 4 times the parent's number, plus the tilt.
  pub readonly all: ProofOnly<List<List<u64>>>,
}
  claim @all.size == @links.size
    and @starts.size == @all.size + 1
    and @starts.last() == @boards.size
  claim every number in 0..@all.size {
    (start, end) = (@starts[number], @starts[number + 1])
    0 <= start <= end <= @boards.size and @boards[start..end] == @all[number]
  }

pub fn BoardTree.new(start: [u64]) -> BoardTree {
  claim result.all == [start]

  var tree = BoardTree {
    boards: start,
    starts: [0, start.size],
    slots: [],
    links: [0],
    all: proof_only([start]),
  }

  tree.rebuild_slots(16)
  tree
}

pub fn BoardTree.size(self) -> Size { @links.size }

pub fn BoardTree.board(self, number: Int) -> [u64] {
  claim @all.get(number) == result

  @boards[@starts[number]..@starts[number + 1]]
}

// Returns true if the board is new. `hash` has to be its `hash_of`.
pub fn BoardTree.add(edit self, board: [u64], hash: u64, parent: Int, tilt: Tilt) -> Bool {
  claim @all.has(board) and @all == if result { old @all + [board] } else { old @all }

  at = @find_slot(board, hash)
  if @slots[at] != 0 { return false }

  @slots[at] = slot_for(@size(), hash)
  @boards.extend(board)
  @starts.push(@boards.size)
  @links.push(parent * 4 + Int(tilt))
  @all = proof_only(@all + [board])
  if 2 * @size() > @slots.size { @rebuild_slots(2 * @slots.size) }
  true
}

pub fn BoardTree.tilts_to(self, number: Int) -> List<Tilt> {
  var tilts = List<Tilt>(), at = number
  while at != 0 {
    tilts.push(Tilt.all[@links[at] % 4])
    at = @links[at] / 4
  }

  tilts.reversed()
}

// Returns the slot that has the board, or else the empty one where it belongs.
inline fn BoardTree.find_slot(self, board: [u64], hash: u64) -> Int {
  claim @slots.get(result) == 0 or @all.has(board)

  var at = @home_slot(hash)
  while @slots[at] != 0 {
    if (@slots[at] ^ hash) & ~number_mask == 0 {
      number = Int(@slots[at] & number_mask) - 1
      if @board(number) == board { break }
    }

    at = @next_slot(at)
  }

  at
}

fn BoardTree.rebuild_slots(edit self, slot_count: Size) {
  require slot_count.is_power_of_two()

  @slots = []  // This frees the old table before the new one is made.
  @slots = List.filled(slot_count, 0)
  for number in 0..@size() {
    hash = hash_of(@board(number))
    var at = @home_slot(hash)
    while @slots[at] != 0 { at = @next_slot(at) }
    @slots[at] = slot_for(number, hash)
  }
}

inline fn slot_for(number: Size, hash: u64) -> u64 {
  require number < Int(number_mask)

  (hash & ~number_mask) | u64(number + 1)
}

inline fn BoardTree.home_slot(self, hash: u64) -> Int { Int(hash & u64(@slots.size - 1)) }

inline fn BoardTree.next_slot(self, at: Int) -> Int { (at + 1) & (@slots.size - 1) }

// Each word is mixed with a salt of its own, so the multiplications don't wait for each other.
pub inline fn hash_of(board: [u64]) -> u64 {
  var sum = u64(0), salt = u64(0)
  for word in board {
    salt = salt +% 0xd6e8_feb8_6659_fd93
    sum = sum +% mix(word ^ salt)
  }

  mix(sum)
}

inline fn mix(word: u64) -> u64 {
  factor = u64(0x9e37_79b9_7f4a_7c15)  // This is 2^64 over the golden ratio.
  (word *% factor) ^ word.mul_high(factor)
}
