// Turns sets of spots into words and back. The words are a bit for each spot, or if it's shorter, a
// sorted list with two spots in each word, which repeats the last if it has to.
//
// The claims say that no spot is made up, which could make a tray look impossible. Losing one would
// only lead to a sequence that fails its replay.
import ./bit_sets { is_set }
import ./spots { Landings, Spot }

// `spots` and `words` have the set that was packed last. The spots are sorted, with no repeats.
pub type Packer {
  bits: List<u64>,
  pub readonly spots: List<Spot> = [],
  pub readonly words: List<u64> = [],
}

pub fn Packer.new(spot_count: Size) -> Packer {
  Packer { bits: bit_sets.empty(spot_count.ceil_div(64)) }
}

// The number of words in a set that has a bit for each spot.
pub fn Packer.full_size(self) -> Size { @bits.size }

pub spec fn holds(full_size: Int, words: [u64], spot: Spot) -> Bool {
  opaque

  if words.size == full_size {
    is_set(words, spot)
  } else {
    any word in words { spot == Spot.wrap(word) or spot == word >> 32 }
  }
}

pub fn Packer.pack(edit self, spots: [Spot]) {
  claim @full_size() == old @full_size()
  claim every spot: Spot {
    if holds(@full_size(), @words, spot) { spots.has(spot) }
  }

  @bits.fill(0)
  for spot in spots { bit_sets.set(edit @bits, spot) }
  @pack_bits()
}

// Packs the spots that one tilt takes these to.
pub fn Packer.pack_landings(edit self, from: [Spot], landings: [Landings], way: Size) {
  require way < 4
  claim @full_size() == old @full_size()
  claim every end: Spot {
    if holds(@full_size(), @words, end) {
      any spot in from { spot < landings.size and landings[spot][way] == end }
    }
  }

  @bits.fill(0)
  for spot in from { bit_sets.set(edit @bits, landings[spot][way]) }
  @pack_bits()
}

fn Packer.pack_bits(edit self) {
  claim @bits == old @bits
  claim every spot: Spot {
    if holds(@full_size(), @words, spot) { is_set(@bits, spot) }
  }

  list_bits(@bits, edit @spots)
  @words.clear()
  count = @spots.size.ceil_div(2)
  if count >= @bits.size { return @words.extend(@bits) }
  for at in 0..count {
    @words.push(join(@spots[2 * at], @spots[min(2 * at + 1, @spots.size - 1)]))
  }
}

inline fn join(low: Spot, high: Spot) -> u64 {
  claim Spot.wrap(result) == low and result >> 32 == high

  u64(low) | (u64(high) << 32)
}

pub fn Packer.unpack(self, words: [u64], edit spots: List<Spot>) {
  claim every spot in spots { holds(@full_size(), words, spot) }

  if words.size == @bits.size { return list_bits(words, edit spots) }
  spots.clear()
  for word in words { spots.extend([Spot.wrap(word), Spot(word >> 32)]) }
  if spots[spots.size - 1] == spots[spots.size - 2] { spots.pop() }
}

simd fn list_bits(words: [u64], edit spots: List<Spot>) {
  claim every spot in spots { is_set(words, spot) }

  spots.clear()
  for at, word in words {
    var left = word
    while left != 0 {
      invariant left & ~word == 0 and every spot in spots { is_set(words, spot) }

      spots.push(Spot(at * 64 + left.trailing_zeros()))
      left &= left - 1
    }
  }
}
