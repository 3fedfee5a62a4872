// Sets of small numbers, with a bit for each.

pub spec fn is_set(bits: [u64], bit: Int) -> Bool {
  0 <= bit < 64 * bits.size and has_bit(bits[bit / 64], bit % 64)
}

pub fn empty(words: Size) -> List<u64> {
  claim result.size == words and every bit: Int { not is_set(result, bit) }

  List.filled(words, 0)
}

pub inline fn has(bits: [u64], bit: u32) -> Bool {
  claim result == is_set(bits, bit)

  (bits[bit / 64] >> (bit % 64)) & 1 == 1
}

// Returns true if the bit wasn't set before.
pub inline fn set(edit bits: [u64], bit: u32) -> ignorable Bool {
  claim every b: Int { is_set(bits, b) == (is_set(old bits, b) or b == bit) }
  claim result == not is_set(old bits, bit)

  word = bits[bit / 64]
  bits[bit / 64] = word | (u64(1) << (bit % 64))
  bits[bit / 64] != word
}
