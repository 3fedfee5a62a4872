// A large set of fingerprints, which all cores add to at once. A fingerprint is a 64-bit hash.

// Adding fewer fingerprints than this at once isn't worth the cores.
const shard_count = 4
const min_parallel_count = 2048

const prefetch_distance = 16

// What can be added to a set.
pub trait Item {
  key(self) -> u64   // This is its fingerprint.
  note(self) -> u64  // A later item with the same fingerprint is told this.
}

// A bare fingerprint is its own note, so it fits in a slot of one word.
pub u64 is Item {
  fn key(self) -> u64 { self }
  fn note(self) -> u64 { self }
}

// A bucket fills one line of the cache with slots. A slot has n words: a fingerprint, and if n is
// 2, its note. An empty slot starts with 0.
type Bucket = [u64; 8]

const buckets_per_page = 64

// These have a bit for each word of a bucket that starts a slot, if n is 1 and if it's 2.
const every_word: u8 = 0b1111_1111
const every_other_word: u8 = 0b0101_0101

type Shard<n> {
  buckets: List<Bucket> = [[0; 8]],
  size: Size = 0,
  positions: List<u32> = [],
  repeats: List<Repeat> = [],
}

// An item that wasn't added, and the note of the earlier one that has its fingerprint.
pub data Repeat { position: Int, note: u64 }

pub type Fingerprints<n> { shards: List<Shard<n>>, expected: Size }

// The set can grow past the `expected` size, but doesn't reserve room beyond it before it has to.
pub fn Fingerprints.new<n>(expected: Size) -> Fingerprints<n> {
  Fingerprints { shards: List.filled(shard_count, Shard<n> {}), expected }
}

// Makes a fingerprint from a hash. It's never 0.
pub inline fn fingerprint_of(hash: u64) -> u64 { max(hash, 1) }

inline fn shard_of(fingerprint: u64) -> Int { Int(fingerprint % shard_count) }

inline fn home_of(fingerprint: u64, bucket_count: Size) -> Int {
  Int(fingerprint.mul_high(u64(bucket_count)))
}

// Returns the bucket and the word in it that has the fingerprint, or else the empty one where it
// belongs.
inline fn find_slot<n>(buckets: [Bucket], fingerprint: u64) -> (Int, Int) {
  var at = home_of(fingerprint, buckets.size)
  loop {
    bucket = buckets[at]
    var ends = u8(0)
    for k in 0..8 {
      ends |= if (bucket[k] == fingerprint) | (bucket[k] == 0) { u8(1) << k } else { 0 }
    }

    // All eight words are compared at once, for speed, so now leave out the notes.
    ends &= if n == 1 { every_word } else { every_other_word }
    if ends != 0 { return (at, ends.trailing_zeros()) }
    at = if at + 1 == buckets.size { 0 } else { at + 1 }
  }
}

pub inline fn Fingerprints.prefetch(self, fingerprint: u64) {
  buckets = @shards[shard_of(fingerprint)].buckets
  buckets.prefetch(home_of(fingerprint, buckets.size))
}

pub inline fn Fingerprints.has(self, fingerprint: u64) -> Bool {
  buckets = @shards[shard_of(fingerprint)].buckets
  (at, word) = find_slot<n>(buckets, fingerprint)
  buckets[at][word] != 0
}

// Adds the items as if in order. `repeated` gets those whose fingerprint was already there, in no
// particular order.
pub inline fn Fingerprints.add_all<n, T: Item + Plain>(
  edit self,
  items: [T],
  repeated: fn(Repeat),
) {
  expected = @expected / shard_count
  if items.size < min_parallel_count {
    for number, edit shard in @shards { shard.add_own(number, items, expected) }
  } else {
    @shards.parallel_each((number, edit shard) => shard.add_own(number, items, expected))
  }

  for shard in @shards {
    for repeat in shard.repeats { repeated(repeat) }
  }
}

simd fn Shard.add_own<n, T: Item + Plain>(edit self, number: Int, items: [T], expected: Size) {
  @positions.grow_to(items.size, 0)
  var count = 0
  for position, item in items {
    @positions[count] = u32(position)
    count += Int(shard_of(item.key()) == number)
  }

  @make_room(@size + count, expected)
  @repeats.clear()
  positions = @positions[..count]
  edit buckets = @buckets[..]
  for done, position in positions {
    if positions.get(done + prefetch_distance) is some(later) {
      buckets.prefetch(home_of(items[later].key(), buckets.size))
    }

    (at, word) = find_slot<n>(buckets, items[position].key())
    edit bucket = buckets[at]
    if bucket[word] == 0 {
      bucket[word] = items[position].key()
      if n == 2 { bucket[word + 1] = items[position].note() }
    } else {
      @repeats.push(Repeat { position, note: bucket[word + n - 1] })
    }
  }

  @size += count - @repeats.size
}

// Keeps the slots at most three quarters full.
simd fn Shard.make_room(edit self, size: Size, expected: Size) {
  if 4 * size <= 3 * @buckets.size * (8 / n) { return }

  // The sizes double up to the expected one, but skip the last before it, which would add most to
  // the peak of memory. A shard may get a little more than its share.
  full = expected + expected / 2
  halvings = (3 * full / (4 * size)).bit_width() - 1
  wanted = if halvings < 0 {
    2 * size
  } else if halvings == 1 {
    full
  } else {
    (full >> halvings) + 1
  }

  var buckets = List.filled((wanted * n).ceil_div(8), [u64(0); 8])

  // A page that's read before it's written is mapped twice.
  for at in 0..buckets.size by buckets_per_page { buckets[at][0] = 0 }
  for bucket in @buckets {
    for first in 0..8 by n {
      if bucket[first] == 0 { break }
      (at, word) = find_slot<n>(buckets, bucket[first])
      for k in 0..n { buckets[at][word + k] = bucket[first + k] }
    }
  }

  @buckets = buckets
}
