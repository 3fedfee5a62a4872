// A large set of fingerprints, which all cores add to at once. A fingerprint is a 64-bit hash.

// Adding fewer fingerprints than this at once isn't worth the cores.
const shard_count = 4
const min_parallel_count = 2048

const prefetch_distance = 16
const min_slots = 16

// A slot is a fingerprint and then n - 1 words that go with it. It's empty if they start with 0.
type Shard<n> {
  slots: List<[u64; n]>,
  size: Size = 0,
  positions: List<u32> = [],
  repeats: List<Repeat<n>> = [],
}

// An item that wasn't added, and the earlier one that has its fingerprint.
pub data Repeat<n> { position: Int, earlier: [u64; n] }

pub type Fingerprints<n> { shards: List<Shard<n>>, expected: Size }

// The set can grow past the `expected` size, but doesn't reserve room beyond it before it has to.
pub fn Fingerprints.new<n>(expected: Size) -> Fingerprints<n> {
  Fingerprints {
    shards: List.filled(shard_count, Shard<n> { slots: List.filled(min_slots, [u64(0); n]) }),
    expected,
  }
}

// Makes a fingerprint from a hash. It's never 0.
pub inline fn fingerprint_of(hash: u64) -> u64 { max(hash, 1) }

inline fn shard_of(fingerprint: u64) -> Int { Int(fingerprint % shard_count) }

inline fn home_of(fingerprint: u64, slot_count: Size) -> Int {
  Int(fingerprint.mul_high(u64(slot_count)))
}

// Returns the slot that has the fingerprint, or else the empty one where it belongs.
inline fn find_slot<n>(slots: [[u64; n]], fingerprint: u64) -> Int {
  var at = home_of(fingerprint, slots.size)
  while slots[at][0] != 0 and slots[at][0] != fingerprint {
    at = if at + 1 == slots.size { 0 } else { at + 1 }
  }

  at
}

pub inline fn Fingerprints.prefetch(self, fingerprint: u64) {
  slots = @shards[shard_of(fingerprint)].slots
  slots.prefetch(home_of(fingerprint, slots.size))
}

pub inline fn Fingerprints.has(self, fingerprint: u64) -> Bool {
  slots = @shards[shard_of(fingerprint)].slots
  slots[find_slot<n>(slots, fingerprint)][0] != 0
}

// Adds the items as if in order. `repeated` gets those whose fingerprint was already there, in no
// particular order.
pub inline fn Fingerprints.add_all(edit self, items: [[u64; n]], repeated: fn(Repeat<n>)) {
  expected = @expected / shard_count
  if items.size < min_parallel_count {
    for number, edit shard in @shards { shard.add_own(number, items, expected) }
  } else {
    @shards.parallel_each((number, edit shard) => shard.add_own(number, items, expected))
  }

  for shard in @shards {
    for repeat in shard.repeats { repeated(repeat) }
  }
}

fn Shard.add_own(edit self, number: Int, items: [[u64; n]], expected: Size) {
  @positions.grow_to(items.size, 0)
  var count = 0
  for position, item in items {
    @positions[count] = u32(position)
    count += Int(shard_of(item[0]) == number)
  }

  @make_room(@size + count, expected)
  @repeats.clear()
  positions = @positions[..count]
  edit slots = @slots[..]
  for done, position in positions {
    if positions.get(done + prefetch_distance) is some(later) {
      slots.prefetch(home_of(items[later][0], slots.size))
    }

    edit slot = slots[find_slot<n>(slots, items[position][0])]
    if slot[0] == 0 {
      slot = items[position]
    } else {
      @repeats.push(Repeat { position, earlier: slot })
    }
  }

  @size += count - @repeats.size
}

// Keeps the slots at most three quarters full.
fn Shard.make_room(edit self, size: Size, expected: Size) {
  if 4 * size <= 3 * @slots.size { return }

  // The sizes double up to the expected one, but skip the last before it, which would add most to
  // the peak of memory. A shard may get a little more than its share.
  full = expected + expected / 2
  halvings = (3 * full / (4 * size)).bit_width() - 1
  wanted = if halvings < 0 {
    2 * size
  } else if halvings == 1 {
    full
  } else {
    (full >> halvings) + 1
  }

  var slots = List.filled(wanted, [u64(0); n])

  // A page that's read before it's written is mapped twice.
  for at in 0..slots.size by 256 { slots[at][0] = 0 }
  for slot in @slots {
    if slot[0] != 0 { slots[find_slot<n>(slots, slot[0])] = slot }
  }

  @slots = slots
}
