// Tilts every droplet at once, on a board that has a bit for each cell (src/layout.stet).
//
// A tilt first shifts all the droplets that can move by one cell, which takes them off their sticky
// patches. Then it shifts those that are still sliding by 1, 2, 4 and more cells, under masks, and
// carries those that leave a word into the next. So it costs the same however many droplets move.
//
// Boards are tilted in groups of eight, each in its own lane of a vector.
import ./layout { Bit, Layout }
import ./motion { Motion }
import ./tray { Tilt, Tray }

pub const group_size = 8

// Below this many words for each droplet, it's quicker to tilt every word than to skip the empty
// ones.
const words_per_sparse_droplet = 3

pub type Lane = Int where 0 <= it < group_size

// The same word of each board in a group.
pub type Lanes = [u64; group_size]

// How one tilt moves the bits. It goes along each line of words in turn, the way that it carries.
type Sweep {
  line_starts: List<Int>,
  line_size: Size,
  word_step: Int,
  rotation: Int,  // Rotating a bit left by this moves it one cell, in its own word or in the next.
  edge: u64,      // These bits' next cell is in the next word.
  hops: Size,

  // Each word has 2 + hops masks. They're the cells that a droplet can
  // leave, those that it slides through, and for each hop those where it has that far to go.
  masks: List<u64>,
}

pub type Stepper { pub readonly layout: Layout, sweeps: List<Sweep> }

pub fn Stepper.new(tray: Tray) -> Stepper {
  layout = Layout.new(tray)
  Stepper {
    layout,
    sweeps: Tilt.all.map(tilt => Sweep.new(Motion.new(tray, layout, tilt), layout, tilt)),
  }
}

fn Sweep.new(motion: Motion, layout: Layout, tilt: Tilt) -> Sweep {
  Motion { can_leave, slides_on, word_step, rotation, edge } = motion
  (words, row_words) = (layout.words, layout.row_words())
  (lines, line_step) = if tilt.row_step != 0 {
    (row_words, 1)
  } else {
    (words / row_words, row_words)
  }

  line_size = words / lines

  // A droplet has twice as far to go if it has that far from here, and from where that takes it.
  var runs = List<List<u64>>(), run = slides_on.map(word => word & ~edge)
  while run.any(word => word != 0) {
    back = (rotation << runs.size) % 64
    runs.push(run)
    run = run.map(word => word & word.rotate_right(back))
  }

  var sweep = Sweep {
    line_starts: List.filled_by(lines, line => {
      line * line_step - if word_step > 0 { 0 } else { (line_size - 1) * word_step }
    }),
    line_size,
    word_step,
    rotation,
    edge,
    hops: runs.size,
    masks: [],
  }

  for word in 0..words {
    sweep.masks.extend([can_leave[word], slides_on[word]])
    for masks in runs { sweep.masks.push(masks[word]) }
  }

  sweep
}

pub fn Stepper.empty_group(self) -> List<Lanes> { List.filled(@layout.words, [u64(0); group_size]) }

// Puts a droplet on one board of a group, and returns false if it was there already.
pub inline fn put(bit: Bit, edit group: [Lanes], lane: Lane) -> ignorable Bool {
  edit word = group[bit / 64][lane]
  before = word
  word |= u64(1) << (bit % 64)
  word != before
}

// Gives `visit` each word of the tilted group, and its position. With `only`, it tilts just the
// droplets in those words, and gives only the words that they reach, perhaps in several parts.
inline fn Stepper.each_tilted_word(
  self,
  group: [Lanes],
  way: Size,
  only: [u32]?,
  visit: fn(Int, Lanes),
) {
  sweep = @sweeps[way]
  match sweep.hops {
    0 => sweep.run<0>(group, only, visit)
    1 => sweep.run<1>(group, only, visit)
    2 => sweep.run<2>(group, only, visit)
    3 => sweep.run<3>(group, only, visit)
    4 => sweep.run<4>(group, only, visit)
    5 => sweep.run<5>(group, only, visit)
    else => sweep.run<6>(group, only, visit)
  }
}

inline fn Sweep.run<hops>(self, group: [Lanes], only: [u32]?, visit: fn(Int, Lanes)) {
  (rotation, edge, word_step) = (@rotation & 63, @edge, @word_step)
  masks = @masks[..group.size * (2 + hops)]
  if only is some(starts) {
    for start in starts {
      var carry = [u64(0); group_size], here = group[start], at = Int(start)
      loop {
        visit(at, tilt_word<hops>(here, edit carry, masks.chunk(at, 2 + hops), rotation, edge))
        if lanes_with_droplets(carry) == 0 { break }
        (here, at) = ([0; group_size], at + word_step)
      }
    }

    return
  }

  for start in @line_starts {
    var carry = [u64(0); group_size], at = start
    for _ in 0..@line_size {
      here = group[at]
      visit(at, tilt_word<hops>(here, edit carry, masks.chunk(at, 2 + hops), rotation, edge))
      at += word_step
    }
  }
}

// Returns the droplets that stop in a word. `carry` has those that slide in, and then those that
// slide out.
inline fn tilt_word<hops>(
  here: Lanes,
  edit carry: Lanes,
  masks: [u64],
  rotation: Int,
  edge: u64,
) -> Lanes {
  var leaving = [u64(0); group_size], passed = [u64(0); group_size], out = [u64(0); group_size]
  for k in 0..group_size { leaving[k] = here[k] & masks[0] }
  for k in 0..group_size {
    passed[k] = (leaving[k] & ~edge).rotate_left(rotation) | carry[k]
  }

  for hop in 0..hops {
    for k in 0..group_size {
      passed[k] |= (passed[k] & masks[2 + hop]).rotate_left((rotation << hop) & 63)
    }
  }

  for k in 0..group_size {
    carry[k] = ((leaving[k] | (passed[k] & masks[1])) & edge).rotate_left(rotation)
  }

  for k in 0..group_size { out[k] = (here[k] ^ leaving[k]) | (passed[k] & ~masks[1]) }
  out
}

inline fn lanes_with_droplets(word: Lanes) -> u8 {
  var lanes = u8(0)
  for k in 0..group_size {
    lanes |= if word[k] != 0 { u8(1) << k } else { 0 }
  }

  lanes
}

pub simd fn Stepper.tilt(self, group: [Lanes], way: Size, edit tilted: [Lanes]) {
  @each_tilted_word(group, way, none, (at, word) => { tilted[at] = word })
}

// Tilts only the boards that have a bit in `lanes`, and leaves the rest of `tilted` alone.
pub simd fn Stepper.tilt_some(self, group: [Lanes], way: Size, lanes: u8, edit tilted: [Lanes]) {
  var chosen = [u64(0); group_size]
  for k in 0..group_size {
    chosen[k] = if (lanes >> k) & 1 == 1 { u64.max_value() } else { 0 }
  }

  @each_tilted_word(group, way, none, (at, word) => {
    var blended = tilted[at]
    for k in 0..group_size {
      blended[k] = (blended[k] & ~chosen[k]) | (word[k] & chosen[k])
    }

    tilted[at] = blended
  })
}

// A group of boards, and the space for listing their children's droplets.
pub type Lister {
  group: List<Lanes>,
  held: List<u32> = [],  // If few of the group's words have droplets, these are they.
  tilted: List<Lanes>,   // This is all zeros between calls.
  occupied: List<u8>,    // For each word, this has a bit for each board that has droplets there.
  queue: List<u32>,      // Each is 8 times a word's position, plus a lane.
}

pub fn Stepper.lister(self) -> Lister {
  Lister {
    group: @empty_group(),
    tilted: @empty_group(),
    occupied: List.filled(@layout.words.round_up(8), 0),
    queue: List.filled(@layout.words * group_size, 0),
  }
}

// Empties the group, and has `draw` put droplets on it.
pub inline fn Lister.redraw(edit self, draw: fn(edit [Lanes])) {
  if @held.is_empty() { @group.fill([0; group_size]) }
  for at in @held { @group[at] = [0; group_size] }
  @held.clear()
  draw(edit @group)
}

// Takes note of where all the group's droplets are, so that a tilt can skip the empty words.
pub fn Lister.survey(edit self, droplets: [Bit]) {
  if droplets.size * words_per_sparse_droplet > @group.size { return }
  @occupied.fill(0)
  for bit in droplets {
    if replace(edit @occupied[bit / 64], 1) == 0 { @held.push(bit / 64) }
  }
}

simd fn Stepper.tilt_and_mark(self, way: Size, edit lister: Lister) {
  group = lister.group[..]
  edit tilted = lister.tilted[..group.size]
  edit occupied = lister.occupied[..group.size]
  if lister.held.is_empty() {
    @each_tilted_word(group, way, none, (at, word) => {
      tilted[at] = word
      occupied[at] = lanes_with_droplets(word)
    })
  } else {
    occupied.fill(0)
    @each_tilted_word(group, way, lister.held, (at, word) => {
      var merged = tilted[at]
      for k in 0..group_size { merged[k] |= word[k] }
      tilted[at] = merged
      occupied[at] = lanes_with_droplets(merged)
    })
  }
}

// Tilts the lister's group, and gives `visit` each droplet's lane and bit, in no particular order.
pub inline fn Stepper.each_tilted_droplet(
  self,
  way: Size,
  edit lister: Lister,
  visit: fn(Lane, Bit),
) {
  @tilt_and_mark(way, edit lister)
  edit tilted = lister.tilted[..]
  edit queue = lister.queue[..]
  var count: Size = 0
  for first in 0..lister.occupied.size by 8 {
    var left = lister.occupied.load_le64(first)
    while left != 0 {
      queue[count] = u32(8 * first + left.trailing_zeros())
      count += 1
      left &= left - 1
    }
  }

  // Each pass takes one droplet from each word that has any left, which saves a branch for each.
  while count > 0 {
    edit waiting = queue[..count]
    count = 0
    for done in 0..waiting.size {
      entry = waiting[done]
      edit word = tilted[entry / 8][entry % 8]
      visit(Int(entry % 8), Bit(8 * Int(entry & ~7) + word.trailing_zeros()))
      word &= word -% 1
      waiting[count] = entry
      count += Int(word != 0)
    }
  }
}
