// Tilts every droplet at once. A board is a row of 64-bit words, with one bit for each cell. A word
// has a whole number of the tray's rows, or else a row has a whole number of words.
//
// A tilt first shifts all the droplets that can move by one cell, which takes them off their sticky
// patches. Then it shifts those that are still sliding by 1, 2, 4 and more cells, under masks, and
// carries those that leave a word into the next. So it costs the same however many droplets move.
//
// Boards are tilted in groups of eight, each in its own lane of a vector.
import ./rules { step }
import ./spots { Spot, Spots }
import ./tray { Cell, Tilt, Tray }

pub const group_size = 8

// The same word of each board in a group.
pub type Lanes = [u64; group_size]

// How one tilt moves the bits. It goes along each line of words in turn, the way that it carries.
type Sweep {
  line_starts: List<Int>,
  line_size: Size,
  word_step: Int,
  rotation: Int,  // Rotating a bit left by this moves it one cell, in its own word or in the next.
  edge: u64,      // These bits' next cell is in the next word.
  hops: Size,

  // Each word has 2 + hops masks, in the order of the sweep. They're the cells that a droplet can
  // leave, those that it slides through, and for each hop those where it has that far to go.
  masks: List<u64>,
}

pub type Stepper {
  pub readonly words: Size,  // This is the size of one board.
  bit_of: List<u32>,         // This has an item for each spot.
  spot_at: List<Spot>,       // This has an item for each bit.
  sweeps: List<Sweep>,
}

pub fn Stepper.new(tray: Tray, spots: Spots) -> Stepper {
  stride = if tray.width > 64 { tray.width.round_up(64) } else { 1 << (tray.width - 1).bit_width() }
  words = (tray.tiles.size / tray.width * stride).ceil_div(64)
  bit_of = spots.cells.map(cell => u32(cell / tray.width * stride + cell % tray.width))
  var spot_at = List.filled(64 * words, Spot.max_value())
  for spot, bit in bit_of { spot_at[bit] = Spot(spot) }
  sweeps = Tilt.all.map(tilt => Sweep.new(tray, tilt, spots.cells, bit_of, stride, words))
  Stepper { words, bit_of, spot_at, sweeps }
}

fn Sweep.new(
  tray: Tray,
  tilt: Tilt,
  cells: [Cell],
  bit_of: [u32],
  stride: Int,
  words: Size,
) -> Sweep {
  var can_leave = List.filled(words, u64(0)), slides_on = List.filled(words, u64(0))
  for spot, cell in cells {
    if step(tray, cell, tilt) is none { continue }
    (word, bit) = (bit_of[spot] / 64, u64(1) << (bit_of[spot] % 64))
    can_leave[word] |= bit
    if tray.tiles[cell] != :sticky { slides_on[word] |= bit }
  }

  (is_vertical, is_forward) = (tilt.row_step != 0, tilt.row_step + tilt.column_step > 0)
  row_words = stride.ceil_div(64)
  (lines, line_step, word_step) = if is_vertical {
    (row_words, 1, row_words)
  } else {
    (words / row_words, row_words, 1)
  }

  line_size = words / lines
  shift = if is_vertical { min(stride, 64) } else { 1 }
  low_bits = u64.max_value() >> (64 - shift)
  edge = if is_forward { low_bits.rotate_right(shift % 64) } else { low_bits }
  rotation = (if is_forward { shift } else { 64 - shift }) % 64

  // A droplet has twice as far to go if it has that far from here, and from where that takes it.
  var runs = List<List<u64>>(), run = slides_on.map(word => word & ~edge)
  while run.any(word => word != 0) {
    back = (rotation << runs.size) % 64
    runs.push(run)
    run = run.map(word => word & word.rotate_right(back))
  }

  var sweep = Sweep {
    line_starts: List.filled_by(lines, line => {
      line * line_step + if is_forward { 0 } else { (line_size - 1) * word_step }
    }),
    line_size,
    word_step: if is_forward { word_step } else { -word_step },
    rotation,
    edge,
    hops: runs.size,
    masks: [],
  }

  for start in sweep.line_starts {
    for done in 0..line_size {
      word = start + done * sweep.word_step
      sweep.masks.extend([can_leave[word], slides_on[word]])
      for masks in runs { sweep.masks.push(masks[word]) }
    }
  }

  sweep
}

pub fn Stepper.empty_group(self) -> List<Lanes> { List.filled(@words, [u64(0); group_size]) }

pub inline fn Stepper.put(self, droplets: [Spot], edit group: [Lanes], lane: Size) {
  for spot in droplets {
    group[@bit_of[spot] / 64][lane] |= u64(1) << (@bit_of[spot] % 64)
  }
}

// Gives `visit` each word of the tilted group, and its position.
pub inline fn Stepper.each_tilted_word(self, group: [Lanes], way: Size, visit: fn(Int, Lanes)) {
  sweep = @sweeps[way]
  match sweep.hops {
    0 => sweep.run<0>(group, visit)
    1 => sweep.run<1>(group, visit)
    2 => sweep.run<2>(group, visit)
    3 => sweep.run<3>(group, visit)
    4 => sweep.run<4>(group, visit)
    5 => sweep.run<5>(group, visit)
    else => sweep.run<6>(group, visit)
  }
}

inline fn Sweep.run<hops>(self, group: [Lanes], visit: fn(Int, Lanes)) {
  (rotation, edge, word_step) = (@rotation & 63, @edge, @word_step)
  var rest = @masks[..]
  for start in @line_starts {
    var carry = [u64(0); group_size], at = start
    for _ in 0..@line_size {
      masks = rest[..2 + hops]
      rest = rest[2 + hops..]
      here = group[at]
      var leaving = [u64(0); group_size], passed = [u64(0); group_size], out = [u64(0); group_size]
      for k in 0..group_size { leaving[k] = here[k] & masks[0] }
      for k in 0..group_size {
        passed[k] = (leaving[k] & ~edge).rotate_left(rotation) | carry[k]
      }

      for hop in 0..hops {
        for k in 0..group_size {
          passed[k] |= (passed[k] & masks[2 + hop]).rotate_left((rotation << hop) & 63)
        }
      }

      for k in 0..group_size {
        carry[k] = ((leaving[k] | (passed[k] & masks[1])) & edge).rotate_left(rotation)
      }

      for k in 0..group_size { out[k] = (here[k] ^ leaving[k]) | (passed[k] & ~masks[1]) }
      visit(at, out)
      at += word_step
    }
  }
}

pub simd fn Stepper.tilt(self, group: [Lanes], way: Size, edit tilted: [Lanes]) {
  @each_tilted_word(group, way, (at, word) => { tilted[at] = word })
}

// Tilts only the boards that have a bit in `lanes`, and leaves the rest of `tilted` alone.
pub simd fn Stepper.tilt_some(self, group: [Lanes], way: Size, lanes: u8, edit tilted: [Lanes]) {
  var chosen = [u64(0); group_size]
  for k in 0..group_size {
    chosen[k] = if (lanes >> k) & 1 == 1 { u64.max_value() } else { 0 }
  }

  @each_tilted_word(group, way, (at, word) => {
    var blended = tilted[at]
    for k in 0..group_size {
      blended[k] = (blended[k] & ~chosen[k]) | (word[k] & chosen[k])
    }

    tilted[at] = blended
  })
}

// Sets a bit for each word that has a droplet. Word i's is bit i % 64 of occupied[i / 64].
pub simd fn find_occupied(group: [Lanes], edit occupied: [Lanes]) {
  for part, edit out in occupied {
    var bits = [u64(0); group_size]
    for word in reverse group.chunk_up_to(part, 64) {
      for k in 0..group_size { bits[k] = (bits[k] <<% 1) | min(word[k], 1) }
    }

    out = bits
  }
}

// Moves one board's droplets into `spots`, in no particular order, and returns their number. Both
// it and `queue` need room for one more than that.
pub inline fn Stepper.take_droplets(
  self,
  edit group: [Lanes],
  occupied: [Lanes],
  lane: Size,
  edit queue: [u32],
  edit spots: [Spot],
) -> Size {
  var count: Size = 0
  for part, bits in occupied {
    var left = bits[lane]
    while left != 0 {
      queue[count] = u32(64 * part + left.trailing_zeros())
      count += 1
      left &= left - 1
    }
  }

  // A word with more droplets goes to the back of the queue, which saves a branch for each word.
  var done = 0
  while done < count {
    at = queue[done]
    word = group[at][lane]
    spots[done] = @spot_at[64 * Int(at) + word.trailing_zeros()]
    rest = word & (word - 1)
    group[at][lane] = rest
    queue[count] = at
    count += Int(rest != 0)
    done += 1
  }

  count
}
