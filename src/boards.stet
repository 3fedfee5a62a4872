// Tilts every droplet at once, on a board that has a bit for each cell (src/layout.stet).
//
// A tilt first shifts all the droplets that can move by one cell, which takes them off their sticky
// patches. Then it shifts those that are still sliding by 1, 2, 4 and more cells, under masks, and
// carries those that leave a word into the next. So it costs the same however many droplets move.
//
// Boards are tilted in groups of eight, each in its own lane of a vector.
part proofs/boards

import ./bit_sets { is_set }
import ./layout { Bit, Layout }
import ./motion { Motion, hop_rotation, hopped, max_hops, runway, word_of }
import ./rules { slide, step }
import ./tray { Tilt, Tray }

pub const group_size = 8

// Below this many words for each droplet, it's quicker to tilt every word than to skip the empty
// ones.
const words_per_sparse_droplet = 3

pub type Lane = Int where 0 <= it < group_size

// The same word of each board in a group.
pub type Lanes = [u64; group_size]

// A motion, ready to run. It goes along each line of words in turn, the way that it carries.
type Sweep {
  motion: ProofOnly<Motion>,
  lines: Lines,
  rotation: Int,
  edge: u64,
  hops: Size,

  // Each word has 2 + hops masks. They're the cells that a droplet can
  // leave, those that it slides through, and for each hop those where it has that far to go.
  masks: List<u64>,
}

type Lines { starts: List<Int>, size: Size, word_step: Int }

// What to tilt in a group.
type Scope =
  | all
  | lanes(Lanes)  // Each lane is all ones to tilt its board, or 0 to leave that result alone.
  | words([u32])  // The droplets of these words are added to the result.

pub type Stepper {
  pub readonly tray: ProofOnly<Tray>,
  pub readonly layout: Layout,
  sweeps: List<Sweep>,
}
  claim @sweeps.size == 4 and @layout.fits(@tray)
  claim every way in 0..4 {
    @sweeps[way].is_ready(@layout.words)
      and @sweeps[way].motion.follows(@tray, @layout, Tilt.all[way])
  }

pub fn Stepper.new(tray: Tray) -> Stepper {
  claim identical(result.tray, tray)

  layout = Layout.new(tray)
  sweeps = List.filled_by(4, way => Sweep.new(tray, layout, Tilt.all[way]))
  Stepper { tray: proof_only(tray), layout, sweeps }
}

pub spec fn board_in(group: [Lanes], lane: Int) -> [u64] {
  opaque

  require 0 <= lane < group_size
  claim result.size == group.size and every at in 0..group.size { result[at] == group[at][lane] }

  group.map(word => word[lane])
}

// What `tilt` and `tilt_some` make of one board.
pub spec fn Stepper.tilted(self, board: [u64], way: Int) -> [u64] {
  opaque

  require 0 <= way < 4
  claim result.size == board.size

  @sweeps[way].motion.tilted(board)
}

// A tilt of the bitboard moves every droplet just as sliding them one at a time would.
pub proof fn Stepper.tilts_by_the_rules(self, board: [u64], tilt: Tilt) {
  require @layout.is_board(board)
  claim every cell in 0..@tray.tiles.size {
    if is_set(board, @layout.position(cell)) {
      is_set(@tilted(board, Int(tilt)), @layout.position(slide(@tray, cell, tilt)))
    }
  }

  claim every bit: Int {
    if is_set(@tilted(board, Int(tilt)), bit) {
      motion.is_landing(@tray, @layout, tilt, board, bit)
    }
  }

  @sweeps[Int(tilt)].motion.tilts_by_the_rules(@tray, @layout, tilt, board)
}

fn Sweep.new(tray: Tray, layout: Layout, tilt: Tilt) -> Sweep {
  proved require layout.fits(tray)
  claim result.is_ready(layout.words) and result.motion.follows(tray, layout, tilt)

  motion = Motion.new(tray, layout, tilt)
  lines = Lines.new(layout, tilt)
  proof starts_are_dry(motion, tray, layout, tilt, lines)
  (hops, masks) = masks_of(motion)
  sweep = Sweep {
    motion: proof_only(motion),
    lines,
    rotation: motion.rotation,
    edge: motion.edge,
    hops,
    masks,
  }

  sweep
}

fn Lines.new(layout: Layout, tilt: Tilt) -> Lines {
  claim result.word_step == tilt.row_step * layout.row_words() + tilt.column_step
  claim result.covers(layout.words)
  claim every start in result.starts { is_line_start(layout, tilt, start) }

  row_words = layout.row_words()
  rows = layout.words / row_words
  lines = match tilt {
    :up => Lines {
      starts: List.filled_by(row_words, line => layout.words - row_words + line),
      size: rows,
      word_step: -row_words,
    }
    :down => Lines {
      starts: List.filled_by(row_words, line => line),
      size: rows,
      word_step: row_words,
    }
    :left => Lines {
      starts: List.filled_by(rows, line => line * row_words + row_words - 1),
      size: row_words,
      word_step: -1,
    }
    :right => Lines {
      starts: List.filled_by(rows, line => line * row_words),
      size: row_words,
      word_step: 1,
    }
  }

  proof has_whole_rows(layout)
  prove every word in 0..layout.words { lines.visits(word) } by {
    (row, column) = (word / row_words, word % row_words)
    if tilt is :up { visits_at(lines, column, rows - 1 - row, word) }
    if tilt is :down { visits_at(lines, column, row, word) }
    if tilt is :left { visits_at(lines, row, row_words - 1 - column, word) }
    if tilt is :right { visits_at(lines, row, column, word) }
  }

  lines
}

// Returns the number of hops that the longest slide in a word needs, and each word's masks.
fn masks_of(motion: Motion) -> (Size, List<u64>) {
  proved require motion.can_leave.size == motion.slides_on.size, 0 <= motion.rotation < 64
  claim result.0 <= max_hops
  claim every at in 0..motion.can_leave.size { has_masks(result.1, motion, at, result.0) }

  var hops: Size = 0
  for _done, slides_on in motion.slides_on {
    invariant every at in 0.._done { is_enough(motion, motion.slides_on[at], hops) }

    hops = max(hops, runways(motion, slides_on)[..].find(0) else max_hops)
  }

  var masks = List<u64>()
  for at, slides_on in motion.slides_on {
    invariant masks.size == at * (2 + hops)
    invariant every done in 0..at { has_masks(masks, motion, done, hops) }

    spec before = masks
    masks.extend([motion.can_leave[at], slides_on])
    masks.extend(runways(motion, slides_on)[..hops])
    prove every done in 0..at { has_masks(masks, motion, done, hops) } by {
      keeps_masks(before, masks, motion, done, hops)
    }
  }

  (hops, masks)
}

// A droplet has twice as far to go if it has that far from here, and from where that takes it.
fn runways(motion: Motion, slides_on: u64) -> [u64; max_hops] {
  proved require 0 <= motion.rotation < 64
  claim every hop in 0..max_hops {
    result[hop] == runway(slides_on, motion.rotation, motion.edge, hop)
  }

  var runs = [slides_on & ~motion.edge; max_hops]
  for hop in 1..max_hops {
    half = runs[hop - 1]
    runs[hop] = half & half.rotate_right((motion.rotation << (hop - 1)) % 64)
  }

  runs
}

pub fn Stepper.empty_group(self) -> List<Lanes> { List.filled(@layout.words, [u64(0); group_size]) }

// Puts a droplet on one board of a group, and returns false if it was there already.
pub inline fn put(bit: Bit, edit group: [Lanes], lane: Lane) -> ignorable Bool {
  edit word = group[bit / 64][lane]
  before = word
  word |= u64(1) << (bit % 64)
  word != before
}

// Tilts a group. `note` gets each word that's written, and its position.
inline fn Stepper.sweep(
  self,
  group: [Lanes],
  way: Size,
  scope: Scope,
  edit tilted: [Lanes],
  note: fn(Int, Lanes),
) {
  claim if group.size == @layout.words == tilted.size and way < 4 {
    is_swept(@sweeps[way].motion, group, scope, old tilted, tilted)
  }

  sweep = @sweeps[way]
  match sweep.hops {
    0 => sweep.run<0>(group, scope, edit tilted, note)
    1 => sweep.run<1>(group, scope, edit tilted, note)
    2 => sweep.run<2>(group, scope, edit tilted, note)
    3 => sweep.run<3>(group, scope, edit tilted, note)
    4 => sweep.run<4>(group, scope, edit tilted, note)
    5 => sweep.run<5>(group, scope, edit tilted, note)
    else => sweep.run<6>(group, scope, edit tilted, note)
  }
}

inline fn Sweep.run<hops>(
  self,
  group: [Lanes],
  scope: Scope,
  edit tilted: [Lanes],
  note: fn(Int, Lanes),
) {
  spec is_ready = @is_ready(group.size) and @hops == hops and old tilted.size == group.size
  claim if is_ready { is_swept(@motion, group, scope, old tilted, tilted) }

  (rotation, edge, word_step) = (@rotation & 63, @edge, @lines.word_step)
  masks = @masks[..group.size * (2 + hops)]
  if scope is :words(starts) {
    for start in starts {
      var carry = [u64(0); group_size], here = group[start], at = Int(start)
      loop {
        var word = tilt_word<hops>(here, edit carry, masks.chunk(at, 2 + hops), rotation, edge)
        known = tilted[at]
        for k in 0..group_size { word[k] |= known[k] }
        tilted[at] = word
        note(at, word)
        if lanes_with_droplets(carry) == 0 { break }
        (here, at) = ([0; group_size], at + word_step)
      }
    }

    return
  }

  for _line, start in @lines.starts {
    invariant if is_ready {
      is_under_way(self, group, scope, old tilted, tilted, _line, 0)
    }

    var carry = [u64(0); group_size], at = start
    proof if is_ready { starts_empty(self, group, _line) }
    for _done in 0..@lines.size {
      invariant at == start + _done * word_step
      invariant if is_ready { is_carry(@motion, group, at, carry) }
      invariant if is_ready {
        is_under_way(self, group, scope, old tilted, tilted, _line, _done)
      }

      spec (carried, before) = (carry, tilted)
      here = group[at]
      word = tilt_word<hops>(here, edit carry, masks.chunk(at, 2 + hops), rotation, edge)
      proof if is_ready {
        tilts_word(self, group, at, masks.chunk(at, 2 + hops), carried, word, carry)
      }

      tilted[at] = if scope is :lanes(chosen) { blend(tilted[at], word, chosen) } else { word }
      proof if is_ready {
        goes_on(self, group, scope, old tilted, before, tilted, _line, _done, at, word)
      }

      note(at, word)
      at += word_step
    }
  }

  proof if is_ready { finishes(self, group, scope, old tilted, tilted) }
}

inline fn blend(kept: Lanes, fresh: Lanes, chosen: Lanes) -> Lanes {
  claim every k in 0..group_size {
    (if chosen[k] == 0 { result[k] == kept[k] })
      and (if chosen[k] == u64.max_value() { result[k] == fresh[k] })
  }

  var blended = kept
  for k in 0..group_size { blended[k] = (kept[k] & ~chosen[k]) | (fresh[k] & chosen[k]) }
  blended
}

// Returns the droplets that stop in a word. `carry` has those that slide in, and then those that
// slide out.
inline fn tilt_word<hops>(
  here: Lanes,
  edit carry: Lanes,
  masks: [u64],
  rotation: Int,
  edge: u64,
) -> Lanes {
  proved require 0 <= rotation < 64
  claim every k in 0..group_size {
    (result[k], carry[k]) == tilted_lane(here[k], (old carry)[k], masks, rotation, edge, hops)
  }

  var leaving = [u64(0); group_size], passed = [u64(0); group_size], out = [u64(0); group_size]
  for k in 0..group_size { leaving[k] = here[k] & masks[0] }
  for k in 0..group_size {
    passed[k] = (leaving[k] & ~edge).rotate_left(rotation) | carry[k]
  }

  spec first = passed
  for hop in 0..hops {
    // Each lane has the cells that its droplets slide to in the hops so far.
    invariant every k in 0..group_size { passed[k] == hopped_by(first[k], masks, rotation, hop) }

    passed = hop_on(passed, masks[2 + hop], (rotation << hop) & 63)
  }

  for k in 0..group_size {
    carry[k] = ((leaving[k] | (passed[k] & masks[1])) & edge).rotate_left(rotation)
  }

  for k in 0..group_size { out[k] = (here[k] & ~masks[0]) | (passed[k] & ~masks[1]) }
  out
}

inline fn hop_on(passed: Lanes, mask: u64, rotation: Int) -> Lanes {
  claim every k in 0..group_size {
    result[k] == passed[k] | (passed[k] & mask).rotate_left(rotation)
  }

  var out = passed
  for k in 0..group_size {
    out[k] = passed[k] | (passed[k] & mask).rotate_left(rotation)
  }

  out
}

inline fn lanes_with_droplets(word: Lanes) -> u8 {
  var lanes = u8(0)
  for k in 0..group_size {
    lanes |= if word[k] != 0 { u8(1) << k } else { 0 }
  }

  lanes
}

pub simd fn Stepper.tilt(self, group: [Lanes], way: Size, edit tilted: [Lanes]) {
  require way < 4, group.size == @layout.words, tilted.size == group.size
  claim every lane in 0..group_size {
    board_in(tilted, lane) == @tilted(board_in(group, lane), way)
  }

  @sweep(group, way, :all, edit tilted, (_, _) => {})
}

// Tilts only the boards that have a bit in `lanes`, and leaves the rest of `tilted` alone.
pub simd fn Stepper.tilt_some(self, group: [Lanes], way: Size, lanes: u8, edit tilted: [Lanes]) {
  require way < 4, group.size == @layout.words, tilted.size == group.size
  claim every lane in 0..group_size {
    board_in(tilted, lane)
      == if has_bit(lanes, lane) {
        @tilted(board_in(group, lane), way)
      } else {
        board_in(old tilted, lane)
      }
  }

  var chosen = [u64(0); group_size]
  for k in 0..group_size {
    chosen[k] = if (lanes >> k) & 1 == 1 { u64.max_value() } else { 0 }
  }

  @sweep(group, way, :lanes(chosen), edit tilted, (_, _) => {})
  prove every lane in 0..group_size {
    board_in(tilted, lane)
      == if has_bit(lanes, lane) {
        @tilted(board_in(group, lane), way)
      } else {
        board_in(old tilted, lane)
      }
  } by {
    sweeps_lane(self, group, way, :lanes(chosen), old tilted, tilted, lane)
  }
}

// A group of boards, and the space for listing their children's droplets.
pub type Lister {
  group: List<Lanes>,
  held: List<u32> = [],  // If few of the group's words have droplets, these are they.
  tilted: List<Lanes>,   // This is all zeros between calls.
  occupied: List<u8>,    // For each word, this has a bit for each board that has droplets there.
  queue: List<u32>,      // Each is 8 times a word's position, plus a lane.
}

pub fn Stepper.lister(self) -> Lister {
  Lister {
    group: @empty_group(),
    tilted: @empty_group(),
    occupied: List.filled(@layout.words.round_up(8), 0),
    queue: List.filled(@layout.words * group_size, 0),
  }
}

// Empties the group, and has `draw` put droplets on it.
pub inline fn Lister.redraw(edit self, draw: fn(edit [Lanes])) {
  if @held.is_empty() { @group.fill([0; group_size]) }
  for at in @held { @group[at] = [0; group_size] }
  @held.clear()
  draw(edit @group)
}

// Takes note of where all the group's droplets are, so that a tilt can skip the empty words.
pub fn Lister.survey(edit self, droplets: [Bit]) {
  if droplets.size * words_per_sparse_droplet > @group.size { return }
  @occupied.fill(0)
  for bit in droplets {
    if replace(edit @occupied[bit / 64], 1) == 0 { @held.push(bit / 64) }
  }
}

simd fn Stepper.tilt_and_mark(self, way: Size, edit lister: Lister) {
  group = lister.group[..]
  edit tilted = lister.tilted[..group.size]
  edit occupied = lister.occupied[..group.size]
  if lister.held.is_empty() {
    @sweep(group, way, :all, edit tilted, (at, word) => {
      occupied[at] = lanes_with_droplets(word)
    })
  } else {
    occupied.fill(0)
    @sweep(group, way, :words(lister.held), edit tilted, (at, word) => {
      occupied[at] = lanes_with_droplets(word)
    })
  }
}

// Tilts the lister's group, and gives `visit` each droplet's lane and bit, in no particular order.
pub inline fn Stepper.each_tilted_droplet(
  self,
  way: Size,
  edit lister: Lister,
  visit: fn(Lane, Bit),
) {
  @tilt_and_mark(way, edit lister)
  edit tilted = lister.tilted[..]
  edit queue = lister.queue[..]
  var count: Size = 0
  for first in 0..lister.occupied.size by 8 {
    var left = lister.occupied.load_le64(first)
    while left != 0 {
      queue[count] = u32(8 * first + left.trailing_zeros())
      count += 1
      left &= left - 1
    }
  }

  // Each pass takes one droplet from each word that has any left, which saves a branch for each.
  while count > 0 {
    edit waiting = queue[..count]
    count = 0
    for done in 0..waiting.size {
      entry = waiting[done]
      edit word = tilted[entry / 8][entry % 8]
      visit(Int(entry % 8), Bit(8 * Int(entry & ~7) + word.trailing_zeros()))
      word &= word -% 1
      waiting[count] = entry
      count += Int(word != 0)
    }
  }
}
