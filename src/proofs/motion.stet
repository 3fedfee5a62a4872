part of motion

pub spec fn Motion.follows(self, tray: Tray, layout: Layout, tilt: Tilt) -> Bool {
  opaque

  layout.fits(tray)
    and @can_leave.size == layout.words
    and @slides_on.size == layout.words
    and are_masks(tray, layout, tilt, @can_leave, @slides_on, tray.tiles.size)
    and @is_a_shift()
    and @bit_step() == tilt.row_step * layout.stride + tilt.column_step
}

// The masks are right for the cells below `end`, and have no other bits.
spec fn are_masks(
  tray: Tray,
  layout: Layout,
  tilt: Tilt,
  can_leave: [u64],
  slides_on: [u64],
  end: Size,
) -> Bool {
  (every cell in 0..end {
    is_set(can_leave, layout.position(cell)) == (step(tray, cell, tilt) is not none)
      and is_set(slides_on, layout.position(cell))
        == (step(tray, cell, tilt) is not none and tray.tiles.get(cell) != :sticky)
  })
    and (every bit: Int {
      if is_set(slides_on, bit) { is_set(can_leave, bit) }
    })
    and every bit: Int {
      if is_set(can_leave, bit) {
        any cell in 0..end { layout.position(cell) == bit }
      }
    }
}

spec fn is_shift(rotation: Int, edge: u64, is_forward: Bool) -> Bool {
  if rotation == 0 { return edge == u64.max_value() }
  if is_forward {
    rotation is 1 | 2 | 4 | 8 | 16 | 32 and edge == ~(u64.max_value() >> rotation)
  } else {
    rotation is 63 | 62 | 60 | 56 | 48 | 32 and edge == u64.max_value() >> rotation
  }
}

pub spec fn Motion.is_a_shift(self) -> Bool {
  is_shift(@rotation, @edge, @word_step > 0)
    and @word_step != 0
    and (@rotation == 0 or @word_step is 1 | -1)
}

// How far along the board a cell's next one is.
pub spec fn Motion.bit_step(self) -> Int {
  if @rotation == 0 { 64 * @word_step } else if @word_step > 0 { @rotation } else { @rotation - 64 }
}

// Hopping by doubles gets as far as moving one cell at a time would.
proof fn hops_finish(first: u64, slides_on: u64, rotation: Int, edge: u64, is_forward: Bool) {
  require is_shift(rotation, edge, is_forward)

  spec entered = hopped(first, slides_on, rotation, edge, max_hops)
  claim entered == first | (entered & slides_on & ~edge).rotate_left(rotation)

  unfold hopped(first, slides_on, rotation, edge, 6) 7
  unfold runway(slides_on, rotation, edge, 5) 6
  prove 0 <= rotation < 64
  cases is_forward, rotation
}

spec fn Motion.enters(self, board: [u64], bit: Int) -> Bool {
  opaque

  0 <= bit < 64 * board.size
    and has_bit(@entered(board, bit / 64, @carry_into(board, bit / 64)), bit % 64)
}

spec fn Motion.leaves(self, board: [u64], bit: Int) -> Bool {
  opaque

  0 <= bit < 64 * board.size and has_bit(@left(board, bit / 64), bit % 64)
}

proof fn entered_words(motion: Motion, board: [u64], at: Int) {
  require motion.is_a_shift(), 0 <= at < board.size
  claim motion.entered(board, at, motion.carry_into(board, at))
    == (motion.left(board, at) & ~motion.edge).rotate_left(motion.rotation)
      | (motion.left(board, at - motion.word_step) & motion.edge).rotate_left(motion.rotation)

  (rotation, edge) = (motion.rotation, motion.edge)
  (carry, slides_on) = (motion.carry_into(board, at), word_of(motion.slides_on, at))
  (leaving, entered) =
    (word_of(board, at) & word_of(motion.can_leave, at), motion.entered(board, at, carry))
  hops_finish(
    (leaving & ~edge).rotate_left(rotation) | carry,
    slides_on,
    rotation,
    edge,
    motion.word_step > 0,
  )
  rotations_join(entered, leaving, slides_on, carry, edge, rotation)
}

proof fn rotations_join(
  entered: u64,
  leaving: u64,
  slides_on: u64,
  carry: u64,
  edge: u64,
  rotation: Int,
) {
  require 0 <= rotation < 64
  claim (leaving & ~edge).rotate_left(rotation)
      | carry
      | (entered & slides_on & ~edge).rotate_left(rotation)
    == ((leaving | (entered & slides_on)) & ~edge).rotate_left(rotation) | carry
}

proof fn masked_bit(a: u64, mask_a: u64, b: u64, mask_b: u64, bit: Int) {
  require 0 <= bit < 64
  claim has_bit((a & mask_a) | (b & mask_b), bit)
    == ((has_bit(a, bit) and has_bit(mask_a, bit))
      or (has_bit(b, bit) and has_bit(mask_b, bit))) by bits
  claim has_bit((a & ~mask_a) | (b & ~mask_b), bit)
    == ((has_bit(a, bit) and not has_bit(mask_a, bit))
      or (has_bit(b, bit) and not has_bit(mask_b, bit))) by bits
}

proof fn rotated_bit(own: u64, before: u64, rotation: Int, edge: u64, is_forward: Bool, bit: Int) {
  require is_shift(rotation, edge, is_forward), 0 <= bit < 64, 0 <= rotation < 64

  spec is_own = rotation != 0 and is_forward == (bit >= rotation)
  claim has_bit((own & ~edge).rotate_left(rotation) | (before & edge).rotate_left(rotation), bit)
    == has_bit(
      if is_own { own } else { before },
      if bit >= rotation { bit - rotation } else { bit + 64 - rotation },
    ) by bits
}

proof fn enters_from_behind(motion: Motion, board: [u64], bit: Int) {
  require motion.is_a_shift(), 0 <= bit < 64 * board.size
  claim motion.enters(board, bit) == motion.leaves(board, bit - motion.bit_step())

  at = bit / 64
  entered_words(motion, board, at)
  rotated_bit(
    motion.left(board, at),
    motion.left(board, at - motion.word_step),
    motion.rotation,
    motion.edge,
    motion.word_step > 0,
    bit % 64,
  )
}

proof fn leaves_or_stays(motion: Motion, board: [u64], bit: Int) {
  require motion.word_step != 0

  spec starts = is_set(board, bit)
  spec enters = motion.enters(board, bit)
  claim motion.leaves(board, bit)
    == ((starts and is_set(motion.can_leave, bit)) or (enters and is_set(motion.slides_on, bit)))
  claim is_set(motion.tilted(board), bit)
    == ((starts and not is_set(motion.can_leave, bit))
      or (enters and not is_set(motion.slides_on, bit)))

  if bit < 0 or bit >= 64 * board.size { return }
  at = bit / 64
  (can_leave, slides_on) = (word_of(motion.can_leave, at), word_of(motion.slides_on, at))
  entered = motion.entered(board, at, motion.carry_into(board, at))
  prove motion.left(board, at) == (board[at] & can_leave) | (entered & slides_on)

  prove motion.tilted(board)[at] == (board[at] & ~can_leave) | (entered & ~slides_on)

  masked_bit(board[at], can_leave, entered, slides_on, bit % 64)
}

proof fn lands(motion: Motion, tray: Tray, layout: Layout, tilt: Tilt, board: [u64], cell: Cell) {
  require motion.follows(tray, layout, tilt), board.size == layout.words, cell < tray.tiles.size
  require is_set(board, layout.position(cell)) or motion.leaves(board, layout.position(cell))
  decreases cells_ahead(tray, cell, tilt)
  claim is_set(motion.tilted(board), layout.position(slide(tray, cell, tilt)))

  rules.slide_by_steps(tray, cell, tilt)
  leaves_or_stays(motion, board, layout.position(cell))
  if step(tray, cell, tilt) is some(next) {
    layout.steps_evenly(tray, cell, tilt)
    layout.splits(next)
    enters_from_behind(motion, board, layout.position(next))
    leaves_or_stays(motion, board, layout.position(next))
    rules.slide_by_steps(tray, next, tilt)
    if is_set(motion.slides_on, layout.position(next)) {
      lands(motion, tray, layout, tilt, board, next)
    }
  }
}

// A droplet that leaves a cell started somewhere, and lands where one from that cell would.
proof fn came_from(
  motion: Motion,
  tray: Tray,
  layout: Layout,
  tilt: Tilt,
  board: [u64],
  cell: Cell,
) {
  require motion.follows(tray, layout, tilt), board.size == layout.words, cell < tray.tiles.size
  require motion.leaves(board, layout.position(cell))
  decreases tray.tiles.size - cells_ahead(tray, cell, tilt)
  claim is_landing(tray, layout, tilt, board, layout.position(slide(tray, cell, tilt)))

  bit = layout.position(cell)
  leaves_or_stays(motion, board, bit)
  if not is_set(board, bit) {
    behind = cell_behind(motion, tray, layout, tilt, board, bit)
    layout.has_own_bits(tray)
    rules.slide_by_steps(tray, behind, tilt)
    came_from(motion, tray, layout, tilt, board, behind)
  }
}

// The cell from which a droplet enters a bit.
spec fn cell_behind(
  motion: Motion,
  tray: Tray,
  layout: Layout,
  tilt: Tilt,
  board: [u64],
  bit: Int,
) -> Cell {
  opaque

  require motion.follows(tray, layout, tilt), board.size == layout.words, motion.enters(board, bit)
  claim result < tray.tiles.size and motion.leaves(board, layout.position(result))
  claim step(tray, result, tilt) is some(next) and layout.position(next) == bit

  unfold motion.follows(tray, layout, tilt)
  unfold motion.enters(board, bit)
  behind = bit - motion.bit_step()
  enters_from_behind(motion, board, bit)
  leaves_or_stays(motion, board, behind)
  prove is_set(motion.can_leave, behind)
  layout.has_own_bits(tray)
  cell = layout.cell_at(behind)
  layout.steps_evenly(tray, cell, tilt)
  cell
}

proof fn has_source(
  motion: Motion,
  tray: Tray,
  layout: Layout,
  tilt: Tilt,
  board: [u64],
  bit: Int,
) {
  require motion.follows(tray, layout, tilt),
    layout.is_board(board),
    is_set(motion.tilted(board), bit)
  claim is_landing(tray, layout, tilt, board, bit)

  leaves_or_stays(motion, board, bit)
  if not is_set(board, bit) or is_set(motion.can_leave, bit) {
    behind = cell_behind(motion, tray, layout, tilt, board, bit)
    came_from(motion, tray, layout, tilt, board, behind)
    if step(tray, behind, tilt) is some(next) { rules.slide_by_steps(tray, next, tilt) }
  }
}

// No droplet leaves this word for the next.
pub spec fn Motion.is_dead_end(self, at: Int) -> Bool {
  opaque

  (word_of(@can_leave, at) | word_of(@slides_on, at)) & @edge == 0
}

pub proof fn Motion.carries_nothing(self, board: [u64], at: Int) {
  require @is_dead_end(at - @word_step)
  claim @carry_into(board, at) == 0

  last = at - @word_step
  prove @left(board, last) & @edge == 0
}

// A sideways tilt carries nothing out of the word that has the end of a row.
pub proof fn Motion.stops_at_the_rim(self, tray: Tray, layout: Layout, tilt: Tilt, at: Int) {
  spec beyond = if tilt is :right { at + 1 } else { at }

  require @follows(tray, layout, tilt), tilt.row_step == 0, beyond % layout.row_words() == 0

  claim @is_dead_end(at)

  unfold @is_dead_end(at)
  if at < 0 or at >= layout.words { return }
  bit = if tilt is :right { 64 * at + 63 } else { 64 * at }
  if is_set(@can_leave, bit) {
    layout.starts_a_row(beyond)
    prove false
  }

  prove not is_set(@slides_on, bit)
  prove @edge == if tilt is :right { 1 << 63 } else { 1 }
}
