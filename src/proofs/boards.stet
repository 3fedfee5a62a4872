part of boards

spec fn Sweep.is_ready(self, words: Int) -> Bool {
  opaque

  0 <= @rotation < 64
    and @rotation == @motion.rotation
    and @edge == @motion.edge
    and @lines.word_step == @motion.word_step
    and @motion.word_step != 0
    and @lines.covers(words)
    and (every start in @lines.starts { @motion.is_dead_end(start - @motion.word_step) })
    and @hops <= max_hops
    and every at in 0..words { has_masks(@masks, @motion, at, @hops) }
}

// The lines

spec fn Lines.word_at(self, line: Int, done: Int) -> Int {
  opaque

  (@starts.get(line) else 0) + done * @word_step
}

spec fn Lines.visits(self, word: Int) -> Bool {
  opaque

  any line in 0..@starts.size, done in 0..@size { @word_at(line, done) == word }
}

spec fn Lines.covers(self, words: Int) -> Bool {
  every word in 0..words { @visits(word) }
}

proof fn visits_at(lines: Lines, line: Int, done: Int, word: Int) {
  require 0 <= line < lines.starts.size, 0 <= done < lines.size
  require word == lines.starts[line] + done * lines.word_step
  claim lines.visits(word)
}

proof fn has_whole_rows(layout: Layout) {
  claim layout.words / layout.row_words() * layout.row_words() == layout.words
}

spec fn is_line_start(layout: Layout, tilt: Tilt, word: Int) -> Bool {
  match tilt {
    :up => word + layout.row_words() >= layout.words
    :down => word < layout.row_words()
    :left => (word + 1) % layout.row_words() == 0
    :right => word % layout.row_words() == 0
  }
}

proof fn starts_are_dry(motion: Motion, tray: Tray, layout: Layout, tilt: Tilt, lines: Lines) {
  require motion.follows(tray, layout, tilt)
  require motion.word_step == tilt.row_step * layout.row_words() + tilt.column_step
  require every start in lines.starts { is_line_start(layout, tilt, start) }
  claim every start in lines.starts { motion.is_dead_end(start - motion.word_step) } by {
    if tilt.row_step == 0 {
      motion.stops_at_the_rim(tray, layout, tilt, start - motion.word_step)
    }
  }
}

// The masks

// No droplet in this word has a longer way to go than these hops take it.
spec fn is_enough(motion: Motion, slides_on: u64, hops: Int) -> Bool {
  hops >= max_hops
    or any hop in 0..hops + 1 { runway(slides_on, motion.rotation, motion.edge, hop) == 0 }
}

spec fn mask_of(motion: Motion, at: Int, number: Int) -> u64 {
  opaque

  slides_on = word_of(motion.slides_on, at)
  match number {
    0 => word_of(motion.can_leave, at)
    1 => slides_on
    else => runway(slides_on, motion.rotation, motion.edge, number - 2)
  }
}

spec fn has_masks(masks: [u64], motion: Motion, at: Int, hops: Int) -> Bool {
  opaque

  first = at * (2 + hops)
  is_enough(motion, word_of(motion.slides_on, at), hops)
    and 0 <= first
    and first + 2 + hops <= masks.size
    and every i in first..first + 2 + hops { masks[i] == mask_of(motion, at, i - first) }
}

proof fn keeps_masks(before: [u64], masks: [u64], motion: Motion, at: Int, hops: Int) {
  require has_masks(before, motion, at, hops), before.is_prefix_of(masks)
  claim has_masks(masks, motion, at, hops)
}

// One word

spec fn hopped_by(first: u64, masks: [u64], rotation: Int, hops: Int) -> u64 {
  if hops <= 0 { return first }
  passed = hopped_by(first, masks, rotation, hops - 1)
  passed | (passed & word_of(masks, 1 + hops)).rotate_left(hop_rotation(rotation, hops - 1))
}

// What `tilt_word` gives and carries in one lane.
spec fn tilted_lane(
  here: u64,
  carry: u64,
  masks: [u64],
  rotation: Int,
  edge: u64,
  hops: Int,
) -> (u64, u64) {
  (can_leave, slides_on) = (word_of(masks, 0), word_of(masks, 1))
  leaving = here & can_leave
  passed = hopped_by((leaving & ~edge).rotate_left(rotation) | carry, masks, rotation, hops)
  (
    (here & ~can_leave) | (passed & ~slides_on),
    ((leaving | (passed & slides_on)) & edge).rotate_left(rotation),
  )
}

proof fn masks_hop(first: u64, masks: [u64], slides_on: u64, rotation: Int, edge: u64, hops: Int) {
  require every i in 2..2 + hops {
    word_of(masks, i) == runway(slides_on, rotation, edge, i - 2)
  }

  claim hopped_by(first, masks, rotation, hops) == hopped(first, slides_on, rotation, edge, hops)

  if hops > 0 { masks_hop(first, masks, slides_on, rotation, edge, hops - 1) }
}

proof fn enough_hops(first: u64, motion: Motion, slides_on: u64, hops: Int) {
  spec (rotation, edge) = (motion.rotation, motion.edge)

  require 0 <= hops <= max_hops, is_enough(motion, slides_on, hops)

  claim hopped(first, slides_on, rotation, edge, hops)
    == hopped(first, slides_on, rotation, edge, max_hops)

  prove every hop in 0..hops + 1 {
    if runway(slides_on, rotation, edge, hop) == 0 {
      hopped(first, slides_on, rotation, edge, hops)
        == hopped(first, slides_on, rotation, edge, max_hops)
    }
  }
}

proof fn tilts_lane(motion: Motion, board: [u64], at: Int, masks: [u64], hops: Int) {
  require 0 <= at < board.size, 0 <= hops <= max_hops, motion.word_step != 0
  require is_enough(motion, word_of(motion.slides_on, at), hops)
  require every i in 0..2 + hops { word_of(masks, i) == mask_of(motion, at, i) }
  claim tilted_lane(
    board[at],
    motion.carry_into(board, at),
    masks,
    motion.rotation,
    motion.edge,
    hops,
  ) == (motion.tilted_word(board, at), motion.carry_into(board, at + motion.word_step))

  (can_leave, slides_on) = (word_of(motion.can_leave, at), word_of(motion.slides_on, at))
  prove word_of(masks, 0) == can_leave and word_of(masks, 1) == slides_on
  first = (board[at] & can_leave & ~motion.edge).rotate_left(motion.rotation)
    | motion.carry_into(board, at)
  masks_hop(first, masks, slides_on, motion.rotation, motion.edge, hops)
  enough_hops(first, motion, slides_on, hops)
  unfold motion.tilted_word(board, at)
}

spec fn is_carry(motion: Motion, group: [Lanes], at: Int, carry: Lanes) -> Bool {
  opaque

  every k in 0..group_size { carry[k] == motion.carry_into(board_in(group, k), at) }
}

spec fn is_tilted_word(motion: Motion, group: [Lanes], at: Int, word: Lanes) -> Bool {
  opaque

  every k in 0..group_size { word[k] == motion.tilted_word(board_in(group, k), at) }
}

proof fn starts_empty(sweep: Sweep, group: [Lanes], line: Int) {
  require sweep.is_ready(group.size), 0 <= line < sweep.lines.starts.size
  claim is_carry(sweep.motion, group, sweep.lines.starts[line], [0; group_size])

  start = sweep.lines.starts[line]
  prove every k in 0..group_size { sweep.motion.carry_into(board_in(group, k), start) == 0 } by {
    sweep.motion.carries_nothing(board_in(group, k), start)
  }
}

proof fn tilts_word(
  sweep: Sweep,
  group: [Lanes],
  at: Int,
  masks: [u64],
  carried: Lanes,
  word: Lanes,
  carry: Lanes,
) {
  spec (motion, hops) = (sweep.motion, sweep.hops)
  spec first = at * (2 + hops)

  require sweep.is_ready(group.size), 0 <= at < group.size, is_carry(motion, group, at, carried)
  require 0 <= first,
    first + 2 + hops <= sweep.masks.size,
    masks == sweep.masks[first..first + 2 + hops]
  require every k in 0..group_size {
    (word[k], carry[k])
      == tilted_lane(group[at][k], carried[k], masks, sweep.rotation & 63, sweep.edge, hops)
  }

  claim is_tilted_word(motion, group, at, word)
    and is_carry(motion, group, at + sweep.lines.word_step, carry)

  unfold has_masks(sweep.masks, motion, at, hops)
  prove every k in 0..group_size {
    word[k] == motion.tilted_word(board_in(group, k), at)
      and carry[k] == motion.carry_into(board_in(group, k), at + motion.word_step)
  } by {
    tilts_lane(motion, board_in(group, k), at, masks, hops)
  }
}

// A whole group

spec fn Scope.has_lane(self, k: Int) -> Bool {
  require 0 <= k < group_size

  self is :all or (self is :lanes(chosen) and chosen[k] == u64.max_value())
}

spec fn is_written(motion: Motion, group: [Lanes], scope: Scope, at: Int, word: Lanes) -> Bool {
  opaque

  every k in 0..group_size {
    if scope.has_lane(k) { word[k] == motion.tilted_word(board_in(group, k), at) }
  }
}

spec fn spares_others(scope: Scope, before: [Lanes], after: [Lanes]) -> Bool {
  before.size == after.size
    and if scope is :lanes(chosen) {
      every at in 0..after.size, k in 0..group_size {
        if chosen[k] == 0 { after[at][k] == before[at][k] }
      }
    }
}

spec fn is_under_way(
  sweep: Sweep,
  group: [Lanes],
  scope: Scope,
  first: [Lanes],
  tilted: [Lanes],
  lines: Int,
  words: Int,
) -> Bool {
  spares_others(scope, first, tilted) and every line in 0..lines + 1, done in 0..sweep.lines.size {
    at = sweep.lines.word_at(line, done)
    if (line < lines or done < words) and 0 <= at < tilted.size {
      is_written(sweep.motion, group, scope, at, tilted[at])
    }
  }
}

// This says nothing of a tilt of only some words, which only the beam uses.
spec fn is_swept(
  motion: Motion,
  group: [Lanes],
  scope: Scope,
  before: [Lanes],
  after: [Lanes],
) -> Bool {
  scope is :words(_)
    or (spares_others(scope, before, after)
      and every at in 0..after.size { is_written(motion, group, scope, at, after[at]) })
}

proof fn goes_on(
  sweep: Sweep,
  group: [Lanes],
  scope: Scope,
  first: [Lanes],
  before: [Lanes],
  after: [Lanes],
  line: Int,
  done: Int,
  at: Int,
  word: Lanes,
) {
  require 0 <= line < sweep.lines.starts.size,
    at == sweep.lines.starts[line] + done * sweep.lines.word_step
  require 0 <= at < after.size,
    before.size == after.size,
    after == before.with_item_at(at, after[at])
  require is_tilted_word(sweep.motion, group, at, word)
  require after[at] == if scope is :lanes(chosen) { blend(before[at], word, chosen) } else { word }
  require is_under_way(sweep, group, scope, first, before, line, done)
  claim is_under_way(sweep, group, scope, first, after, line, done + 1)
}

proof fn finishes(sweep: Sweep, group: [Lanes], scope: Scope, before: [Lanes], after: [Lanes]) {
  require sweep.is_ready(group.size), after.size == group.size
  require is_under_way(sweep, group, scope, before, after, sweep.lines.starts.size, 0)
  claim is_swept(sweep.motion, group, scope, before, after)
}

proof fn sweeps_lane(
  stepper: Stepper,
  group: [Lanes],
  way: Int,
  scope: Scope,
  before: [Lanes],
  after: [Lanes],
  lane: Int,
) {
  require 0 <= way < 4, 0 <= lane < group_size, after.size == group.size
  require is_swept(stepper.sweeps[way].motion, group, scope, before, after)
  claim if scope.has_lane(lane) {
    board_in(after, lane) == stepper.tilted(board_in(group, lane), way)
  }

  claim if scope is :lanes(chosen) and chosen[lane] == 0 {
    board_in(after, lane) == board_in(before, lane)
  }
}
