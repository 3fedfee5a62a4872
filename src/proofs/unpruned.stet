part of unpruned

// Boards with one droplet

spec fn has_one_bit(word: u64) -> Bool { word != 0 and word & (word -% 1) == 0 }

spec fn has_only(board: [u64], at: Int) -> Bool {
  0 <= at < board.size
    and has_one_bit(board[at])
    and every other in 0..board.size { other == at or board[other] == 0 }
}

spec fn is_single(board: [u64]) -> Bool {
  opaque

  any at in 0..board.size { has_only(board, at) }
}

// What `find_singles` has after the first words of a board.
spec fn is_tally(board: [u64], done: Int, once: u64, twice: u64) -> Bool {
  opaque

  every at in 0..board.size {
    if has_only(board, at) {
      twice == 0 and once == if at < done { board[at] } else { 0 }
    }
  }
}

proof fn tallies(board: [u64], done: Int, once: u64, twice: u64) {
  require 0 <= done < board.size, is_tally(board, done, once, twice)
  claim is_tally(board, done + 1, once | board[done], twice | (once & board[done]))
}

proof fn lowest_bits(word: u64) {
  spec rest = word & (word -% 1)
  claim if word != 0 { has_bit(word, word.trailing_zeros()) } by bits
  claim if rest != 0 {
    has_bit(word, rest.trailing_zeros()) and rest.trailing_zeros() != word.trailing_zeros()
  } by bits
}

proof fn one_bit_is_single(board: [u64], bit: Int) {
  require is_set(board, bit),
    every other in 0..64 * board.size {
      if is_set(board, other) { other == bit }
    }

  claim is_single(board)

  prove every at in 0..board.size {
    if board[at] != 0 { at == bit / 64 and has_one_bit(board[at]) }
  } by {
    lowest_bits(board[at])
    rest = board[at] & (board[at] -% 1)
    if rest != 0 { prove is_set(board, 64 * at + rest.trailing_zeros()) }
  }
}

proof fn only_bit(word: u64, bit: Int) {
  require 0 <= bit < 64
  claim if has_one_bit(word) and has_bit(word, bit) { bit == word.trailing_zeros() } by bits
}

// From boards to the puzzle

spec fn board_after(stepper: Stepper, start: [u64], tilts: [Tilt]) -> [u64] {
  last = tilts.last() else return start
  stepper.tilted(board_after(stepper, start, tilts[..tilts.size - 1]), Int(last))
}

// The board has the puzzle's droplets, where these tilts take them by the plain rules.
spec fn shows(puzzle: Puzzle, stepper: Stepper, board: [u64], tilts: [Tilt]) -> Bool {
  layout = stepper.layout
  identical(stepper.tray, puzzle.tray)
    and board.size == layout.words
    and (every cell in puzzle.droplets {
      end = destination(puzzle.tray, cell, tilts)
      end < puzzle.tray.tiles.size and is_set(board, layout.position(end))
    })
    and every bit: Int {
      if is_set(board, bit) {
        any cell in puzzle.droplets {
          layout.position(destination(puzzle.tray, cell, tilts)) == bit
        }
      }
    }
}

proof fn starts_scattered(puzzle: Puzzle, stepper: Stepper, start: [u64]) {
  require shows(puzzle, stepper, start, []), puzzle.droplets.size > 1
  claim not is_single(start)

  cells = puzzle.droplets.keys()
  (a, b) = (stepper.layout.position(cells[0]), stepper.layout.position(cells[1]))
  prove a != b and is_set(start, a) and is_set(start, b)
  only_bit(start[a / 64], a % 64)
  only_bit(start[b / 64], b % 64)
  unfold is_single(start)
}

proof fn follows_the_rules(puzzle: Puzzle, stepper: Stepper, start: [u64], tilts: [Tilt]) {
  require shows(puzzle, stepper, start, [])
  claim shows(puzzle, stepper, board_after(stepper, start, tilts), tilts)

  if tilts.last() is some(last) {
    earlier = tilts[..tilts.size - 1]
    follows_the_rules(puzzle, stepper, start, earlier)
    stepper.layout.has_own_bits(puzzle.tray)
    stepper.tilts_by_the_rules(board_after(stepper, start, earlier), last)
    prove every cell in puzzle.droplets {
      destination(puzzle.tray, cell, tilts)
        == rules.slide(puzzle.tray, destination(puzzle.tray, cell, earlier), last)
    }
  }
}

// No sequence of up to `most` tilts leaves one droplet. If that's none, no sequence at all does.
spec fn rules_out(stepper: Stepper, start: [u64], most: Int?) -> Bool {
  every sequence: Sequence {
    if is_single(board_after(stepper, start, sequence.tilts)) {
      most is some(length) and sequence.tilts.size > length
    }
  }
}

spec fn ruled_out_by(finding: Finding, shorter_than: Size?) -> Int? {
  match finding {
    :shortest(tilts) => tilts.size - 1
    :nothing => (try shorter_than) - 1
    :out_of_memory(ruled_out) => ruled_out
  }
}

proof fn speaks_of_the_puzzle(puzzle: Puzzle, stepper: Stepper, start: [u64], most: Int?) {
  require shows(puzzle, stepper, start, []),
    puzzle.droplets.size > 0,
    rules_out(stepper, start, most)
  claim every sequence: Sequence, end: Cell {
    if gathers_at(puzzle, sequence.tilts, end) {
      most is some(length) and sequence.tilts.size > length
    }
  } by {
    follows_the_rules(puzzle, stepper, start, sequence.tilts)
    prove puzzle.droplets.has(puzzle.droplets.keys()[0])
    one_bit_is_single(board_after(stepper, start, sequence.tilts), stepper.layout.position(end))
  }
}

// The levels

spec fn has_board(reached: [Node], board: [u64]) -> Bool {
  any node in reached { node.board == board }
}

// The children of the first `parents` of the known boards have all been reached.
spec fn has_children(stepper: Stepper, known: [Node], reached: [Node], parents: Int) -> Bool {
  every link in 0..4 * parents + 1 { has_board(reached, linked(stepper, known, link).board) }
}

spec fn is_scattered(stepper: Stepper, known: [Node], link: Int) -> Bool {
  not is_single(linked(stepper, known, link).board)
}

// No child of the known boards from `first` up to `end` has just one droplet.
spec fn are_scattered(stepper: Stepper, known: [Node], first: Int, end: Int) -> Bool {
  every link in 4 * first + 1..4 * end + 1 { is_scattered(stepper, known, link) }
}

spec fn has_grown(stepper: Stepper, known: [Node], reached: [Node]) -> Bool {
  known.is_prefix_of(reached) and every number in known.size..reached.size {
    any link in 0..4 * known.size + 1 { reached[number] == linked(stepper, known, link) }
  }
}

// Every board that's up to `depth` tilts away is known, and the first `done` have been tilted.
spec fn has_searched(stepper: Stepper, start: [u64], known: [Node], done: Int, depth: Int) -> Bool {
  opaque

  0 <= done <= known.size
    and known.size > 0
    and known[0].board == start
    and not is_single(start)
    and (every node in known { node.depth <= depth })
    and has_children(stepper, known, known, done)
    and are_scattered(stepper, known, 0, done)
    and every sequence: Sequence {
      if sequence.tilts.size <= depth {
        has_board(known, board_after(stepper, start, sequence.tilts))
      }
    }
}

// The link to the board after some tilts, from the known board that's before the last of them.
spec fn last_link(stepper: Stepper, start: [u64], known: [Node], tilts: [Tilt]) -> Int {
  opaque

  require tilts.size > 0, has_board(known, board_after(stepper, start, tilts[..tilts.size - 1]))
  claim 0 < result <= 4 * known.size
  claim linked(stepper, known, result).board == board_after(stepper, start, tilts)

  before = board_after(stepper, start, tilts[..tilts.size - 1])
  link =
    1 + 4 * (known.find_where(node => node.board == before) else 0) + Int(tilts[tilts.size - 1])
  unfold linked(stepper, known, link)
  link
}

proof fn goes_deeper(
  stepper: Stepper,
  start: [u64],
  known: [Node],
  reached: [Node],
  done: Int,
  depth: Size,
) {
  require has_searched(stepper, start, known, done, depth), has_grown(stepper, known, reached)
  require are_scattered(stepper, known, done, known.size)
  claim rules_out(stepper, start, depth + 1)
  claim if has_children(stepper, known, reached, known.size) {
    has_searched(stepper, start, reached, known.size, depth + 1)
  }

  unfold linked(stepper, known, 0)
  prove every sequence: Sequence {
    if sequence.tilts.size <= depth + 1 {
      any link in 0..4 * known.size + 1 {
        linked(stepper, known, link).board == board_after(stepper, start, sequence.tilts)
      }
    }
  } by {
    tilts = sequence.tilts
    if tilts.size > 0 { prove last_link(stepper, start, known, tilts) > 0 }
  }

  links_stay(stepper, known, reached)
}

proof fn runs_out(stepper: Stepper, start: [u64], known: [Node], depth: Int) {
  require has_searched(stepper, start, known, known.size, depth)
  claim rules_out(stepper, start, none)

  prove every sequence: Sequence { not is_single(board_after(stepper, start, sequence.tilts)) } by {
    stays_known(stepper, start, known, sequence.tilts)
  }
}

proof fn stays_known(stepper: Stepper, start: [u64], known: [Node], tilts: [Tilt]) {
  require has_board(known, start), not is_single(start)
  require has_children(stepper, known, known, known.size),
    are_scattered(stepper, known, 0, known.size)
  claim has_board(known, board_after(stepper, start, tilts))
    and not is_single(board_after(stepper, start, tilts))

  if tilts.size > 0 {
    stays_known(stepper, start, known, tilts[..tilts.size - 1])
    prove last_link(stepper, start, known, tilts) > 0
  }
}

// The waves

// The first children have the links of the parents from `first` on, in some order.
spec fn lists_links(children: [Child], count: Int, first: Int) -> Bool {
  count <= children.size
    and (every at in 0..count { 4 * first < children[at].link <= 4 * first + count })
    and every link in 4 * first + 1..4 * first + count + 1 {
      any at in 0..count { children[at].link == link }
    }
}

proof fn joins_links(before: [Child], after: [Child], first: Int, middle: Int, end: Int) {
  require 0 <= middle <= end <= after.size,
    before.size == after.size,
    middle % 4 == 0,
    before[..middle] == after[..middle]
  require lists_links(before, middle, first),
    lists_links(after[middle..end], end - middle, first + middle / 4)
  claim lists_links(after, end, first)
}

spec fn child_of(parent: Recipe, way: Int) -> Int {
  opaque

  claim result == 4 * parent.offset + way

  4 * parent.offset + way
}

spec fn is_listed(measures: Measures, children: [Child], first: Int, child: Int) -> Bool {
  opaque

  any at in 0..children.size {
    measures.child_at(at, children.size / 4) == child and children[at].link == 1 + 4 * first + child
  }
}

// There are as many links as positions, so no position has any other link.
proof fn lists_all(measures: Measures, children: [Child], first: Int) {
  require every child in 0..children.size { is_listed(measures, children, first, child) }
  claim lists_links(children, children.size, first)

  links = range_list(4 * first + 1, 4 * first + children.size + 1)
  listed = children.map(child => Int(child.link))

  pigeonhole(links, link => link, listed)
}

// Each link that isn't new is paired with one that's new, or that's from an earlier wave.
spec fn has_stand_ins(
  earlier: [(Link, Link)],
  repeats: [(Link, Link)],
  is_new: [Bool],
  first_link: Int,
) -> Bool {
  earlier.is_prefix_of(repeats)
    and (every at in earlier.size..repeats.size {
      (skipped, kept) = repeats[at]
      skipped < first_link + is_new.size
        and (kept < first_link or is_new.get(kept - first_link) == true)
    })
    and every offset in 0..is_new.size {
      is_new[offset]
        or any at in earlier.size..repeats.size { repeats[at].0 == first_link + offset }
    }
}

// If the repeats turn out to be true ones, no child of the first parents has been lost.
spec fn is_sifted(
  stepper: Stepper,
  known: [Node],
  reached: [Node],
  repeats: [(Link, Link)],
  parents: Int,
) -> Bool {
  (every pair in repeats { pair.0 <= 4 * parents and pair.1 <= 4 * parents })
    and if are_same(stepper, known, repeats) { has_children(stepper, known, reached, parents) }
}

proof fn sifts_wave(
  stepper: Stepper,
  known: [Node],
  before: [Node],
  after: [Node],
  earlier: [(Link, Link)],
  repeats: [(Link, Link)],
  wave: [Child],
  is_new: [Bool],
  first: Size,
  count: Size,
) {
  spec first_link = 4 * first + 1

  require known.size > 0,
    first + count <= known.size,
    has_grown(stepper, known, before),
    before.is_prefix_of(after)
  require wave.size == 4 * count, is_new.size == wave.size, lists_links(wave, wave.size, first)
  require is_sifted(stepper, known, before, earlier, first),
    has_stand_ins(earlier, repeats, is_new, first_link)
  require every child in wave {
    if is_new.get(child.link - first_link) == true {
      after.has(linked(stepper, before, child.link))
    }
  }

  require every number in before.size..after.size {
    any child in wave { after[number] == linked(stepper, before, child.link) }
  }

  claim has_grown(stepper, known, after)
    and is_sifted(stepper, known, after, repeats, first + count)

  links_stay(stepper, known, before)
  if are_same(stepper, known, repeats) {
    prove every link in first_link..first_link + wave.size {
      if is_new[link - first_link] { has_board(after, linked(stepper, known, link).board) }
    }
  }
}
