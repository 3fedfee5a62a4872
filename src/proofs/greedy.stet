part of greedy

// Each droplet of the child is where a tilt takes one of the parent's.
spec fn is_child(spots: Spots, full_size: Int, parent: [u64], way: Int, child: [u64]) -> Bool {
  opaque

  0 <= way < 4 and every end: Spot {
    if holds(full_size, child, end) {
      any spot: Spot {
        holds(full_size, parent, spot)
          and spot < spots.landings.size
          and spots.landings[spot][way] == end
      }
    }
  }
}

// The board has two or more droplets, and each of its children is among the boards.
spec fn has_children(spots: Spots, full_size: Int, boards: [List<u64>], board: [u64]) -> Bool {
  (any a: Spot, b: Spot {
    a != b and holds(full_size, board, a) and holds(full_size, board, b)
  })
    and every way in 0..4 {
      any child in boards { is_child(spots, full_size, board, way, child) }
    }
}

spec fn have_children(
  spots: Spots,
  full_size: Int,
  boards: [List<u64>],
  was_tilted: [Bool],
) -> Bool {
  was_tilted.size <= boards.size and every number in 0..was_tilted.size {
    if was_tilted[number] { has_children(spots, full_size, boards, boards[number]) }
  }
}

spec fn is_stranded(pairs: PairTable, full_size: Int, board: [u64]) -> Bool {
  any a: Spot, b: Spot {
    holds(full_size, board, a)
      and holds(full_size, board, b)
      and max(a, b) < pairs.stop_count()
      and pairs.listed(a, b) == cannot_meet
  }
}

spec fn all_end_at(
  tray: Tray,
  spots: Spots,
  full_size: Int,
  board: [u64],
  tilts: [Tilt],
  end: Cell,
) -> Bool {
  every spot: Spot {
    if holds(full_size, board, spot) {
      spot < spots.cells.size and destination(tray, spots.cells[spot], tilts) == end
    }
  }
}

proof fn stays_scattered(
  tray: Tray,
  spots: Spots,
  pairs: PairTable,
  full_size: Int,
  boards: [List<u64>],
  board: [u64],
  tilts: [Tilt],
  end: Cell,
) {
  require spots.follows_rules(tray), audit.is_right(tray, spots, pairs), boards.has(board)
  require every other in boards {
    is_stranded(pairs, full_size, other) or has_children(spots, full_size, boards, other)
  }

  decreases tilts.size
  claim not all_end_at(tray, spots, full_size, board, tilts, end)

  if is_stranded(pairs, full_size, board) {
    sequence = Sequence { tilts }
    prove every a: Spot, b: Spot {
      if max(a, b) < pairs.stop_count() and pairs.listed(a, b) == cannot_meet {
        max(a, b) < spots.cells.size
          and destination(tray, spots.cells[a], sequence.tilts)
            != destination(tray, spots.cells[b], sequence.tilts)
      }
    } by {
      prove audit.are_apart(tray, spots, a, b)
    }
  } else if tilts.first() is some(tilt) and all_end_at(tray, spots, full_size, board, tilts, end) {
    prove Tilt.all[Int(tilt)] == tilt
    prove every cell in spots.cells {
      destination(tray, cell, tilts) == destination(tray, rules.slide(tray, cell, tilt), tilts[1..])
    } by {
      rules.first_tilt(tray, cell, tilts)
    }

    prove every child in boards { not is_child(spots, full_size, board, Int(tilt), child) } by {
      stays_scattered(tray, spots, pairs, full_size, boards, child, tilts[1..], end)
    }
  }
}

proof fn is_hopeless(
  puzzle: Puzzle,
  spots: Spots,
  pairs: PairTable,
  full_size: Int,
  boards: [List<u64>],
  start: [u64],
) {
  require spots.describes(puzzle), audit.is_right(puzzle.tray, spots, pairs), boards.has(start)
  require every spot: Spot {
    if holds(full_size, start, spot) { spots.start.has(spot) }
  }

  require every other in boards {
    is_stranded(pairs, full_size, other) or has_children(spots, full_size, boards, other)
  }

  claim cannot_be_gathered(puzzle)

  prove every sequence: Sequence, end: Cell { not gathers_at(puzzle, sequence.tilts, end) } by {
    stays_scattered(puzzle.tray, spots, pairs, full_size, boards, start, sequence.tilts, end)
  }
}
