part of apart

spec fn Range.is_complete(self) -> Bool {
  @next.size == 4 and every way in 0..4 { @next[way].size == @cells.size }
}

spec fn Range.follows_rules(self, tray: Tray) -> Bool {
  @is_complete() and @cells.size > 0 and every way in 0..4, at in 0..@cells.size {
    @next[way][at] < @cells.size
      and @cells[@next[way][at]] == slide(tray, @cells[at], Tilt.all[way])
  }
}

spec fn has(rows: [Row], a: Int, b: Int) -> Bool { 0 <= a < rows.size and is_set(rows[a].seen, b) }

spec fn is_waiting(rows: [Row], a: Int, b: Int) -> Bool {
  0 <= a < rows.size and any column in rows[a].waiting { column == b }
}

// The droplets are apart in this placement, and no tilt takes them out of the set.
spec fn is_settled(firsts: Range, seconds: Range, rows: [Row], a: Int, b: Int) -> Bool {
  firsts.is_complete()
    and seconds.is_complete()
    and 0 <= a < firsts.cells.size
    and 0 <= b < seconds.cells.size
    and firsts.cells[a] != seconds.cells[b]
    and every way in 0..4 { has(rows, firsts.next[way][a], seconds.next[way][b]) }
}

spec fn is_under_way(firsts: Range, seconds: Range, rows: [Row]) -> Bool {
  every a: Int, b: Int {
    if has(rows, a, b) {
      is_waiting(rows, a, b) or is_settled(firsts, seconds, rows, a, b)
    }
  }
}

spec fn is_closed(firsts: Range, seconds: Range, rows: [Row]) -> Bool {
  every a: Int, b: Int {
    if has(rows, a, b) { is_settled(firsts, seconds, rows, a, b) }
  }
}

// The number in a range of the cell where some tilts take its droplet.
spec fn Range.after(self, tilts: [Tilt]) -> Int {
  last = tilts.last() else return 0
  @next.get(Int(last))?.get(@after(tilts[..tilts.size - 1])) else 0
}

proof fn stays_inside(tray: Tray, firsts: Range, seconds: Range, rows: [Row], tilts: [Tilt]) {
  require firsts.follows_rules(tray), seconds.follows_rules(tray)
  require has(rows, 0, 0), is_closed(firsts, seconds, rows)
  claim has(rows, firsts.after(tilts), seconds.after(tilts))
  claim firsts.cells[firsts.after(tilts)] == destination(tray, firsts.cells[0], tilts)
  claim seconds.cells[seconds.after(tilts)] == destination(tray, seconds.cells[0], tilts)

  if tilts.size > 0 {
    stays_inside(tray, firsts, seconds, rows, tilts[..tilts.size - 1])
  }
}

// Nothing is in the rows that the droplets can't reach

spec fn is_reached(tray: Tray, firsts: Range, seconds: Range, a: Int, b: Int) -> Bool {
  0 <= a < firsts.cells.size
    and 0 <= b < seconds.cells.size
    and can_reach(tray, firsts.cells[0], seconds.cells[0], firsts.cells[a], seconds.cells[b])
}

spec fn are_reached(tray: Tray, firsts: Range, seconds: Range, rows: [Row]) -> Bool {
  every a: Int, b: Int {
    if has(rows, a, b) or is_waiting(rows, a, b) { is_reached(tray, firsts, seconds, a, b) }
  }
}

proof fn reaches_by(tray: Tray, first: Cell, second: Cell, sequence: Sequence) {
  claim can_reach(
    tray,
    first,
    second,
    destination(tray, first, sequence.tilts),
    destination(tray, second, sequence.tilts),
  )
}

proof fn reaches_start(tray: Tray, firsts: Range, seconds: Range) {
  require firsts.cells.size > 0, seconds.cells.size > 0
  claim is_reached(tray, firsts, seconds, 0, 0)
}

proof fn reaches_next(tray: Tray, firsts: Range, seconds: Range, a: Int, b: Int, way: Int) {
  require firsts.follows_rules(tray),
    seconds.follows_rules(tray),
    0 <= way < 4,
    is_reached(tray, firsts, seconds, a, b)
  claim is_reached(tray, firsts, seconds, firsts.next[way][a], seconds.next[way][b])

  reaches_by_tilt(
    tray,
    firsts.cells[0],
    seconds.cells[0],
    firsts.cells[a],
    seconds.cells[b],
    Tilt.all[way],
  )
}

proof fn reaches_by_tilt(tray: Tray, first: Cell, second: Cell, a: Cell, b: Cell, tilt: Tilt) {
  spec goal = can_reach(tray, first, second, slide(tray, a, tilt), slide(tray, b, tilt))

  require can_reach(tray, first, second, a, b)

  claim goal

  prove every sequence: Sequence {
    if destination(tray, first, sequence.tilts) == a
        and destination(tray, second, sequence.tilts) == b {
      goal
    }
  } by {
    reaches_by(tray, first, second, Sequence { tilts: sequence.tilts + [tilt] })
  }
}

spec fn has_cells(firsts: Range, seconds: Range, rows: [Row], first: Cell, second: Cell) -> Bool {
  any a in 0..firsts.cells.size, b in 0..seconds.cells.size {
    has(rows, a, b) and firsts.cells[a] == first and seconds.cells[b] == second
  }
}

proof fn has_all_placements(tray: Tray, firsts: Range, seconds: Range, rows: [Row]) {
  require firsts.follows_rules(tray), seconds.follows_rules(tray)
  require has(rows, 0, 0), is_closed(firsts, seconds, rows)

  spec (first, second) = (firsts.cells[0], seconds.cells[0])
  claim never_meet(tray, first, second)
  claim every a: Cell, b: Cell {
    if can_reach(tray, first, second, a, b) { has_cells(firsts, seconds, rows, a, b) }
  }

  prove every sequence: Sequence {
    (a, b) = (destination(tray, first, sequence.tilts), destination(tray, second, sequence.tilts))
    a != b and has_cells(firsts, seconds, rows, a, b)
  } by {
    stays_inside(tray, firsts, seconds, rows, sequence.tilts)
  }
}

// Each bit counts one placement

spec fn are_numbered(cells: [Cell], numbers: [u32?]) -> Bool {
  every at in 0..cells.size {
    cells[at] < numbers.size and numbers[cells[at]] is some(number) and number == at
  }
}

spec fn Range.has_no_repeats(self) -> Bool {
  every a in 0..@cells.size, b in 0..@cells.size {
    if @cells[a] == @cells[b] { a == b }
  }
}

spec fn bits_below(bits: [u64], end: Int) -> Int {
  if end <= 0 { 0 } else { bits_below(bits, end - 1) + Int(is_set(bits, end - 1)) }
}

spec fn ones_from(word: u64, bit: Int) -> Int {
  if 0 <= bit < 64 { (word >> bit).count_ones() } else { 0 }
}

proof fn counts_bit(word: u64, bit: Int) {
  require 0 <= bit < 64
  claim ones_from(word, bit) == ones_from(word, bit + 1) + Int(has_bit(word, bit)) by bits
}

proof fn counts_word(bits: [u64], at: Int, end: Int) {
  require 0 <= at < bits.size, 0 <= end <= 64
  claim bits_below(bits, 64 * at + end) + ones_from(bits[at], end)
    == bits_below(bits, 64 * at) + bits[at].count_ones()

  if end > 0 {
    counts_word(bits, at, end - 1)
    counts_bit(bits[at], end - 1)
  }
}

proof fn counts_words(bits: [u64], end: Int) {
  require 0 <= end <= bits.size
  claim bits_below(bits, 64 * end) == bits[..end].sum(word => word.count_ones())

  if end > 0 {
    counts_words(bits, end - 1)
    counts_word(bits, end - 1, 64)
  }
}

// The placements of the rows before `row`, and of that row's bits before `column`.
spec fn collected(firsts: Range, seconds: Range, rows: [Row], row: Int, column: Int) -> Placements {
  opaque

  require firsts.has_no_repeats(), seconds.has_no_repeats(), 0 <= row <= rows.size, column >= 0
  require every a in 0..rows.size, b in 0..64 * rows[a].seen.size {
    if has(rows, a, b) { a < firsts.cells.size and b < seconds.cells.size }
  }

  decreases (row, column)
  claim result.cells.size()
    == rows[..row].sum(own => own.seen.sum(word => word.count_ones()))
      + if row < rows.size { bits_below(rows[row].seen, column) } else { 0 }
  claim every first: Cell, second: Cell {
    result.cells.has((first, second)) == any a in 0..firsts.cells.size, b in 0..seconds.cells.size {
      has(rows, a, b)
        and firsts.cells[a] == first
        and seconds.cells[b] == second
        and (a < row or (a == row and b < column))
    }
  }

  if column == 0 {
    if row == 0 { return Placements { cells: SpecSet<(Cell, Cell)>() } }
    seen = rows[row - 1].seen
    counts_words(seen, seen.size)
    return collected(firsts, seconds, rows, row - 1, 64 * seen.size)
  }

  earlier = collected(firsts, seconds, rows, row, column - 1)
  if not has(rows, row, column - 1) { return earlier }
  Placements { cells: earlier.cells.with_key((firsts.cells[row], seconds.cells[column - 1])) }
}

proof fn counts_placements(tray: Tray, firsts: Range, seconds: Range, rows: [Row], count: Int) {
  require firsts.cells.size > 0,
    seconds.cells.size > 0,
    firsts.has_no_repeats(),
    seconds.has_no_repeats()

  spec (first, second) = (firsts.cells[0], seconds.cells[0])

  require are_reached(tray, firsts, seconds, rows), rows.size <= Int.max_value()
  require every a: Cell, b: Cell {
    if can_reach(tray, first, second, a, b) { has_cells(firsts, seconds, rows, a, b) }
  }

  require count == rows.sum(row => row.seen.sum(word => word.count_ones()))

  claim is_placement_count(tray, first, second, count)

  all = collected(firsts, seconds, rows, rows.size, 0)
  prove every a: Cell, b: Cell {
    all.cells.has((a, b)) == can_reach(tray, first, second, a, b)
  }
}
