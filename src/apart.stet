// Confirms that two droplets can never meet, by visiting every placement that they can reach.
import ./bit_sets { is_set, set }
import ./rules { destination, slide }
import ./tray { Cell, Tilt, Tray }

// The cells that one droplet can reach, numbered from its start. Each tilt has a list of the
// numbers that it takes them to.
type Range { cells: List<Cell>, next: List<List<u32>> }

// The placements in which the first droplet is on one cell. `seen` has a bit for each number in the
// second's range, and `waiting` lists those that haven't been tilted yet.
type Row { seen: List<u64>, waiting: List<u32> = [] }

// Returns how many placements the two droplets can reach, or none if they meet in one of them.
pub fn placements_apart(tray: Tray, first: Cell, second: Cell) -> Size? {
  claim if result is not none { never_meet(tray, first, second) }

  (firsts, seconds) = (Range.new(tray, first), Range.new(tray, second))
  rows = try explore(firsts, seconds)
  prove every tilts: [Tilt] {
    destination(tray, first, tilts) != destination(tray, second, tilts)
  } by {
    stays_inside(tray, firsts, seconds, rows, tilts)
  }

  rows.sum(row => row.seen.sum(word => word.count_ones()))
}

pub spec fn never_meet(tray: Tray, first: Cell, second: Cell) -> Bool {
  every tilts: [Tilt] {
    destination(tray, first, tilts) != destination(tray, second, tilts)
  }
}

fn Range.new(tray: Tray, start: Cell) -> Range {
  claim result.cells.size > 0 and result.cells[0] == start and result.follows_rules(tray)

  var cells: List<Cell> = [start], numbers = List<u32?>.filled(tray.tiles.size, none), done = 0
  numbers[start] = 0
  while done < cells.size {
    for tilt in Tilt.all {
      landing = slide(tray, cells[done], tilt)
      if numbers[landing] is not none { continue }
      numbers[landing] = u32(cells.size)
      cells.push(landing)
    }

    done += 1
  }

  Range { next: List.filled_by(4, way => landings(tray, cells, numbers, Tilt.all[way])), cells }
}

fn landings(tray: Tray, cells: [Cell], numbers: [u32?], tilt: Tilt) -> List<u32> {
  claim result.size == cells.size
  claim every at in 0..cells.size {
    result[at] < cells.size and cells[result[at]] == slide(tray, cells[at], tilt)
  }

  cells.map(cell => {
    landing = slide(tray, cell, tilt)
    number = numbers[landing] else panic("a landing has no number")
    if cells[number] != landing { panic("a landing has the wrong number") }
    number
  })
}

spec fn Range.is_complete(self) -> Bool {
  @next.size == 4 and every way in 0..4 { @next[way].size == @cells.size }
}

spec fn Range.follows_rules(self, tray: Tray) -> Bool {
  @is_complete() and every way in 0..4, at in 0..@cells.size {
    @next[way][at] < @cells.size
      and @cells[@next[way][at]] == slide(tray, @cells[at], Tilt.all[way])
  }
}

// Returns every placement that the droplets can reach, or none as soon as they meet. Taking a row
// at a time keeps its bits in the cache.
fn explore(firsts: Range, seconds: Range) -> List<Row>? {
  proved require firsts.is_complete(), seconds.is_complete()
  claim if result is some(rows) { has(rows, 0, 0) and is_closed(firsts, seconds, rows) }

  var rows =
    List.filled(firsts.cells.size, Row { seen: List.filled(seconds.cells.size.ceil_div(64), 0) })
  var busy = List<u32>(), found = List.filled(seconds.cells.size + 1, u32(0))
  add(edit rows, 0, [0], [0], edit found, edit busy)
  while not busy.is_empty() {
    invariant has(rows, 0, 0) and is_under_way(firsts, seconds, rows)

    for row in busy.take() {
      if not tilt_row(firsts, seconds, edit rows, row, edit found, edit busy) { return none }
    }
  }

  if rows.any(row => not row.waiting.is_empty()) { panic("a placement was never tilted") }
  rows
}

// Tilts a row's waiting placements in every way. Returns false if the droplets have met in one.
fn tilt_row(
  firsts: Range,
  seconds: Range,
  edit rows: [Row],
  row: u32,
  edit found: [u32],
  edit busy: List<u32>,
) -> Bool {
  proved require firsts.is_complete(), seconds.is_complete(), is_under_way(firsts, seconds, rows)
  claim every a: Int, b: Int {
    if has(old rows, a, b) { has(rows, a, b) }
  }

  claim if result { is_under_way(firsts, seconds, rows) }

  here = firsts.cells[row]
  if rows[row].waiting.any(column => seconds.cells[column] == here) { return false }
  columns = rows[row].waiting.take()
  for way in 0..4 {
    invariant every a: Int, b: Int {
      if has(rows, a, b) {
        is_waiting(rows, a, b)
          or is_settled(firsts, seconds, old rows, a, b)
          or (a == row and any column in columns { column == b })
      }
    }

    invariant every done in 0..way, column in columns {
      has(rows, firsts.next[done][row], seconds.next[done][column])
    }

    add(edit rows, firsts.next[way][row], columns, seconds.next[way], edit found, edit busy)
  }

  true
}

// Adds the columns' landings to a row. The new ones wait there, and the row is then busy.
inline fn add(
  edit rows: [Row],
  row: u32,
  columns: [u32],
  next: [u32],
  edit found: [u32],
  edit busy: List<u32>,
) {
  claim every a: Int, b: Int {
    if has(old rows, a, b) { has(rows, a, b) }
  }

  claim every a: Int, b: Int {
    if is_waiting(old rows, a, b) { is_waiting(rows, a, b) }
  }

  claim every a: Int, b: Int {
    if has(rows, a, b) { has(old rows, a, b) or is_waiting(rows, a, b) }
  }

  claim every column in columns { column < next.size and has(rows, row, next[column]) }

  edit target = rows[row]
  count = mark(columns, next, edit target.seen, edit found)
  if count > 0 and target.waiting.is_empty() { busy.push(row) }
  target.waiting.extend(found[..count])
}

// Sets the bits of the columns' landings, lists the new ones in `found`, and returns their number.
simd fn mark(columns: [u32], next: [u32], edit seen: [u64], edit found: [u32]) -> Size {
  claim result <= found.size
  claim every b: Int {
    if is_set(old seen, b) { is_set(seen, b) }
  }

  claim every b: Int {
    if is_set(seen, b) {
      is_set(old seen, b) or any at in 0..result { found[at] == b }
    }
  }

  claim every column in columns { column < next.size and is_set(seen, next[column]) }

  var count: Size = 0
  for column in columns {
    landing = next[column]
    is_new = set(edit seen, landing)
    found[count] = landing
    count += Int(is_new)
  }

  count
}

spec fn has(rows: [Row], a: Int, b: Int) -> Bool { 0 <= a < rows.size and is_set(rows[a].seen, b) }

spec fn is_waiting(rows: [Row], a: Int, b: Int) -> Bool {
  0 <= a < rows.size and any column in rows[a].waiting { column == b }
}

// The droplets are apart in this placement, and no tilt takes them out of the set.
spec fn is_settled(firsts: Range, seconds: Range, rows: [Row], a: Int, b: Int) -> Bool {
  firsts.is_complete()
    and seconds.is_complete()
    and 0 <= a < firsts.cells.size
    and 0 <= b < seconds.cells.size
    and firsts.cells[a] != seconds.cells[b]
    and every way in 0..4 { has(rows, firsts.next[way][a], seconds.next[way][b]) }
}

spec fn is_under_way(firsts: Range, seconds: Range, rows: [Row]) -> Bool {
  every a: Int, b: Int {
    if has(rows, a, b) {
      is_waiting(rows, a, b) or is_settled(firsts, seconds, rows, a, b)
    }
  }
}

spec fn is_closed(firsts: Range, seconds: Range, rows: [Row]) -> Bool {
  every a: Int, b: Int {
    if has(rows, a, b) { is_settled(firsts, seconds, rows, a, b) }
  }
}

// The number in a range of the cell where some tilts take its droplet.
spec fn Range.after(self, tilts: [Tilt]) -> Int {
  last = tilts.last() else return 0
  @next.get(Int(last))?.get(@after(tilts[..tilts.size - 1])) else 0
}

proof fn stays_inside(tray: Tray, firsts: Range, seconds: Range, rows: [Row], tilts: [Tilt]) {
  require firsts.follows_rules(tray), seconds.follows_rules(tray)
  require has(rows, 0, 0), is_closed(firsts, seconds, rows)
  claim has(rows, firsts.after(tilts), seconds.after(tilts))
  claim firsts.cells[firsts.after(tilts)] == destination(tray, firsts.cells[0], tilts)
  claim seconds.cells[seconds.after(tilts)] == destination(tray, seconds.cells[0], tilts)

  if tilts.size > 0 {
    stays_inside(tray, firsts, seconds, rows, tilts[..tilts.size - 1])
  }
}
