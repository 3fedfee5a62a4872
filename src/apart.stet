// Confirms that two droplets can never meet, by visiting every placement that they can reach.
import ./rules { destination, slide }
import ./tray { Cell, Tilt, Tray }

// The cells that one droplet can reach, numbered from its start. next[way][number] is the number of
// the cell that a tilt takes it to.
type Range { cells: List<Cell>, next: List<List<u32>> }

fn Range.new(tray: Tray, start: Cell) -> Range {
  var cells: List<Cell> = [start], next = List.filled(4, List<u32>())
  var numbers = List<u32?>.filled(tray.tiles.size, none), done = 0
  numbers[start] = 0
  while done < cells.size {
    for way, tilt in Tilt.all {
      landing = slide(tray, cells[done], tilt)
      number = numbers[landing] else u32(cells.size)
      if number == cells.size { cells.push(landing) }
      numbers[landing] = number
      next[way].push(number)
    }

    done += 1
  }

  Range { cells, next }
}

// The placements in which the first droplet is on one cell. `seen` has a bit for each number in the
// second's range, and `waiting` lists those that haven't been tilted yet.
type Row { seen: List<u64>, waiting: List<u32> }

// Returns how many placements the two droplets can reach, or none if they meet in one of them.
pub fn placements_apart(tray: Tray, first: Cell, second: Cell) -> Size? {
  tested claim if result is not none { never_meet(tray, first, second) }

  (rows, columns) = (Range.new(tray, first), Range.new(tray, second))
  var placements = List.filled(rows.cells.size, Row {
    seen: List.filled(columns.cells.size.ceil_div(64), 0),
    waiting: [],
  })

  placements[0].seen[0] = 1
  placements[0].waiting.push(0)

  // Taking a row at a time keeps its bits in the cache.
  var busy: List<u32> = [0], found = List.filled(columns.cells.size + 1, u32(0)), count: Size = 0
  while not busy.is_empty() {
    for row in busy.take() {
      waiting = placements[row].waiting.take()
      if waiting.any(column => columns.cells[column] == rows.cells[row]) { return none }
      count += waiting.size
      for way in 0..4 {
        landing = rows.next[way][row]
        edit target = placements[landing]
        new_count = visit(waiting, columns.next[way], edit target.seen, edit found)
        if new_count > 0 and target.waiting.is_empty() { busy.push(landing) }
        target.waiting.extend(found[..new_count])
      }
    }
  }

  count
}

// Adds the columns' landings to `seen`, lists the new ones in `found`, and returns their number.
simd fn visit(columns: [u32], next: [u32], edit seen: [u64], edit found: [u32]) -> Size {
  var count: Size = 0
  for column in columns {
    landing = next[column]
    word = seen[landing / 64]
    seen[landing / 64] = word | (u64(1) << (landing % 64))
    found[count] = landing
    count += Int(seen[landing / 64] != word)
  }

  count
}

pub spec fn never_meet(tray: Tray, first: Cell, second: Cell) -> Bool {
  every tilts: [Tilt] {
    destination(tray, first, tilts) != destination(tray, second, tilts)
  }
}
