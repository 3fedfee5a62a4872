// Confirms that two droplets can never meet, by visiting every placement that they can reach.
import bitset { BitSet }
import ./rules { destination, slide }
import ./tray { Cell, Tilt, Tray }

// Where the first droplet is, and where the second is.
type Placement = (Cell, Cell)

// A set of placements. rows[a] has each cell where the second droplet is while the first is at a.
type Placements { rows: List<BitSet> }

fn Placements.has(self, a: Int, b: Int) -> Bool { 0 <= a < @rows.size and @rows[a].has(b) }

// Adds a placement to the set, and to `newest` as well if the set didn't have it.
fn Placements.visit(edit self, placement: Placement, edit newest: List<Placement>) {
  claim every a: Cell, b: Cell { @has(a, b) == ((old self).has(a, b) or (a, b) == placement) }
  claim newest
    == if (old self).has(placement.0, placement.1) { old newest } else { old newest + [placement] }

  if @rows[placement.0].add(placement.1) { newest.push(placement) }
}

// Where each tilt takes a droplet from one cell.
type Landings { up: Cell, down: Cell, left: Cell, right: Cell }

fn landings_from(tray: Tray, cell: Cell) -> Landings {
  Landings {
    up: slide(tray, cell, :up),
    down: slide(tray, cell, :down),
    left: slide(tray, cell, :left),
    right: slide(tray, cell, :right),
  }
}

// Returns how many placements the two droplets can reach, or none if they meet in one of them.
pub fn placements_apart(tray: Tray, first: Cell, second: Cell) -> Size? {
  claim if result is not none { never_meet(tray, first, second) }

  seen = try explore(tray, first, second)
  prove every tilts: [Tilt] {
    destination(tray, first, tilts) != destination(tray, second, tilts)
  } by {
    stays_inside(tray, seen, first, second, tilts)
  }

  seen.rows.sum(row => row.count())
}

pub spec fn never_meet(tray: Tray, first: Cell, second: Cell) -> Bool {
  every tilts: [Tilt] {
    destination(tray, first, tilts) != destination(tray, second, tilts)
  }
}

// Returns every placement that the droplets can reach, or none as soon as they meet.
fn explore(tray: Tray, first: Cell, second: Cell) -> Placements? {
  claim if result is some(seen) { seen.has(first, second) and is_closed(tray, seen) }

  landings = List.filled_by(tray.tiles.size, cell => landings_from(tray, cell))
  var seen = Placements { rows: List.filled(tray.tiles.size, BitSet.new()) }
  var newest = List<Placement>()
  seen.visit((first, second), edit newest)
  while not newest.is_empty() {
    invariant seen.has(first, second)
    invariant every a: Cell, b: Cell {
      if seen.has(a, b) { newest.has((a, b)) or is_settled(tray, seen, a, b) }
    }

    level = newest.take()
    for done, (here, there) in level {
      invariant every a: Cell, b: Cell {
        if seen.has(a, b) {
          level[done..].has((a, b)) or newest.has((a, b)) or is_settled(tray, seen, a, b)
        }
      }

      if here == there { return none }
      (from_here, from_there) = (landings[here], landings[there])
      prove from_here == landings_from(tray, here) and from_there == landings_from(tray, there)
      seen.visit((from_here.up, from_there.up), edit newest)
      seen.visit((from_here.down, from_there.down), edit newest)
      seen.visit((from_here.left, from_there.left), edit newest)
      seen.visit((from_here.right, from_there.right), edit newest)
      prove is_settled(tray, seen, here, there)
    }
  }

  seen
}

// The droplets are apart in this placement, and no tilt takes them out of the set.
spec fn is_settled(tray: Tray, seen: Placements, a: Cell, b: Cell) -> Bool {
  a != b and every tilt: Tilt { seen.has(slide(tray, a, tilt), slide(tray, b, tilt)) }
}

spec fn is_closed(tray: Tray, seen: Placements) -> Bool {
  every a: Cell, b: Cell {
    if seen.has(a, b) { is_settled(tray, seen, a, b) }
  }
}

proof fn stays_inside(tray: Tray, seen: Placements, first: Cell, second: Cell, tilts: [Tilt]) {
  require seen.has(first, second), is_closed(tray, seen)
  claim seen.has(destination(tray, first, tilts), destination(tray, second, tilts))

  if tilts.size > 0 {
    stays_inside(tray, seen, first, second, tilts[..tilts.size - 1])
  }
}
