// The rules of the puzzle, one droplet and one cell at a time. The searches are much faster than
// this, and their answers are checked against it.
import ./geometry { can_move_on, is_slide, place_of, stops_after, tile_at }
import ./tray { Cell, Puzzle, Tile, Tilt, Tray }

fn allows(tile: Tile, tilt: Tilt) -> Bool {
  match tile {
    :floor | :sticky => true
    :wall => false
    :gap(arrow) => arrow == tilt
  }
}

// Returns the next cell on a droplet's way, or none if a wall, a gap or the rim blocks it.
pub fn step(tray: Tray, cell: Cell, tilt: Tilt) -> Cell? {
  claim if result is some(next) { next < tray.tiles.size and tray.tiles[next] != :wall }
  claim (result is not none) == can_move_on(tray, place_of(tray, cell), tilt)
  claim if result is some(next) { place_of(tray, next) == place_of(tray, cell).ahead(tilt, 1) }
  claim if result is some(next) {
    0 <= cells_ahead(tray, next, tilt) < cells_ahead(tray, cell, tilt) < tray.tiles.size
  }

  if cell >= tray.tiles.size or not allows(tray.tiles[cell], tilt) { return none }
  column = cell % tray.width + tilt.column_step
  next = cell + tilt.row_step * tray.width + tilt.column_step
  is_inside = 0 <= column < tray.width and 0 <= next < tray.tiles.size
  if is_inside and allows(tray.tiles[next], tilt) { next } else { none }
}

// Counts the cells after this one in reading order, or before it if the tilt goes that way.
pub spec fn cells_ahead(tray: Tray, cell: Int, tilt: Tilt) -> Int {
  if tilt is :up | :left { cell } else { tray.tiles.size - 1 - cell }
}

// Returns the cell where a droplet comes to rest. Droplets never block each other.
pub fn slide(tray: Tray, cell: Cell, tilt: Tilt) -> Cell {
  claim result == cell or (result < tray.tiles.size and tray.tiles[result] != :wall)
  claim is_slide(tray, place_of(tray, cell), tilt, place_of(tray, result))

  var at = cell
  for _done in 0..tray.tiles.size {
    invariant place_of(tray, at) == place_of(tray, cell).ahead(tilt, _done)
    invariant every nearer in 0.._done { not stops_after(tray, place_of(tray, cell), tilt, nearer) }
    invariant _done == 0 or tile_at(tray, place_of(tray, at)) != :sticky

    at = step(tray, at, tilt) else break
    if tray.tiles[at] is :sticky { break }
  }

  at
}

// A slide is a step, and then a slide from there unless that's a patch.
pub proof fn slide_by_steps(tray: Tray, cell: Cell, tilt: Tilt) {
  claim slide(tray, cell, tilt) == match step(tray, cell, tilt) {
    some(next) => if tray.tiles[next] is :sticky { next } else { slide(tray, next, tilt) }
    none => cell
  }

  start = place_of(tray, cell)
  if step(tray, cell, tilt) is some(next) {
    end = place_of(tray, slide(tray, cell, tilt))
    geometry.goes_on(tray, start, tilt, end, place_of(tray, slide(tray, next, tilt)))
  }
}

// Where a whole sequence of tilts takes a droplet. Two droplets have met if it's the same cell.
pub spec fn destination(tray: Tray, cell: Cell, tilts: [Tilt]) -> Cell {
  last = tilts.last() else return cell
  slide(tray, destination(tray, cell, tilts[..tilts.size - 1]), last)
}

pub fn after_tilt(tray: Tray, droplets: Set<Cell>, tilt: Tilt) -> Set<Cell> {
  // The number of droplets never rises, none is lost, and none appears from nowhere.
  claim result.size <= droplets.size
  claim every cell in droplets { result.has(slide(tray, cell, tilt)) }
  claim every landing in result {
    any cell in droplets { landing == slide(tray, cell, tilt) }
  }

  var moved = Set<Cell>()
  for cell in droplets { moved.add(slide(tray, cell, tilt)) }
  moved
}

pub fn after_tilts(puzzle: Puzzle, tilts: [Tilt]) -> Set<Cell> {
  claim result.size <= puzzle.droplets.size
  claim every cell in puzzle.droplets { result.has(destination(puzzle.tray, cell, tilts)) }
  claim every end in result {
    any cell in puzzle.droplets { end == destination(puzzle.tray, cell, tilts) }
  }

  var droplets = copy puzzle.droplets
  for tilt in tilts { droplets = after_tilt(puzzle.tray, droplets, tilt) }

  droplets
}

pub spec fn gathers_at(puzzle: Puzzle, tilts: [Tilt], end: Cell) -> Bool {
  every cell in puzzle.droplets { destination(puzzle.tray, cell, tilts) == end }
}

// Tilts of any length, even more than a list in code could hold.
pub spec data Sequence { tilts: List<Tilt> }

pub spec fn needs_at_least(puzzle: Puzzle, length: Int) -> Bool {
  every sequence: Sequence, end: Cell {
    if gathers_at(puzzle, sequence.tilts, end) { sequence.tilts.size >= length }
  }
}

pub spec fn cannot_be_gathered(puzzle: Puzzle) -> Bool {
  every sequence: Sequence, end: Cell { not gathers_at(puzzle, sequence.tilts, end) }
}

pub spec fn never_meet(tray: Tray, first: Cell, second: Cell) -> Bool {
  opaque

  every sequence: Sequence {
    destination(tray, first, sequence.tilts) != destination(tray, second, sequence.tilts)
  }
}

pub proof fn first_tilt(tray: Tray, cell: Cell, tilts: [Tilt]) {
  require tilts.size > 0
  claim destination(tray, cell, tilts) == destination(tray, slide(tray, cell, tilts[0]), tilts[1..])

  if tilts.size > 1 { first_tilt(tray, cell, tilts[..tilts.size - 1]) }
}

// Two droplets never meet just when they're apart now, and never meet after any first tilt.
pub proof fn never_meet_by_tilts(tray: Tray, a: Cell, b: Cell) {
  spec stay_apart = every way in 0..4 {
    never_meet(tray, slide(tray, a, Tilt.all[way]), slide(tray, b, Tilt.all[way]))
  }

  claim never_meet(tray, a, b) == (a != b and stay_apart)
  claim never_meet(tray, a, b) == never_meet(tray, b, a)

  if never_meet(tray, a, b) {
    prove every tilt: Tilt, rest: Sequence {
      destination(tray, slide(tray, a, tilt), rest.tilts)
        != destination(tray, slide(tray, b, tilt), rest.tilts)
    } by {
      whole = Sequence { tilts: [tilt] + rest.tilts }
      first_tilt(tray, a, whole.tilts)
    }
  } else if a != b and stay_apart {
    prove every whole: Sequence {
      destination(tray, a, whole.tilts) != destination(tray, b, whole.tilts)
    } by {
      // A sequence that isn't empty starts with one of the four tilts.
      if whole.tilts.first() is some(tilt) { prove Tilt.all[Int(tilt)] == tilt }
    }
  }
}

pub spec fn any_two_can_meet(puzzle: Puzzle) -> Bool {
  every first in puzzle.droplets, second in puzzle.droplets {
    not never_meet(puzzle.tray, first, second)
  }
}

// Returns the cell of the one droplet that the tilts leave, or none if they leave more.
pub fn gathering_place(puzzle: Puzzle, tilts: [Tilt]) -> Cell? {
  claim if result is some(end) { gathers_at(puzzle, tilts, end) }

  [end] = after_tilts(puzzle, tilts).keys() else return none
  end
}
