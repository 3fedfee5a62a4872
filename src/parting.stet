// Finds two droplets that no patches can bring together. A patch only cuts a slide short, so
// wherever the patches are, a droplet stays on the cells that it could walk to a step at a time.
part proofs/parting

import graph { Graph }
import ./rules { Sequence, cells_ahead, destination, never_meet, slide, step }
import ./spots { Landings }
import ./tray { Cell, Puzzle, Tilt, Tray }

pub spec fn no_patches_help(tray: Tray, first: Cell, second: Cell) -> Bool {
  every other: Tray {
    if other.adds_only_patches_to(tray) { never_meet(other, first, second) }
  }
}

// Each cell leads to those that are one step from it.
pub fn walks_on(tray: Tray) -> Graph {
  Graph.filled_by(tray.tiles.size, (edges, cell) => {
    for tilt in Tilt.all {
      if step(tray, cell, tilt) is some(next) { edges.add(next) }
    }
  })
}

// Each cell leads to those that are one tilt from it.
pub fn slides_on(landings: [Landings]) -> Graph {
  Graph.of(landings, (edges, ends) => {
    for end in ends { edges.add(end) }
  })
}

// Says of each cell whether a droplet could walk to it.
pub fn region_of(walks: Graph, droplet: Cell) -> List<Bool> {
  walks.reached([droplet])  // allow(slow-guard): the list has one item
}

// Returns the first two droplets in reading order that have no cell which both could walk to.
pub fn first_pair_parted(puzzle: Puzzle) -> (Cell, Cell)? {
  claim if result is some((first, second)) {
    puzzle.droplets.has(first)
      and puzzle.droplets.has(second)
      and no_patches_help(puzzle.tray, first, second)
  }

  walks = walks_on(puzzle.tray)
  (first, second) = try first_pair_on(walks, puzzle.droplets.keys().sorted())
  if not puzzle.droplets.has(first) or not puzzle.droplets.has(second) {
    panic("a search named a cell that has no droplet")
  }

  (firsts, seconds) = (region_of(walks, first), region_of(walks, second))
  if not are_parted(puzzle.tray, first, second, firsts, seconds) {
    panic("a search is wrong: these droplets can walk to one cell")
  }

  (first, second)
}

// The same without the check, for any graph of moves.
pub fn first_pair_on(walks: Graph, droplets: [Cell]) -> (Cell, Cell)? {
  (back, ranks) = (walks.reversed(), walks.strongly_connected_components().labels)

  // If a droplet shares a cell with each of the others, so does any that can walk to it. So the one
  // that's farthest downstream is tried first, which clears a long chain of rooms at once.
  var is_cleared = List.filled(walks.node_count, false)
  for droplet in droplets {
    if is_cleared[droplet] { continue }
    is_ahead = region_of(walks, droplet)
    lowest = droplets.filter(cell => is_ahead[cell]).min_by(cell => ranks[cell])
      else panic("a droplet can get to its own cell")
    if first_parted_from(walks, back, lowest, droplets) is none {
      is_cleared = back.extend_reached(is_cleared, [lowest])
    } else if first_parted_from(walks, back, droplet, droplets) is some(other) {
      return (droplet, other)
    } else {
      is_cleared = back.extend_reached(is_cleared, [droplet])
    }
  }

  none
}

fn first_parted_from(walks: Graph, back: Graph, droplet: Cell, others: [Cell]) -> Cell? {
  can_join = back.descendants(region_of(walks, droplet))
  others.first_where(other => not can_join[other])
}

// Checks that each droplet is in a region that no step leaves, and that the two don't overlap.
fn are_parted(tray: Tray, first: Cell, second: Cell, firsts: [Bool], seconds: [Bool]) -> Bool {
  claim if result { no_patches_help(tray, first, second) }

  if not is_fenced(tray, first, firsts) or not is_fenced(tray, second, seconds) { return false }
  if any cell in 0..tray.tiles.size { firsts[cell] and seconds[cell] } { return false }
  proof stay_parted(tray, first, second, firsts, seconds)
  true
}

fn is_fenced(tray: Tray, start: Cell, region: [Bool]) -> Bool {
  claim if result { is_closed(tray, region) and region.get(start) == true }

  region.size == tray.tiles.size
    and region.get(start) == true
    and every cell in 0..region.size, way in 0..4 {
      not region[cell] or region[step(tray, cell, Tilt.all[way]) else cell]
    }
}
