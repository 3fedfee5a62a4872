// Finds two droplets that no patches can bring together, since they can't even walk to one cell.
part proofs/parting

import ./moves { Walks }
import ./rules { Sequence, cells_ahead, destination, never_meet, slide, step }
import ./tray { Cell, Puzzle, Tilt, Tray }

pub spec fn no_patches_help(tray: Tray, first: Cell, second: Cell) -> Bool {
  every other: Tray {
    if other.adds_only_patches_to(tray) { never_meet(other, first, second) }
  }
}

// Returns the first two droplets in reading order that have no cell which both could walk to.
pub fn first_pair_parted(puzzle: Puzzle, walks: Walks) -> (Cell, Cell)? {
  claim if result is some((first, second)) {
    puzzle.droplets.has(first)
      and puzzle.droplets.has(second)
      and no_patches_help(puzzle.tray, first, second)
  }

  (first, second) = try walks.first_pair_sharing_no_cell(puzzle.sorted_droplets())
  if not puzzle.droplets.has(first) or not puzzle.droplets.has(second) {
    panic("a search named a cell that has no droplet")
  }

  (firsts, seconds) = (walks.region_of(first), walks.region_of(second))
  if not are_parted(puzzle.tray, first, second, firsts, seconds) {
    panic("a search is wrong: these droplets can walk to one cell")
  }

  (first, second)
}

// Checks that each droplet is in a region that no step leaves, and that the two don't overlap.
fn are_parted(tray: Tray, first: Cell, second: Cell, firsts: [Bool], seconds: [Bool]) -> Bool {
  claim if result { no_patches_help(tray, first, second) }

  if not is_fenced(tray, first, firsts) or not is_fenced(tray, second, seconds) { return false }
  if any cell in 0..tray.tiles.size { firsts[cell] and seconds[cell] } { return false }
  proof stay_parted(tray, first, second, firsts, seconds)
  true
}

fn is_fenced(tray: Tray, start: Cell, region: [Bool]) -> Bool {
  claim if result { is_closed(tray, region) and region.get(start) == true }

  region.size == tray.tiles.size
    and region.get(start) == true
    and every cell in 0..region.size, way in 0..4 {
      not region[cell] or region[step(tray, cell, Tilt.all[way]) else cell]
    }
}
