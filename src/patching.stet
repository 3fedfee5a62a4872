// Proposes patches with which a tray gets a sequence.
import ./drains
import ./tray { Cell }
import ./trials { Trials }

// On a tray with no more cells than this, each floor cell is tried as the only patch.
const max_small_cells = 16 * 16

pub fn propose(edit trials: Trials) -> List<Cell>? {
  drained = try drains.patches_for(trials.puzzle, [])
  if trials.solve(drained) is :gathered(_, _, _) { return drained }

  tiles = trials.puzzle.tray.tiles
  if tiles.size > max_small_cells { return none }
  for cell, tile in tiles {
    if tile is :floor and trials.solve([cell]) is :gathered(_, _, _) { return [cell] }
  }

  none
}
