// Proposes a few patches with which a tray gets a sequence.
import ./drains
import ./tray { Cell }
import ./trials { Glance, Trials }

// On a tray with no more cells than this, each floor cell is tried as the only patch.
const max_small_cells = 16 * 16

// The choices of patches that a glance couldn't decide.
type Doubts = List<List<Cell>>

pub fn propose(edit trials: Trials) -> List<Cell>? {
  drained = try drains.patches_for(trials.puzzle, [])
  var doubts = Doubts()
  built: List<Cell>? = if look(edit trials, drained, edit doubts) is :gathers {
    thinned(edit trials, drained)
  } else {
    none
  }

  if built?.size != 1 and single_patch(edit trials, edit doubts) is some(cell) { return [cell] }
  if built is not none { return built }

  // It only gives up on a choice once the solver has, with all its memory and effort.
  for patches in doubts {
    if trials.solve(patches) is :gathered(_, _, _) { return thinned(edit trials, patches) }
  }

  none
}

fn look(edit trials: Trials, patches: [Cell], edit doubts: Doubts) -> Glance {
  glance = trials.glance(patches)
  if glance is :unsure | :too_long { doubts.push_unique(copy patches) }
  glance
}

fn single_patch(edit trials: Trials, edit doubts: Doubts) -> Cell? {
  tiles = trials.puzzle.tray.tiles
  if tiles.size > max_small_cells { return none }
  for cell, tile in tiles {
    if tile is :floor and look(edit trials, [cell], edit doubts) is :gathers { return cell }
  }

  none
}

// Drops the patches that a glance shows to be needless, in shorter and shorter runs. That spares
// the solver from finding a short sequence for each of them.
fn thinned(edit trials: Trials, take working: List<Cell>) -> List<Cell> {
  var patches = working, run = patches.size
  while run > 1 {
    run = run.ceil_div(2)
    var end = patches.size
    while end > 0 {
      start = max(end - run, 0)
      rest = patches[..start] + patches[end..]
      if trials.glance(rest) is :gathers { patches = rest }
      end = start
    }
  }

  patches
}
