// Proposes a few patches with which a tray gets a sequence.
import graph { Graph }
import ./drains
import ./parting
import ./tray { Cell }
import ./trials { Glance, Trials }

// On a tray with no more cells than this, each floor cell is tried as the only patch.
const max_small_cells = 16 * 16

// With no more floor than this as well, there are few enough choices of patches to try them all.
const max_few_floor = 8

// With gaps there may be no repair at all, and patching the whole of a large tray would make a
// table of pairs that's too large for the machine.
const max_batch_with_gaps = 1024

// The choices of patches that a glance couldn't decide.
type Doubts = List<List<Cell>>

pub fn propose(edit trials: Trials) -> List<Cell>? {
  if has_doomed_room(edit trials) { return none }
  drained = try drains.patches_for(trials.puzzle, [])
  var doubts = Doubts()
  built = built_up(edit trials, drained, edit doubts)
    .map(patches => { thinned(patches, rest => trials.glance(rest) is :gathers) })

  if built?.size != 1 and single_patch(edit trials, edit doubts) is some(cell) { return [cell] }
  if built is not none { return built }

  // It only gives up on a choice once the solver has, with all its memory and effort.
  for patches in doubts {
    if trials.solve(patches) is not :gathered(_, _, _) { continue }
    return thinned(patches, rest => trials.solve(rest) is :gathered(_, _, _))
  }

  none
}

// Ruling out each choice for a small room spares the tables of pairs for all the rest of the tray.
fn has_doomed_room(edit trials: Trials) -> Bool {
  for room in copy trials.rooms {
    if room.cells.size > max_small_cells { break }
    floor = room.cells.filter(cell => trials.puzzle.tray.tiles[cell] is :floor)
    if floor.size <= max_few_floor and trials.rules_out(room, every_choice(floor)) { return true }
  }

  false
}

// Lists the subsets of some floor, the smallest first.
fn every_choice(floor: [Cell]) -> List<List<Cell>> {
  var choices: List<List<Cell>> = [[]]
  for cell in floor { choices += choices.map(patches => patches + [cell]) }
  choices.sorted_by(patches => patches.size)
}

fn look(edit trials: Trials, patches: [Cell], edit doubts: Doubts) -> Glance {
  glance = trials.glance(patches)
  if glance is :unsure | :too_long { doubts.push_unique(copy patches) }
  glance
}

// Adds patches until the droplets are gathered. Without gaps that's sure to come, at the latest
// when all their floor is patched, since tilts can then walk any droplet to any other.
fn built_up(edit trials: Trials, take drained: List<Cell>, edit doubts: Doubts) -> List<Cell>? {
  var patches = drained
  if look(edit trials, patches, edit doubts) is :gathers { return patches }

  // Steering one droplet home can push another into a trap, so next drain all of those.
  puzzle = copy trials.puzzle
  (walks, droplets) = (parting.walks_on(puzzle.tray), puzzle.droplets.keys().sorted())
  patches += drains.patches_for(puzzle.with_patches(patches), nearest_first(walks, droplets))
    else panic("patches don't change where a droplet can walk")

  // What's left is droplets that move in step, or fall through a gap for good. So patch more and
  // more of the floor around them.
  has_gaps = puzzle.tray.tiles.any(tile => tile is :gap(_))
  var batch: Size = 1
  loop {
    stuck: List<Cell> = match look(edit trials, patches, edit doubts) {
      :gathers => return patches
      :too_long => return none
      :table_too_large => return none  // More patches never make it smaller.
      :pair_apart(first, second) => [first, second]
      :impossible | :stuck_in_room | :unsure => copy droplets
    }

    tiles = puzzle.with_patches(patches).tray.tiles
    floor = nearest_first(walks, stuck).filter(cell => tiles[cell] is :floor)
    if floor.is_empty() or (has_gaps and batch > max_batch_with_gaps) { return none }
    patches += floor.first_items(batch)
    batch *= 2
  }
}

fn nearest_first(walks: Graph, droplets: [Cell]) -> List<Cell> {
  walks.reachable(droplets).map(cell => Cell(cell))  // allow(slow-guard): the search is longer
}

fn single_patch(edit trials: Trials, edit doubts: Doubts) -> Cell? {
  tiles = trials.puzzle.tray.tiles
  if tiles.size > max_small_cells { return none }
  for cell, tile in tiles {
    if tile is :floor and look(edit trials, [cell], edit doubts) is :gathers { return cell }
  }

  none
}

// Drops needless patches in shorter and shorter runs, since there may be thousands, and the check
// that follows runs the whole solver for each that's left.
fn thinned(take working: List<Cell>, works: fn([Cell]) -> Bool) -> List<Cell> {
  var patches = working, run = patches.size
  while run > 1 {
    run = run.ceil_div(2)
    var end = patches.size
    while end > 0 {
      start = max(end - run, 0)
      rest = patches[..start] + patches[end..]
      if works(rest) { patches = rest }
      end = start
    }
  }

  patches
}
