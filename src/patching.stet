// Proposes a few patches with which a tray gets a sequence.
import ./choices { choices_among }
import ./drains
import ./tray { Cell }
import ./trials { Glance, Trials }

// With gaps there may be no repair at all, and patching the whole of a large tray would make a
// table of pairs that's too large for the machine. Changing this changes answers.
const max_batch_with_gaps = 1024

// The choices of patches that a glance couldn't decide.
type Doubts = List<List<Cell>>

pub fn propose(edit trials: Trials) -> List<Cell>? {
  if trials.has_doomed_room() { return none }
  drained = try drains.patches_for(trials.puzzle, trials.walks, [])
  var doubts = Doubts()
  built = built_up(edit trials, drained, edit doubts)
    .map(patches => { thinned(patches, rest => trials.glance(rest) is :gathers) })

  // Once there's a repair, it's only worth looking for a single patch in place of several.
  choices = choices_among(trials.puzzle.tray, trials.puzzle.tray.open_cells())
  for patches in choices.listed {
    if patches.is_empty() { continue }
    if built is some(known) and (known.size == 1 or patches.size > 1) { break }
    if look(edit trials, patches, edit doubts) is :gathers { return patches }
  }

  if built is not none { return built }

  // It only gives up on a choice once the solver has, with all its memory and effort.
  for patches in doubts {
    if trials.solve(patches) is not some(:gathered(_, _, _)) { continue }
    return thinned(patches, rest => trials.solve(rest) is some(:gathered(_, _, _)))
  }

  none
}

fn look(edit trials: Trials, patches: [Cell], edit doubts: Doubts) -> Glance {
  glance = trials.glance(patches)
  if glance is :unsure | :out_of_memory { doubts.push_unique(copy patches) }
  glance
}

// Adds patches until the droplets are gathered. Without gaps that's sure to come, at the latest
// when all their floor is patched, since tilts can then walk any droplet to any other.
fn built_up(edit trials: Trials, take drained: List<Cell>, edit doubts: Doubts) -> List<Cell>? {
  var patches = drained
  if look(edit trials, patches, edit doubts) is :gathers { return patches }

  // Steering one droplet home can push another into a trap, so next drain all of those.
  puzzle = copy trials.puzzle
  droplets = puzzle.sorted_droplets()
  reachable = trials.walks.nearest_first(droplets)
  patches += drains.patches_for(puzzle.with_patches(patches), trials.walks, reachable)
    else panic("patches don't change where a droplet can walk")

  // What's left is droplets that move in step, or fall through a gap for good. So patch more and
  // more of the floor around them.
  has_gaps = puzzle.tray.tiles.any(tile => tile is :gap(_))
  var batch: Size = 1
  loop {
    stuck: List<Cell> = match look(edit trials, patches, edit doubts) {
      :gathers => return patches
      :out_of_memory => return none
      :table_too_large => return none  // More patches never make it smaller.
      :pair_apart(first, second) => [first, second]
      :impossible | :stuck_in_room | :unsure => copy droplets
    }

    tiles = puzzle.with_patches(patches).tray.tiles
    floor = trials.walks.nearest_first(stuck).filter(cell => tiles[cell] is :floor)
    if floor.is_empty() or (has_gaps and batch > max_batch_with_gaps) { return none }
    patches += floor.first_items(batch)
    batch *= 2
  }
}

// Drops needless patches in shorter and shorter runs, since there may be thousands, and the check
// that follows runs the whole solver for each that's left.
fn thinned(take working: List<Cell>, works: fn([Cell]) -> Bool) -> List<Cell> {
  var patches = working, run = patches.size
  while run > 1 {
    run = run.ceil_div(2)
    var end = patches.size
    while end > 0 {
      start = max(end - run, 0)
      rest = patches[..start] + patches[end..]
      if works(rest) { patches = rest }
      end = start
    }
  }

  patches
}
