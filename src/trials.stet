// Tries a puzzle with patches added, and counts the boards that this takes.
import ./greedy
import ./measures { Measures }
import ./pairs { PairTable }
import ./parting
import ./solver { Answer, Limits }
import ./spots { Spots }
import ./tray { Cell, Puzzle }

// Where a merge can strand a droplet, the greedy search may back up until the memory is full. A
// glance only gives it this much for each cell.
const glance_bytes_per_cell = 4096

pub type Glance =
  | gathers
  | pair_apart(first: Cell, second: Cell)
  | impossible
  | unsure
  | too_long  // Any droplets on this tray can be gathered, but the sequence didn't fit in memory.

pub type Trials {
  pub readonly puzzle: read Puzzle,
  pub readonly limits: Limits,
  pub readonly boards_stepped: Int,
}

pub fn Trials.new(puzzle: Puzzle, limits: Limits) -> Trials {
  Trials { puzzle, limits, boards_stepped: 0 }
}

// Gives the answer that the command would give for the patched drawing.
pub fn Trials.solve(edit self, patches: [Cell]) -> Answer {
  claim identical(@puzzle, old @puzzle) and @limits == old @limits
  claim result == solver.solve(@puzzle.with_patches(patches), @limits).answer

  outcome = solver.solve(@puzzle.with_patches(patches), @limits)
  @boards_stepped += outcome.boards_stepped
  outcome.answer
}

// Takes only the solver's first steps, and so doesn't look for a short sequence or confirm a pair.
// If this gathers the droplets, the solver does too, as its greedy search has at least this room.
pub fn Trials.glance(edit self, patches: [Cell]) -> Glance {
  patched = @puzzle.with_patches(patches)
  spots = Spots.new(patched)

  // Any pair will do here, so one with no spot in common nearly always saves making the table.
  slides = parting.slides_on(spots.landings)
  if parting.first_pair_on(slides, spots.start.map(spot => Size(spot))) is some((a, b)) {
    return :pair_apart(spots.cells[a], spots.cells[b])
  }

  pairs = PairTable.new(spots)
  if pairs.first_pair_apart(spots) is some((a, b)) {
    return :pair_apart(spots.cells[a], spots.cells[b])
  }

  brief = min(@limits.max_bytes, glance_bytes_per_cell * patched.tray.tiles.size)
  max_bytes = if pairs.all_meet { @limits.max_bytes } else { brief }
  report = greedy.search(spots, pairs, Measures.new(patched.tray), max_bytes)
  @boards_stepped += report.boards_stepped
  match report.finding {
    :sequence(_) => :gathers
    :no_sequence => :impossible
    :out_of_memory => if pairs.all_meet { :too_long } else { :unsure }
  }
}
