// Tries a puzzle with patches added, and counts the boards that this takes.
part rooms

import ./choices { choices_among, is_small, max_small_cells }
import ./greedy
import ./measures { Measures }
import ./moves { Walks, first_pair_sharing_no_spot }
import ./pairs { PairTable, TableTooLarge, pair_up }
import ./solver { Answer, Limits }
import ./spots { Spots }
import ./tray { Cell, Puzzle }

// Where a merge can strand a droplet, the greedy search may back up until the memory is full. A
// glance only gives it this much for each cell. Changing it changes answers.
const glance_bytes_per_cell = 4096

pub type Glance =
  | gathers
  | pair_apart(first: Cell, second: Cell)
  | impossible
  | stuck_in_room  // It's impossible too, but the solver may not have the memory to show that.
  | unsure         // A merge can strand a droplet here, and a brief search didn't finish.
  | out_of_memory  // Any droplets on this tray can be gathered, but the search reached --memory.
  | table_too_large

pub type Trials {
  pub readonly puzzle: read Puzzle,
  pub readonly walks: read Walks,
  pub readonly limits: Limits,
  pub readonly boards_stepped: Int,
  brief_bytes: Int,  // This is the memory of a brief search.
  rooms: List<Room>,
}

pub fn Trials.new(puzzle: Puzzle, walks: Walks, limits: Limits) -> Trials {
  // A small tray gets hundreds of glances, so more walls around it mustn't make each one longer.
  size = puzzle.tray.tiles.size
  cells = if is_small(puzzle.tray.open_cells().size) { min(size, max_small_cells) } else { size }
  brief_bytes = min(limits.max_bytes, glance_bytes_per_cell * cells)
  Trials { puzzle, walks, limits, boards_stepped: 0, brief_bytes, rooms: rooms_of(puzzle, walks) }
}

// Gives the answer that the command would give for the patched drawing, or none if it would refuse.
pub fn Trials.solve(edit self, patches: [Cell]) -> Answer? {
  claim identical(@puzzle, old @puzzle) and @limits == old @limits
  claim match result {
    some(answer) => answer == solver.solve(@puzzle.with_patches(patches), @limits).answer
    none => solver.solve(@puzzle.with_patches(patches), @limits) fails
  }

  outcome = solver.solve(@puzzle.with_patches(patches), @limits) catch TableTooLarge(_) {
    return none
  }

  @boards_stepped += outcome.boards_stepped
  outcome.answer
}

// Takes only the solver's first steps, and so doesn't look for a short sequence or confirm a pair.
// If this gathers the droplets, the solver does too, as its greedy search has as much memory.
pub fn Trials.glance(edit self, patches: [Cell]) -> Glance {
  spots = Spots.new(@puzzle.with_patches(patches))

  // Any pair will do here, so one with no spot in common nearly always saves making the table.
  if first_pair_sharing_no_spot(spots) is some((a, b)) {
    return :pair_apart(spots.cells[a], spots.cells[b])
  }

  pairing = pair_up(spots, @limits.max_table_mebibytes) catch TableTooLarge(_) {
    return :table_too_large
  }

  match pairing {
    :apart(first, second) => :pair_apart(first, second)
    :any_two_meet(pairs) => @search_greedily(spots, pairs)
  }
}

fn Trials.search_greedily(edit self, spots: Spots, pairs: PairTable) -> Glance {
  can_strand = not pairs.all_meet
  if can_strand and @has_stuck_room(spots, pairs) { return :stuck_in_room }
  max_bytes = if can_strand { @brief_bytes } else { @limits.max_bytes }
  match @run_greedy(spots, pairs, max_bytes) {
    :sequence(_) => :gathers
    :no_sequence => :impossible
    :out_of_memory => if can_strand { :unsure } else { :out_of_memory }
  }
}

fn Trials.run_greedy(edit self, spots: Spots, pairs: PairTable, max_bytes: Int) -> greedy.Finding {
  report = greedy.search(spots, pairs, Measures.new(@puzzle.tray), max_bytes)
  @boards_stepped += report.boards_stepped
  report.finding
}
