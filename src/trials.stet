// Tries a puzzle with patches added, and counts the boards that this takes.
import ./greedy
import ./measures { Measures }
import ./pairs { PairTable, TableTooLarge, table_mebibytes }
import ./parting
import ./rooms { Room, rooms_of }
import ./solver { Answer, Limits }
import ./spots { Spots }
import ./tray { Cell, Puzzle, Tray }

// Where a merge can strand a droplet, the greedy search may back up until the memory is full. A
// glance only gives it this much for each cell.
const glance_bytes_per_cell = 4096

// A small tray has no more cells than this, apart from its walls.
pub const max_small_cells = 16 * 16

pub type Glance =
  | gathers
  | pair_apart(first: Cell, second: Cell)
  | impossible
  | stuck_in_room  // It's impossible too, but the solver may not have the memory to show that.
  | unsure
  | too_long  // Any droplets on this tray can be gathered, but the sequence didn't fit in memory.
  | table_too_large

pub type Trials {
  pub readonly puzzle: read Puzzle,
  pub readonly limits: Limits,
  pub readonly boards_stepped: Int,
  pub readonly rooms: List<Room>,
}

pub fn is_small(tray: Tray) -> Bool { tray.tiles.count(tile => tile != :wall) <= max_small_cells }

// A small tray gets hundreds of glances, so more walls around it mustn't make each one longer.
fn glance_bytes(tray: Tray) -> Int {
  cells = if is_small(tray) { min(tray.tiles.size, max_small_cells) } else { tray.tiles.size }
  glance_bytes_per_cell * cells
}

pub fn Trials.new(puzzle: Puzzle, limits: Limits) -> Trials {
  Trials { puzzle, limits, boards_stepped: 0, rooms: rooms_of(puzzle) }
}

// Gives the answer that the command would give for the patched drawing, or none if it would refuse.
pub fn Trials.solve(edit self, patches: [Cell]) -> Answer? {
  claim identical(@puzzle, old @puzzle) and @limits == old @limits
  claim match result {
    some(answer) => answer == solver.solve(@puzzle.with_patches(patches), @limits).answer
    none => solver.solve(@puzzle.with_patches(patches), @limits) fails
  }

  outcome = solver.solve(@puzzle.with_patches(patches), @limits) catch TableTooLarge(_) {
    return none
  }

  @boards_stepped += outcome.boards_stepped
  outcome.answer
}

// Takes only the solver's first steps, and so doesn't look for a short sequence or confirm a pair.
// If this gathers the droplets, the solver does too, as its greedy search has at least this room.
pub fn Trials.glance(edit self, patches: [Cell]) -> Glance {
  patched = @puzzle.with_patches(patches)
  spots = Spots.new(patched)

  // Any pair will do here, so one with no spot in common nearly always saves making the table.
  slides = parting.slides_on(spots.landings)
  if parting.first_pair_on(slides, spots.start.map(spot => Size(spot))) is some((a, b)) {
    return :pair_apart(spots.cells[a], spots.cells[b])
  }

  if table_mebibytes(spots) > @limits.max_table_mebibytes { return :table_too_large }
  pairs = PairTable.new(spots)
  if pairs.first_pair_apart(spots) is some((a, b)) {
    return :pair_apart(spots.cells[a], spots.cells[b])
  }

  brief = min(@limits.max_bytes, glance_bytes(patched.tray))
  measures = Measures.new(patched.tray)

  // The rest of the tray can multiply a room's boards by millions, so try its droplets alone first.
  if not pairs.all_meet {
    for room in @rooms {
      alone = greedy.search(spots.starting_from(room.droplets), pairs, measures, brief)
      @boards_stepped += alone.boards_stepped
      match alone.finding {
        :sequence(_) => {}
        :no_sequence => return :stuck_in_room
        :out_of_memory => break
      }
    }
  }

  max_bytes = if pairs.all_meet { @limits.max_bytes } else { brief }
  report = greedy.search(spots, pairs, measures, max_bytes)
  @boards_stepped += report.boards_stepped
  match report.finding {
    :sequence(_) => :gathers
    :no_sequence => :impossible
    :out_of_memory => if pairs.all_meet { :too_long } else { :unsure }
  }
}

// Says whether a glance shows that none of these choices gathers the droplets of a room.
pub fn Trials.rules_out(edit self, room: Room, choices: [List<Cell>]) -> Bool {
  puzzle = @puzzle.with_only(room.droplets)
  var alone = Trials.new(puzzle, @limits)
  is_ruled_out = choices.all(patches => {
    alone.glance(patches) is :pair_apart(_, _) | :impossible | :stuck_in_room
  })

  @boards_stepped += alone.boards_stepped
  is_ruled_out
}
