// Looks for sticky patches that let a tray be gathered. The search only proposes: patches become a
// repair once the solver has gathered the tray with all of them, and failed to without each.
import ./moves { Walks }
import ./parting { no_patches_help }
import ./patching
import ./rules { gathers_at }
import ./solver { Answer, Limits, Outcome, Standing }
import ./tray { Cell, Puzzle, Tilt }
import ./trials { Trials }

// The patches in reading order, the puzzle that has them, and its answer.
pub data Repair {
  patches: List<Cell>,
  puzzle: Puzzle,
  tilts: List<Tilt>,
  end: Cell,
  standing: Standing,
}

pub type Remedy =
  | repaired(Repair)
  | parted(first: Cell, second: Cell)  // No patches can bring these two droplets together.
  | not_found
  | not_tried  // The tray is undecided, so it may not need a repair.

pub data Report { remedy: Remedy, boards_stepped: Int }

// A puzzle that's refused gets none.
spec fn gets_sequence(puzzle: Puzzle, limits: Limits) -> Bool {
  solver.solve(puzzle, limits) returns Outcome { answer: :gathered(_, _, _), .. }
}

// `answer` is the solver's for this puzzle, and has no sequence.
pub fn remedy_for(puzzle: Puzzle, answer: Answer, limits: Limits) -> Report {
  require not puzzle.droplets.is_empty()
  claim (result.remedy is :not_tried) == not answer.is_impossible()

  if not answer.is_impossible() { return Report { remedy: :not_tried, boards_stepped: 0 } }
  search(puzzle, limits)
}

// This is for a puzzle that can't be gathered as it is.
fn search(puzzle: Puzzle, limits: Limits) -> Report {
  require not puzzle.droplets.is_empty()

  // The repaired puzzle differs only by the patches, and its answer is the solver's.
  claim if result.remedy is :repaired(repair) {
    repair.puzzle.differs_by(puzzle, repair.patches)
      and gathers_at(repair.puzzle, repair.tilts, repair.end)
      and solver.solve(repair.puzzle, limits).answer
        == :gathered(repair.tilts, repair.end, repair.standing)
  }

  // Without any one of them, the solver gives no sequence.
  claim if result.remedy is :repaired(repair) {
    every at in 0..repair.patches.size {
      not gets_sequence(puzzle.with_patches(without(repair.patches, at)), limits)
    }
  }

  claim if result.remedy is :parted(first, second) {
    puzzle.droplets.has(first)
      and puzzle.droplets.has(second)
      and no_patches_help(puzzle.tray, first, second)
  }

  walks = Walks.new(puzzle.tray)
  if parting.first_pair_parted(puzzle, walks) is some((first, second)) {
    return Report { remedy: :parted(first, second), boards_stepped: 0 }
  }

  var trials = Trials.new(puzzle, walks, limits)
  proposed = patching.propose(edit trials)
    else return Report { remedy: :not_found, boards_stepped: trials.boards_stepped }

  // The checks start afresh, so that no proof rests on the search.
  var checks = Trials.new(puzzle, walks, limits)
  patches = only_needed(edit checks, proposed.sorted())
  some(:gathered(tilts, end, standing)) =
    checks.solve(patches) else panic("a repair has no sequence")
  repair = Repair { puzzle: puzzle.with_patches(patches), patches, tilts, end, standing }
  Report {
    remedy: :repaired(repair),
    boards_stepped: trials.boards_stepped + checks.boards_stepped,
  }
}

// A patch can be in the way, so dropping one may make another needless. This goes round again until
// it drops none.
fn only_needed(edit trials: Trials, take proposed: List<Cell>) -> List<Cell> {
  spec puzzle = old trials.puzzle
  spec limits = old trials.limits
  claim identical(trials.puzzle, puzzle) and trials.limits == limits
  claim every at in 0..result.size {
    not gets_sequence(puzzle.with_patches(without(result, at)), limits)
  }

  var patches = proposed
  loop {
    count = patches.size
    for at in reverse 0..count {
      invariant at <= patches.size <= count
      invariant if patches.size == count {
        every done in at..count {
          not gets_sequence(puzzle.with_patches(without(patches, done)), limits)
        }
      }

      rest = without(patches, at)
      if trials.solve(rest) is some(:gathered(_, _, _)) { patches = rest }
    }

    if patches.size == count { return patches }
  }
}

fn without(patches: [Cell], at: Size) -> List<Cell> {
  claim result == patches[..at] + patches[at + 1..]

  patches[..at] + patches[at + 1..]
}
