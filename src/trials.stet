// Tries a puzzle with patches added, and counts the boards that this takes.
import ./solver { Answer, Limits }
import ./tray { Cell, Puzzle }

pub type Trials {
  pub readonly puzzle: read Puzzle,
  pub readonly limits: Limits,
  pub readonly boards_stepped: Int,
}

pub fn Trials.new(puzzle: Puzzle, limits: Limits) -> Trials {
  Trials { puzzle, limits, boards_stepped: 0 }
}

// Gives the answer that the command would give for the patched drawing.
pub fn Trials.solve(edit self, patches: [Cell]) -> Answer {
  claim identical(@puzzle, old @puzzle) and @limits == old @limits
  claim result == solver.solve(@puzzle.with_patches(patches), @limits).answer

  outcome = solver.solve(@puzzle.with_patches(patches), @limits)
  @boards_stepped += outcome.boards_stepped
  outcome.answer
}
