import ./model
import ./rules
import ./samples { Mix }
import ./spots { Spots }
import ./tray { Puzzle }

fn report_for(drawing: Str, max_bytes: Int = 1 << 30) -> Report {
  puzzle = Puzzle.parse(drawing)
  stepper = Stepper.new(puzzle.tray)
  search(stepper, PairTable.new(Spots.new(puzzle)), stepper.board_of(puzzle.droplets), max_bytes)
}

test "it finds a sequence just when the model does" (mix: Mix, seed: u64) {
  samples.each_small_drawing(mix, seed, drawing => {
    finding = report_for(drawing).finding
    if model.search(drawing, model.droplets_in(drawing)).shortest is none {
      expect finding == :no_sequence
    } else {
      expect finding is :sequence(tilts)
        and rules.gathering_place(Puzzle.parse(drawing), tilts) is not none
    }
  })
}

test "it tells running out of boards from running out of memory" {
  expect report_for(samples.dilemma).finding == :no_sequence
  expect report_for(samples.dilemma, max_bytes: 0).finding == :out_of_memory
}

test "it goes straight there when every pair can meet" {
  report = report_for("o".repeat(2) + "@".repeat(100))
  expect report.finding is :sequence(tilts) and report.boards_stepped == 4 * tilts.size
}
