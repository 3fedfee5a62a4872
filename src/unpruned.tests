import ./model
import ./rules
import ./samples { Mix }
import ./tray { Puzzle }

fn finding(drawing: Str, shorter_than: Size? = none, max_bytes: Int = 1 << 30) -> Finding {
  puzzle = Puzzle.parse(drawing)
  stepper = Stepper.new(puzzle.tray)
  search(stepper, stepper.board_of(puzzle.droplets), shorter_than, max_bytes).finding
}

fn check_against_model(drawing: Str) {
  length = model.search(drawing, model.droplets_in(drawing)).shortest else {
    expect finding(drawing) == :nothing
    return
  }

  :shortest(tilts) = finding(drawing) else panic("found no sequence")
  expect tilts.size == length
  expect rules.gathering_place(Puzzle.parse(drawing), tilts) is not none

  // The limit on length is exact on both sides.
  expect finding(drawing, length + 1) == :shortest(tilts)
  if length > 0 { expect finding(drawing, length) == :nothing }
}

test "it finds what the model does" (mix: Mix, seed: u64) {
  samples.each_small_drawing(mix, seed, drawing => check_against_model(drawing))
}

test "it finds what the model does when a level takes many batches" {
  set_time_limit(120s)
  check_against_model(samples.tangle)
}

test "when memory runs out, it rules out only the lengths that it finished" {
  :shortest(tilts) = finding(samples.tangle) else panic("found no sequence")
  for kilobytes in 0..400 by 20 {
    match finding(samples.tangle, max_bytes: kilobytes * 1000) {
      :out_of_memory(ruled_out) => expect ruled_out < tilts.size
      :shortest(found) => expect found == tilts
      :nothing => panic("missed the sequence")
    }
  }

  expect finding(samples.tangle, max_bytes: 0) == :out_of_memory(0)
  expect finding("o~~~~~o", max_bytes: 100) == :out_of_memory(1)
}
