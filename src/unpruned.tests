import ./model
import ./plain
import ./rules
import ./samples { Mix }

fn finding(drawing: Str, shorter_than: Size? = none, max_bytes: Int = 1 << 30) -> Finding {
  search(Puzzle.parse(drawing), shorter_than, max_bytes).finding
}

fn check_against_model(drawing: Str) {
  length = model.shortest_length(drawing) else {
    expect finding(drawing) == :nothing
    return
  }

  :shortest(tilts) = finding(drawing) else panic("found no sequence")
  expect tilts.size == length
  expect rules.gathering_place(Puzzle.parse(drawing), tilts) is not none

  // The limit on length is exact on both sides.
  expect finding(drawing, length + 1) == :shortest(tilts)
  if length > 0 { expect finding(drawing, length) == :nothing }
}

test "it finds what the model does" (mix: Mix, seed: u64) {
  samples.each_small_drawing(mix, seed, drawing => check_against_model(drawing))
}

test "it finds what the model does when a level takes many batches" {
  set_time_limit(120s)
  check_against_model(samples.tangle)
}

test "when memory runs out, it rules out only the lengths that it finished" {
  :shortest(tilts) = finding(samples.tangle) else panic("found no sequence")
  for kilobytes in 0..400 by 20 {
    match finding(samples.tangle, max_bytes: kilobytes * 1000) {
      :out_of_memory(ruled_out) => expect ruled_out < tilts.size
      :shortest(found) => expect found == tilts
      :nothing => panic("missed the sequence")
    }
  }

  expect finding(samples.tangle, max_bytes: 0) == :out_of_memory(0)
  expect finding("o~~~~~o", max_bytes: 100) == :out_of_memory(1)
}

const ample = Budget { free_words: 1 << 30, dense_words: 1 << 30 }

fn attempt(drawing: Str, limits: Limits, hash_mask: u64 = u64.max_value()) -> Report? {
  puzzle = Puzzle.parse(drawing)
  stepper = Stepper.new(puzzle.tray)
  var rng = random.new(1)
  hasher = Hasher { ..Hasher.new(stepper, edit rng), mask: hash_mask }
  try_search(
    stepper,
    Measures.new(puzzle.tray),
    hasher,
    stepper.layout.draw(puzzle.droplets),
    limits,
  )
}

fn check_against_plain(drawing: Str, limits: Limits) {
  puzzle = Puzzle.parse(drawing)
  if puzzle.droplets.size == 1 { return }
  expect attempt(drawing, limits)
    == plain.unpruned_search(puzzle, limits.shorter_than, limits.max_bytes)
}

test "its report is the plain search's" (mix: Mix, seed: u64, bound: u8?, room: u16, kept: u8) {
  limits = Limits {
    shorter_than: bound.map(length => length % 12),
    max_bytes: room,
    budget: Budget { free_words: kept % 8, dense_words: kept / 8 },
  }

  samples.each_small_drawing(mix, seed, drawing => check_against_plain(drawing, limits))
}

test "its report is the plain search's when a level takes several jobs" {
  set_time_limit(120s)
  budget = Budget { free_words: 100, dense_words: each(300, 1 << 30) }
  (drawing, max_bytes) = each(
    (samples.tangle, 1 << 30),
    (samples.tangle, 200_000),
    (samples.random_drawing(:open, 70, 5, 1), 300_000),
  )
  check_against_plain(drawing, Limits { shorter_than: none, max_bytes, budget })
}

test "two boards with the same fingerprint never lead to a wrong finding" (
  mix: Mix,
  seed: u64,
  mask: u8,
) {
  samples.each_small_drawing(mix, seed, drawing => {
    if model.droplets_in(drawing).size == 1 { return }
    report = attempt(
      drawing,
      Limits { shorter_than: none, max_bytes: 1 << 30, budget: ample },
      u64(mask) << 56,
    ) else return
    expect report.finding == finding(drawing)
  })
}

test "it notices when two boards have the same fingerprint" {
  limits = Limits { shorter_than: none, max_bytes: 1 << 30, budget: ample }
  expect attempt(samples.tangle, limits, each(u64(0), u64(0xffff) << 48)) is none
}

test "its report is the plain search's when only a few of many levels are kept" {
  budget = Budget { free_words: 0, dense_words: each(0, 30) }
  drawing = "o{"~".repeat(20)}o{"~".repeat(9)}o"
  check_against_plain(drawing, Limits { shorter_than: none, max_bytes: 1 << 30, budget })
}
