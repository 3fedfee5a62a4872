import ./model
import ./plain
import ./rules
import ./samples { Mix }
import ./tray { Puzzle }

fn report_for(drawing: Str, max_bytes: Int = 1 << 30) -> Report {
  puzzle = Puzzle.parse(drawing)
  spots = Spots.new(puzzle)
  search(spots, PairTable.new(spots), Measures.new(puzzle.tray), max_bytes)
}

test "it finds a sequence just when the model does" (mix: Mix, seed: u64) {
  samples.each_small_drawing(mix, seed, drawing => {
    finding = report_for(drawing).finding
    if model.shortest_length(drawing) is none {
      expect finding == :no_sequence
    } else {
      expect finding is :sequence(tilts)
        and rules.gathering_place(Puzzle.parse(drawing), tilts) is not none
    }
  })
}

test "it tells running out of boards from running out of memory" {
  expect report_for(samples.dilemma).finding == :no_sequence
  expect report_for(samples.dilemma, max_bytes: 0).finding == :out_of_memory
}

test "it goes straight there when every pair can meet" {
  report = report_for("o".repeat(2) + "@".repeat(100))
  expect report.finding is :sequence(tilts) and report.boards_stepped == 4 * tilts.size
}

fn check_against_plain(drawing: Str, max_bytes: Int) {
  expect report_for(drawing, max_bytes) == plain.greedy_search(Puzzle.parse(drawing), max_bytes)
}

test "its report is the plain search's" (mix: Mix, seed: u64, room: u8) {
  samples.each_small_drawing(mix, seed, drawing => check_against_plain(drawing, 16 * Int(room)))
}

test "its report is the plain search's when boards are packed as lists" {
  set_time_limit(120s)
  drawing = match each(0..8) {
    0 => samples.maze(25, 1)
    1 => samples.tangle
    seed => samples.random_drawing(:open, 20, 20, u64(seed))
  }

  check_against_plain(drawing, each(10_000, 200_000))
}

test "a board may only be dropped if it has a pair that can't meet" {
  (drawing, expected) = each(("oo#o", true), ("o@o", false), ("o", false))
  spots = Spots.new(Puzzle.parse(drawing))
  var packer = Packer.new(spots.cells.size)
  packer.pack(spots.start)
  tree = BoardTree.new(packer.words)
  expect are_the_rest_stranded(tree, [false], packer, PairTable.new(spots)) == expected
}

test "it only gives up once its droplets would fill the memory, however large the tray" (
  mix: Mix,
  seed: u64,
  margin: u8,
  room: u8,
) {
  samples.each_small_drawing(mix, seed, drawing => {
    max_bytes = 8 * Int(room)
    report =
      report_for(drawing.lines().map(row => "{row}{"#".repeat(margin)}").join("\n"), max_bytes)

    // A board needs 4 bytes for each droplet, and under 80 to remember it and keep it waiting.
    needed = (1 + report.boards_stepped) * (4 * model.droplets_in(drawing).size + 80)
    expect report.finding != :out_of_memory or needed > max_bytes
  })
}
