import random
import ./rules
import ./samples { Mix }
import ./tray { Puzzle }

fn cells_of(board: [u64]) -> List<Int> {
  var cells = List<Int>()
  each_droplet(board, cell => cells.push(cell))
  cells
}

// Scatters droplets on several boards, and compares all their tilts with the plain rules.
fn check_against_rules(drawing: Str, board_count: Int, seed: u64) {
  tray = Puzzle.parse(drawing).tray
  stepper = Stepper.new(tray)
  var rng = random.new(seed), boards = List<u64>(), layouts = List<Set<Cell>>()
  for _ in 0..board_count {
    var droplets = Set<Cell>()
    for _ in 0..rng.below(40) {
      cell = rng.below(tray.tiles.size)
      if tray.tiles[cell] != :wall { droplets.add(cell) }
    }

    boards.extend(stepper.board_of(droplets))
    layouts.push(droplets)
  }

  var scratch = stepper.scratch(), checked = Set<(Int, Tilt)>()
  stepper.each_tilted_batch(boards, edit scratch, (first, tilt, batch) => {
    for at, board in batch.chunks(stepper.words).list() {
      expected = rules.after_tilt(tray, layouts[first + at], tilt)
      expect cells_of(board) == expected.keys().sorted()
      expect count_droplets(board) == expected.size
      expect checked.add((first + at, tilt))
    }
  })

  expect checked.size == 4 * board_count
}

type Side = Int where 1 <= it <= 20

test "a board moves as its droplets do" (mix: Mix, width: Side, height: Side, seed: u64) {
  check_against_rules(samples.random_drawing(mix, width, height, seed), 3, seed)
}

test "rows that are about a word long, or several" {
  width = each(63, 64, 65, 128, 200)
  check_against_rules(samples.random_drawing(each(Mix.all), width, 5, 1), 3, 1)
}

test "slides that cross many words" {
  (width, height) = each((300, 1), (1, 300), (64, 33), (129, 3))
  check_against_rules("{".".repeat(width)}\n".repeat(height), 3, 2)
}

test "boards don't leak into their neighbors, in one batch or across several" {
  (width, height, board_count) = each((8, 8, 600), (13, 11, 200), (130, 130, 2))
  check_against_rules(samples.random_drawing(:open, width, height, 3), board_count, 3)
}
