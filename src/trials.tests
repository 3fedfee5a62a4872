import ./apart
import ./model
import ./samples { Mix, roomy }

fn check_glance(puzzle: Puzzle, patches: [Cell], limits: Limits) {
  walks = Walks.new(puzzle.tray)
  var trials = Trials.new(puzzle, walks, limits)
  glance = trials.glance(patches)
  answer = trials.solve(patches) else {
    expect glance is :table_too_large
    return
  }

  match glance {
    :gathers => expect answer is :gathered(_, _, _)
    :pair_apart(a, b) => {
      expect answer is :pair_apart(_, _, _) and puzzle.droplets.has(a) and puzzle.droplets.has(b)
      expect apart.placements_apart(puzzle.with_patches(patches).tray, a, b) is not none
    }
    :impossible => expect answer is :no_sequence
    :stuck_in_room => {
      drawing = puzzle.with_patches(patches).tray.draw(puzzle.droplets)
      expect model.shortest_length(drawing) is none
      expect answer is :no_sequence | :undecided(_)
    }
    :unsure => expect answer is not :pair_apart(_, _, _)
    :out_of_memory => expect not answer.is_impossible()
    :table_too_large => expect answer is :pair_apart(_, _, _)
  }
}

test "a glance never contradicts the solver" (mix: Mix, seed: u64, work: u8, room: u16) {
  limits = Limits { ..roomy, max_work: 100 * Int(work), max_bytes: room }
  samples.each_small_drawing(mix, seed, drawing => {
    puzzle = Puzzle.parse(drawing)
    if puzzle.droplets.size == 1 { return }
    patch = puzzle.tray.tiles.find_last_where(tile => tile is :floor) else return
    check_glance(puzzle, [patch], limits)
  })
}

test "nor does it on the dilemma, whichever search runs out of memory" {
  limits = Limits { ..roomy, max_bytes: 64 * each(0..60) }
  check_glance(Puzzle.parse(samples.dilemma), [], limits)
}

test "nor does it where a room is stuck, whichever cell is patched" {
  puzzle = Puzzle.parse(samples.with_hall(samples.doomed_rooms[0], 6, 2, 0))
  walks = Walks.new(puzzle.tray)
  var trials = Trials.new(puzzle, walks, roomy)
  expect trials.glance([]) is :stuck_in_room
  for cell, tile in puzzle.tray.tiles {
    if tile is :floor { check_glance(puzzle, [cell], roomy) }
  }
}

test "the boards of every trial are counted" {
  (puzzle, limits) =
    (Puzzle.parse(samples.tangle), Limits { ..roomy, max_work: 10_000, max_bytes: 1 << 20 })
  walks = Walks.new(puzzle.tray)
  var trials = Trials.new(puzzle, walks, limits)
  expect trials.glance([]) is :gathers
  glanced = trials.boards_stepped
  expect glanced > 0
  expect trials.solve([]) is :gathered(_, _, _)
  expect trials.boards_stepped == glanced + solver.solve(puzzle, limits).boards_stepped
}

test "a choice whose table is too large gets no sequence" {
  (puzzle, limits) = (Puzzle.parse(samples.crossing), Limits { ..roomy, max_table_mebibytes: 0 })
  walks = Walks.new(puzzle.tray)
  var trials = Trials.new(puzzle, walks, limits)
  expect trials.glance([7]) is :table_too_large
  expect trials.solve([7]) is none
  check_glance(puzzle, [7], limits)
}
