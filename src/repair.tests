import random
import ./model
import ./samples { Mix, roomy }

fn can_gather(drawing: Str) -> Bool {
  model.first_pair_apart(drawing) is none and model.shortest_length(drawing) is not none
}

fn is_solved(drawing: Str, limits: Limits) -> Bool {
  solver.solve(Puzzle.parse(drawing), limits).answer is :gathered(_, _, _)
}

// The choices of patches that README.md says are never missed.
fn promised_choices(drawing: Str) -> List<List<model.Place>> {
  floor = model.floor_in(drawing)
  if drawing.bytes.count(symbol => symbol is not '#' | '\n') > 256 { return [] }
  if floor.size > 8 { return floor.map(place => [place]) }
  List.filled_by(1 << floor.size, bits => {
    floor.filter(place => (bits >> (floor.find(place) else panic("it's floor"))) & 1 == 1)
  })
}

// Checks all that a remedy says against the model. `works` says if a drawing gets a sequence.
fn check_remedy(drawing: Str, limits: Limits, works: fn(Str) -> Bool) {
  puzzle = Puzzle.parse(drawing)
  answer = solver.solve(puzzle, limits).answer
  if answer is :gathered(_, _, _) { return }
  match remedy_for(puzzle, answer, limits).remedy {
    :repaired(repair) => {
      places = repair.patches.map(cell => model.place_of(drawing, cell))
      repaired = model.patched(drawing, places)
      expect places.is_sorted() and not places.is_empty()
      expect repair.puzzle.tray.draw(repair.puzzle.droplets).trim_end() == repaired
      expect model.played(repaired, repair.tilts.map(tilt => tilt.letter).join(""))
        == [model.place_of(drawing, repair.end)]
      for place in places {
        expect not works(model.patched(drawing, places.filter(other => other != place)))
      }
    }
    :parted(a, b) => expect model.first_pair_parted(drawing)
      == (model.place_of(drawing, a), model.place_of(drawing, b))
    :not_found => {
      expect model.first_pair_parted(drawing) is none
      expect limits != roomy or drawing.bytes.any(symbol => model.arrows.has(symbol))
      for places in promised_choices(drawing) { expect not works(model.patched(drawing, places)) }
    }
    :not_tried => expect answer is :undecided(_)
  }
}

test "a remedy is true, no patch is needless, and no promised repair is missed" (
  mix: Mix,
  seed: u64,
) {
  samples.each_small_drawing(mix, seed, drawing => check_remedy(drawing, roomy, can_gather))
}

test "that holds however tight the limits" (mix: Mix, seed: u64, work: u8, room: u8) {
  limits = Limits { ..roomy, max_work: 100 * Int(work), max_bytes: 8 * Int(room) }
  samples.each_small_drawing(mix, seed, drawing => {
    check_remedy(drawing, limits, patched => is_solved(patched, limits))
  })
}

test "it holds for every tray that's one symbol from the dilemma" {
  for drawing in samples.one_symbol_from(samples.dilemma) {
    check_remedy(drawing, roomy, can_gather)
  }
}

type Margin = Int where 4 <= it <= 40

test "it holds near a tray that's awkward to repair, within any walls" (
  width: Margin,
  height: Margin,
  seed: u64,
) {
  var rng = random.new(seed)
  for drawing in samples.awkward {
    near = samples.one_symbol_from(drawing)
    changed = near[rng.below(near.size)]
    check_remedy(samples.walled(changed, width, height), roomy, can_gather)
  }
}

test "a single patch is found among 256 cells that aren't walls" {
  spare = "{"~".repeat(15)}\n".repeat(16)
  check_remedy(samples.walled("{samples.awkward[0]}\n#\n{spare}", 15), roomy, can_gather)
}

test "needless patches are dropped" {
  puzzle = Puzzle.parse(samples.crossing)
  walks = Walks.new(puzzle.tray)
  var trials = Trials.new(puzzle, walks, roomy)
  expect only_needed(edit trials, [0, 2, 4, 7, 8, 10]) == [7]
}

type HallSide = Int where 6 <= it <= 18

// The hall's droplets have millions of boards between them, and the room's have a few hundred.
test "a room that dooms a tray spares a search of the rest" (
  width: HallSide,
  height: HallSide,
  room: u8,
  seed: u64,
) {
  doomed = samples.doomed_rooms[Int(room) % samples.doomed_rooms.size]
  puzzle = Puzzle.parse(samples.with_hall(doomed, width, height, seed))
  report = search(puzzle, Limits { ..roomy, max_bytes: 1 << 20 })
  expect report.remedy is :not_found
  expect report.boards_stepped < 100_000
}
