import ./model
import ./samples { Mix }

fn pair_parted(drawing: Str) -> (Cell, Cell)? {
  puzzle = Puzzle.parse(drawing)
  first_pair_parted(puzzle, Walks.new(puzzle.tray))
}

fn check_against_model(drawing: Str) {
  found = pair_parted(drawing)
  expect found.map(((a, b)) => (model.place_of(drawing, a), model.place_of(drawing, b)))
    == model.first_pair_parted(drawing)
}

test "the pair is the model's" (mix: Mix, seed: u64) {
  samples.each_small_drawing(mix, seed, drawing => check_against_model(drawing))
}

test "the pair is the model's in a tray that's full of gaps" (seed: u64) {
  samples.each_small_drawing(:sticky, seed, drawing => {
    check_against_model(drawing.replace("~", ">").replace("#", "^").replace("@", "<"))
  })
}

test "a droplet that can join either of two others isn't parted from them" {
  expect pair_parted("o<o>o") == (0, 4)
  expect pair_parted("##o##\no<.>o") == (5, 9)
  expect pair_parted("o>.<o") is none
}

test "the check refuses regions that leak, overlap or miss their droplet" {
  tray = Puzzle.parse("o.#o").tray
  (left, right) = ([true, true, false, false], [false, false, false, true])
  expect are_parted(tray, 0, 3, left, right)
  expect not are_parted(tray, 0, 3, [true, false, false, false], right)
  expect not are_parted(tray, 0, 1, left, left)
  expect not are_parted(tray, 0, 1, left, right)
}
