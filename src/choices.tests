import ./tray { Puzzle }

fn choices_on(drawing: Str) -> Choices {
  tray = Puzzle.parse(drawing).tray
  choices_among(tray, tray.open_cells())
}

test "only floor is chosen, and the smallest choices come first" {
  expect choices_on("o#~>.") == Choices { listed: [[], [0], [4], [0, 4]], is_complete: true }
}

test "256 cells get every choice with 8 of floor, and single patches with more" {
  (cells, floor, count, is_complete) =
    each((256, 8, 256, true), (256, 9, 9, false), (257, 8, 0, false))
  choices = choices_on(".".repeat(floor).pad_end(cells, '~') + "###")
  expect choices.listed.size == count and choices.is_complete == is_complete
}
