import ./pairs { PairTable }
import ./rules
import ./samples
import ./spots { Spots }
import ./tray { Puzzle }

fn improved(drawing: Str, take known: List<Tilt>?, max_work: Int) -> Report {
  puzzle = Puzzle.parse(drawing)
  spots = Spots.new(puzzle)
  pairs = PairTable.new(spots)
  report = improve(Field.new(puzzle.tray, spots, pairs), known, max_work, 1 << 30)
  if report.best is some(tilts) { expect rules.gathering_place(puzzle, tilts) is not none }
  report
}

test "it finds a short sequence, with or without a long one to beat" {
  short = improved(samples.tangle, none, 1_000_000).best else panic("found no sequence")
  expect short.size == 10
  expect improved(samples.tangle, short + short, 1_000_000).best?.size == 10
}

test "it keeps the known sequence if it can't beat it" {
  expect improved("o.o", [:right], 1_000_000).best == [:right]
  expect improved("o.o", [:up, :right], 0) == Report { best: [:up, :right], boards_stepped: 0 }
  expect improved("o", [], 1_000_000) == Report { best: [], boards_stepped: 0 }
}

test "it stops widening once the beam has room for every board" {
  report = improved(samples.dilemma, none, 1 << 50)
  expect report.best is none and report.boards_stepped < 100
}

test "the width grows in steps, and then takes all that's left" {
  expect next_width(10, 10_000) == 80
  expect next_width(10, 600) == 600
  expect next_width(10, 19) is none
}
