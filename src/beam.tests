import ./model
import ./plain
import ./rules
import ./samples { Mix }
import ./spots { Spots }
import ./tray { Puzzle }

const roomy = Limits { width: 100_000, shorter_than: none, max_work: 1 << 50, max_bytes: 1 << 30 }

// Whatever a search finds has to gather the droplets.
fn checked_report(drawing: Str, limits: Limits) -> Report {
  puzzle = Puzzle.parse(drawing)
  spots = Spots.new(puzzle)
  pairs = PairTable.new(spots)
  report = search(Field.new(puzzle.tray, spots, pairs), limits)
  if report.tilts is some(tilts) { expect rules.gathering_place(puzzle, tilts) is not none }
  report
}

test "a beam that's never full finds the model's length, and nothing shorter" (
  mix: Mix,
  seed: u64,
) {
  samples.each_small_drawing(mix, seed, drawing => {
    shortest = model.shortest_length(drawing)
    if shortest == 0 { return }
    report = checked_report(drawing, roomy)
    expect report.tilts?.size == shortest and not report.was_full

    length = shortest else return
    expect checked_report(drawing, Limits { ..roomy, shorter_than: length + 1 }).tilts?.size
      == length
    expect checked_report(drawing, Limits { ..roomy, shorter_than: length }).tilts is none
  })
}

test "a narrow beam steps few boards, and still finds the way through the tangle" {
  width = each(20, 100, 300)
  report = checked_report(samples.tangle, Limits { ..roomy, width })
  expect report.tilts?.size == 10 and report.was_full
  expect report.boards_stepped <= 4 * width * 10
}

test "it stops at its limits" {
  limits = each(Limits { ..roomy, max_work: 10_000 }, Limits { ..roomy, max_bytes: 10_000 })
  report = checked_report(samples.tangle, limits)
  expect report.tilts is none and report.boards_stepped < 200
}

fn check_against_plain(drawing: Str, limits: Limits) {
  puzzle = Puzzle.parse(drawing)
  if puzzle.droplets.size == 1 { return }
  expect checked_report(drawing, limits) == plain.beam_search(puzzle, limits)
}

test "its report is the plain search's" (
  mix: Mix,
  seed: u64,
  width: u8,
  bound: u8?,
  work: u16,
  room: u16,
) {
  limits = Limits {
    width: 1 + width % 40,
    shorter_than: bound.map(length => length % 16),
    max_work: 4 * Int(work),
    max_bytes: room,
  }

  samples.each_small_drawing(mix, seed, drawing => check_against_plain(drawing, limits))
}

test "its report is the plain search's for a wide beam, crowded boards and long rows" {
  set_time_limit(120s)
  (drawing, width) = each(
    (samples.tangle, 700),
    (samples.maze(13, 1), 600),
    (samples.maze(25, 2), 9),
    (samples.random_drawing(:sticky, 70, 6, 1), 3),
  )

  check_against_plain(drawing, Limits { ..roomy, width, max_work: 12_000_000 })
}
