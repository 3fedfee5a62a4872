import ./model
import ./samples { Mix, roomy }
import ./truth

fn verdict_within(drawing: Str, limits: Limits, max_tilts: Size) -> Verdict {
  decide(Puzzle.parse(drawing), limits, :within(max_tilts)).verdict
}

test "with room to search, a tray fails just the limits that it takes more than" (
  mix: Mix,
  seed: u64,
) {
  samples.each_small_drawing(mix, seed, drawing => {
    usual = Verdict.usual(solve(Puzzle.parse(drawing), roomy).answer)
    if model.shortest_length(drawing) is some(length) {
      for limit in max(length - 1, 0)..=length + 1 {
        expected: Verdict = if limit < length { :over_limit(limit) } else { usual }
        expect verdict_within(drawing, roomy, limit) == expected
      }
    } else {
      expect verdict_within(drawing, roomy, 0) == usual
    }
  })
}

test "however little room there is, what's said of a limit on tilts is true" (
  mix: Mix,
  seed: u64,
  room: u8,
  tilts: u8,
) {
  (limits, limit) = (Limits { ..roomy, max_work: 0, max_bytes: 16 * Int(room) }, Int(tilts) % 8)
  samples.each_small_drawing(mix, seed, drawing => {
    match verdict_within(drawing, limits, limit) {
      :usual(answer) => {
        truth.check_answer(drawing, answer)
        if answer is :gathered(sequence, _, _) { expect sequence.size <= limit }
      }
      :over_limit(max_tilts) =>
        expect model.shortest_length(drawing) is some(length) and max_tilts < length
      :undecided_within(max_tilts, best_length, ruled_out) => {
        expect model.shortest_length(drawing) is some(length) and ruled_out < length <= best_length
        expect ruled_out < max_tilts < best_length
      }
      :with_remedy(_, _) => panic("no repair was asked for")
    }
  })
}

test "a limit is undecided if it's above what was ruled out, and below what was found" {
  (puzzle, tight) =
    (Puzzle.parse(samples.tangle), Limits { ..roomy, max_work: 0, max_bytes: 50_000 })
  usual = solve(puzzle, tight)
  :gathered(tilts, _, :unconfirmed(ruled_out)) = usual.answer else panic("the search had room")

  // Ten tilts will do, so it would be wrong to fail this tray for its sequence's length.
  expect ruled_out < 10 < tilts.size
  for limit in 0..=tilts.size {
    verdict: Verdict = if limit <= ruled_out {
      :over_limit(limit)
    } else if limit < tilts.size {
      :undecided_within(limit, tilts.size, ruled_out)
    } else {
      :usual(usual.answer)
    }

    expect decide(puzzle, tight, :within(limit))
      == Report { verdict, boards_stepped: usual.boards_stepped }
  }
}
