import ./model
import ./samples { Mix, roomy }

fn answer_for(drawing: Str, limits: Limits) -> Answer {
  solve(Puzzle.parse(drawing), limits).answer
}

// Checks all that an answer says against the model.
fn check_truth(drawing: Str, answer: Answer) {
  shortest = model.shortest_length(drawing)
  match answer {
    :gathered(tilts, end, standing) => {
      letters = tilts.map(tilt => tilt.letter).join("")
      expect model.played(drawing, letters) == [model.place_of(drawing, end)]
      match standing {
        :shortest => expect shortest == tilts.size
        :unconfirmed(ruled_out) => expect shortest is some(length) and ruled_out < length
      }
    }
    :pair_apart(a, b, placements) => {
      first = model.place_of(drawing, a)
      second = model.place_of(drawing, b)
      expect model.first_pair_apart(drawing) == (first, second)
      expect model.count_placements(drawing, first, second) == placements
    }
    :no_sequence => expect shortest is none and model.first_pair_apart(drawing) is none
    :undecided(ruled_out) => {
      expect model.first_pair_apart(drawing) is none
      if shortest is some(length) { expect ruled_out < length }
    }
    :over_limit(max_tilts) => expect shortest is some(length) and max_tilts < length
    :undecided_within(max_tilts, best_length, ruled_out) => {
      expect shortest is some(length) and ruled_out < length <= best_length
      expect ruled_out < max_tilts < best_length
    }
  }
}

test "with room to search, a small tray gets a full answer, and it's true" (mix: Mix, seed: u64) {
  samples.each_small_drawing(mix, seed, drawing => {
    answer = answer_for(drawing, roomy)
    check_truth(drawing, answer)
    expect answer is :gathered(_, _, :shortest) | :pair_apart(_, _, _) | :no_sequence
  })
}

test "however tight the limits, an answer is true" (mix: Mix, seed: u64, work: u8, room: u8) {
  samples.each_small_drawing(mix, seed, drawing => {
    check_truth(drawing, answer_for(drawing, Limits {
      ..roomy,
      max_work: 100 * Int(work),
      max_bytes: 8 * Int(room),
    }))
  })
}

// Random trays are hardly ever impossible unless some pair is apart.
test "every tray that's one symbol from the dilemma gets a true answer" {
  var impossible = 0
  for drawing in samples.one_symbol_from(samples.dilemma) {
    answer = answer_for(drawing, roomy)
    check_truth(drawing, answer)
    expect answer is not :undecided(_)
    impossible += Int(answer is :no_sequence)
  }

  expect impossible > 30
}

test "the dilemma is still impossible beside a large dry room, whose boards are packed as lists" {
  drawing = samples.dilemma.lines().map(row => "{row}#{".".repeat(70)}").join("\n")
  expect answer_for(drawing, roomy) == :no_sequence
}

// The greedy search is also charged for the boards that it hasn't tried, so it can give up first.
test "the dilemma's answer is true whichever search runs out of memory" {
  check_truth(samples.dilemma, answer_for(samples.dilemma, Limits {
    ..roomy,
    max_bytes: 16 * each(0..60),
  }))
}

test "a search that gives up doesn't call the tray impossible" {
  expect answer_for(samples.dilemma, roomy) == :no_sequence
  expect answer_for(samples.dilemma, Limits { ..roomy, max_bytes: 0 }) == :undecided(0)
}

test "a sequence isn't called shortest if the unpruned search didn't finish" {
  answer = answer_for(samples.tangle, Limits { ..roomy, max_bytes: 20_000 })
  expect answer is :gathered(_, _, :unconfirmed(_))
  expect answer_for(samples.tangle, roomy) is :gathered(tilts, _, :shortest) and tilts.size == 10
}

test "the beam shortens the first sequence, and the unpruned search can do so without it" {
  tight = Limits { ..roomy, max_work: 0, max_bytes: 50_000 }
  expect answer_for(samples.tangle, tight) is :gathered(first, _, :unconfirmed(_))
    and first.size > 10
  expect answer_for(samples.tangle, Limits { ..tight, max_work: 1_000_000 })
      is :gathered(shorter, _, :unconfirmed(_))
    and shorter.size == 10
  expect answer_for(samples.tangle, Limits { ..roomy, max_work: 0 })
      is :gathered(best, _, :shortest)
    and best.size == 10
}

test "with room to search, a tray fails just the limits that it takes more than" (
  mix: Mix,
  seed: u64,
) {
  samples.each_small_drawing(mix, seed, drawing => {
    usual = answer_for(drawing, roomy)
    puzzle = Puzzle.parse(drawing)
    if model.shortest_length(drawing) is some(length) {
      for limit in max(length - 1, 0)..=length + 1 {
        expected: Answer = if limit < length { :over_limit(limit) } else { usual }
        expect solve_within(puzzle, roomy, limit).answer == expected
      }
    } else {
      expect solve_within(puzzle, roomy, 0).answer == usual
    }
  })
}

test "however little room there is, what's said of a limit on tilts is true" (
  mix: Mix,
  seed: u64,
  room: u8,
  tilts: u8,
) {
  (limits, limit) = (Limits { ..roomy, max_work: 0, max_bytes: 16 * Int(room) }, Int(tilts) % 8)
  samples.each_small_drawing(mix, seed, drawing => {
    answer = solve_within(Puzzle.parse(drawing), limits, limit).answer
    check_truth(drawing, answer)
    if answer is :gathered(sequence, _, _) { expect sequence.size <= limit }
  })
}

test "a limit is undecided if it's above what was ruled out, and below what was found" {
  (puzzle, tight) =
    (Puzzle.parse(samples.tangle), Limits { ..roomy, max_work: 0, max_bytes: 50_000 })
  usual = solve(puzzle, tight)
  :gathered(tilts, _, :unconfirmed(ruled_out)) = usual.answer else panic("the search had room")

  // Ten tilts will do, so it would be wrong to fail this tray for its sequence's length.
  expect ruled_out < 10 < tilts.size
  for limit in 0..=tilts.size {
    answer: Answer = if limit <= ruled_out {
      :over_limit(limit)
    } else if limit < tilts.size {
      :undecided_within(limit, tilts.size, ruled_out)
    } else {
      usual.answer
    }

    expect solve_within(puzzle, tight, limit) == Outcome { ..usual, answer }
  }
}

test "a limit on the table changes an answer only to a refusal, which names enough" (
  mix: Mix,
  seed: u64,
) {
  samples.each_small_drawing(mix, seed, drawing => {
    usual = answer_for(drawing, roomy)
    answer = answer_for(drawing, Limits {
      ..roomy,
      max_table_mebibytes: 0,
    }) catch TableTooLarge(refusal) {
      enough = Limits { ..roomy, max_table_mebibytes: refusal.mebibytes }
      expect answer_for(drawing, enough) == usual
      return
    }

    expect answer == usual and answer is :gathered([], _, _) | :pair_apart(_, _, _)
  })
}
