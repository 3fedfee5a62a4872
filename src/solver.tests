import ./samples { Mix, roomy }
import ./truth

fn answer_for(drawing: Str, limits: Limits) -> Answer {
  solve(Puzzle.parse(drawing), limits).answer
}

test "with room to search, a small tray gets a full answer, and it's true" (mix: Mix, seed: u64) {
  samples.each_small_drawing(mix, seed, drawing => {
    answer = answer_for(drawing, roomy)
    truth.check_answer(drawing, answer)
    expect answer is :gathered(_, _, :shortest) | :pair_apart(_, _, _) | :no_sequence
  })
}

test "however tight the limits, an answer is true" (mix: Mix, seed: u64, work: u8, room: u8) {
  samples.each_small_drawing(mix, seed, drawing => {
    truth.check_answer(drawing, answer_for(drawing, Limits {
      ..roomy,
      max_work: 100 * Int(work),
      max_bytes: 8 * Int(room),
    }))
  })
}

// Random trays are hardly ever impossible unless some pair is apart.
test "every tray that's one symbol from the dilemma gets a true answer" {
  var impossible = 0
  for drawing in samples.one_symbol_from(samples.dilemma) {
    answer = answer_for(drawing, roomy)
    truth.check_answer(drawing, answer)
    expect answer is not :undecided(_)
    impossible += Int(answer is :no_sequence)
  }

  expect impossible > 30
}

test "the dilemma is still impossible beside a large dry room, whose boards are packed as lists" {
  drawing = samples.dilemma.lines().map(row => "{row}#{".".repeat(70)}").join("\n")
  expect answer_for(drawing, roomy) == :no_sequence
}

// The greedy search is also charged for the boards that it hasn't tried, so it can give up first.
test "the dilemma's answer is true whichever search runs out of memory" {
  truth.check_answer(samples.dilemma, answer_for(samples.dilemma, Limits {
    ..roomy,
    max_bytes: 16 * each(0..60),
  }))
}

test "a search that gives up doesn't call the tray impossible" {
  expect answer_for(samples.dilemma, roomy) == :no_sequence
  expect answer_for(samples.dilemma, Limits { ..roomy, max_bytes: 0 }) == :undecided(0)
}

test "a sequence isn't called shortest if the unpruned search didn't finish" {
  answer = answer_for(samples.tangle, Limits { ..roomy, max_bytes: 20_000 })
  expect answer is :gathered(_, _, :unconfirmed(_))
  expect answer_for(samples.tangle, roomy) is :gathered(tilts, _, :shortest) and tilts.size == 10
}

test "the beam shortens the first sequence, and the unpruned search can do so without it" {
  tight = Limits { ..roomy, max_work: 0, max_bytes: 50_000 }
  expect answer_for(samples.tangle, tight) is :gathered(first, _, :unconfirmed(_))
    and first.size > 10
  expect answer_for(samples.tangle, Limits { ..tight, max_work: 1_000_000 })
      is :gathered(shorter, _, :unconfirmed(_))
    and shorter.size == 10
  expect answer_for(samples.tangle, Limits { ..roomy, max_work: 0 })
      is :gathered(best, _, :shortest)
    and best.size == 10
}

test "a limit on the table changes an answer only to a refusal, which names enough" (
  mix: Mix,
  seed: u64,
) {
  samples.each_small_drawing(mix, seed, drawing => {
    usual = answer_for(drawing, roomy)
    answer = answer_for(drawing, Limits {
      ..roomy,
      max_table_mebibytes: 0,
    }) catch TableTooLarge(refusal) {
      enough = Limits { ..roomy, max_table_mebibytes: refusal.mebibytes }
      expect answer_for(drawing, enough) == usual
      return
    }

    expect answer == usual and answer is :gathered([], _, _) | :pair_apart(_, _, _)
  })
}
