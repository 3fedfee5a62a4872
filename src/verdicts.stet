// Works out all that one run has to say: the solver's answer, and what --within or --repair makes
// of it.
import ./repair { Remedy }
import ./rules { needs_at_least }
import ./solver { Answer, Limits, solve }
import ./tray { Puzzle }

pub type Request = usual | within(max_tilts: Size) | repair

pub type Verdict =
  | usual(Answer)
  | over_limit(max_tilts: Size)  // There's a sequence, but none of this many tilts or fewer.
  | undecided_within(max_tilts: Size, best_length: Size, ruled_out: Size)
  | with_remedy(answer: Answer, remedy: Remedy)  // This answer has no sequence.

pub data Report { verdict: Verdict, boards_stepped: Int }

pub fn decide(puzzle: Puzzle, limits: Limits, request: Request) -> Report {
  require not puzzle.droplets.is_empty()

  // It only refuses a tray that the solver does, and names the same size.
  claim if fails refusal { solve(puzzle, limits) fails same and same == refusal }

  // --within only changes a longer sequence, and --repair only adds to an answer with none.
  claim if succeeds {
    match (request, solve(puzzle, limits).answer) {
      (:within(most), :gathered(tilts, _, _)) if tilts.size > most =>
        result.verdict is :over_limit(_) | :undecided_within(_, _, _)
      (:repair, answer) if answer is not :gathered(_, _, _) =>
        result.verdict is :with_remedy(kept, _) and kept == answer
      (_, answer) => result.verdict == :usual(answer)
    }
  }

  // No sequence is over the limit, and no tray fails a limit that some sequence meets.
  claim if succeeds
      and result.verdict is :usual(:gathered(tilts, _, _))
      and request is :within(most) {
    tilts.size <= most
  }

  claim if succeeds and result.verdict is :over_limit(most) {
    request == :within(most) and needs_at_least(puzzle, most + 1)
  }

  // It's only undecided between what the unpruned search ruled out and what the solver found.
  claim if succeeds and result.verdict is :undecided_within(most, best_length, ruled_out) {
    request == :within(most)
      and ruled_out < most < best_length
      and solve(puzzle, limits).answer is :gathered(tilts, _, standing)
      and tilts.size == best_length
      and standing == :unconfirmed(ruled_out)
  }

  outcome = solve(puzzle, limits)
  var boards_stepped = outcome.boards_stepped
  verdict: Verdict = match request {
    :usual => :usual(outcome.answer)
    :within(max_tilts) => held_to(outcome.answer, max_tilts)
    :repair if outcome.answer is :gathered(_, _, _) => :usual(outcome.answer)
    :repair => {
      report = repair.remedy_for(puzzle, outcome.answer, limits)
      boards_stepped += report.boards_stepped
      :with_remedy(outcome.answer, report.remedy)
    }
  }

  Report { verdict, boards_stepped }
}

// Holds back a sequence that has more than `max_tilts`.
fn held_to(answer: Answer, max_tilts: Size) -> Verdict {
  :gathered(tilts, _, standing) = answer else return :usual(answer)
  if tilts.size <= max_tilts { return :usual(answer) }

  // A long sequence doesn't show that there's no short one. Only the unpruned search can.
  match standing {
    :unconfirmed(ruled_out) if ruled_out < max_tilts =>
      :undecided_within(max_tilts, tilts.size, ruled_out)
    :unconfirmed(_) | :shortest => :over_limit(max_tilts)
  }
}
