// Runs the searches in turn. The fast code only proposes: a sequence or a pair becomes an answer
// once the plain rules have confirmed it.
import ./apart { is_placement_count }
import ./audit
import ./beam { Field }
import ./greedy
import ./herding
import ./measures { Measures }
import ./pairs { PairTable, TableTooLarge, pair_up, table_mebibytes }
import ./rules { any_two_can_meet, cannot_be_gathered, gathers_at, needs_at_least, never_meet }
import ./spots { Spots }
import ./tray { Cell, Puzzle, Tilt }
import ./unpruned
import ./widening

pub data Limits {
  max_work: Int,   // This is for all the beams together.
  max_bytes: Int,  // This is for the boards of any one search.
  max_table_mebibytes: Int,
}

// What the unpruned search says about a sequence.
pub type Standing =
  | shortest
  | unconfirmed(ruled_out: Size)  // It only knows that no sequence of up to this many tilts works.

pub type Answer =
  | gathered(tilts: List<Tilt>, end: Cell, standing: Standing)
  | pair_apart(first: Cell, second: Cell, placements: Size)
  | no_sequence  // Any two droplets can meet, but a complete search shows that all of them can't.
  | undecided(ruled_out: Size)

pub fn Answer.is_impossible(self) -> Bool { self is :pair_apart(_, _, _) | :no_sequence }

pub data Outcome { answer: Answer, boards_stepped: Int }

// Fails if the puzzle needs a table of pairs that's over the limit.
pub fn solve(puzzle: Puzzle, limits: Limits) -> Outcome {
  require not puzzle.droplets.is_empty()

  claim if succeeds and result.answer is :gathered(tilts, end, _) { gathers_at(puzzle, tilts, end) }
  claim if succeeds and result.answer is :pair_apart(first, second, placements) {
    puzzle.droplets.has(first)
      and puzzle.droplets.has(second)
      and never_meet(puzzle.tray, first, second)
      and is_placement_count(puzzle.tray, first, second, placements)
  }

  // No fewer tilts than the answer says can gather these droplets on this tray.
  claim if succeeds and result.answer is :gathered(tilts, _, :shortest) {
    needs_at_least(puzzle, tilts.size)
  }

  claim if succeeds
      and result.answer is :gathered(_, _, :unconfirmed(ruled_out)) | :undecided(ruled_out) {
    needs_at_least(puzzle, ruled_out + 1)
      and any unpruned.search(searched, _, max_bytes) returned run {
        identical(searched, puzzle)
          and max_bytes == limits.max_bytes
          and run.finding == :out_of_memory(ruled_out)
      }
  }

  // Only the unpruned search can make a sequence the shortest, by finding it or nothing shorter.
  claim if succeeds and result.answer is :gathered(tilts, _, :shortest) {
    any unpruned.search(searched, bound, _) returned run {
      identical(searched, puzzle)
        and (run.finding == :shortest(tilts) or (run.finding is :nothing and bound == tilts.size))
    }
  }

  claim if succeeds and result.answer is :no_sequence | :undecided(_) { any_two_can_meet(puzzle) }

  // A search that gave up never makes a tray impossible.
  claim if succeeds and result.answer is :no_sequence { cannot_be_gathered(puzzle) }
  claim if succeeds and result.answer is :no_sequence {
    (any greedy.search(_, _, _, _) returned run { run.finding is :no_sequence })
      or (any unpruned.search(_, bound, _) returned run {
        run.finding is :nothing and bound is none
      })
  }

  // One droplet is gathered already. The table, which grows with the square of the tray, is only
  // made if there's a pair to ask about.
  claim if puzzle.droplets.size == 1 { succeeds and result.answer is :gathered([], _, :shortest) }
  claim before PairTable.new(spots, _) {
    puzzle.droplets.size > 1 and table_mebibytes(spots) <= limits.max_table_mebibytes
  }

  // A tray is only refused for a table that it needs, and what's named is the size of that table.
  claim if fails TableTooLarge { mebibytes } {
    mebibytes > limits.max_table_mebibytes
      and mebibytes == table_mebibytes(Spots.new(puzzle))
      and herding.first_pair_apart returned none
  }

  if puzzle.droplets.size == 1 { return judge(puzzle, [], limits) }

  spots = Spots.new(puzzle)
  if herding.first_pair_apart(spots, herding.moves_worth_trying(spots)) is some((a, b)) {
    return checked_pair(puzzle, spots.cells[a], spots.cells[b])
  }

  pairs = match take pair_up(spots, limits.max_table_mebibytes) {
    :apart(first, second) => return checked_pair(puzzle, first, second)
    :any_two_meet(table) => table
  }

  measures = Measures.new(puzzle.tray)
  first_try = greedy.search(spots, pairs, measures, limits.max_bytes)
  known: List<Tilt>? = match first_try.finding {
    :sequence(tilts) => tilts
    :out_of_memory => none
    :no_sequence => {
      check_table(proof_only(puzzle), spots, pairs)
      return Outcome { answer: :no_sequence, boards_stepped: first_try.boards_stepped }
    }
  }

  beams =
    widening.improve(Field.new(puzzle.tray, spots, pairs), known, limits.max_work, limits.max_bytes)
  best = beams.best

  // Without a sequence, the answer will say that any two droplets can meet. Checking that now lets
  // the table be freed before the last search.
  if best is none { check_table(proof_only(puzzle), spots, pairs) }
  verdict = judge(puzzle, best, limits)
  Outcome {
    ..verdict,
    boards_stepped: first_try.boards_stepped + beams.boards_stepped + verdict.boards_stepped,
  }
}

// Has the unpruned search look for a sequence that's shorter than the best so far.
fn judge(puzzle: Puzzle, best: List<Tilt>?, limits: Limits) -> Outcome {
  report = unpruned.search(puzzle, best?.size, limits.max_bytes)
  answer: Answer = match (report.finding, best) {
    (:shortest(tilts), _) | (:nothing, some(tilts)) => checked_sequence(puzzle, tilts, :shortest)
    (:nothing, none) => :no_sequence
    (:out_of_memory(ruled_out), some(tilts)) =>
      checked_sequence(puzzle, tilts, :unconfirmed(ruled_out))
    (:out_of_memory(ruled_out), none) => :undecided(ruled_out)
  }

  Outcome { answer, boards_stepped: report.boards_stepped }
}

fn check_table(puzzle: ProofOnly<Puzzle>, spots: Spots, pairs: PairTable) {
  proved require spots.describes(puzzle)

  if not audit.passes(puzzle, spots, pairs) { panic("the table of pairs is wrong") }
}

fn checked_sequence(puzzle: Puzzle, tilts: [Tilt], standing: Standing) -> Answer {
  end = rules.gathering_place(puzzle, tilts) else panic("a search's sequence doesn't gather")
  :gathered(tilts, end, standing)
}

fn checked_pair(puzzle: Puzzle, first: Cell, second: Cell) -> Outcome {
  if not puzzle.droplets.has(first) or not puzzle.droplets.has(second) {
    panic("a search named a cell that has no droplet")
  }

  placements = apart.placements_apart(puzzle.tray, first, second)
    else panic("a search is wrong: these droplets can meet")
  Outcome { answer: :pair_apart(first, second, placements), boards_stepped: 0 }
}
