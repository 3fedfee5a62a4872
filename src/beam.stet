// Looks for a short sequence by tilting many boards in step, and keeping only the most promising
// after each tilt. It can miss a sequence, so nothing is concluded from its finding none.
import ./bitboard { Scratch, Stepper }
import ./board_tree { BoardTree, hash_of }
import ./pairs { PairTable, Gauge, Spread }
import ./spots { Spot }
import ./tray { Tilt }

// Work is counted and not timed, so that the answer is the same on every machine. A unit is about
// the cost of looking up one pair.
const work_per_board = 200
const work_per_word = 4

// A level is split the same way on any number of cores, which keeps ties in the same order.
const max_workers = 32
const min_parents_per_worker = 8

const prefetch_distance = 16

pub data Limits { width: Size, shorter_than: Size?, max_work: Int, max_bytes: Int }

pub data Report {
  tilts: List<Tilt>? = none,
  was_full: Bool = false,  // Unless it was, a wider beam would do just the same.
  boards_stepped: Int = 0,
  work: Int = 0,
}

// A child that's worth ranking. Its board is number `position` in its worker's `boards`.
type Candidate { score: Int, fingerprint: u64, parent: Int, position: u32, worker: u8, tilt: Tilt }

// Tilts and scores a share of each level.
type Worker {
  number: u8,
  scratch: Scratch,
  gauge: Gauge = Gauge.new(),
  stops: List<Spot> = [],
  fingerprints: List<u64> = [],
  hashes: List<u64> = [],
  candidates: List<Candidate> = [],
  boards: List<u64> = [],
  work: Int = 0,
}

// The tree has a one-word fingerprint in place of each board that was ever kept. That's enough
// here, since a collision only loses a candidate. The level has the newest of them in full.
type Beam { words: Size, level: List<u64>, tree: BoardTree }

// Squares make the beam work on distant pairs before they're all that's left. Without the division,
// it would rush to merge whatever is nearest. Only a single droplet scores 0.
fn score(spread: Spread, droplets: Size) -> Int {
  if droplets == 1 { 0 } else { spread.sum_of_squares / (droplets - 1) }
}

// Returns about how much memory a beam needs for each unit of its width, after so many tilts. A
// board is held beside its four children and their ranks, and leaves its fingerprint in the tree.
pub fn bytes_per_width(words: Size, length: Size) -> Int { 5 * 8 * words + 4 * 96 + 48 * length }

pub fn search(stepper: Stepper, pairs: PairTable, start: [u64], limits: Limits) -> Report {
  require limits.width > 0, bitboard.count_droplets(start) > 1

  var beam = Beam { words: stepper.words, level: start, tree: BoardTree.new([hash_of(start)]) }
  var workers = List.filled_by(
    min(max_workers, limits.width.ceil_div(min_parents_per_worker)),
    number => Worker { number: u8(number), scratch: stepper.scratch() },
  )
  var ranked = List<Candidate>(), report = Report {}
  too_long = limits.shorter_than else Int.max_value()
  for length in 1..too_long {
    count = beam.size()
    if count == 0 or report.work >= limits.max_work { break }
    if count * bytes_per_width(stepper.words, length) > limits.max_bytes { break }

    share = max(min_parents_per_worker, count.ceil_div(workers.size))
    edit busy = workers[..count.ceil_div(share)]
    busy.parallel_each((number, edit worker) => {
      (first, end) = (number * share, min((number + 1) * share, count))
      worker.expand(stepper, pairs, beam, first, end, too_long - 1 - length)
    })

    report.boards_stepped += 4 * count
    report.work += busy.sum(worker => worker.work)
    ranked.clear()
    for worker in busy { ranked.extend(worker.candidates) }
    ranked.sort_by_int(candidate => candidate.score)
    if ranked.first() is some(best) and best.score == 0 {
      report.tilts = beam.tree.tilts_to(best.parent) + [best.tilt]
      break
    }

    beam.keep_best(ranked, busy, limits.width)
    if beam.size() == limits.width { report.was_full = true }
  }

  report
}

fn Beam.size(self) -> Size { @level.size / @words }

fn Beam.keep_best(edit self, ranked: [Candidate], workers: [Worker], width: Size) {
  @level.clear()
  for rank, candidate in ranked {
    if ranked.get(rank + prefetch_distance) is some(later) {
      @tree.prefetch(hash_of([later.fingerprint]))
      workers[later.worker].boards.prefetch(later.position * @words)
    }

    if @level.size == width * @words { break }
    key = [candidate.fingerprint]
    if not @tree.add(key, hash_of(key), candidate.parent, candidate.tilt) { continue }
    start = candidate.position * @words
    @level.extend(workers[candidate.worker].boards[start..start + @words])
  }
}

// Makes candidates of the children of the level's boards from `first` up to `end`. A child is no
// use if some pair on it needs more than `tilts_left` to meet.
simd fn Worker.expand(
  edit self,
  stepper: Stepper,
  pairs: PairTable,
  beam: Beam,
  first: Int,
  end: Int,
  tilts_left: Int,
) {
  @candidates.clear()
  @boards.clear()
  words = stepper.words
  @work = 4 * (end - first) * (work_per_board + work_per_word * words)
  first_parent = beam.tree.size() - beam.size() + first
  parents = beam.level[first * words..end * words]
  stepper.each_tilted_batch(parents, edit @scratch, (offset, tilt, batch) => {
    @fingerprints.clear()
    for board in batch.chunks(words) { @fingerprints.push(hash_of(board)) }
    beam.tree.prepare(@fingerprints, edit @hashes)
    for at, fingerprint in @fingerprints {
      if beam.tree.has([fingerprint], @hashes[at]) { continue }
      board = batch[at * words..(at + 1) * words]
      measured = pairs.spread_of_board(board, edit @stops, edit @gauge)
      @work += @stops.size * @stops.size / 2
      spread = measured else continue
      if spread.farthest > tilts_left { continue }
      @boards.extend(board)
      @candidates.push(Candidate {
        score: score(spread, @stops.size),
        fingerprint,
        parent: first_parent + offset + at,
        position: u32(@candidates.size),
        worker: @number,
        tilt,
      })
    }
  })
}
