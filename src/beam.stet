// Looks for a short sequence by tilting many boards in step, and keeping only the most promising
// after each tilt. It can miss a sequence, so nothing is concluded from its finding none.
//
// Each board is tilted as a bitboard, and its children's droplets are listed to be scored. Most
// children are then dropped, so one that's kept is only noted as its parent's droplets and a tilt,
// and is drawn again from those when its turn comes.
import parallel
import random
import ./boards { Lane, Lanes, Lister, Stepper, group_size }
import ./fingerprints { Fingerprints, fingerprint_of }
import ./layout { Bit }
import ./measures { Measures, work_to_score }
import ./pairs { Gauge, PairTable }
import ./spots { Spot, Spots, renumbered }
import ./spreads { PairKey, Spread, cannot_meet }
import ./tray { Tilt, Tray }

// A level is split the same way on any number of cores, which keeps ties in the same order.
// Changing these changes answers.
const max_workers = 32
const min_parents_per_worker = 8

// The score that a child needs is first guessed from about this many.
const sample_size = 1024

const children_per_group = 4 * group_size

// This is the score of a child that has been seen before, or can't be gathered in time.
const useless = Int.max_value()

pub data Limits { width: Size, shorter_than: Size?, max_work: Int, max_bytes: Int }

pub data Report {
  tilts: List<Tilt>? = none,
  was_full: Bool = false,  // Unless it was, a wider beam would do just the same.
  boards_stepped: Int = 0,
  work: Int = 0,
}

// What all the beams on one tray share. The last four lists have an item for each bit of a board.
pub type Field {
  pub readonly measures: Measures,
  stepper: Stepper,
  pairs: read PairTable,
  start: List<Bit>,
  spot_at: List<Spot>,
  keys: List<u64>,  // A board's fingerprint is the sum of its droplets' keys.
  pair_keys: List<PairKey>,
  landings: List<[Bit; 4]>,
}

// A board, as a run of one worker's droplets and a tilt to give them. `link` is 4 times that run's
// position in its level, plus the tilt.
type Origin { start: Size = 0, size: u32 = 0, link: u32 = 0 }

type Child { score: Int = useless, fingerprint: u64 = 0, origin: Origin = Origin {} }

// A child whose droplets are being listed, with the sum of their keys.
type Draft { start: Size = 0, end: Size = 0, sum: u64 = 0 }

// Tilts and scores a share of each level.
type Worker {
  lister: Lister,
  gauge: Gauge = Gauge.new(),
  droplets: List<Bit> = [],  // The first `used` are the droplets of this share's boards.
  used: Size = 0,
  listed: List<Bit> = [],                // These are the droplets of one group's children.
  children: List<Child> = [],            // These are in the search's order.
  crowded: List<(Int, List<Bit>)> = [],  // These children have yet to be scored.
  work: Int = 0,
}

// `seen` has a fingerprint in place of each board that was ever kept. That's enough here, since a
// collision only loses a candidate.
type Beam {
  level: List<Origin>,
  droplets: List<List<Bit>>,  // Each worker has left its droplets of the level before,
  last_share: Size,           // which it had this many boards of.
  links: List<List<u32>>,     // Each level after the start has a list.
  seen: Fingerprints<1>,
}

pub fn Field.new(tray: Tray, spots: Spots, pairs: PairTable) -> Field {
  var rng = random.new(0)
  stepper = Stepper.new(tray)
  bit_of = spots.cells.map(cell => stepper.layout.bit_of(cell))
  var spot_at = List.filled(64 * stepper.layout.words, Spot.max_value())
  for spot, bit in bit_of { spot_at[bit] = Spot(spot) }
  Field {
    measures: Measures.new(tray),
    pairs,
    start: spots.start.map(spot => bit_of[spot]),
    keys: spot_at.map(_ => rng.next()),
    pair_keys: spot_at.map(spot => pairs.key_of(spot)),
    landings: spot_at.map(spot => {
      if spot == Spot.max_value() { [0; 4] } else { renumbered(spots.landings[spot], bit_of) }
    }),
    spot_at,
    stepper,
  }
}

// Squares make the beam work on distant pairs before they're all that's left. Without the division,
// it would rush to merge whatever is nearest. Only a single droplet scores 0. A child is no use if
// some pair on it needs more than `tilts_left` to meet.
inline fn score(spread: Spread, droplets: Size, tilts_left: Int) -> Int {
  if spread.farthest == cannot_meet or spread.farthest > tilts_left { return useless }
  if droplets == 1 { 0 } else { Int(spread.sum_of_squares / (droplets - 1)) }
}

pub fn search(field: Field, limits: Limits) -> Report {
  require limits.width > 0, field.start.size > 1

  worker_count = min(max_workers, limits.width.ceil_div(min_parents_per_worker))
  var workers = List.filled_by(worker_count, _ => { Worker { lister: field.stepper.lister() } })

  var beam = Beam.new(field, worker_count), report = Report {}
  too_long = limits.shorter_than else Int.max_value()
  for length in 1..too_long {
    count = beam.level.size
    if count == 0 or report.work >= limits.max_work { break }
    if count * field.measures.bytes_per_width(length) > limits.max_bytes { break }

    share = max(min_parents_per_worker, count.ceil_div(workers.size))
    tilts_left = too_long - 1 - length
    edit busy = workers[..count.ceil_div(share)]
    busy.parallel_each(
      (number, edit worker) => worker.expand(field, beam, number, share, tilts_left)
    )
    score_crowded(field, edit busy, tilts_left)
    report.boards_stepped += 4 * count
    report.work += busy.sum(worker => worker.work)
    if beam.keep_best(busy, limits.width) {
      report.tilts = beam.tilts_to_best()
      break
    }

    for number, edit worker in busy { swap(edit worker.droplets, edit beam.droplets[number]) }
    beam.last_share = share
    if beam.level.size == limits.width { report.was_full = true }
  }

  report
}

fn Beam.new(field: Field, workers: Size) -> Beam {
  var droplets = List.filled(workers, List<Bit>()), seen = Fingerprints.new<1>(0), sum = u64(0)
  droplets[0].extend(field.start)
  for bit in field.start { sum = sum +% field.keys[bit] }
  seen.add_all([fingerprint_of(sum)], _ => {})
  Beam { level: [Origin { size: u32(field.start.size) }], droplets, last_share: 1, links: [], seen }
}

fn Beam.tilts_to_best(self) -> List<Tilt> {
  var tilts = List<Tilt>(), at = 0
  for links in reverse @links {
    tilts.push(Tilt.all[links[at] % 4])
    at = links[at] / 4
  }

  tilts.reversed()
}

inline fn Beam.droplets_of(self, origin: Origin) -> [Bit] {
  @droplets[Int(origin.link / 4) / @last_share][origin.start..origin.start + origin.size]
}

// Makes the next level of the best different children. Returns true if the first is one droplet.
fn Beam.keep_best(edit self, workers: [Worker], width: Size) -> Bool {
  var is_new = List<Bool>()
  @level.clear()

  // Most children are too poor to be worth sorting, unless the guess turns out to be too low.
  cutoff = guess_cutoff(workers, width)
  for (low, high) in [(0, cutoff), (cutoff, useless)] {
    if @level.size == width or low == high { break }
    ranked = rank(workers, low, high)
    if ranked.first() is some(best) and best.score == 0 {
      @links.push([best.origin.link])
      return true
    }

    var done = 0
    while done < ranked.size and @level.size < width {
      next = ranked[done..].first_items(width - @level.size)
      done += next.size
      is_new.clear()
      is_new.grow_to(next.size, true)
      @seen.add_all(next.map(child => child.fingerprint), repeat => {
        is_new[repeat.position] = false
      })

      for at, child in next {
        if is_new[at] { @level.push(child.origin) }
      }
    }
  }

  @links.push(@level.map(origin => origin.link))
  false
}

// Returns a score that somewhat more than `width` children are probably below.
fn guess_cutoff(workers: [Worker], width: Size) -> Int {
  total = workers.sum(worker => worker.children.size)
  if total < 2 * sample_size { return useless }

  // The step is odd, so that it doesn't keep to one tilt.
  step = (total / sample_size) | 1
  var scores = List<Int>()
  for worker in workers {
    for at in 0..worker.children.size by step { scores.push(worker.children[at].score) }
  }

  scores.sort_by_int(score => score)
  scores.get((width + width / 4) * scores.size / total) else useless
}

// Sorts the children whose scores are from `low` up to `high`. Ties stay in the search's order.
fn rank(workers: [Worker], low: Int, high: Int) -> List<Child> {
  var ranked = List<Child>()
  if workers.sum(worker => worker.children.size) < 2 * sample_size {
    for worker in workers { choose(worker.children, low, high, edit ranked) }
  } else {
    chosen = parallel.map(workers, worker => {
      var own = List<Child>()
      choose(worker.children, low, high, edit own)
      own
    })

    ranked.reserve(chosen.sum(own => own.size))
    for own in chosen { ranked.extend(own) }
  }

  ranked.sort_by_int(child => child.score)
  ranked
}

fn choose(children: [Child], low: Int, high: Int, edit chosen: List<Child>) {
  var count = chosen.size
  chosen.grow_by(children.count(child => (low <= child.score) & (child.score < high)) + 1, Child {})
  for child in children {
    chosen[count] = child
    count += Int((low <= child.score) & (child.score < high))
  }

  chosen.truncate(count)
}

fn score_crowded(field: Field, edit workers: [Worker], tilts_left: Int) {
  var lists = List<[Bit]>()
  for worker in workers {
    for (_, droplets) in worker.crowded { lists.push(droplets) }
  }

  if lists.is_empty() { return }
  measured = field.pairs.spread_of_each(lists, field.spot_at)
  var done = 0
  for edit worker in workers {
    for (position, droplets) in worker.crowded {
      worker.children[position].score = score(measured[done], droplets.size, tilts_left)
      done += 1
    }
  }
}

// Makes the children of one share of the level.
simd fn Worker.expand(
  edit self,
  field: Field,
  beam: Beam,
  number: Int,
  share: Size,
  tilts_left: Int,
) {
  parents = beam.level.chunk_up_to(number, share)
  @work = 4 * parents.size * field.measures.work_to_step()
  @children.clear()
  @children.grow_to(4 * parents.size, Child {})
  @crowded.clear()
  @used = 0
  @droplets.grow_to(parents.sum(origin => Int(origin.size)), 0)
  for first in 0..parents.size by group_size {
    group = parents[first..].first_items(group_size)
    for origin in parents[first + group.size..].first_items(group_size) {
      droplets = beam.droplets_of(origin)
      droplets.prefetch(0)
      droplets.prefetch(droplets.size - 1)
    }

    var runs = [Origin {}; group_size], drafts = [Draft {}; children_per_group]
    @lister.redraw((edit bits) => {
      for lane, origin in group {
        size = draw(field, beam, origin, edit bits, lane, edit @droplets[@used..])
        runs[lane] = Origin { start: @used, size: u32(size) }
        @used += size
      }
    })

    @lister.survey(@droplets[runs[0].start..@used])

    // All the children are listed before any is looked up, which gives its slot time to arrive.
    @list_children(field, beam, runs, edit drafts)
    var fresh = [u8(0); children_per_group], count = 0
    for way in 0..4 {
      for at in way * group_size..way * group_size + group.size {
        fresh[count] = u8(at)
        count += Int(not beam.seen.has(fingerprint_of(drafts[at].sum)))
      }
    }

    for at in fresh[..count] {
      (way, lane, draft) = (Int(at) / group_size, Int(at) % group_size, drafts[at])
      position = field.measures.position(first + lane, way, parents.size)
      droplets = @listed[draft.start..draft.end]
      @work += work_to_score(droplets.size)
      edit child = @children[position]
      child.fingerprint = fingerprint_of(draft.sum)
      child.origin = Origin { ..runs[lane], link: u32(4 * (number * share + first + lane) + way) }
      if droplets.size > field.pairs.most_few {
        @crowded.push((position, droplets))
      } else {
        spread = field.pairs.spread_of_few(droplets, field.pair_keys, edit @gauge)
        child.score = score(spread, droplets.size, tilts_left)
      }
    }
  }
}

// Draws a board in one lane of a group. Lists its droplets too, and returns their number.
inline fn draw(
  field: Field,
  beam: Beam,
  origin: Origin,
  edit group: [Lanes],
  lane: Lane,
  edit droplets: [Bit],
) -> Size {
  (is_start, way) = (beam.links.is_empty(), origin.link % 4)
  landings = field.landings[..]
  var count: Size = 0
  for from in beam.droplets_of(origin) {
    bit = if is_start { from } else { landings[from][way] }
    droplets[count] = bit
    count += Int(boards.put(bit, edit group, lane))
  }

  count
}

inline fn Worker.list_children(
  edit self,
  field: Field,
  beam: Beam,
  runs: [Origin; group_size],
  edit drafts: [Draft; children_per_group],
) {
  // A child has no more droplets than its parent.
  var room: Size = 0
  for at, edit draft in drafts[..] {
    (draft.start, draft.end) = (room, room)
    room += runs[at % group_size].size
  }

  @listed.grow_to(room, 0)
  edit listed = @listed[..]
  keys = field.keys[..]
  for way in 0..4 {
    edit own = drafts[way * group_size..][..group_size]
    field.stepper.each_tilted_droplet(way, edit @lister, (lane, bit) => {
      edit draft = own[lane]
      listed[draft.end] = bit
      draft.end += 1
      draft.sum = draft.sum +% keys[bit]
    })

    for draft in own { beam.seen.prefetch(fingerprint_of(draft.sum)) }
  }
}
