// Measures how many tilts every pair of states needs to meet.
//
// A pair is one tilt further than the nearest of the four pairs that the tilts take it to. The
// table is cut into square blocks whose rows are one vector long, so applying that rule to a row
// takes a few shuffles. A visit to a block applies it until nothing changes, and wakes the blocks
// that read what did change. Any order of visits ends in the same table, and doing the nearest
// pairs first just saves visits.
//
// A strip is the run of states along one side of a block. Numbering the states so that most tilts
// stay in a strip saves visits too.
import parallel

// A state is a row of the table. These are the states that the tilts take one to.
pub type NextStates = [u32; 4]

// The jobs of a batch run side by side, and don't see each other's results.
const max_jobs = 8
const blocks_per_job = 96
const min_blocks_per_job = 4

// Blocks are visited a few rows of them at a time, since neighbors read the same blocks.
const max_band_strips = 8

// An entry is its type's largest number minus a distance. So the table starts as zeros, and a pair
// that never meets stays 0.
pub trait Entry {
  most() -> u16
  of_number(number: u16) -> Self
  number(self) -> u16
  farther(self) -> Self  // This is the entry of a pair that's one tilt further.
  place(self) -> Int     // This reads an entry as the number of a lane in a vector of them.
}

// Bytes lose the distances that don't fit, so a table of them is only right if no entry is 1.
pub u8 is Entry {
  fn most() -> u16 { 0xff }
  fn of_number(number: u16) -> u8 { u8(number) }
  fn number(self) -> u16 { self }
  fn farther(self) -> u8 { @saturating_sub(1) }
  fn place(self) -> Int { Int(self & 63) }
}

// Here, an entry of 1 stands for any longer distance too.
pub u16 is Entry {
  fn most() -> u16 { 0xffff }
  fn of_number(number: u16) -> u16 { number }
  fn number(self) -> u16 { self }
  fn farther(self) -> u16 { max(@saturating_sub(1), min(self, 1)) }
  fn place(self) -> Int { Int(self & 31) }
}

// The entry for a and b, where b <= a, is at row_starts[a] + b.
pub data Triangle<T> { row_starts: List<Int>, entries: List<T>, all_meet: Bool, is_saturated: Bool }

// A shuffle says which of a strip's n states one tilt takes into one strip, and where.
type Shuffle<T, n> {
  lanes: [T; n],  // For each state that lands there, this is its landing's place in that strip.
  keep: [T; n],   // This is the largest entry for those states, and 0 for the others.
}

// A bridge is all that one tilt takes from a strip into `strip`, which may be the same one.
type Bridge<T, n> {
  shuffle: Shuffle<T, n>,
  movers: u64,       // This has a bit for each state that the shuffle keeps.
  places: List<u8>,  // These are their landings, with no repeats.
  strip: Int,
}

// The same bridge, as its other strip sees it. `places` has a bit for each landing, and `slot` is
// the bridge's position among its tilt's bridges.
type BackBridge { strip: Int, places: u64, slot: Int }

// The lists have an item for each tilt.
type Strip<T, n> {
  inner: [Shuffle<T, n>; 4],  // These are the bridges to the strip itself.
  // These are the same by state, with n for a state that leaves the strip.
  inner_rows: [[u8; 4]; n],
  readers: [u64; n],  // For each state, this has a bit for each of the strip's that lands on it.
  bridges: List<List<Bridge<T, n>>>,
  back_bridges: List<List<BackBridge>>,
}

// The pairs of two strips, where columns <= rows. A block on the diagonal has both its halves.
type Block { rows: u32, columns: u32 }

inline fn Block.number(self) -> Int { Int(@rows) * (Int(@rows) + 1) / 2 + @columns }

inline fn block_of(a: Int, b: Int) -> Block {
  Block { rows: u32(max(a, b)), columns: u32(min(a, b)) }
}

// What has changed around a block since its last visit.
type News {
  best: u16 = 0,    // This is the best of the changed entries, or 0 if the block is asleep.
  routes: u64 = 0,  // This has the `route_bit` of each pair of bridges that leads to a change.
}

// Pairs of bridges may share a bit, which only costs a needless read.
inline fn route_bit(way: Int, row_slot: Int, column_slot: Int) -> u64 {
  u64(1) << (16 * (way & 3) + 4 * (row_slot & 3) + (column_slot & 3))
}

// A tilt, and the positions of one of its bridges for a block's rows and for its columns.
type Route { way: Int, row_slot: Int, column_slot: Int }

// Each job has its own rows of the table.
type Job<T> {
  visits: List<(Block, u64)> = [],  // Each has its news's routes.
  changed: List<Block> = [],
  entries: List<T> = [],  // These are the changed blocks' new entries.
  woken: List<(Block, News)> = [],
  routes: List<Route> = [],
  next_routes: List<Route> = [],
}

// The table, a block at a time, and the blocks that have news.
type Search<T, n> {
  strips: List<Strip<T, n>>,
  entries: List<T>,
  news: List<News>,
  awake: List<Block>,
  jobs: List<Job<T>>,
}

// A row of a block has n entries. A round visits the blocks whose news is within `reach` tilts of
// the best.
pub fn measure<T: Entry + Plain + Ordered, n>(landings: [NextStates], reach: Int) -> Triangle<T> {
  var search = new_search<T, n>(landings)
  while search.awake.map(block => search.news[block.number()].best).max() is some(best) {
    due = search.awake.filter(block => search.news[block.number()].best > Int(best) - reach)
    search.awake.retain(block => search.news[block.number()].best <= Int(best) - reach)
    visit_round<T, n>(edit search, due)
  }

  var entries = take search.entries
  bounds = List.filled_by(search.strips.size + 1, strip => block_of(strip, 0).number() * n * n)
  extremes = parallel.map_parts(edit entries, bounds, (strip, edit part) => {
    lay_out_rows<T, n>(edit part, strip * n, landings.size)
  })

  Triangle {
    row_starts: List.filled_by(landings.size, row => bounds[row / n] + row % n * (row / n + 1) * n),
    entries,
    all_meet: not extremes.any(found => found.0),
    is_saturated: extremes.any(found => found.1),
  }
}

fn new_search<T: Entry + Plain, n>(landings: [NextStates]) -> Search<T, n> {
  strips = make_strips<T, n>(landings)
  block_count = block_of(strips.size, 0).number()
  var entries = List.filled(block_count * n * n, T.of_number(0))

  // A page that's read before it's written is mapped twice.
  entries.parallel_chunks(1 << 21, (_, edit part) => {
    for at in 0..part.size by n * n { part[at] = T.of_number(0) }
  })

  var news = List.filled(block_count, News {})
  awake = List.filled_by(strips.size, strip => block_of(strip, strip))
  for block in awake { news[block.number()].best = T.most() }
  Search { strips, entries, news, awake, jobs: List.filled(max_jobs, Job<T> {}) }
}

fn visit_round<T: Entry + Plain + Ordered, n>(edit search: Search<T, n>, take blocks: List<Block>) {
  strip_count = search.strips.size
  band_strips = (strip_count / (4 * max_jobs)).clamp(1, max_band_strips)
  var due = blocks
  due.sort_by_int(block => {
    (Int(block.rows) / band_strips * strip_count + block.columns) * band_strips
      + Int(block.rows) % band_strips
  })

  shares = share_out(due, band_strips)
  var bounds = shares.map(
    share => block_of(Int(share[0].rows) / band_strips * band_strips, 0).number() * n * n
  )
  bounds.push(search.entries.size)
  batches = due.size.ceil_div(shares.size * blocks_per_job)
  for batch in 0..batches {
    for at, share in shares {
      edit visits = search.jobs[at].visits
      visits.clear()
      for block in share[share.size * batch / batches..share.size * (batch + 1) / batches] {
        visits.push((block, replace(edit search.news[block.number()], News {}).routes))
      }
    }

    run_batch<T, n>(search.strips, edit search.entries, bounds, edit search.jobs[..shares.size])
    for job in search.jobs[..shares.size] {
      for (block, latest) in job.woken {
        edit known = search.news[block.number()]
        if known.best == 0 { search.awake.push(block) }
        known = News { best: max(known.best, latest.best), routes: known.routes | latest.routes }
      }
    }
  }
}

// Each job reads the whole table, and then writes to its own part, between two of the bounds.
fn run_batch<T: Entry + Plain + Ordered, n>(
  strips: [Strip<T, n>],
  edit entries: [T],
  bounds: [Int],
  edit jobs: [Job<T>],
) {
  jobs.parallel_each((_, edit job) => job.run<n>(strips, entries))
  parallel.parts(edit entries, bounds, (at, edit part) => {
    for done, block in jobs[at].changed {
      start = block.number() * n * n - bounds[at]
      part[start..start + n * n].copy_from(jobs[at].entries.chunk(done, n * n))
    }
  })
}

// Cuts sorted blocks into about equal shares, each of whole bands.
fn share_out(blocks: [Block], band_strips: Int) -> List<[Block]> {
  var shares = List<[Block]>(), start = 0
  while start < blocks.size {
    wanted = max((blocks.size - start).ceil_div(max_jobs - shares.size), min_blocks_per_job)
    last_band = Int(blocks[min(start + wanted, blocks.size) - 1].rows) / band_strips
    end = blocks.partition_point(block => Int(block.rows) / band_strips <= last_band)
    shares.push(blocks[start..end])
    start = end
  }

  shares
}

fn make_strips<T: Entry + Plain, n>(landings: [NextStates]) -> List<Strip<T, n>> {
  nothing = [T.of_number(0); n]
  unused = Bridge {
    shuffle: Shuffle { lanes: nothing, keep: nothing },
    movers: 0,
    places: [],
    strip: 0,
  }

  var strips = List.filled(landings.size.ceil_div(n), Strip<T, n> {
    inner: [unused.shuffle; 4],
    inner_rows: [[u8(n); 4]; n],
    readers: [0; n],
    bridges: List.filled(4, List<Bridge<T, n>>()),
    back_bridges: List.filled(4, List<BackBridge>()),
  })

  for number in 0..strips.size {
    for way in 0..4 {
      var bridges = List<Bridge<T, n>>()
      for from, landing in landings.chunk_up_to(number, n) {
        (strip, to) = (Int(landing[way]) / n, Int(landing[way]) % n)
        slot = bridges.find_where(bridge => bridge.strip == strip) else bridges.size
        if slot == bridges.size { bridges.push(Bridge { ..unused, strip }) }
        edit bridge = bridges[slot]
        bridge.shuffle.lanes[from] = T.of_number(u16(to))
        bridge.shuffle.keep[from] = T.of_number(T.most())
        bridge.movers |= u64(1) << from
        bridge.places.push_unique(u8(to))
        if strip == number {
          strips[number].inner_rows[from][way] = u8(to)
          strips[number].readers[to] |= u64(1) << from
        }
      }

      for slot, bridge in bridges {
        if bridge.strip == number { strips[number].inner[way] = bridge.shuffle }
        places = bridge.places.sum(place => u64(1) << place)
        strips[bridge.strip].back_bridges[way].push(BackBridge { strip: number, places, slot })
      }

      strips[number].bridges[way] = bridges
    }
  }

  strips
}

fn Job.run<T: Entry + Plain + Ordered, n>(edit self, strips: [Strip<T, n>], entries: [T]) {
  zero = T.of_number(0)
  @changed.clear()
  @woken.clear()
  @entries.grow_to(@visits.size * n * n, zero)

  // The last row stays 0, for the states that leave their strip.
  var work = [[zero; n]; n + 1], offers = [[zero; n]; n], flipped = [zero; n * n]
  if @visits.first() is some(first) { look_ahead<T, n>(strips, entries, first, edit @next_routes) }
  for at, (block, _) in @visits {
    swap(edit @routes, edit @next_routes)
    if @visits.get(at + 1) is some(next) {
      look_ahead<T, n>(strips, entries, next, edit @next_routes)
    }

    (rows, columns) = (strips[block.rows], strips[block.columns])
    for route in @routes {
      (row_bridge, bridge) =
        (rows.bridges[route.way][route.row_slot], columns.bridges[route.way][route.column_slot])
      other = entries.chunk(block_of(row_bridge.strip, bridge.strip).number(), n * n)
      if row_bridge.strip >= bridge.strip {
        pull_rows<T, n>(edit offers, other, row_bridge, bridge)
      } else {
        flip<T, n>(other, row_bridge.places, bridge.places, edit flipped)
        pull_rows<T, n>(edit offers, flipped, row_bridge, bridge)
      }
    }

    before = entries.chunk(block.number(), n * n)
    var stale = take_offers<T, n>(edit offers, before, rows, edit work)
    if block.rows == block.columns {
      for row in 0..n { work[row][row] = T.of_number(T.most()) }
      stale = u64.max_value() >> (64 - n)
    }

    settle<T, n>(edit work, stale, rows, columns)
    (changed_rows, changed_columns, best) =
      save<T, n>(work, before, edit @entries.chunk(@changed.size, n * n))
    if changed_rows == 0 { continue }
    @changed.push(block)
    wake_readers<T, n>(strips, block, changed_rows, changed_columns, best, edit @woken)
  }
}

fn wake_readers<T, n>(
  strips: [Strip<T, n>],
  block: Block,
  changed_rows: u64,
  changed_columns: u64,
  best: u16,
  edit woken: List<(Block, News)>,
) {
  for way in 0..4 {
    for a in strips[block.rows].back_bridges[way] {
      if a.places & changed_rows == 0 { continue }
      for b in strips[block.columns].back_bridges[way] {
        if b.places & changed_columns == 0 or (a.strip == block.rows and b.strip == block.columns) {
          continue
        }

        var routes = u64(0)
        if a.strip >= b.strip { routes |= route_bit(way, a.slot, b.slot) }
        if a.strip <= b.strip { routes |= route_bit(way, b.slot, a.slot) }
        woken.push((block_of(a.strip, b.strip), News { best, routes }))
      }
    }
  }
}

// Lists the routes that a visit has to read, and starts to fetch their rows.
fn look_ahead<T: Plain, n>(
  strips: [Strip<T, n>],
  entries: [T],
  visit: (Block, u64),
  edit routes: List<Route>,
) {
  (block, wanted) = visit
  routes.clear()
  for way in 0..4 {
    for row_slot, row_bridge in strips[block.rows].bridges[way] {
      for column_slot, bridge in strips[block.columns].bridges[way] {
        if wanted & route_bit(way, row_slot, column_slot) == 0 { continue }
        routes.push(Route { way, row_slot, column_slot })
        start = block_of(row_bridge.strip, bridge.strip).number() * n * n
        rows = if row_bridge.strip >= bridge.strip {
          row_bridge.places[..]
        } else {
          bridge.places[..]
        }

        for row in rows { entries.prefetch(start + Int(row) * n) }
      }
    }
  }

  for row in 0..n { entries.prefetch((block.number() * n + row) * n) }
}

inline fn each_bit(bits: u64, visit: fn(Int)) {
  var left = bits
  while left != 0 {
    visit(left.trailing_zeros())
    left &= left - 1
  }
}

// Swaps the rows and columns of a block, as far as they're wanted.
fn flip<T: Plain, n>(block: [T], rows: [u8], columns: [u8], edit flipped: [T; n * n]) {
  require block.size == n * n

  for column in columns {
    from = block.chunk(column, n)
    edit to = flipped[column..][..n * n - n + 1]
    for row in rows { to[Int(row) * n] = from[row] }
  }
}

inline fn row_at<T: Entry + Plain, n>(entries: [T], row: Int) -> [T; n] {
  from = entries[row * n..row * n + n]
  var lanes = [T.of_number(0); n]
  for k in 0..n { lanes[k] = from[k] }
  lanes
}

// Raises each lane of `best` to the entry of `from` that the shuffle takes it to.
inline fn pull<T: Entry + Plain + Ordered, n>(
  edit best: [T; n],
  from: [T; n],
  shuffle: Shuffle<T, n>,
) {
  var moved = [T.of_number(0); n]
  for k in 0..n { moved[k] = from[shuffle.lanes[k].place()] }
  for k in 0..n { best[k] = max(best[k], min(moved[k], shuffle.keep[k])) }
}

// Offers each of a block's rows the entries that one route takes it to, in another block.
simd fn pull_rows<T: Entry + Plain + Ordered, n>(
  edit offers: [[T; n]; n],
  other: [T],
  row_bridge: Bridge<T, n>,
  bridge: Bridge<T, n>,
) {
  require other.size == n * n

  each_bit(row_bridge.movers, from => {
    var best = offers[from]
    pull<T, n>(
      edit best,
      row_at<T, n>(other, row_bridge.shuffle.lanes[from].place()),
      bridge.shuffle,
    )
    offers[from] = best
  })
}

inline fn differences<T: Plain + Ordered, n>(a: [T; n], b: [T; n]) -> u64 {
  var bits = u64(0)
  for k in 0..n {
    bits |= if a[k] == b[k] { 0 } else { u64(1) << k }
  }

  bits
}

// Starts `work` as the better of what's known and what's offered, and clears the offers. Returns a
// bit for each row that reads one that has changed.
simd fn take_offers<T: Entry + Plain + Ordered, n>(
  edit offers: [[T; n]; n],
  before: [T],
  rows: Strip<T, n>,
  edit work: [[T; n]; n + 1],
) -> u64 {
  require before.size == n * n

  var stale = u64(0)
  for row, edit offer in offers[..] {
    known = row_at<T, n>(before, row)
    var lanes = offer
    offer = [T.of_number(0); n]
    for k in 0..n { lanes[k] = max(known[k], lanes[k].farther()) }
    stale |= rows.readers[row] * u64(Int(differences<T, n>(lanes, known) != 0))
    work[row] = lanes
  }

  stale
}

// Applies the rule within a block, until no row is stale.
simd fn settle<T: Entry + Plain + Ordered, n>(
  edit work: [[T; n]; n + 1],
  first_stale: u64,
  rows: Strip<T, n>,
  columns: Strip<T, n>,
) {
  var stale = first_stale
  while stale != 0 {
    sweep = stale
    each_bit(sweep, row => {
      var best = [T.of_number(0); n]
      for way in 0..4 {
        pull<T, n>(edit best, work[rows.inner_rows[row][way]], columns.inner[way])
      }

      known = work[row]
      for k in 0..n { best[k] = max(known[k], best[k].farther()) }
      work[row] = best
      stale &= ~(u64(1) << row)
      stale |= rows.readers[row] * u64(Int(differences<T, n>(best, known) != 0))
    })
  }
}

// Copies the work out. Returns a bit for each row and each column that has changed, and the best of
// the changed entries.
simd fn save<T: Entry + Plain + Ordered, n>(
  work: [[T; n]; n + 1],
  before: [T],
  edit after: [T],
) -> (u64, u64, u16) {
  require before.size == n * n, after.size == n * n

  zero = T.of_number(0)
  var changed_rows = u64(0), changed_columns = u64(0), gain = [zero; n]
  for row, lanes in work[..n] {
    known = row_at<T, n>(before, row)
    changes = differences<T, n>(lanes, known)
    for k in 0..n {
      gain[k] = max(gain[k], if lanes[k] == known[k] { zero } else { lanes[k] })
    }

    edit target = after[row * n..row * n + n]
    for k in 0..n { target[k] = lanes[k] }
    changed_rows |= u64(Int(changes != 0)) << row
    changed_columns |= changes
  }

  (changed_rows, changed_columns, largest<T, n>(gain).number())
}

inline fn largest<T: Entry + Plain + Ordered, n>(lanes: [T; n]) -> T {
  var most = T.of_number(0)
  for k in 0..n { most = max(most, lanes[k]) }
  most
}

// Turns a row of blocks into rows of the table, and returns whether it has an entry of 0, and of 1.
simd fn lay_out_rows<T: Entry + Plain + Ordered, n>(
  edit part: [T],
  first_row: Int,
  states: Size,
) -> (Bool, Bool) {
  blocks = copy part
  size = part.size / n
  var has_zero = false, has_one = false
  for row in 0..min(n, states - first_row) {
    edit entries = part.chunk(row, size)
    for column in 0..size / n {
      lanes = row_at<T, n>(blocks, column * n + row)
      edit target = entries.chunk(column, n)
      for k in 0..n { target[k] = lanes[k] }
    }

    var least = T.of_number(T.most())
    for entry in entries[..first_row + row] { least = min(least, entry) }
    has_zero |= least.number() == 0
    has_one |= least.number() <= 1 and entries[..first_row + row].has(T.of_number(1))
  }

  (has_zero, has_one)
}
