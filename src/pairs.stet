// Works out which pairs of droplets can ever meet, and in how many tilts.
//
// The table grows with the square of the cells that it covers, so it only has the stops, and twins
// share a row. A row's distance from itself is then that between two of its twins.
import parallel
import sorted/numbers { sort_u32s }
import ./spots { Landings, Spot, Spots, is_winding, renumbered }
import ./triangle { Entry, Triangle }

// The table has a byte for each distance if they all fit. That isn't worth trying if one droplet
// can need this many tilts to get somewhere.
const long_journey = 200

// A round of the table's search takes in this many tilts. A block spans more of them in a maze.
const open_reach = 2
const winding_reach = 16

// Entries are collected about this many at a time, and then added up in vectors.
const buffer_size = 2048
const lanes = 32

// The pairs of this many stops fit in the buffer.
const few_limit = 64

// Crowded boards are measured a band of the table at a time, which then stays in the cache.
const band_entries = 1 << 19
const min_rows_per_band = 8
const min_pairs_per_job = 20_000
const max_jobs = 16

// The fewest tilts in which two droplets can meet. The largest but one stands for any longer
// distance too, so a distance is never an overestimate.
pub type Distance = u16

pub const cannot_meet: Distance = 0xffff

// What some pairs say about a board. If one of them can't meet, the rest means nothing.
pub data Spread { nearest: Distance = cannot_meet, farthest: Distance = 0, sum_of_squares: Int = 0 }

pub fn Spread.add(edit self, other: Spread) {
  @nearest = min(@nearest, other.nearest)
  @farthest = max(@farthest, other.farthest)
  if @farthest != cannot_meet { @sum_of_squares += other.sum_of_squares }
}

type Table = narrow(Triangle<u8>) | wide(Triangle<u16>)

pub type PairTable {
  row_of: List<u32>,  // This has an item for each stop, and they never fall.
  table: Table,
  pub readonly all_meet: Bool,
  pub readonly most_few: Size,  // This is 0 if the table is too large for a PairKey.
}

// Working space for measuring boards.
pub type Gauge { rows: List<u32>, narrow: List<u8>, wide: List<u16>, few: Box<Few> }

type Few {
  rows: [u32; few_limit + 16],
  row_starts: [u32; few_limit + 16],
  positions: [u32; buffer_size + 16],
}

pub fn Gauge.new() -> Gauge {
  Gauge {
    rows: [],
    narrow: List.filled(buffer_size + lanes, 0),
    wide: List.filled(buffer_size + lanes, 0),
    few: Box.of(Few {
      rows: [0; few_limit + 16],
      row_starts: [0; few_limit + 16],
      positions: [0; buffer_size + 16],
    }),
  }
}

// All that's needed to find a stop's entries.
pub type PairKey { row: u32, row_start: u32 }

pub fn PairTable.new(spots: Spots, tries_bytes: Bool? = none) -> PairTable {
  var row_of = List<u32>(), eldest = List<Int>(), shared_rows = List<u32>()
  for stop, is_twin in spots.is_twin {
    if is_twin { shared_rows.push(row_of[stop - 1]) } else { eldest.push(stop) }
    row_of.push(u32(eldest.size - 1))
  }

  landings = eldest.map(stop => renumbered(spots.landings[stop], row_of))
  reach = if is_winding(spots.journey, spots.stop_count()) { winding_reach } else { open_reach }
  if tries_bytes else (spots.journey < long_journey) {
    narrow = with_twins(triangle.measure<u8, 64>(landings, reach), landings, shared_rows)
    if not narrow.is_saturated {
      return PairTable {
        row_of,
        all_meet: narrow.all_meet,
        most_few: most_few(narrow.entries.size),
        table: :narrow(narrow),
      }
    }
  }

  wide = with_twins(triangle.measure<u16, 32>(landings, reach), landings, shared_rows)
  PairTable {
    row_of,
    all_meet: wide.all_meet,
    most_few: most_few(wide.entries.size),
    table: :wide(wide),
  }
}

fn most_few(entries: Size) -> Size {
  if entries < u32.max_value() { few_limit } else { 0 }
}

fn with_twins<T: Entry + Plain>(
  take measured: Triangle<T>,
  landings: [Landings],
  shared_rows: [u32],
) -> Triangle<T> {
  var table = measured
  for row in shared_rows {
    // Twins meet at the first tilt that moves them.
    can_move = landings[row].any(landing => landing != row)
    table.entries[table.row_starts[row] + row] =
      T.of_number(if can_move { T.most() - 1 } else { 0 })
    if not can_move { table.all_meet = false }
  }

  table
}

pub fn PairTable.distance(self, a: Spot, b: Spot) -> Distance {
  if a == b { return 0 }
  (row, column) = (@row_of[max(a, b)], @row_of[min(a, b)])
  match @table {
    :narrow(table) => distance_of<u8>(table.entries[table.row_starts[row] + column].number())
    :wide(table) => distance_of<u16>(table.entries[table.row_starts[row] + column].number())
  }
}

inline fn distance_of<T: Entry>(entry: u16) -> Distance {
  if entry == 0 { cannot_meet } else { T.most() - entry }
}

// Returns the first two of the puzzle's droplets that can never meet.
pub fn PairTable.first_pair_apart(self, spots: Spots) -> (Spot, Spot)? {
  if @all_meet { return none }

  // A droplet needn't start at a stop, so look one tilt ahead.
  for at, a in spots.start {
    for b in spots.start[at + 1..] {
      (from_a, from_b) = (spots.landings[a], spots.landings[b])
      if every way in 0..4 { @distance(from_a[way], from_b[way]) == cannot_meet } { return (a, b) }
    }
  }

  none
}

// Looks at every pair of some stops, which are in ascending order.
pub fn PairTable.spread(self, stops: [Spot], edit gauge: Gauge) -> Spread {
  gauge.rows.clear()
  for stop in stops { gauge.rows.push(@row_of[stop]) }
  is_large = stops.size * stops.size / 2 >= 2 * min_pairs_per_job
  match @table {
    :narrow(table) if is_large => spreads_in(table, [gauge.rows])[0]
    :wide(table) if is_large => spreads_in(table, [gauge.rows])[0]
    :narrow(table) => spread_from(table, gauge.rows, 0, edit gauge.narrow)
    :wide(table) => spread_from(table, gauge.rows, 0, edit gauge.wide)
  }
}

pub fn PairTable.key_of(self, spot: Spot) -> PairKey {
  if @most_few == 0 or spot >= @row_of.size { return PairKey { row: 0, row_start: 0 } }
  row = @row_of[spot]
  match @table {
    :narrow(table) => PairKey { row, row_start: u32(table.row_starts[row]) }
    :wide(table) => PairKey { row, row_start: u32(table.row_starts[row]) }
  }
}

// Looks at every pair of up to `most_few` stops, but not for the nearest. They're in any order, and
// each is given as a position in `keys`.
pub inline fn PairTable.spread_of_few(
  self,
  stops: [u32],
  keys: [PairKey],
  edit gauge: Gauge,
) -> Spread {
  match @table {
    :narrow(table) => few_in<u8>(table.entries, stops, keys, edit gauge.few, edit gauge.narrow)
    :wide(table) => few_in<u16>(table.entries, stops, keys, edit gauge.few, edit gauge.wide)
  }
}

simd fn few_in<T: Entry + Plain>(
  entries: [T],
  stops: [u32],
  keys: [PairKey],
  edit few: Few,
  edit buffer: [T],
) -> Spread {
  require stops.size <= few_limit

  for at, stop in stops {
    (few.rows[at], few.row_starts[at]) = (keys[stop].row, keys[stop].row_start)
  }

  // Rows are at least one entry long, so of the two ways round, the larger sum is the pair's
  // position.
  var count = 0
  for first in 0..stops.size by 16 {
    var rows = [u32(0); 16], row_starts = [u32(0); 16]
    for k in 0..16 { rows[k] = few.rows[first + k] }
    for k in 0..16 { row_starts[k] = few.row_starts[first + k] }
    for at in first + 1..stops.size {
      (row, row_start) = (few.rows[at], few.row_starts[at])
      edit out = few.positions[count..count + 16]
      var both = [u32(0); 16]
      for k in 0..16 { both[k] = max(row_start +% rows[k], row_starts[k] +% row) }
      for k in 0..16 { out[k] = both[k] }
      count += min(at - first, 16)
    }
  }

  edit found = buffer[..count]
  for at, position in few.positions[..count] { found[at] = entries[position] }
  add_up<T, 0>(edit buffer, count)
}

// Looks at every pair on each of several crowded boards, on all cores. A board's stops are in any
// order, and each is given as a position in `stops`.
pub fn PairTable.spreads(self, boards: [[u32]], stops: [Spot]) -> List<Spread> {
  rows = parallel.map(boards, board => {
    var own = board.map(at => @row_of[stops[at]])
    sort_u32s(edit own)
    own
  })

  match @table {
    :narrow(table) => spreads_in(table, rows)
    :wide(table) => spreads_in(table, rows)
  }
}

fn spreads_in<T: Entry + Plain>(table: Triangle<T>, boards: [List<u32>]) -> List<Spread> {
  jobs = (boards.sum(rows => rows.size * rows.size / 2) / min_pairs_per_job).clamp(1, max_jobs)
  most_bands = boards.sum(rows => rows.size) / (min_rows_per_band * boards.size)
  bands = max(min(table.entries.size / band_entries, most_bands), 1)

  // The jobs share out the bands, and the boards too if there aren't enough of those.
  band_jobs = min(jobs, bands)
  share = boards.size.ceil_div(jobs / band_jobs)
  parts = parallel.filled_by(boards.size.ceil_div(share) * band_jobs, job => {
    (own, place) = (boards.chunk_up_to(job / band_jobs, share), job % band_jobs)
    (first_band, end_band) = (bands * place / band_jobs, bands * (place + 1) / band_jobs)
    var spreads = List.filled(own.size, Spread {}), buffer = List<T>()
    low = first_row_of(first_band, bands, table.row_starts.size)
    var done = own.map(rows => count_below(rows, low))
    for band in first_band..end_band {
      high = first_row_of(band + 1, bands, table.row_starts.size)
      for at, rows in own {
        first = done[at]
        while done[at] < rows.size and rows[done[at] + (rows.size - done[at] - 1) % 4] < high {
          done[at] += 1 + (rows.size - done[at] - 1) % 4
        }

        if first < done[at] {
          spreads[at].add(spread_from(table, rows[..done[at]], first, edit buffer))
        }
      }
    }

    spreads
  })

  List.filled_by(boards.size, at => {
    var spread = Spread {}
    for part in parts.chunk(at / share, band_jobs) { spread.add(part[at % share]) }
    spread
  })
}

// The bands have equal areas.
fn first_row_of(band: Size, bands: Size, rows: Size) -> Size {
  (rows * rows * band / bands).isqrt()
}

// Counts the rows below a bound, less a few if that leaves the others in whole sets of four.
fn count_below(rows: [u32], bound: Size) -> Size {
  max(rows.size - (rows.size - rows.partition_point(row => row < bound)).round_up(4), 0)
}

// Looks at the pairs of rows whose later one is at `first` or after it.
simd fn spread_from<T: Entry + Plain>(
  table: Triangle<T>,
  rows: [u32],
  first: Size,
  edit buffer: List<T>,
) -> Spread {
  buffer.grow_to(buffer_size + 4 * rows.size + 2 * lanes, T.of_number(0))
  var spread = Spread {}, count = 0
  odd_end = first + (rows.size - first) % 4
  for at in first..odd_end {
    entries = table.entries[table.row_starts[rows[at]]..]
    for column in rows[..at] {
      buffer[count] = entries[column]
      count += 1
    }
  }

  for at in odd_end..rows.size by 4 {
    if count > buffer_size {
      spread.add(add_up<T, 1>(edit buffer, count))
      if spread.farthest == cannot_meet { return spread }
      count = 0
    }

    collect_four(table, rows[..at + 4], edit buffer[count..count + 4 * at + 6])
    count += 4 * at + 6
  }

  spread.add(add_up<T, 1>(edit buffer, count))
  spread
}

// Copies out the entries that pair each of the last four rows with all the rows before it.
inline fn collect_four<T: Plain>(table: Triangle<T>, rows: [u32], edit out: [T]) {
  at = rows.size - 4

  // The slices have one size, so a column needs just one test of its range.
  size = Int(rows[at + 3]) + 1
  a = table.entries[table.row_starts[rows[at]]..][..size]
  b = table.entries[table.row_starts[rows[at + 1]]..][..size]
  c = table.entries[table.row_starts[rows[at + 2]]..][..size]
  d = table.entries[table.row_starts[rows[at + 3]]..][..size]
  edit corner = out[4 * at..][..6]
  (corner[0], corner[1], corner[2]) = (b[rows[at]], c[rows[at]], d[rows[at]])
  (corner[3], corner[4], corner[5]) = (c[rows[at + 1]], d[rows[at + 1]], d[rows[at + 2]])

  edit rest = out[..4 * at]
  for i, column in rows[..at] {
    rest[4 * i] = a[column]
    rest[4 * i + 1] = b[column]
    rest[4 * i + 2] = c[column]
    rest[4 * i + 3] = d[column]
  }
}

// It finds the nearest only if `with_nearest` is 1.
inline fn add_up<T: Entry + Plain, with_nearest>(edit buffer: [T], count: Size) -> Spread {
  // The padding has a distance of 0, which wraps around to lose the contest for the nearest.
  edit padding = buffer[count..][..lanes]
  for k in 0..lanes { padding[k] = T.of_number(T.most()) }

  // The sums can't wrap: a byte's square fits in 16 bits, and a lane gets at most 2^15 entries.
  var below_nearest = [u16.max_value(); lanes], farthest = [u16(0); lanes], sum = u64(0)
  for part in buffer[..count.round_up(lanes)].chunks(1 << 19) {
    var lows = [u32(0); 16], highs = [u32(0); 16]
    for start in 0..part.size by lanes {
      entries = part[start..start + lanes]
      var distances = [u16(0); lanes], halves = [u16(0); lanes]
      for k in 0..lanes { distances[k] = T.most() - entries[k].number() }
      if with_nearest == 1 {
        for k in 0..lanes { below_nearest[k] = min(below_nearest[k], distances[k] -% 1) }
      }

      for k in 0..lanes { farthest[k] = max(farthest[k], distances[k]) }
      for k in 0..lanes { halves[k] = distances[k] *% distances[k] }
      for k in 0..16 { lows[k] = lows[k] +% u32(halves[k]) +% u32(halves[16 + k]) }
      if T.most() > 0xff {
        for k in 0..lanes {
          halves[k] = u16((u32(distances[k]) * u32(distances[k])) >> 16)
        }

        for k in 0..16 { highs[k] = highs[k] +% u32(halves[k]) +% u32(halves[16 + k]) }
      }
    }

    var sums = [u64(0); 8]
    for k in 0..8 { sums[k] = u64(lows[k]) + u64(lows[8 + k]) }
    if T.most() > 0xff {
      for k in 0..8 { sums[k] += (u64(highs[k]) + u64(highs[8 + k])) << 16 }
    }

    for k in 0..8 { sum = sum +% sums[k] }
  }

  var least = u16.max_value(), most = u16(0)
  if with_nearest == 1 {
    for k in 0..lanes { least = min(least, below_nearest[k]) }
  }

  for k in 0..lanes { most = max(most, farthest[k]) }
  Spread {
    nearest: if least >= T.most() - 1 { cannot_meet } else { least + 1 },
    farthest: if most == T.most() { cannot_meet } else { most },
    sum_of_squares: Int(sum),
  }
}
