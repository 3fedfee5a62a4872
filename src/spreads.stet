// Adds up the distances between all the droplets on a board, which is most of a beam's work. The
// droplets are given as rows of the table.
import parallel
import ./triangle { Entry, Triangle }

// Entries are collected about this many at a time, and then added up in vectors.
const buffer_size = 2048
const lanes = 32

// The pairs of this many stops fit in the buffer.
pub const few_limit = 64

// Crowded boards are measured a band of the table at a time, which then stays in the cache.
const band_entries = 1 << 19
const min_rows_per_band = 8
pub const min_pairs_per_job = 20_000
const max_jobs = 16

// The fewest tilts in which two droplets can meet. The largest but one stands for any longer
// distance too, so a distance is never an overestimate.
pub type Distance = u16

pub const cannot_meet: Distance = 0xffff

// What some pairs say about a board. If one of them can't meet, the rest means nothing.
pub data Spread {
  nearest: Distance = cannot_meet,
  farthest: Distance = 0,
  sum_of_squares: i128 = 0,
}

pub fn Spread.add(edit self, other: Spread) {
  @nearest = min(@nearest, other.nearest)
  @farthest = max(@farthest, other.farthest)
  if @farthest != cannot_meet { @sum_of_squares += other.sum_of_squares }
}

// Working space for a board with few droplets.
pub type Few {
  rows: [u32; few_limit + 16],
  row_starts: [u32; few_limit + 16],
  positions: [u32; buffer_size + 16],
}

pub fn Few.new() -> Few {
  Few {
    rows: [0; few_limit + 16],
    row_starts: [0; few_limit + 16],
    positions: [0; buffer_size + 16],
  }
}

pub fn new_buffer<T: Entry + Plain>() -> List<T> {
  List.filled(buffer_size + lanes, T.of_number(0))
}

// All that's needed to find a row's entries.
pub data PairKey { row: u32, row_start: u32 }

// Looks at every pair of a few rows, but not for the nearest. They're in any order, and each is
// given as a position in `keys`.
pub simd fn of_few<T: Entry + Plain>(
  entries: [T],
  stops: [u32],
  keys: [PairKey],
  edit few: Few,
  edit buffer: [T],
) -> Spread {
  require stops.size <= few_limit

  for at, stop in stops {
    (few.rows[at], few.row_starts[at]) = (keys[stop].row, keys[stop].row_start)
  }

  // Rows are at least one entry long, so of the two ways round, the larger sum is the pair's
  // position.
  var count = 0
  for first in 0..stops.size by 16 {
    var rows = [u32(0); 16], row_starts = [u32(0); 16]
    for k in 0..16 { rows[k] = few.rows[first + k] }
    for k in 0..16 { row_starts[k] = few.row_starts[first + k] }
    for at in first + 1..stops.size {
      (row, row_start) = (few.rows[at], few.row_starts[at])
      edit out = few.positions[count..count + 16]
      var both = [u32(0); 16]
      for k in 0..16 { both[k] = max(row_start +% rows[k], row_starts[k] +% row) }
      for k in 0..16 { out[k] = both[k] }
      count += min(at - first, 16)
    }
  }

  edit found = buffer[..count]
  for at, position in few.positions[..count] { found[at] = entries[position] }
  add_up<T, 0>(edit buffer, count)
}

// Looks at every pair on each of several boards, on all cores. Each board's rows are sorted.
pub fn of_crowds<T: Entry + Plain>(
  table: Triangle<T>,
  boards: [List<u32>],
  band_size: Size = band_entries,
) -> List<Spread> {
  jobs = (boards.sum(rows => rows.size * rows.size / 2) / min_pairs_per_job).clamp(1, max_jobs)
  most_bands = boards.sum(rows => rows.size) / (min_rows_per_band * boards.size)
  bands = max(min(table.entries.size / band_size, most_bands), 1)

  // The jobs share out the bands, and the boards too if there aren't enough of those.
  band_jobs = min(jobs, bands)
  share = boards.size.ceil_div(jobs / band_jobs)
  parts = parallel.filled_by(boards.size.ceil_div(share) * band_jobs, job => {
    (own, place) = (boards.chunk_up_to(job / band_jobs, share), job % band_jobs)
    (first_band, end_band) = (bands * place / band_jobs, bands * (place + 1) / band_jobs)
    var spreads = List.filled(own.size, Spread {}), buffer = List<T>()
    low = first_row_of(first_band, bands, table.row_starts.size)
    var done = own.map(rows => count_below(rows, low))
    for band in first_band..end_band {
      high = first_row_of(band + 1, bands, table.row_starts.size)
      for at, rows in own {
        first = done[at]
        while done[at] < rows.size and rows[set_end(rows, done[at]) - 1] < high {
          done[at] = set_end(rows, done[at])
        }

        if first < done[at] {
          spreads[at].add(of_sorted(table, rows[..done[at]], first, edit buffer))
        }
      }
    }

    spreads
  })

  List.filled_by(boards.size, at => {
    var spread = Spread {}
    for part in parts.chunk(at / share, band_jobs) { spread.add(part[at % share]) }
    spread
  })
}

// The bands have equal areas.
fn first_row_of(band: Size, bands: Size, rows: Size) -> Size {
  (rows * rows * band / bands).isqrt()
}

// Rows are taken in sets of four, counted from the last. This returns the end of one row's set.
inline fn set_end(rows: [u32], at: Int) -> Int { at + 1 + (rows.size - at - 1) % 4 }

// Counts the rows below a bound, less a few if that leaves the others in whole sets of four.
fn count_below(rows: [u32], bound: Size) -> Size {
  max(rows.size - (rows.size - rows.partition_point(row => row < bound)).round_up(4), 0)
}

// Looks at the pairs of sorted rows whose later one is at `first` or after it.
pub simd fn of_sorted<T: Entry + Plain>(
  table: Triangle<T>,
  rows: [u32],
  first: Size,
  edit buffer: List<T>,
) -> Spread {
  buffer.grow_to(buffer_size + 4 * rows.size + 2 * lanes, T.of_number(0))
  var spread = Spread {}, count = 0
  odd_end = first + (rows.size - first) % 4
  for at in first..odd_end {
    entries = table.entries[table.row_starts[rows[at]]..]
    for column in rows[..at] {
      buffer[count] = entries[column]
      count += 1
    }
  }

  for at in odd_end..rows.size by 4 {
    if count > buffer_size {
      spread.add(add_up<T, 1>(edit buffer, count))
      if spread.farthest == cannot_meet { return spread }
      count = 0
    }

    collect_four(table, rows[..at + 4], edit buffer[count..count + 4 * at + 6])
    count += 4 * at + 6
  }

  spread.add(add_up<T, 1>(edit buffer, count))
  spread
}

// Copies out the entries that pair each of the last four rows with all the rows before it.
inline fn collect_four<T: Plain>(table: Triangle<T>, rows: [u32], edit out: [T]) {
  at = rows.size - 4

  // The slices have one size, so a column needs just one test of its range.
  size = Int(rows[at + 3]) + 1
  a = table.entries[table.row_starts[rows[at]]..][..size]
  b = table.entries[table.row_starts[rows[at + 1]]..][..size]
  c = table.entries[table.row_starts[rows[at + 2]]..][..size]
  d = table.entries[table.row_starts[rows[at + 3]]..][..size]
  edit corner = out[4 * at..][..6]
  (corner[0], corner[1], corner[2]) = (b[rows[at]], c[rows[at]], d[rows[at]])
  (corner[3], corner[4], corner[5]) = (c[rows[at + 1]], d[rows[at + 1]], d[rows[at + 2]])

  edit rest = out[..4 * at]
  for i, column in rows[..at] {
    rest[4 * i] = a[column]
    rest[4 * i + 1] = b[column]
    rest[4 * i + 2] = c[column]
    rest[4 * i + 3] = d[column]
  }
}

// It finds the nearest only if `with_nearest` is 1.
inline fn add_up<T: Entry + Plain, with_nearest>(edit buffer: [T], count: Size) -> Spread {
  // The padding has a distance of 0, which wraps around to lose the contest for the nearest.
  edit padding = buffer[count..][..lanes]
  for k in 0..lanes { padding[k] = T.of_number(T.most()) }

  // The low and high halves of the squares are added up apart. A lane gets at most 2^15 of those
  // from a part, so it can't wrap, and nor can the total of fewer than 2^32 squares.
  var below_nearest = [u16.max_value(); lanes], farthest = [u16(0); lanes], sum = u64(0)
  for part in buffer[..count.round_up(lanes)].chunks(1 << 19) {
    var lows = [u32(0); 16], highs = [u32(0); 16]
    for start in 0..part.size by lanes {
      entries = part[start..start + lanes]
      var distances = [u16(0); lanes], halves = [u16(0); lanes]
      for k in 0..lanes { distances[k] = T.most() - entries[k].number() }
      if with_nearest == 1 {
        for k in 0..lanes { below_nearest[k] = min(below_nearest[k], distances[k] -% 1) }
      }

      for k in 0..lanes { farthest[k] = max(farthest[k], distances[k]) }
      for k in 0..lanes { halves[k] = distances[k] *% distances[k] }
      for k in 0..16 { lows[k] = lows[k] +% u32(halves[k]) +% u32(halves[16 + k]) }
      if T.most() > 0xff {
        for k in 0..lanes {
          halves[k] = u16((u32(distances[k]) * u32(distances[k])) >> 16)
        }

        for k in 0..16 { highs[k] = highs[k] +% u32(halves[k]) +% u32(halves[16 + k]) }
      }
    }

    var sums = [u64(0); 8]
    for k in 0..8 { sums[k] = u64(lows[k]) + u64(lows[8 + k]) }
    if T.most() > 0xff {
      for k in 0..8 { sums[k] += (u64(highs[k]) + u64(highs[8 + k])) << 16 }
    }

    for k in 0..8 { sum = sum +% sums[k] }
  }

  var least = u16.max_value(), most = u16(0)
  if with_nearest == 1 {
    for k in 0..lanes { least = min(least, below_nearest[k]) }
  }

  for k in 0..lanes { most = max(most, farthest[k]) }
  Spread {
    nearest: if least >= T.most() - 1 { cannot_meet } else { least + 1 },
    farthest: if most == T.most() { cannot_meet } else { most },
    sum_of_squares: sum,
  }
}
