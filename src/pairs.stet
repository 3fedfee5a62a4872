// Works out which pairs of droplets can ever meet, and in how many tilts.
//
// The table grows with the square of the cells that it covers, so it only has the stops, and twins
// share a row. A row's distance from itself is then that between two of its twins.
import parallel
import sorted/numbers { sort_u32s }
import ./spots { Spot, Spots, is_winding, renumbered }
import ./spreads { Distance, Few, PairKey, Spread, cannot_meet, few_limit, min_pairs_per_job }
import ./tray { Cell }
import ./triangle { Entry, NextStates, Triangle }

// The table has a byte for each distance if they all fit. That isn't worth trying if one droplet
// can need this many tilts to get somewhere.
const long_journey = 200

// A round of the table's search takes in this many tilts. A block spans more of them in a maze.
const open_reach = 2
const winding_reach = 16

type Table = narrow(Triangle<u8>) | wide(Triangle<u16>)

pub type PairTable {
  row_of: List<u32>,  // This has an item for each stop, and they never fall.
  table: Table,
  pub readonly all_meet: Bool,
  pub readonly most_few: Size,  // This is 0 if the table is too large for a PairKey.
}

// Working space for measuring boards.
pub type Gauge { rows: List<u32>, narrow: List<u8>, wide: List<u16>, few: Box<Few> }

// Where one tilt leaves the puzzle's droplets. The first two lists have an item for each stop.
type Puddles {
  droplets: List<List<Spot>>,
  parted: List<Size>,  // This many droplets can no longer meet those that landed here.
  wet: List<Spot>,     // These stops have droplets.
}

// What the table says of a puzzle's droplets.
pub type Pairing = apart(first: Cell, second: Cell) | any_two_meet(PairTable)

// This is a refusal, and says nothing about the tray.
pub data TableTooLarge { mebibytes: Int }

pub TableTooLarge is Shown {
  fn text(self) -> LogLine {
    "the table of pairs needs {@mebibytes} MiB, which is more than --table-memory allows"
  }
}

pub fn Gauge.new() -> Gauge {
  Gauge {
    rows: [],
    narrow: spreads.new_buffer<u8>(),
    wide: spreads.new_buffer<u16>(),
    few: Box.of(Few.new()),
  }
}

// Estimates the table's size, at two bytes for each pair of rows. One byte may turn out to do.
pub fn table_mebibytes(spots: Spots) -> Int {
  rows = spots.is_twin.count(is_twin => not is_twin)
  (rows * rows).ceil_div(1 << 20)
}

// Makes the table unless it's over the limit, and finds the first two droplets that can never meet.
pub fn pair_up(spots: Spots, max_mebibytes: Int) -> Pairing {
  mebibytes = table_mebibytes(spots)
  if mebibytes > max_mebibytes { fail TableTooLarge { mebibytes } }
  pairs = PairTable.new(spots)
  match pairs.first_pair_apart(spots) {
    some((a, b)) => :apart(spots.cells[a], spots.cells[b])
    none => :any_two_meet(pairs)
  }
}

// `tries_bytes` overrides the guess about whether the distances will fit in bytes.
pub fn PairTable.new(spots: Spots, tries_bytes: Bool? = none) -> PairTable {
  var row_of = List<u32>(), eldest = List<Int>(), shared_rows = List<u32>()
  for stop, is_twin in spots.is_twin {
    if is_twin { shared_rows.push(row_of[stop - 1]) } else { eldest.push(stop) }
    row_of.push(u32(eldest.size - 1))
  }

  landings = eldest.map(stop => renumbered(spots.landings[stop], row_of))
  reach = if is_winding(spots.journey, spots.stop_count()) { winding_reach } else { open_reach }
  if tries_bytes else (spots.journey < long_journey) {
    narrow = with_twins(triangle.measure<u8, 64>(landings, reach), landings, shared_rows)
    if not narrow.is_saturated {
      return PairTable {
        row_of,
        all_meet: narrow.all_meet,
        most_few: most_few(narrow.entries.size),
        table: :narrow(narrow),
      }
    }
  }

  wide = with_twins(triangle.measure<u16, 32>(landings, reach), landings, shared_rows)
  PairTable {
    row_of,
    all_meet: wide.all_meet,
    most_few: most_few(wide.entries.size),
    table: :wide(wide),
  }
}

fn most_few(entries: Size) -> Size {
  if entries < u32.max_value() { few_limit } else { 0 }
}

fn with_twins<T: Entry + Plain>(
  take measured: Triangle<T>,
  landings: [NextStates],
  shared_rows: [u32],
) -> Triangle<T> {
  var table = measured
  for row in shared_rows {
    // Twins meet at the first tilt that moves them.
    can_move = landings[row].any(landing => landing != row)
    table.entries[table.row_starts[row] + row] =
      T.of_number(if can_move { T.most() - 1 } else { 0 })
    if not can_move { table.all_meet = false }
  }

  table
}

pub fn PairTable.stop_count(self) -> Size { @row_of.size }

// The distance that the table has for two stops, whether or not that's right.
pub spec fn PairTable.listed(self, a: Int, b: Int) -> Int {
  if a == b { 0 } else { @listed_in_order(max(a, b), min(a, b)) }
}

spec fn PairTable.listed_in_order(self, later: Int, earlier: Int) -> Int {
  opaque

  (row, column) = (@row_of.get(later) else 0, @row_of.get(earlier) else 0)
  match @table {
    :narrow(table) =>
      distance_of<u8>(table.entries.get((table.row_starts.get(row) else 0) + column) else 0)
    :wide(table) =>
      distance_of<u16>(table.entries.get((table.row_starts.get(row) else 0) + column) else 0)
  }
}

// The table has these two spots, and says that they can meet.
pub spec fn PairTable.says_meet(self, a: Int, b: Int) -> Bool {
  a == b or (max(a, b) < @stop_count() and @listed(a, b) != cannot_meet)
}

pub spec fn PairTable.says_meet_later(self, spots: Spots, a: Spot, b: Spot) -> Bool {
  spots.landings.get(a) is some(from_a)
    and spots.landings.get(b) is some(from_b)
    and any way in 0..4 { @says_meet(from_a[way], from_b[way]) }
}

pub spec fn PairTable.says_any_two_meet(self, spots: Spots) -> Bool {
  @all_meet or every at in 0..spots.start.size, later in at + 1..spots.start.size {
    @says_meet_later(spots, spots.start[at], spots.start[later])
  }
}

pub inline fn PairTable.distance(self, a: Spot, b: Spot) -> Distance {
  claim result == @listed(a, b) and (a == b or max(a, b) < @stop_count())

  if a == b { return 0 }
  (row, column) = (@row_of[max(a, b)], @row_of[min(a, b)])
  match @table {
    :narrow(table) => distance_of<u8>(table.entries[table.row_starts[row] + column].number())
    :wide(table) => distance_of<u16>(table.entries[table.row_starts[row] + column].number())
  }
}

inline fn distance_of<T: Entry>(entry: u16) -> Distance {
  if entry == 0 { cannot_meet } else { T.most() - entry }
}

// Returns the first two of the puzzle's droplets that can never meet.
pub fn PairTable.first_pair_apart(self, spots: Spots) -> (Spot, Spot)? {
  claim if result is none { @says_any_two_meet(spots) }

  if @all_meet { return none }

  // A droplet needn't start at a stop, so look one tilt ahead.
  by_way = List.filled_by(4, way => @puddles(spots, way))
  for at, a in spots.start {
    // An open tray has far more droplets than stops, and too many to try every pair. So only try
    // those that one tilt parts from this one, and choose the tilt that parts the fewest.
    parted = List.filled_by(4, way => by_way[way].parted[spots.landings[a][way]])
    way = parted.find_min_by(count => count) else panic("there are four tilts")
    if @meets_all(spots, a, way, by_way[way]) { continue }
    b = spots.start[at + 1..].first_where(later => not @meets_later(spots, a, later))
      else panic("an earlier pair was missed")
    return (a, b)
  }

  none
}

fn PairTable.puddles(self, spots: Spots, way: Size) -> Puddles {
  require way < 4
  claim result.are_right(self, spots, way)

  var droplets = List.filled(@stop_count(), List<Spot>())
  for _done, droplet in spots.start {
    invariant every at in 0.._done { has_landed(droplets, spots, spots.start[at], way) }

    droplets[spots.landings[droplet][way]].push(droplet)
  }

  stops = List.filled_by(droplets.size, stop => Spot(stop))
  wet = stops.filter(stop => not droplets[stop].is_empty())
  prove every stop in 0..droplets.size { droplets[stop].is_empty() or wet.has(stops[stop]) }
  parted = @count_parted(droplets, wet)
  prove every a in spots.start, b in spots.start {
    if parted.get(spots.landings[a][way]) == 0 { @says_meet_later(spots, a, b) }
  }

  Puddles { droplets, parted, wet }
}

// `wet` is in ascending order, so this reads the table along its rows.
fn PairTable.count_parted(self, droplets: [List<Spot>], wet: [Spot]) -> List<Size> {
  proved require every stop in wet { stop < droplets.size and droplets[stop].size > 0 }
  claim every a in wet, b in wet { @is_counted(result, a, b) }

  var parted = List<Size>.filled(droplets.size, 0)
  for at, stop in wet {
    for other in wet[..at] {
      invariant every i in 0..at, j in 0..i { @is_counted(parted, wet[i], wet[j]) }

      if @distance(stop, other) != cannot_meet { continue }
      parted[stop] += droplets[other].size
      parted[other] += droplets[stop].size
    }
  }

  parted
}

spec fn PairTable.is_counted(self, parted: [Size], a: Spot, b: Spot) -> Bool {
  @says_meet(a, b) or (parted.get(a) != 0 and parted.get(b) != 0)
}

spec fn has_landed(droplets: [List<Spot>], spots: Spots, a: Spot, way: Int) -> Bool {
  require 0 <= way < 4

  spots.landings.get(a) is some(ends) and droplets.get(ends[way]) is some(puddle) and puddle.has(a)
}

spec fn Puddles.are_right(self, table: PairTable, spots: Spots, way: Int) -> Bool {
  require 0 <= way < 4

  every a in spots.start {
    has_landed(@droplets, spots, a, way)
      and @wet.has(spots.landings[a][way])
      and if @parted.get(spots.landings[a][way]) == 0 { table.says_meets_all(spots, a) }
  }
}

spec fn PairTable.says_meets_all(self, spots: Spots, a: Spot) -> Bool {
  every b in spots.start { @says_meet_later(spots, a, b) }
}

fn PairTable.meets_all(self, spots: Spots, a: Spot, way: Size, puddles: Puddles) -> Bool {
  proved require way < 4, spots.start.has(a), puddles.are_right(self, spots, way)
  claim if result { @says_meets_all(spots, a) }

  stop = spots.landings[a][way]
  puddles.parted[stop] == 0 or puddles.wet.all(other => {
    @distance(stop, other) != cannot_meet
      or puddles.droplets[other].all(b => @meets_later(spots, a, b))
  })
}

inline fn PairTable.meets_later(self, spots: Spots, a: Spot, b: Spot) -> Bool {
  claim result == @says_meet_later(spots, a, b)

  (from_a, from_b) = (spots.landings[a], spots.landings[b])
  any way in 0..4 { @distance(from_a[way], from_b[way]) != cannot_meet }
}

// Looks at every pair of some stops, which are in ascending order.
pub fn PairTable.spread(self, stops: [Spot], edit gauge: Gauge) -> Spread {
  gauge.rows.clear()
  for stop in stops { gauge.rows.push(@row_of[stop]) }
  is_large = stops.size * stops.size / 2 >= 2 * min_pairs_per_job
  match @table {
    :narrow(table) if is_large => spreads.of_crowds(table, [gauge.rows])[0]
    :wide(table) if is_large => spreads.of_crowds(table, [gauge.rows])[0]
    :narrow(table) => spreads.of_sorted(table, gauge.rows, 0, edit gauge.narrow)
    :wide(table) => spreads.of_sorted(table, gauge.rows, 0, edit gauge.wide)
  }
}

// The key means nothing for a spot that isn't a stop.
pub fn PairTable.key_of(self, spot: Spot) -> PairKey {
  if @most_few == 0 or spot >= @row_of.size { return PairKey { row: 0, row_start: 0 } }
  row = @row_of[spot]
  match @table {
    :narrow(table) => PairKey { row, row_start: u32(table.row_starts[row]) }
    :wide(table) => PairKey { row, row_start: u32(table.row_starts[row]) }
  }
}

// Looks at every pair of up to `most_few` stops, but not for the nearest. They're in any order, and
// each is given as a position in `keys`.
pub inline fn PairTable.spread_of_few(
  self,
  stops: [u32],
  keys: [PairKey],
  edit gauge: Gauge,
) -> Spread {
  match @table {
    :narrow(table) =>
      spreads.of_few<u8>(table.entries, stops, keys, edit gauge.few, edit gauge.narrow)
    :wide(table) => spreads.of_few<u16>(table.entries, stops, keys, edit gauge.few, edit gauge.wide)
  }
}

// Looks at every pair on each of several crowded boards, on all cores. A board's stops are in any
// order, and each is given as a position in `stops`.
pub fn PairTable.spread_of_each(self, boards: [[u32]], stops: [Spot]) -> List<Spread> {
  rows = parallel.map(boards, board => {
    var own = board.map(at => @row_of[stops[at]])
    sort_u32s(edit own)
    own
  })

  match @table {
    :narrow(table) => spreads.of_crowds(table, rows)
    :wide(table) => spreads.of_crowds(table, rows)
  }
}
