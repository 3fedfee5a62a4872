// Works out which pairs of droplets can ever meet, and in how many tilts.
//
// The table grows with the square of the cells that it covers, so it only has the stops: the cells
// where some sequence of one or more tilts leaves a droplet.
import parallel
import ./bitboard
import ./rules { slide }
import ./tray { Cell, Puzzle, Tilt }

const pairs_per_job = 4096
const prefetch_distance = 16

// Stops are numbered in reading order.
pub type Stop = u32

// The fewest tilts in which two droplets can meet.
pub type Distance = u16

const cannot_meet: Distance = 0xffff

// This stands for any longer distance too, so a distance is never an overestimate.
const far: Distance = cannot_meet - 1

// What the pairs on a board say about it.
pub data Spread { droplets: Int, nearest: Distance, farthest: Distance, sum_of_squares: Int }

pub type PairTable {
  stop_at: List<Stop>,        // This has an item for each cell, but only a stop's means anything.
  distances: List<Distance>,  // This is the lower triangle of the table, a row at a time.
}

pub fn PairTable.new(puzzle: Puzzle) -> PairTable {
  stops = find_stops(puzzle)
  var stop_at = List.filled(puzzle.tray.tiles.size, Stop.max_value())
  for stop, cell in stops { stop_at[cell] = Stop(stop) }

  sources = Tilt.all.map(tilt => {
    var by_landing = List.filled(stops.size, List<Stop>())
    for stop, cell in stops {
      by_landing[stop_at[slide(puzzle.tray, cell, tilt)]].push(Stop(stop))
    }

    by_landing
  })

  PairTable { stop_at, distances: find_distances(sources, stops.size) }
}

inline fn PairTable.stop(self, cell: Int) -> Stop { @stop_at[cell] }

// Returns the first two of the puzzle's droplets that can never meet.
pub fn PairTable.first_pair_apart(self, puzzle: Puzzle) -> (Cell, Cell)? {
  if not @distances.has(cannot_meet) { return none }

  // A droplet needn't start at a stop, so look one tilt ahead.
  cells = puzzle.droplets.keys().sorted()
  landings = cells.map(cell => Tilt.all.map(tilt => @stop(slide(puzzle.tray, cell, tilt))))
  for a, from_a in landings {
    for b in a + 1..landings.size {
      if @are_apart(from_a, landings[b]) { return (cells[a], cells[b]) }
    }
  }

  none
}

fn PairTable.are_apart(self, from_a: [Stop], from_b: [Stop]) -> Bool {
  every way in 0..Tilt.all.size {
    @distances[position(from_a[way], from_b[way])] == cannot_meet
  }
}

// Looks at the pairs on a board that has been tilted at least once, and returns none if one of them
// can never meet. It leaves the droplets' stops in `stops`.
pub simd fn PairTable.spread(self, board: [u64], edit stops: List<Stop>) -> Spread? {
  stops.clear()
  bitboard.each_droplet(board, cell => stops.push(@stop(cell)))

  var nearest = cannot_meet, farthest = Distance(0), sum_of_squares = 0
  for at, stop in stops {
    row = @distances[row_start(stop)..]
    for earlier in stops[..at] {
      distance = row[earlier]
      nearest = min(nearest, distance)
      farthest = max(farthest, distance)
      sum_of_squares += Int(distance) * distance
    }

    if farthest == cannot_meet { return none }
  }

  Spread { droplets: stops.size, nearest, farthest, sum_of_squares }
}

fn find_stops(puzzle: Puzzle) -> List<Cell> {
  var stops = Set<Cell>(), waiting = puzzle.droplets.keys()
  while waiting.pop() is some(cell) {
    for tilt in Tilt.all {
      landing = slide(puzzle.tray, cell, tilt)
      if stops.add(landing) { waiting.push(landing) }
    }
  }

  stops.into_list().sorted()
}

// Searches backward from the pairs that have already met, so one search measures every pair.
// sources[tilt][stop] lists the stops that the tilt takes to that one.
fn find_distances(sources: [List<List<Stop>>], stop_count: Size) -> List<Distance> {
  var distances = List.filled(row_start(Stop(stop_count)), cannot_meet)
  var newest = List.filled_by(stop_count, stop => (Stop(stop), Stop(stop)))
  for (a, b) in newest { distances[position(a, b)] = 0 }

  var distance = Distance(0)
  while not newest.is_empty() {
    distance = min(distance + 1, far)

    // All cores look for the next pairs, and then one writes them down and drops the repeats.
    jobs = newest.chunks(pairs_per_job).list()
    found = parallel.map(jobs, pairs => unmeasured_sources(sources, distances, pairs))
    newest.clear()
    for pairs in found {
      for at, (a, b) in pairs {
        if pairs.get(at + prefetch_distance) is some((c, d)) { distances.prefetch(position(c, d)) }
        if distances[position(a, b)] != cannot_meet { continue }
        distances[position(a, b)] = distance
        newest.push((a, b))
      }
    }
  }

  distances
}

// Lists the pairs that one tilt takes to any of these, and that have no distance yet.
fn unmeasured_sources(
  sources: [List<List<Stop>>],
  distances: [Distance],
  pairs: [(Stop, Stop)],
) -> List<(Stop, Stop)> {
  var found = List<(Stop, Stop)>()
  for (a, b) in pairs {
    for by_landing in sources {
      if by_landing[b].is_empty() { continue }
      for from_a in by_landing[a] {
        for from_b in by_landing[b] {
          if distances[position(from_a, from_b)] == cannot_meet { found.push((from_a, from_b)) }
        }
      }
    }
  }

  found
}

inline fn row_start(stop: Stop) -> Int { Int(u64(stop) * (u64(stop) + 1) / 2) }

inline fn position(a: Stop, b: Stop) -> Int { row_start(max(a, b)) + min(a, b) }
