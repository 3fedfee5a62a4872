// Numbers the cells that a droplet can be on, and tabulates where each tilt takes it.
import ./rules { cells_ahead, slide, step }
import ./tray { Cell, Puzzle, Tilt, Tray }

// A cell that isn't a wall. The first spots are the stops: those where some sequence of one or more
// tilts leaves a droplet. Stops that are a tilt apart mostly have close numbers, which only matters
// for speed.
pub type Spot = u32

// The spot that each tilt takes a droplet to, in the order of Tilt.all.
pub type Landings = [Spot; 4]

// The same as cells, which is how they're known before the spots are numbered.
pub type SlideEnds = [u32; 4]

pub type Spots {
  pub readonly cells: List<Cell>,
  pub readonly landings: List<Landings>,
  pub readonly start: List<Spot>,  // These are the puzzle's droplets, in reading order.

  // Twins are stops that no other stop leads to, and that each tilt either leaves alone or takes to
  // the same cell, as in the middle of a corridor. This says if each is a twin of the one before
  // it.
  pub readonly is_twin: List<Bool>,

  // About the most tilts that one droplet needs to get somewhere.
  pub readonly journey: Size,
}

pub fn Spots.stop_count(self) -> Size { @is_twin.size }

// Each spot is a different cell, and its landings are those of the plain rules.
pub spec fn Spots.follows_rules(self, tray: Tray) -> Bool {
  @landings.size == @cells.size
    and (every a in 0..@cells.size, b in 0..a { @cells[a] != @cells[b] })
    and every spot in 0..@cells.size, way in 0..4 {
      @cells.get(@landings[spot][way]) == slide(tray, @cells[spot], Tilt.all[way])
    }
}

pub spec fn Spots.describes(self, puzzle: Puzzle) -> Bool {
  @follows_rules(puzzle.tray)
    and (every spot in @start { @cells.get(spot) is some(cell) and puzzle.droplets.has(cell) })
    and every cell in puzzle.droplets {
      any spot in @start { @cells.get(spot) == cell }
    }
}

pub fn Spots.new(puzzle: Puzzle) -> Spots {
  claim result.describes(puzzle)

  tray = puzzle.tray
  ends = slide_ends(tray)
  droplets = puzzle.sorted_droplets()
  (cells, is_twin, journey) = arrange(tray, ends, droplets)
  spot_at = numbers_of(cells, ends.size)
  landings = cells.map(cell => landings_of(ends[cell], cells, spot_at))
  start = droplets.map(cell => spot_of(cell, cells, spot_at))
  prove every at in 0..droplets.size { cells.get(start[at]) == droplets[at] }
  Spots { cells, landings, start, is_twin, journey }
}

// The same numbers, for just those of the droplets that are on these cells.
pub fn Spots.starting_from(self, droplets: Set<Cell>) -> Spots {
  Spots { ..self, start: @start.filter(spot => droplets.has(@cells[spot])) }
}

// Puts the open cells in order, and gives `is_twin` and `journey`. No proof relies on this.
fn arrange(tray: Tray, ends: [SlideEnds], droplets: [Cell]) -> (List<Cell>, List<Bool>, Size) {
  is_stop = find_stops(ends, droplets)

  var cells = List<Cell>(), has_source = List.filled(ends.size, false)
  for cell, to in ends {
    if not is_stop[cell] { continue }
    cells.push(cell)
    for end in to { has_source[end] |= end != cell }
  }

  eldest = find_twins(ends, cells, has_source)
  forest = Forest.new(ends, cells, has_source)
  places = if is_winding(forest.depth, cells.size) {
    forest.places(ends, cells, has_source)
  } else {
    curve_places(tray, cells)
  }

  // The sorts are stable, so each eldest twin comes just before the others.
  cells.sort_by_int(cell => eldest[cell])
  cells.sort_by_int(cell => places[eldest[cell]])
  is_twin = cells.map(cell => eldest[cell] != cell)
  for cell, tile in tray.tiles {
    if tile != :wall and not is_stop[cell] { cells.push(cell) }
  }

  (cells, is_twin, forest.depth)
}

fn numbers_of(cells: [Cell], tray_size: Size) -> List<Spot> {
  claim every a in 0..cells.size, b in 0..a { cells[a] != cells[b] }

  var spot_at = List.filled(tray_size, Spot.max_value())
  for spot, cell in cells { spot_at[cell] = Spot(spot) }
  if any spot, cell in cells { spot_at[cell] != spot } { panic("a cell has two numbers") }
  spot_at
}

inline fn spot_of(cell: Cell, cells: [Cell], spot_at: [Spot]) -> Spot {
  claim cells.get(result) == cell

  spot = spot_at[cell]
  if cells.get(spot) != cell { panic("a cell has no number") }
  spot
}

inline fn landings_of(ends: SlideEnds, cells: [Cell], spot_at: [Spot]) -> Landings {
  claim every way in 0..4 { cells.get(result[way]) == Int(ends[way]) }

  var landings = ends
  for way in 0..4 { landings[way] = spot_of(ends[way], cells, spot_at) }
  landings
}

// Gives each landing by the caller's own number for its spot, such as a row of the table of pairs.
pub fn renumbered(landings: Landings, numbers: [u32]) -> [u32; 4] {
  [numbers[landings[0]], numbers[landings[1]], numbers[landings[2]], numbers[landings[3]]]
}

// A journey across an open tray takes fewer tilts than the tray has stops along a side.
pub fn is_winding(journey: Size, stop_count: Size) -> Bool { journey > (2 * stop_count).isqrt() }

// Works back from the far side of the tray, so that each slide is a step and then a known slide.
pub fn slide_ends(tray: Tray) -> List<SlideEnds> {
  claim result.size == tray.tiles.size
  claim every cell in 0..result.size, way in 0..4 {
    result[cell][way] == slide(tray, cell, Tilt.all[way])
  }

  size = tray.tiles.size
  var ends = List.filled(size, [u32(0); 4])
  for way, tilt in Tilt.all {
    for done in 0..size {
      invariant every cell in 0..size, other in 0..way {
        ends[cell][other] == slide(tray, cell, Tilt.all[other])
      }

      invariant every cell in 0..size {
        if cells_ahead(tray, cell, tilt) < done { ends[cell][way] == slide(tray, cell, tilt) }
      }

      cell = if tilt is :up | :left { done } else { size - 1 - done }
      proof rules.slide_by_steps(tray, cell, tilt)
      ends[cell][way] = match step(tray, cell, tilt) {
        some(next) => if tray.tiles[next] is :sticky { u32(next) } else { ends[next][way] }
        none => u32(cell)
      }
    }
  }

  ends
}

fn find_stops(ends: [SlideEnds], take droplets: List<Cell>) -> List<Bool> {
  var is_stop = List.filled(ends.size, false), waiting = droplets
  while waiting.pop() is some(cell) {
    for end in ends[cell] {
      if not replace(edit is_stop[end], true) { waiting.push(end) }
    }
  }

  is_stop
}

// Gives each stop's first twin in reading order, which may be itself.
fn find_twins(ends: [SlideEnds], stops: [Cell], has_source: [Bool]) -> List<u32> {
  var eldest = List.filled_by(ends.size, cell => u32(cell)), firsts = Map<SlideEnds, u32>()
  for cell in stops {
    if has_source[cell] { continue }
    var moves = ends[cell]
    for edit end in moves {
      if end == cell { end = u32.max_value() }
    }

    eldest[cell] = firsts.get_or_insert(moves, u32(cell))
  }

  eldest
}

// Gives each stop's place along a Hilbert curve, whose every stretch is a compact patch of the
// tray.
fn curve_places(tray: Tray, stops: [Cell]) -> List<Int> {
  bits = (max(tray.width, tray.tiles.size / tray.width) - 1).bit_width()
  var places = List.filled(tray.tiles.size, 0)
  for cell in stops {
    var x: Int = cell % tray.width, y: Int = cell / tray.width
    for bit in reverse 0..bits {
      (right, down) = ((x >> bit) & 1, (y >> bit) & 1)
      places[cell] = 4 * places[cell] + ((3 * right) ^ down)
      if down == 0 {
        (x, y) = if right == 0 { (y, x) } else { (~y, ~x) }
      }
    }
  }

  places
}

// The trees of a breadth-first search over the stops that others lead to. Each cell comes after its
// parent, and the roots' parent is one past the tray's last cell.
type Forest { cells: List<Cell>, parents: List<Cell?>, depth: Size }

fn Forest.new(ends: [SlideEnds], stops: [Cell], has_source: [Bool]) -> Forest {
  var cells = List<Cell>(), parents = List<Cell?>.filled(ends.size, none), depth: Size = 0
  for root in stops {
    if not has_source[root] or parents[root] is not none { continue }
    parents[root] = ends.size
    cells.push(root)
    var level_start = cells.size - 1, levels: Size = 0
    while level_start < cells.size {
      level = copy cells[replace(edit level_start, cells.size)..]
      for cell in level {
        for end in ends[cell] {
          if parents[end] is not none { continue }
          parents[end] = cell
          cells.push(end)
        }
      }

      levels += 1
    }

    depth = max(depth, levels)
  }

  Forest { cells, parents, depth }
}

// Gives each stop's place in a walk that follows the corridors, and does each small side branch as
// it passes. A stop outside the forest goes beside one of its landings.
fn Forest.places(self, ends: [SlideEnds], stops: [Cell], has_source: [Bool]) -> List<Int> {
  top = ends.size
  var sizes = List.filled(top + 1, 1), room_ends = List.filled(top + 1, 0)
  for cell in reverse @cells { sizes[@parents[cell] else top] += sizes[cell] }

  // Each branch takes the end of the room that its parent has left, the largest first.
  var places = List.filled(top, 0), by_size = copy @cells
  by_size.sort_by_int(cell => -sizes[cell])
  room_ends[top] = sizes[top]
  for cell in by_size {
    parent = @parents[cell] else top
    room_ends[cell] = room_ends[parent]
    room_ends[parent] -= sizes[cell]
    places[cell] = room_ends[parent]
  }

  for cell in stops {
    if has_source[cell] { continue }
    for end in ends[cell] { places[cell] = max(places[cell], places[end]) }
  }

  places
}
