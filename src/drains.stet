// Chooses a few patches that let droplets get to one cell, each on its own. They can't be gathered
// without that, and they usually can with it.
//
// A trap is a set of cells that a droplet can slide around but never leave. Each trap is tried as
// home, and the others are drained into it by the routes that need the fewest patches.
import graph { Graph }
import ./moves { Walks, slides_of }
import ./rules { step }
import ./spots { SlideEnds, slide_ends }
import ./tray { Cell, Puzzle, Tile, Tilt, Tray }

// Each list has an item for each cell. `behind` has the cell that each tilt steps to it from.
type Floor { tiles: [Tile], ends: List<SlideEnds>, behind: List<[u32?; 4]> }

// The next cell where a droplet stops on its way home.
type Route { next: u32, needs_patch: Bool }

// The cells from which a droplet can get home, in the order that they were found. `is_swept` says
// which of each cell's tilts have been followed back.
type Basin {
  floor: read Floor,
  cells: List<u32>,
  routes: List<Route?>,
  is_swept: List<[Bool; 4]>,
  done: Size = 0,
}

// Drains the droplets, and those of the other cells that can be drained to the same home. Returns
// none if there's no cell that every droplet could walk to, since no patches can help then.
pub fn patches_for(puzzle: Puzzle, walks: Walks, others: [Cell]) -> List<Cell>? {
  floor = Floor.new(puzzle.tray)
  slides = slides_of(floor.ends)

  // Draining a cell also drains all that can slide to it, so those downstream go first.
  parts = slides.strongly_connected_components()
  droplets = puzzle.sorted_droplets()
  sources = (droplets + others).sorted_by(cell => parts.labels[cell])

  // A trap that no droplet can slide to is a last resort, as a large tray can have thousands.
  is_wet = slides.reached(droplets)  // allow(slow-guard): it runs once
  is_near = walks.region_of(droplets[0])
  homes = traps_in(slides, parts).filter(home => is_near[home]).sorted_by(home => not is_wet[home])
  var best: List<Cell>? = none
  for home in homes {
    if best is not none and not is_wet[home] { break }
    routes = cheapest_routes(floor, home)
    if droplets.any(cell => routes[cell] is none) { continue }
    patches = patches_along(floor, home, routes, sources)
    if patches.size < (best?.size else Int.max_value()) { best = patches }
  }

  best
}

// Gives one cell of each trap.
fn traps_in(slides: Graph, parts: graph.Components) -> List<Cell> {
  var traps = List<Cell>()
  for part in 0..parts.count {
    cells = parts.members(part)
    if cells.all(cell => slides.successors(cell).all(end => parts.labels[end] == part)) {
      traps.push(cells[0])
    }
  }

  traps
}

// Patching each cell in the order that it's found gives every route the fewest patches.
fn cheapest_routes(floor: Floor, home: Cell) -> List<Route?> {
  var basin = Basin.new(floor, home), at = 0
  while at < basin.cells.size {
    cell = basin.cells[at]
    if floor.tiles[cell] is :floor { basin.add_patch(cell) }
    at += 1
  }

  basin.routes
}

// Follows each source's route as far as a cell that's drained already.
fn patches_along(floor: Floor, home: Cell, routes: [Route?], sources: [Cell]) -> List<Cell> {
  var basin = Basin.new(floor, home), patches = List<Cell>()
  for source in sources {
    var at = source, earlier = patches.size
    while basin.routes[at] is none and routes[at] is some(route) {
      if route.needs_patch { patches.push(route.next) }
      at = route.next
    }

    for patch in patches[earlier..] { basin.add_patch(u32(patch)) }
  }

  patches
}

fn Floor.new(tray: Tray) -> Floor {
  var behind = List<[u32?; 4]>.filled(tray.tiles.size, [none; 4])
  for cell in 0..tray.tiles.size {
    for way, tilt in Tilt.all {
      if step(tray, cell, tilt) is some(next) { behind[next][way] = u32(cell) }
    }
  }

  Floor { tiles: tray.tiles, ends: slide_ends(tray), behind }
}

fn Basin.new(floor: Floor, home: Cell) -> Basin {
  var basin = Basin {
    floor,
    cells: [u32(home)],
    routes: List.filled(floor.tiles.size, none),
    is_swept: List.filled(floor.tiles.size, [false; 4]),
  }

  basin.routes[home] = Route { next: u32(home), needs_patch: false }
  basin.spread()
  basin
}

// A droplet has to be able to get home from this cell.
fn Basin.add_patch(edit self, cell: u32) {
  for way in 0..4 { @sweep(way, Route { next: cell, needs_patch: true }) }
  @spread()
}

// Takes in all that can slide to the new cells without another patch.
fn Basin.spread(edit self) {
  while @done < @cells.size {
    cell = @cells[@done]
    @done += 1
    for way in 0..4 {
      if @floor.tiles[cell] is :sticky or @floor.ends[cell][way] == cell {
        @sweep(way, Route { next: cell, needs_patch: false })
      }
    }
  }
}

// Takes in the line of cells that lead to a stop. A patch on the way only costs another tilt.
fn Basin.sweep(edit self, way: Size, route: Route) {
  var at = route.next
  while @floor.behind[at][way] is some(from) and not replace(edit @is_swept[from][way], true) {
    if @routes[from] is none {
      @routes[from] = route
      @cells.push(from)
    }

    at = from
  }
}
