// Finds the parts of a tray that droplets can't leave, wherever the patches are. If the droplets of
// one can't be gathered, nor can the tray's, and that takes far fewer boards to show.
import graph { Graph }
import ./parting
import ./tray { Cell, Puzzle }

// Some of a puzzle's droplets, and the cells that they could walk to.
pub data Room { droplets: Set<Cell>, cells: List<Cell> }

// Lists the rooms that have two or more of the droplets, but not all. Each is inside the next.
pub fn rooms_of(puzzle: Puzzle) -> List<Room> {
  require not puzzle.droplets.is_empty()

  (walks, droplets) = (parting.walks_on(puzzle.tray), puzzle.droplets.keys().sorted())
  heights = heights_of(walks)
  reached = walks.reachable(droplets)  // allow(slow-guard): the search is longer
  of_cells = reached.map(cell => heights[cell]).sorted()
  of_droplets = droplets.map(cell => heights[cell]).sorted()

  // A chain may have thousands of rooms. So this skips those that are nearly the same as one that's
  // listed, both in their cells and in their droplets.
  var rooms = List<Room>(), ceiling = Size.largest()
  loop {
    ceiling = max(lowered(ceiling, of_cells), lowered(ceiling, of_droplets))
    inside = droplets.filter(cell => heights[cell] < ceiling)
    if inside.size < 2 { return rooms.reversed() }
    if inside.size < (rooms.last()?.droplets.size else droplets.size) {
      cells = walks.reachable(inside).map(cell => Cell(cell))
      rooms.push(Room { droplets: Set.of(inside), cells })
    }
  }
}

// Gives the ceiling that leaves out at least a fifth of the sorted heights that are below this one.
fn lowered(ceiling: Size, heights: [Size]) -> Size {
  heights[heights.partition_point(height => height < ceiling) * 4 / 5]
}

// A cell's height is the most cells that one walk from it can visit. No step leads higher, so a
// droplet that's below some height stays there.
fn heights_of(walks: Graph) -> List<Size> {
  parts = walks.strongly_connected_components()
  var heights = List<Size>.filled(walks.node_count, 0)
  for part in 0..parts.count {
    var below: Size = 0
    cells = parts.members(part)
    for cell in cells {
      for next in walks.successors(cell) { below = max(below, heights[next]) }
    }

    for cell in cells { heights[cell] = below + cells.size }
  }

  heights
}
