// Finds the parts of a tray that droplets can't leave, wherever the patches are. If the droplets of
// one can't be gathered, nor can the tray's, and that takes far fewer boards to show.
import graph { Graph }
import ./parting
import ./tray { Cell, Puzzle }

// Some of a puzzle's droplets, and the cells that they could walk to.
pub data Room { droplets: Set<Cell>, cells: List<Cell> }

// Lists the rooms that have two or more of the droplets, but not all. Each is inside the next.
pub fn rooms_of(puzzle: Puzzle) -> List<Room> {
  (walks, droplets) = (parting.walks_on(puzzle.tray), puzzle.droplets.keys().sorted())
  heights = heights_of(walks)
  levels = walks.reachable(droplets).map(cell => heights[cell]).sorted()

  // A chain may have thousands of rooms, so each leaves out a fifth of the next one's cells.
  var rooms = List<Room>(), size = levels.size
  while size > 1 {
    ceiling = levels[size * 4 / 5]
    size = levels.partition_point(height => height < ceiling)
    inside = droplets.filter(cell => heights[cell] < ceiling)
    if 1 < inside.size < (rooms.last()?.droplets.size else droplets.size) {
      cells = walks.reachable(inside).map(cell => Cell(cell))
      rooms.push(Room { droplets: Set.of(inside), cells })
    }
  }

  rooms.reversed()
}

// A cell's height is the most cells that one walk from it can visit. No step leads higher, so a
// droplet that's below some height stays there.
fn heights_of(walks: Graph) -> List<Size> {
  parts = walks.strongly_connected_components()
  var heights = List<Size>.filled(walks.node_count, 0)
  for part in 0..parts.count {
    var below: Size = 0
    cells = parts.members(part)
    for cell in cells {
      for next in walks.successors(cell) { below = max(below, heights[next]) }
    }

    for cell in cells { heights[cell] = below + cells.size }
  }

  heights
}
