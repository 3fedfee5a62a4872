// Graphs of where one droplet can get to on its own.
//
// A slide is what one tilt does. A walk goes a cell at a time, as if every cell were a patch. A
// patch only cuts a slide short, so wherever the patches are, a droplet stays on the cells that it
// could walk to.
import graph { Graph }
import ./rules { step }
import ./spots { Spot, Spots }
import ./tray { Cell, Tilt, Tray }

// This is a cell or a spot, whichever the graph was made from.
type Node = Size

// Each cell leads to those that are one step from it. Adding patches doesn't change that.
pub type Walks { pub readonly steps: Graph }

pub fn Walks.new(tray: Tray) -> Walks {
  steps = Graph.filled_by(tray.tiles.size, (edges, cell) => {
    for tilt in Tilt.all {
      if step(tray, cell, tilt) is some(next) { edges.add(next) }
    }
  })

  Walks { steps }
}

// Says of each cell whether a droplet could walk to it.
pub fn Walks.region_of(self, droplet: Cell) -> List<Bool> { reached_from(@steps, droplet) }

// Lists the cells that any of the droplets could walk to.
pub fn Walks.nearest_first(self, droplets: [Cell]) -> List<Cell> {
  @steps.reachable(droplets).map(cell => Cell(cell))  // allow(slow-guard): the search is longer
}

// Returns the first two of the droplets that have no cell which both could walk to.
pub fn Walks.first_pair_sharing_no_cell(self, droplets: [Cell]) -> (Cell, Cell)? {
  first_pair_sharing_no_node(@steps, droplets)
}

// Returns the first two droplets that have no spot which both can slide to.
pub fn first_pair_sharing_no_spot(spots: Spots) -> (Spot, Spot)? {
  starts = spots.start.map(spot => Node(spot))
  (first, second) = try first_pair_sharing_no_node(slides_of(spots.landings), starts)
  (Spot(first), Spot(second))
}

// Each cell or spot leads to the four that are listed for it, one for each tilt.
pub fn slides_of(ends: [[u32; 4]]) -> Graph {
  Graph.of(ends, (edges, own) => {
    for end in own { edges.add(end) }
  })
}

fn first_pair_sharing_no_node(moves: Graph, droplets: [Node]) -> (Node, Node)? {
  (back, ranks) = (moves.reversed(), moves.strongly_connected_components().labels)

  // If a droplet shares a node with each of the others, so does any that can get to it. So the one
  // that's farthest downstream is tried first, which clears a long chain of rooms at once.
  var is_cleared = List.filled(moves.node_count, false)
  for droplet in droplets {
    if is_cleared[droplet] { continue }
    is_ahead = reached_from(moves, droplet)
    lowest = droplets.filter(node => is_ahead[node]).min_by(node => ranks[node])
      else panic("a droplet can get to its own node")
    if first_cut_off_from(moves, back, lowest, droplets) is none {
      is_cleared = back.extend_reached(is_cleared, [lowest])
    } else if first_cut_off_from(moves, back, droplet, droplets) is some(other) {
      return (droplet, other)
    } else {
      is_cleared = back.extend_reached(is_cleared, [droplet])
    }
  }

  none
}

fn first_cut_off_from(moves: Graph, back: Graph, droplet: Node, others: [Node]) -> Node? {
  can_join = back.descendants(reached_from(moves, droplet))
  others.first_where(other => not can_join[other])
}

fn reached_from(moves: Graph, start: Node) -> List<Bool> {
  moves.reached([start])  // allow(slow-guard): the list has one item
}
