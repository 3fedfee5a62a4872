// A room is a part of a tray that droplets can't leave, wherever the patches are. If its droplets
// can't be gathered, nor can the tray's. The rest of the tray can multiply a room's boards by
// millions, so its droplets are tried alone first.
//
// A room is stuck if they can't be gathered with one choice of patches, and doomed if they can't
// with any.
part of trials

// Some of a puzzle's droplets, and the cells that they could walk to.
type Room { droplets: Set<Cell>, cells: List<Cell> }

// This only finds a room that's small enough to try every choice in, but that spares the tables of
// pairs for all the rest of the tray.
pub fn Trials.has_doomed_room(edit self) -> Bool {
  for room in @rooms {
    choices = choices_among(@puzzle.tray, room.cells)
    if not choices.is_complete { continue }
    puzzle = @puzzle.with_only(room.droplets)
    var alone = Trials.new(puzzle, @walks, @limits)
    is_doomed = choices.listed.all(patches => {
      alone.glance(patches) is :pair_apart(_, _) | :impossible | :stuck_in_room
    })

    @boards_stepped += alone.boards_stepped
    if is_doomed { return true }
  }

  false
}

// Tries each room's droplets alone, on the patched tray that the spots and the table describe.
fn Trials.has_stuck_room(edit self, spots: Spots, pairs: PairTable) -> Bool {
  for at in 0..@rooms.size {
    match @run_greedy(spots.starting_from(@rooms[at].droplets), pairs, @brief_bytes) {
      :sequence(_) => {}
      :no_sequence => return true

      // Each later room has all these droplets and more, so it would most likely run out too.
      :out_of_memory => break
    }
  }

  false
}

// Lists the rooms that have two or more of the droplets, but not all. Each is inside the next.
fn rooms_of(puzzle: Puzzle, walks: Walks) -> List<Room> {
  require not puzzle.droplets.is_empty()

  (heights, droplets) = (heights_of(walks), puzzle.sorted_droplets())
  of_cells = walks.nearest_first(droplets).map(cell => heights[cell]).sorted()
  of_droplets = droplets.map(cell => heights[cell]).sorted()

  // A chain may have thousands of rooms. So this skips those that are nearly the same as one that's
  // listed, both in their cells and in their droplets.
  var rooms = List<Room>(), ceiling = Size.largest()
  loop {
    ceiling = max(lowered(ceiling, of_cells), lowered(ceiling, of_droplets))
    inside = droplets.filter(cell => heights[cell] < ceiling)
    if inside.size < 2 { return rooms.reversed() }
    if inside.size < (rooms.last()?.droplets.size else droplets.size) {
      rooms.push(Room { droplets: Set.of(inside), cells: walks.nearest_first(inside) })
    }
  }
}

// Gives the ceiling that leaves out at least a fifth of the sorted heights that are below this one.
fn lowered(ceiling: Size, heights: [Size]) -> Size {
  heights[heights.partition_point(height => height < ceiling) * 4 / 5]
}

// A cell's height is the most cells that one walk from it can visit. No step leads higher, so a
// droplet that's below some height stays there.
fn heights_of(walks: Walks) -> List<Size> {
  parts = walks.steps.strongly_connected_components()
  var heights = List<Size>.filled(walks.steps.node_count, 0)
  for part in 0..parts.count {
    var below: Size = 0
    cells = parts.members(part)
    for cell in cells {
      for next in walks.steps.successors(cell) { below = max(below, heights[next]) }
    }

    for cell in cells { heights[cell] = below + cells.size }
  }

  heights
}
