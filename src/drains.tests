import ./model { Place }
import ./samples { Mix }

fn patches_on(drawing: Str, others: [Cell] = []) -> List<Cell>? {
  puzzle = Puzzle.parse(drawing)
  patches_for(puzzle, Walks.new(puzzle.tray), others)
}

// The cells that every droplet can slide to, each by tilts of its own.
fn shared_cells(drawing: Str) -> Set<Place> {
  ranges = model.droplets_in(drawing).map(place => model.range_of(drawing, place))
  var shared = copy ranges[0]
  for range in ranges { shared = shared.intersection(range) }
  shared
}

test "the patches give the droplets a cell in common, if any patches can" (mix: Mix, seed: u64) {
  samples.each_small_drawing(mix, seed, drawing => {
    puzzle = Puzzle.parse(drawing)
    if patches_on(drawing) is some(patches) {
      expect not shared_cells(puzzle.with_patches(patches).tray.draw(puzzle.droplets)).is_empty()
    } else {
      expect shared_cells(model.patched(drawing, model.floor_in(drawing))).is_empty()
    }
  })
}

test "home is the trap that needs the fewest patches" {
  // Gathering in the row that the column crosses would take two patches.
  expect patches_on(samples.crossing) == [7]
  expect patches_on("#.#\no..\n#.#\n.o.") == [4]
}

test "home can be a trap that no droplet slides to yet" {
  expect patches_on("o..\n#v#\n#.#\n#^#\n..o")?.size == 2
}

test "other cells are drained on request" {
  drawing = "o..\n#.#\n...\n#.#"
  expect patches_on(drawing) == []
  expect patches_on(drawing, [6]) == [7]
}
