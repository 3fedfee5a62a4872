import ./model
import ./samples { Mix, roomy }

fn rooms_in(drawing: Str) -> List<Room> {
  puzzle = Puzzle.parse(drawing)
  rooms_of(puzzle, Walks.new(puzzle.tray))
}

fn droplets_by_room(drawing: Str) -> List<List<Cell>> {
  rooms_in(drawing).map(room => room.droplets.keys())
}

test "a room lies behind a gap" {
  expect droplets_by_room("ooo.ooo").is_empty()
  expect droplets_by_room("ooo>.oo") == [[5, 6]]
  expect droplets_by_room("oo<oo.<ooo") == [[0, 1], [0, 1, 3, 4]]
}

test "a room needn't have a droplet that can get to all the others" {
  expect droplets_by_room("oooooo\n##v###\no>.<o#") == [[12, 16]]
}

test "a room is found behind a hall that has few of the cells, or few of the droplets" {
  expect droplets_by_room("ooo>{".".repeat(40)}oo") == [[44, 45]]
  expect droplets_by_room("o{".".repeat(40)}>{"o".repeat(20)}").map(room => room.size) == [20]
}

test "a long chain has few rooms" { expect 10 < droplets_by_room("o>".repeat(1000)).size < 40 }

test "a room has every droplet that its own can walk to" (mix: Mix, seed: u64) {
  samples.each_small_drawing(mix, seed, drawing => {
    sticky = model.patched(drawing, model.floor_in(drawing))
    droplets = Set.of(model.droplets_in(drawing))
    for room in rooms_in(drawing) {
      inside = Set.of(room.droplets.map(cell => model.place_of(drawing, cell)))
      for droplet in inside {
        for place in model.range_of(sticky, droplet) {
          expect inside.has(place) == droplets.has(place)
        }
      }
    }
  })
}

fn is_doomed(drawing: Str) -> Bool {
  puzzle = Puzzle.parse(drawing)
  walks = Walks.new(puzzle.tray)
  var trials = Trials.new(puzzle, walks, roomy)
  trials.has_doomed_room()
}

test "a small room is doomed only if no choice of patches gathers its droplets" {
  expect is_doomed(samples.with_hall(samples.doomed_rooms[each(0, 1)], 8, 8, 0))
  expect is_doomed(samples.with_hall("###v###\n<o>.<o>", 8, 8, 0))

  // No single patch gathers this room's droplets, but two do.
  expect not is_doomed(samples.with_hall("##v#\n{samples.awkward[1]}", 8, 8, 0))
}
