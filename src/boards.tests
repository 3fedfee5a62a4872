import random
import ./rules
import ./samples { Mix }
import ./tray { Cell, Puzzle }

fn cell_at(layout: Layout, bit: Int) -> Cell {
  expect bit % layout.stride < layout.width
  bit / layout.stride * layout.width + bit % layout.stride
}

fn cells_of(stepper: Stepper, group: [Lanes], lane: Size) -> List<Cell> {
  var cells = List<Cell>()
  for at, word in group {
    for bit in 0..64 {
      if (word[lane] >> bit) & 1 == 1 { cells.push(cell_at(stepper.layout, 64 * at + bit)) }
    }
  }

  cells
}

// Scatters droplets on a group of boards, and compares all their tilts with the plain rules.
fn check_against_rules(drawing: Str, seed: u64, most: Int = 40) {
  puzzle = Puzzle.parse(drawing)
  cells = List
    .filled_by(puzzle.tray.tiles.size, cell => Cell(cell))
    .filter(cell => puzzle.tray.tiles[cell] != :wall)
  stepper = Stepper.new(puzzle.tray)
  var rng = random.new(seed), group = stepper.empty_group(), layouts = List<Set<Cell>>()
  var all_bits = List<Bit>()
  for lane in 0..group_size {
    droplets = List.filled_by(rng.below(most), _ => cells[rng.below(cells.size)])
    bits = droplets.map(cell => stepper.layout.bit_of(cell))
    for bit in bits { put(bit, edit group, lane) }
    all_bits.extend(bits)
    layouts.push(Set.of(droplets))
  }

  var lister = stepper.lister()
  for way, tilt in Tilt.all {
    lister.redraw((edit bits) => {
      expect bits.all(word => word == [0; group_size])
      bits.copy_from(group)
    })

    lister.survey(all_bits)
    var tilted = copy group, blended = copy group
    chosen = u8(rng.below(256))
    stepper.tilt(group, way, edit tilted)
    stepper.tilt_some(group, way, chosen, edit blended)
    var listed = List.filled(group_size, List<Cell>())
    stepper.each_tilted_droplet(way, edit lister, (lane, bit) => {
      listed[lane].push(cell_at(stepper.layout, bit))
    })

    for lane, layout in layouts {
      expected = rules.after_tilt(puzzle.tray, layout, tilt).keys().sorted()
      expect listed[lane].sorted() == expected
      expect cells_of(stepper, tilted, lane) == expected
      expect cells_of(stepper, blended, lane)
        == if (chosen >> lane) & 1 == 0 { layout.keys().sorted() } else { expected }
    }
  }
}

type Side = Int where 1 <= it <= 20

test "a board moves as its droplets do" (mix: Mix, width: Side, height: Side, seed: u64) {
  check_against_rules(samples.random_drawing(mix, width, height, seed), seed)
}

test "rows that are about a word long, or half of one, or several" {
  width = each(31, 32, 33, 63, 64, 65, 128, 200)
  check_against_rules(samples.random_drawing(each(Mix.all), width, 5, 1), 1)
}

test "slides that cross many words" {
  (width, height) = each((300, 1), (1, 300), (2, 100), (16, 16), (64, 33), (129, 3))
  check_against_rules("{".".repeat(width)}\n".repeat(height), 2)
}

test "boards don't leak into their neighbors, however many words they have" {
  (width, height) = each((8, 8), (13, 11), (130, 130))
  check_against_rules(samples.random_drawing(:open, width, height, 3), 3)
}

test "a few droplets on a large tray move the same, although the empty words are skipped" {
  (width, height) = each((130, 70), (20, 400), (9000, 1))
  check_against_rules(samples.random_drawing(each(Mix.all), width, height, 4), 4, most: 6)
}
