// Says which choices of patches are few enough to try one by one, on a tray or in one of its rooms.
// README.md promises that --repair misses none of a tray's.
import ./tray { Cell, Tray }

// A small tray or room has no more cells than this, apart from its walls.
pub const max_small_cells = 16 * 16

// In a small one, each floor cell is tried as the only patch. With no more floor than this, every
// choice of patches is.
const max_few_floor = 8

// The smallest choices are listed first. `is_complete` says that there are no others.
pub data Choices { listed: List<List<Cell>>, is_complete: Bool }

pub fn is_small(open_cells: Size) -> Bool { open_cells <= max_small_cells }

// None of the cells is a wall.
pub fn choices_among(tray: Tray, cells: [Cell]) -> Choices {
  if not is_small(cells.size) { return Choices { listed: [], is_complete: false } }
  floor = cells.filter(cell => tray.tiles[cell] is :floor)
  if floor.size <= max_few_floor {
    Choices { listed: subsets_of(floor), is_complete: true }
  } else {
    Choices { listed: floor.map(cell => [cell]), is_complete: false }
  }
}

fn subsets_of(floor: [Cell]) -> List<List<Cell>> {
  var subsets: List<List<Cell>> = [[]]
  for cell in floor { subsets += subsets.map(patches => patches + [cell]) }
  subsets.sorted_by(patches => patches.size)
}
