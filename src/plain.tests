// What the searches do, written plainly: a board is a sorted list of cells, and slides by the
// rules. The real searches have to give the same reports, down to ties and the count of boards.
import ./rules
import ./tray { Cell, Puzzle, Tilt }
import ./unpruned

type Board = List<Cell>
type Node { board: Board, tilts: List<Tilt> }

fn start_of(puzzle: Puzzle) -> Node { Node { board: puzzle.droplets.keys().sorted(), tilts: [] } }

fn words_of(puzzle: Puzzle) -> Size { puzzle.tray.tiles.size.ceil_div(64) }

fn board_bytes(puzzle: Puzzle) -> Size { 8 * words_of(puzzle) + 40 }

fn children_of(puzzle: Puzzle, parents: [Node]) -> List<Node> {
  var children = List<Node>()
  for batch in parents.chunks(Int(256).ceil_div(words_of(puzzle))) {
    for tilt in Tilt.all {
      for parent in batch {
        var board = parent.board.map(cell => rules.slide(puzzle.tray, cell, tilt)).sorted()
        board.dedup()
        children.push(Node { board, tilts: parent.tilts + [tilt] })
      }
    }
  }

  children
}

pub fn unpruned_search(puzzle: Puzzle, shorter_than: Size?, max_bytes: Int) -> unpruned.Report {
  var level: List<Node> = [start_of(puzzle)]
  var seen = Set.of([start_of(puzzle).board])
  var boards_stepped = 0
  if level[0].board.size == 1 {
    return unpruned.Report { finding: :shortest([]), boards_stepped }
  }

  for length in 1..(shorter_than else Int.max_value()) {
    if level.is_empty() { break }
    last_level = level.take()
    for parents in last_level.chunks(256) {
      if seen.size * board_bytes(puzzle) > max_bytes and shorter_than != length + 1 {
        return unpruned.Report { finding: :out_of_memory(length - 1), boards_stepped }
      }

      boards_stepped += 4 * parents.size
      for child in children_of(puzzle, parents) {
        if child.board.size == 1 {
          return unpruned.Report { finding: :shortest(child.tilts), boards_stepped }
        }

        if seen.add(child.board) { level.push(child) }
      }
    }
  }

  unpruned.Report { finding: :nothing, boards_stepped }
}
