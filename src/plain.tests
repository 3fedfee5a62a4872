// What the searches do, written plainly: a board is a sorted list of cells, and slides by the
// rules. The real searches have to give the same reports, down to ties and the count of boards.
import ./beam
import ./greedy
import ./pairs { PairTable }
import ./rules
import ./spots { Spot, Spots }
import ./spreads { cannot_meet }
import ./tray { Cell, Puzzle, Tilt }
import ./unpruned

type Board = List<Cell>
type Node { board: Board, tilts: List<Tilt> }

fn start_of(puzzle: Puzzle) -> Node { Node { board: puzzle.droplets.keys().sorted(), tilts: [] } }

fn words_of(puzzle: Puzzle) -> Size { puzzle.tray.tiles.size.ceil_div(64) }

fn board_bytes(puzzle: Puzzle) -> Size { 8 * words_of(puzzle) + 40 }

fn children_of(puzzle: Puzzle, parents: [Node]) -> List<Node> {
  var children = List<Node>()
  for batch in parents.chunks(Int(256).ceil_div(words_of(puzzle))) {
    for tilt in Tilt.all {
      for parent in batch {
        var board = parent.board.map(cell => rules.slide(puzzle.tray, cell, tilt)).sorted()
        board.dedup()
        children.push(Node { board, tilts: parent.tilts + [tilt] })
      }
    }
  }

  children
}

pub fn unpruned_search(puzzle: Puzzle, shorter_than: Size?, max_bytes: Int) -> unpruned.Report {
  var level: List<Node> = [start_of(puzzle)]
  var seen = Set.of([start_of(puzzle).board])
  var boards_stepped = 0
  if level[0].board.size == 1 {
    return unpruned.Report { finding: :shortest([]), boards_stepped }
  }

  for length in 1..(shorter_than else Int.max_value()) {
    if level.is_empty() { break }
    last_level = level.take()
    for parents in last_level.chunks(256) {
      if seen.size * board_bytes(puzzle) > max_bytes and shorter_than != length + 1 {
        return unpruned.Report { finding: :out_of_memory(length - 1), boards_stepped }
      }

      boards_stepped += 4 * parents.size
      for child in children_of(puzzle, parents) {
        if child.board.size == 1 {
          return unpruned.Report { finding: :shortest(child.tilts), boards_stepped }
        }

        if seen.add(child.board) { level.push(child) }
      }
    }
  }

  unpruned.Report { finding: :nothing, boards_stepped }
}

// The distances come from the real table, which has its own tests.
type Ruler { table: PairTable, spot_at: Map<Cell, Spot> }

fn Ruler.new(puzzle: Puzzle) -> Ruler {
  spots = Spots.new(puzzle)
  var spot_at = Map<Cell, Spot>()
  for spot, cell in spots.cells { spot_at[cell] = Spot(spot) }
  Ruler { table: PairTable.new(spots), spot_at }
}

// Returns the distance of each pair, or none if one can't meet.
fn Ruler.distances(self, board: [Cell]) -> List<Int>? {
  stops = board.map(cell => @spot_at.get(cell) else panic("a droplet is in a wall"))
  var distances = List<Int>()
  for at, a in stops {
    for b in stops[..at] { distances.push(@table.distance(a, b)) }
  }

  if distances.has(cannot_meet) { none } else { distances }
}

pub fn beam_search(puzzle: Puzzle, limits: beam.Limits) -> beam.Report {
  (ruler, words) = (Ruler.new(puzzle), words_of(puzzle))
  var level: List<Node> = [start_of(puzzle)], report = beam.Report {}
  var seen = Set.of([start_of(puzzle).board])
  too_long = limits.shorter_than else Int.max_value()
  for length in 1..too_long {
    if level.is_empty() or report.work >= limits.max_work { break }
    if level.size * (40 * words + 384 + 48 * length) > limits.max_bytes { break }

    var ranked = List<(Int, Node)>()
    share = max(8, level.size.ceil_div(min(32, limits.width.ceil_div(8))))
    for child in level.chunks(share).list().flat_map(parents => children_of(puzzle, parents)) {
      report.boards_stepped += 1
      report.work += 200 + 4 * words
      if seen.has(child.board) { continue }
      report.work += child.board.size * child.board.size / 2
      distances = ruler.distances(child.board) else continue
      if distances.any(distance => length + distance >= too_long) { continue }
      ranked.push(
        (distances.sum(distance => distance * distance) / max(child.board.size - 1, 1), child)
      )
    }

    level.clear()
    for (_, child) in ranked.sorted_by(item => item.0) {
      if child.board.size == 1 { return beam.Report { ..report, tilts: child.tilts } }
      if level.size < limits.width and seen.add(child.board) { level.push(child) }
    }

    if level.size == limits.width { report.was_full = true }
  }

  report
}

pub fn greedy_search(puzzle: Puzzle, max_bytes: Int) -> greedy.Report {
  ruler = Ruler.new(puzzle)
  var seen = Set.of([start_of(puzzle).board]), boards_stepped = 0
  var untried: List<((Int, Int, Int), Node)> = [((0, 0, 0), start_of(puzzle))]
  while untried.find_min_by(item => item.0) is some(best) {
    (_, parent) = untried.remove(best)
    if parent.board.size == 1 {
      return greedy.Report { finding: :sequence(parent.tilts), boards_stepped }
    }

    kept_bytes = seen.map(board => 8 * min(words_of(puzzle), (board.size + 1) / 2) + 40).sum()
    if kept_bytes + 32 * untried.size > max_bytes {
      return greedy.Report { finding: :out_of_memory, boards_stepped }
    }

    for child in children_of(puzzle, [parent]) {
      boards_stepped += 1
      if not seen.add(child.board) { continue }
      distances = ruler.distances(child.board) else continue
      squares = distances.sum(distance => distance * distance)
      untried.push(((child.board.size, distances.min() else 0, squares), child))
    }
  }

  greedy.Report { finding: :no_sequence, boards_stepped }
}
