// A slow and obvious version of the puzzle, written from README.md. It works on the drawing's own
// symbols, and calls nothing of the program's.

// A row and a column, counting from 0.
pub type Place = (Int, Int)

// The program numbers the cells in reading order.
pub fn place_of(drawing: Str, cell: Int) -> Place {
  width = drawing.find_or_end('\n')
  (cell / width, cell % width)
}

// A model's move is one of the arrows.
pub const arrows = "^v<>"

pub fn droplets_in(drawing: Str) -> List<Place> {
  var droplets = List<Place>()
  for row, line in drawing.lines() {
    for column, symbol in line.bytes {
      if symbol is 'o' | '@' { droplets.push((row, column)) }
    }
  }

  droplets
}

fn symbol_at(rows: [Str], place: Place) -> u8 { rows.get(place.0)?.get(place.1) else '#' }

fn roll(rows: [Str], start: Place, arrow: u8) -> Place {
  var here = start
  loop {
    (row, column) = here
    next = match arrow {
      '^' => (row - 1, column)
      'v' => (row + 1, column)
      '<' => (row, column - 1)
      else => (row, column + 1)
    }

    for symbol in [symbol_at(rows, here), symbol_at(rows, next)] {
      if symbol == '#' or (arrows.bytes.has(symbol) and symbol != arrow) { return here }
    }

    here = next
    if symbol_at(rows, here) is '~' | '@' { return here }
  }
}

// The result is sorted, so two lists of the same droplets are equal.
pub fn tilted(rows: [Str], droplets: [Place], arrow: u8) -> List<Place> {
  var moved = droplets.map(place => roll(rows, place, arrow)).sorted()
  moved.dedup()
  moved
}

pub fn played(drawing: Str, letters: Str) -> List<Place> {
  var droplets = droplets_in(drawing)
  for letter in letters.bytes {
    droplets = tilted(drawing.lines(), droplets, arrows["UDLR".find(letter) else panic("no tilt")])
  }

  droplets
}

pub data Outcome {
  shortest: Int?,  // This is none if no sequence gathers the droplets.
  boards: Int,     // The number of boards that were found on the way, or else that exist.
}

// Tries every sequence, shortest first.
pub fn search(drawing: Str, droplets: [Place]) -> Outcome {
  rows = drawing.lines()
  var boards: List<List<Place>> = [droplets.sorted()]
  var seen = Set.of(boards), length = 0
  while not boards.is_empty() {
    if boards.any(board => board.size == 1) {
      return Outcome { shortest: length, boards: seen.size }
    }

    var next = List<List<Place>>()
    for board in boards {
      for arrow in arrows.bytes {
        child = tilted(rows, board, arrow)
        if seen.add(child) { next.push(child) }
      }
    }

    boards = next
    length += 1
  }

  Outcome { shortest: none, boards: seen.size }
}

// Returns none if no sequence gathers the drawing's droplets.
pub fn shortest_length(drawing: Str) -> Int? { search(drawing, droplets_in(drawing)).shortest }

pub fn first_pair_apart(drawing: Str) -> (Place, Place)? {
  droplets = droplets_in(drawing)
  for at, first in droplets {
    for second in droplets[at + 1..] {
      if search(drawing, [first, second]).shortest is none { return (first, second) }
    }
  }

  none
}

// Swapping the two droplets makes another placement.
pub fn count_placements(drawing: Str, first: Place, second: Place) -> Int {
  rows = drawing.lines()
  var seen = Set.of([(first, second)]), waiting: List<(Place, Place)> = [(first, second)]
  while waiting.pop() is some((a, b)) {
    for arrow in arrows.bytes {
      next = (roll(rows, a, arrow), roll(rows, b, arrow))
      if seen.add(next) { waiting.push(next) }
    }
  }

  seen.size
}

// The places that some tilts take one droplet to.
pub fn range_of(drawing: Str, start: Place) -> Set<Place> {
  rows = drawing.lines()
  var seen = Set.of([start]), waiting: List<Place> = [start]
  while waiting.pop() is some(place) {
    for arrow in arrows.bytes {
      next = roll(rows, place, arrow)
      if seen.add(next) { waiting.push(next) }
    }
  }

  seen
}

// On a tray that's all patches, a tilt is one step.
pub fn first_pair_parted(drawing: Str) -> (Place, Place)? {
  droplets = droplets_in(drawing)
  sticky = patched(drawing, floor_in(drawing))
  walks = droplets.map(place => range_of(sticky, place))
  for first in 0..droplets.size {
    for second in first + 1..droplets.size {
      if not walks[first].has_any(walks[second]) { return (droplets[first], droplets[second]) }
    }
  }

  none
}

pub fn floor_in(drawing: Str) -> List<Place> {
  droplets_in(drawing.replace("@", "~").replace(".", "o"))
}

pub fn patched(drawing: Str, places: [Place]) -> Text {
  var rows = drawing.lines().map(line => "{line}")
  for (row, column) in places {
    patch = match rows[row][column] {
      '.' => "~"
      'o' => "@"
      else => panic("only floor can be patched")
    }

    rows[row] = "{rows[row][..column]}{patch}{rows[row][column + 1..]}"
  }

  rows.join("\n")
}
