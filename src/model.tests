// A slow and obvious version of the puzzle, written from README.md. It works on the drawing's own
// symbols, and calls nothing of the program's.

// A row and a column, counting from 0.
pub type Place = (Int, Int)

// A model's move is one of the arrows.
pub const arrows = "^v<>"

pub fn droplets_in(drawing: Str) -> List<Place> {
  var droplets = List<Place>()
  for row, line in drawing.lines() {
    for column, symbol in line.bytes {
      if symbol is 'o' | '@' { droplets.push((row, column)) }
    }
  }

  droplets
}

fn symbol_at(rows: [Str], place: Place) -> u8 { rows.get(place.0)?.get(place.1) else '#' }

fn roll(rows: [Str], start: Place, arrow: u8) -> Place {
  var here = start
  loop {
    (row, column) = here
    next = match arrow {
      '^' => (row - 1, column)
      'v' => (row + 1, column)
      '<' => (row, column - 1)
      else => (row, column + 1)
    }

    for symbol in [symbol_at(rows, here), symbol_at(rows, next)] {
      if symbol == '#' or (arrows.bytes.has(symbol) and symbol != arrow) { return here }
    }

    here = next
    if symbol_at(rows, here) is '~' | '@' { return here }
  }
}

// The result is sorted, so two lists of the same droplets are equal.
pub fn tilted(rows: [Str], droplets: [Place], arrow: u8) -> List<Place> {
  var moved = droplets.map(place => roll(rows, place, arrow)).sorted()
  moved.dedup()
  moved
}

pub fn played(drawing: Str, letters: Str) -> List<Place> {
  var droplets = droplets_in(drawing)
  for letter in letters.bytes {
    droplets = tilted(drawing.lines(), droplets, arrows["UDLR".find(letter) else panic("no tilt")])
  }

  droplets
}
