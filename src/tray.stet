// The tray that a designer draws, and the droplets on it.

pub table Tilt | letter: Str | row_step: Int | column_step: Int {
  up           | "U"         | -1            | 0
  down         | "D"         | 1             | 0
  left         | "L"         | 0             | -1
  right        | "R"         | 0             | 1
}

pub type Tile = floor | wall | sticky | gap(Tilt)

// Cells are numbered in reading order, so the one at a row and a column is row * width + column.
pub type Cell = Size

pub type Tray { pub readonly width: Size, pub readonly tiles: List<Tile> }
  where width > 0 and tiles.size % width == 0

pub type Puzzle { pub readonly tray: Tray, pub readonly droplets: Set<Cell> }
  claim every cell in @droplets { @tray.tiles.get(cell) is some(:floor | :sticky) }

// Rows and columns count from 1 here, as they do in an editor.
pub type DrawingError =
  | empty
  | uneven_row(row: Int, size: Int, width: Int)
  | unknown_symbol(row: Int, column: Int)

pub DrawingError is Shown {
  fn text(self) -> LogLine {
    match self {
      :empty => "the drawing is empty"
      :uneven_row(row, size, width) => "row {row} is {size} wide, but the first row is {width} wide"
      :unknown_symbol(row, column) =>
        "row {row}, column {column}: expected one of # . o ~ @ ^ v < >"
    }
  }
}

// Gives a symbol's tile, and whether there's a droplet on it.
table read_symbol(symbol: u8) -> (Tile, Bool)? {
  '#'  => (:wall, false)
  '.'  => (:floor, false)
  'o'  => (:floor, true)
  '~'  => (:sticky, false)
  '@'  => (:sticky, true)
  '^'  => (:gap(:up), false)
  'v'  => (:gap(:down), false)
  '<'  => (:gap(:left), false)
  '>'  => (:gap(:right), false)
  else => none
}

// A drawing can't start a droplet in a gap, but one can come to rest there.
table symbol_of(tile: Tile, has_droplet: Bool) -> Str {
  :sticky      | true  => "@"
  _            | true  => "o"
  :wall        | false => "#"
  :floor       | false => "."
  :sticky      | false => "~"
  :gap(:up)    | false => "^"
  :gap(:down)  | false => "v"
  :gap(:left)  | false => "<"
  :gap(:right) | false => ">"
}

pub fn Puzzle.parse(drawing: Str) -> Puzzle {
  lines = drawing.trim_end().lines()
  first = lines.first() else fail DrawingError.empty
  width = first.trim_end().size

  var tiles = List<Tile>(), droplets = Set<Cell>()
  for row, line in lines {
    symbols = line.trim_end().bytes
    for column, symbol in symbols {
      (tile, has_droplet) =
        read_symbol(symbol) else fail DrawingError.unknown_symbol(row + 1, column + 1)
      if has_droplet { droplets.add(tiles.size) }
      tiles.push(tile)
    }

    if symbols.size != width { fail DrawingError.uneven_row(row + 1, symbols.size, width) }
  }

  Puzzle { tray: Tray { width, tiles }, droplets }
}

// Puts a droplet on every floor cell and sticky patch.
pub fn Puzzle.fill(edit self) {
  for cell, tile in @tray.tiles {
    if tile is :floor | :sticky { @droplets.add(cell) }
  }
}

// Lists the droplets in reading order.
pub fn Puzzle.sorted_droplets(self) -> List<Cell> {
  var cells = @droplets.keys()
  cells.sort_by_int(cell => cell)
  cells
}

// The same tray, with just those of its droplets that are on these cells.
pub fn Puzzle.with_only(self, cells: Set<Cell>) -> Puzzle {
  Puzzle { tray: @tray, droplets: @droplets.intersection(cells) }
}

pub fn Puzzle.with_patches(self, patches: [Cell]) -> Puzzle {
  claim result.differs_by(self, patches)

  var tiles = copy @tray.tiles
  for cell in patches {
    if tiles[cell] != :floor { panic("a patch isn't on floor") }
    tiles[cell] = :sticky
  }

  Puzzle { tray: Tray { width: @tray.width, tiles }, droplets: @droplets }
}

// The two puzzles are the same, except that these cells of the other's floor are patches here.
pub spec fn Puzzle.differs_by(self, other: Puzzle, patches: [Cell]) -> Bool {
  identical(@droplets, other.droplets)
    and @tray.width == other.tray.width
    and @tray.tiles.size == other.tray.tiles.size
    and (every cell in patches { other.tray.tiles.get(cell) == :floor })
    and every cell in 0..@tray.tiles.size {
      @tray.tiles[cell] == if patches.has(cell) { :sticky } else { other.tray.tiles[cell] }
    }
}

// The two trays are the same, except that some of the other's floor may be patches here.
pub spec fn Tray.adds_only_patches_to(self, other: Tray) -> Bool {
  @width == other.width and @tiles.size == other.tiles.size and every cell in 0..@tiles.size {
    @tiles[cell] == other.tiles[cell] or (other.tiles[cell] is :floor and @tiles[cell] is :sticky)
  }
}

// Lists the cells that aren't walls, in reading order.
pub fn Tray.open_cells(self) -> List<Cell> {
  var cells = List<Cell>()
  for cell, tile in @tiles {
    if tile != :wall { cells.push(cell) }
  }

  cells
}

pub fn Tray.draw(self, droplets: Set<Cell>) -> Text {
  var drawing = ""
  for cell, tile in @tiles {
    drawing.add(symbol_of(tile, droplets.has(cell)))
    if (cell + 1) % @width == 0 { drawing.push('\n') }
  }

  drawing
}
