// Trays and limits for the tests.
import random
import ./solver { Limits }
import ./tray { Puzzle, Tilt }

// These let every search finish on a small tray.
pub const roomy = Limits { max_work: 1_000_000, max_bytes: 1 << 30, max_table_mebibytes: 1024 }

// The shortest sequence has 10 tilts, and there are thousands of boards on the way to it.
pub const tangle = """
  ooo@#ooooo
  @ooooo#oo@
  oooo#ooo##
  ovoo@ooooo
  oooo#oo>o#
  oo#oo#o#@o
  o###ooo>oo
  #o#oooo@oo
  ooooooooo#
  """

// Any two of these three droplets can meet, but only by stranding the third.
pub const dilemma = """
  ~o.#
  .v#o
  o...
  ~##.
  """

// These two droplets can only meet with a patch on cell 7, where the row crosses the column.
pub const crossing = """
  .o.
  #.#
  o..
  #.#
  """

// Adding patches finds nearly every repair of a random tray, but not of these. The first needs one
// patch, and the second needs two.
pub const awkward: List<Text> = ["<o>^\n<.o<\no<.~\n.o>v", "<o.>\noo>o\nv#~.\n~#^^"]

// Lists the drawings that have any one symbol in place of any one of this one's.
pub fn one_symbol_from(drawing: Str) -> List<Text> {
  var drawings = List<Text>()
  for at, drawn in drawing.bytes {
    if drawn == '\n' { continue }
    for symbol in "#.o~@^v<>".chars { drawings.push("{drawing[..at]}{symbol}{drawing[at + 1..]}") }
  }

  drawings
}

// Every droplet can get to every corner, but those in opposite corners never meet.
pub fn carousel(side: Int) -> Text {
  half = "o".repeat(side / 2)
  (rim, inner) = ("{half}#{half}\n", "{"o".repeat(side)}\n".repeat(side / 2 - 1))
  "{rim}{inner}#{"o".repeat(side - 2)}#\n{inner}{rim}".trim_end()
}

// The symbols that a tray is drawn from, each as often as it's listed.
pub table Mix | symbols: Str {
  open        | "............................oo#~"
  walled      | "......oo###"
  sticky      | "....oo~~@##"
  gapped      | "............oooo~@####^v<>"
  crowded     | "oooooooooo@@###^v<>"
}

// The first cell always has a droplet, since the command refuses a tray without one.
pub fn random_drawing(mix: Mix, width: Int, height: Int, seed: u64) -> Text {
  var rng = random.new(seed), drawing = "o"
  for cell in 1..width * height {
    if cell % width == 0 { drawing.push('\n') }
    at = rng.below(mix.symbols.size)
    drawing.add(mix.symbols[at..at + 1])
  }

  drawing
}

// A maze with no loops, a droplet on every cell and a patch at every junction. Its side is odd.
pub fn maze(side: Int, seed: u64) -> Text {
  var rng = random.new(seed), cells = Set.of([(0, 0)]), path: List<(Int, Int)> = [(0, 0)]
  while path.last() is some(last) {
    (y, x) = last
    ways = Tilt.all.filter(tilt => {
      (row, column) = (y + 2 * tilt.row_step, x + 2 * tilt.column_step)
      0 <= row < side and 0 <= column < side and not cells.has((row, column))
    })

    if rng.choice(ways) is some(way) {
      for far in 1..=2 {
        cells.add((y + far * way.row_step, x + far * way.column_step))
      }

      path.push((y + 2 * way.row_step, x + 2 * way.column_step))
    } else {
      path.pop()
    }
  }

  var drawing = ""
  for y in 0..side {
    for x in 0..side {
      exits = Tilt.all.count(tilt => cells.has((y + tilt.row_step, x + tilt.column_step)))
      drawing.push(if not cells.has((y, x)) { '#' } else if exits > 2 { '@' } else { 'o' })
    }

    drawing.push('\n')
  }

  drawing
}

// Visits trays that are small enough to search in full, in every shape from 1 by 1 to 6 by 6.
pub fn each_small_drawing<E>(mix: Mix, seed: u64, visit: fn(Str) fails E) {
  for shape in 0..36 {
    visit(random_drawing(mix, shape % 6 + 1, shape / 6 + 1, seed +% u64(shape)))
  }
}

pub fn tilts_of(letters: Str) -> List<Tilt> {
  letters.bytes.map(letter => {
    Tilt.all.first_where(tilt => tilt.letter[0] == letter) else panic("not a tilt")
  })
}

// The droplets of such a room can't be gathered, whichever of its floor is patched. But any two of
// them can meet, and so can one that comes in by the door at the top.
pub const doomed_rooms: List<Text> = [
  "##v###\n>^.@@#\no@<^.#\n~>@~v#\n^~v^##\nv..>^#",
  "##v###\n>^..@v\no@<^.@\n~>@~v@\n^~v###\n@^..^^\n#..#~#",
  "##v###\n<^@~ov\no.<^o@\n.>o~vv\n^vv###\n.^v...\n##.#~#",
]

// Fills out each row with walls, and adds rows of them.
pub fn walled(drawing: Str, width: Int, height: Int = 0) -> Text {
  rows = drawing.lines()
  List
    .filled_by(max(height, rows.size), at => (rows.get(at) else "").pad_end(width, '#'))
    .join("\n")
}

// Puts a hall that's full of droplets above the door of a room.
pub fn with_hall(room: Str, width: Int, height: Int, seed: u64) -> Text {
  hall = random_drawing(:sticky, width, height, seed).replace("#", "o").replace(".", "o")
  walled("{hall.replace("~", "@")}\n{room}", width)
}
