// Trays for the tests.
import random
import ./tray { Puzzle, Tilt }

// The shortest sequence has 10 tilts, and there are thousands of boards on the way to it.
pub const tangle = """
  ooo@#ooooo
  @ooooo#oo@
  oooo#ooo##
  ovoo@ooooo
  oooo#oo>o#
  oo#oo#o#@o
  o###ooo>oo
  #o#oooo@oo
  ooooooooo#
  """

// Any two of these three droplets can meet, but only by stranding the third.
pub const dilemma = """
  ~o.#
  .v#o
  o...
  ~##.
  """

// The symbols that a tray is drawn from, each as often as it's listed.
pub table Mix | symbols: Str {
  open        | "............................oo#~"
  walled      | "......oo###"
  sticky      | "....oo~~@##"
  gapped      | "............oooo~@####^v<>"
  crowded     | "oooooooooo@@###^v<>"
}

// The first cell always has a droplet, since the command refuses a tray without one.
pub fn random_drawing(mix: Mix, width: Int, height: Int, seed: u64) -> Text {
  var rng = random.new(seed), drawing = "o"
  for cell in 1..width * height {
    if cell % width == 0 { drawing.push('\n') }
    at = rng.below(mix.symbols.size)
    drawing.add(mix.symbols[at..at + 1])
  }

  drawing
}

// Visits trays that are small enough to search in full, in every shape from 1 by 1 to 6 by 6.
pub fn each_small_drawing<E>(mix: Mix, seed: u64, visit: fn(Str) fails E) {
  for shape in 0..36 {
    visit(random_drawing(mix, shape % 6 + 1, shape / 6 + 1, seed +% u64(shape)))
  }
}

pub fn tilts_of(letters: Str) -> List<Tilt> {
  letters.bytes.map(letter => {
    Tilt.all.first_where(tilt => tilt.letter[0] == letter) else panic("not a tilt")
  })
}
