import ./model
import ./samples { Mix }

fn played(drawing: Str, letters: Str) -> Text {
  puzzle = Puzzle.parse(drawing)
  puzzle.tray.draw(after_tilts(puzzle, samples.tilts_of(letters))).trim_end()
}

test "a droplet slides to a wall or to the rim, and never onto the next row" {
  expect played("o..#.", "R") == "..o#."
  expect played("o..\n...", "R") == "..o\n..."
  expect played("...\n..o", "L") == "...\no.."
  expect played("o\n.\n.", "D") == ".\n.\no"
  expect played("#\n.\no", "U") == "#\no\n."
}

test "droplets that meet become one" { expect played("o.oo#oo", "L") == "o...#o." }

test "a sticky patch stops a droplet until the next tilt" {
  expect played("o.~..", "R") == "..@.."
  expect played("o.~..", "RR") == "..~.o"
  expect played("o~~.", "RR") == ".~@."
}

test "a droplet leaves a patch before the one behind it arrives" {
  expect played("o@..", "R") == ".@.o"
  expect played("o@#", "R") == ".@#"
}

test "a gap is entered and left only along its arrow" {
  expect played("o.>..", "R") == "..>.o"
  expect played("o.>..", "RL") == "..>o."
  expect played("o\n>\n.", "D") == "o\n>\n."
  expect played("o>#\n...", "RLDU") == ".o#\n..."
}

test "a sequence gathers only if it leaves exactly one droplet" {
  puzzle = Puzzle.parse("o.\n.o")
  expect gathering_place(puzzle, [:right, :down]) == 3
  expect gathering_place(puzzle, [:right]) is none
  expect gathering_place(Puzzle.parse(".."), [:right]) is none
}

test "droplets move as they do in the model" (mix: Mix, seed: u64, tilts: List<Tilt>) {
  samples.each_small_drawing(mix, seed, drawing => {
    puzzle = Puzzle.parse(drawing)
    places = after_tilts(puzzle, tilts).map(cell => model.place_of(drawing, cell))
    expect places.sorted() == model.played(drawing, tilts.map(tilt => tilt.letter).join(""))
  })
}
