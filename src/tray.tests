fn redrawn(drawing: Str) -> Text {
  puzzle = Puzzle.parse(drawing)
  puzzle.tray.draw(puzzle.droplets)
}

test "every symbol is drawn as it was read" {
  expect redrawn("#.o\n~@^\nv<>\n") == "#.o\n~@^\nv<>\n"
}

test "blanks after a row or after the drawing are ignored" {
  expect redrawn("o. \r\n.#\r\n\r\n") == "o.\n.#\n"
}

test "a bad drawing is refused, with the place of its mistake" {
  expect Puzzle.parse("") fails :empty
  expect Puzzle.parse(" \n\n") fails :empty
  expect Puzzle.parse("o.\n...") fails :uneven_row(2, 3, 2)
  expect Puzzle.parse("o.\n\n..") fails :uneven_row(2, 0, 2)
  expect Puzzle.parse("\no.") fails :uneven_row(2, 2, 0)
  expect Puzzle.parse("o.\n.é") fails :unknown_symbol(2, 2)
  expect Puzzle.parse("o .") fails :unknown_symbol(1, 2)
}

test "any text is either read or refused" (text: Text) {
  _ = Puzzle.parse(text) catch _ {}
}

test "filling leaves walls and gaps dry" {
  var puzzle = Puzzle.parse("#.o~>")
  puzzle.fill()
  expect puzzle.tray.draw(puzzle.droplets) == "#oo@>\n"
}
