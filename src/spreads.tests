import random

type Rows = Int where 1 <= it <= 400

// A table of any entries but 0, whose rows have no gaps between them.
fn any_table(rows: Size, edit rng: random.Rng) -> Triangle<u16> {
  Triangle {
    row_starts: List.filled_by(rows, row => row * (row + 1) / 2),
    entries: List.filled_by(rows * (rows + 1) / 2, _ => u16(1 + rng.below(0xfffe))),
    all_meet: true,
    is_saturated: false,
  }
}

fn plain_spread(table: Triangle<u16>, rows: [u32]) -> Spread {
  var spread = Spread {}
  for at, row in rows {
    for column in rows[..at] {
      distance = 0xffff - table.entries[table.row_starts[row] + column]
      spread.nearest = min(spread.nearest, distance)
      spread.farthest = max(spread.farthest, distance)
      spread.sum_of_squares += Int(distance) * distance
    }
  }

  spread
}

// Rows may repeat, as they do for twins.
test "each pair counts once, however the bands and the boards are shared out" (
  rows: Rows,
  band_size: u16,
  count: u8,
  seed: u64,
) {
  var rng = random.new(seed)
  table = any_table(rows, edit rng)
  boards = List.filled_by(1 + count % 6, _ => {
    List.filled_by(rng.below(400), _ => u32(rng.below(rows))).sorted()
  })

  expect of_crowds(table, boards, Int(band_size) + 1)
    == boards.map(board => plain_spread(table, board))
}

// Each part stands for up to 2^31 pairs, all as far apart as the table can say.
test "the squares of a board of any size add up exactly" (parts: List<u32>) {
  farthest = cannot_meet - 1
  square = Int(farthest) * farthest
  var whole = Spread {}, pairs = 0
  for part in parts {
    whole.add(Spread { nearest: farthest, farthest, sum_of_squares: square * (part / 2) })
    pairs += part / 2
  }

  expect whole.sum_of_squares == i128(pairs) * square
}
