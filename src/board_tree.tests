test "it holds the same boards as the built-in Set" (boards: List<(u8, Bool)>) {
  start = [u64(0), 0]
  var tree = BoardTree.new(start), model = Set.of([copy start[..]])
  for (low, high) in boards {
    board: List<u64> = if high { [u64(low)] } else { [u64(low), 0] }
    expect tree.add(board, hash_of(board), 0, :up) == model.add(board)
  }

  expect List.filled_by(tree.size(), number => copy tree.board(number)) == model.keys()
}

test "nothing is forgotten as the table grows" {
  var tree = BoardTree.new([0])
  for is_new in [true, false] {
    for word in 1..1000 {
      expect tree.add([u64(word)], hash_of([u64(word)]), 0, :up) == is_new
    }
  }
}

test "different boards with the same hash are both kept, even past the last slot" {
  var tree = BoardTree.new([0])
  hash = u64.max_value()
  expect tree.add([1], hash, 0, :up) and tree.add([2], hash, 0, :up)
  expect not tree.add([each(1, 2)], hash, 0, :up)
}

test "it knows the tilts from the start to any board" {
  var tree = BoardTree.new([0])
  expect tree.add([1], hash_of([1]), 0, :left)
  expect tree.add([2], hash_of([2]), 0, :down)
  expect tree.add([3], hash_of([3]), 2, :right)
  expect tree.tilts_to(0).is_empty()
  expect tree.tilts_to(1) == [:left]
  expect tree.tilts_to(3) == [:down, :right]
}
