part of replay_tree

// The links

spec fn are_linked(stepper: Stepper, reached: [Node], links: [Link]) -> Bool {
  opaque

  reached.size == links.size
    and reached.size > 0
    and reached[0].depth == 0
    and every number in 0..links.size {
      links[number] <= 4 * number and reached[number] == linked(stepper, reached, links[number])
    }
}

// More nodes don't change where the links of the earlier ones lead.
pub proof fn links_stay(stepper: Stepper, before: [Node], after: [Node]) {
  require before.size > 0, before.is_prefix_of(after)
  claim every link in 0..4 * before.size + 1 {
    linked(stepper, after, link) == linked(stepper, before, link)
  }
}

// The first `size` links are the earlier ones, and then the new ones among the children so far.
spec fn has_pushed(
  before: [Link],
  links: [Link],
  size: Int,
  children: [Child],
  done: Int,
  is_new: [Bool],
  first_link: Link,
) -> Bool {
  before.size <= size <= links.size
    and done <= children.size
    and before.is_prefix_of(links)
    and (every at in 0..done {
      if is_new.get(children[at].link - first_link) == true {
        any number in before.size..size { links[number] == children[at].link }
      }
    })
    and every number in before.size..size {
      any child in children { links[number] == child.link }
    }
}

spec fn grown(stepper: Stepper, reached: [Node], links: [Link]) -> [Node] {
  opaque

  claim result.size == links.size
  claim every number in 0..links.size {
    result[number]
      == if number < reached.size {
        reached[number]
      } else {
        linked(stepper, reached, links[number])
      }
  }

  range_list(0, links.size).map(number => if number < reached.size {
    reached[number]
  } else {
    linked(stepper, reached, links[number])
  })
}

proof fn stays_linked(stepper: Stepper, reached: [Node], before: [Link], after: [Link]) {
  require are_linked(stepper, reached, before), before.is_prefix_of(after)
  require every number in before.size..after.size { after[number] <= 4 * before.size }
  claim reached.is_prefix_of(grown(stepper, reached, after))
  claim are_linked(stepper, grown(stepper, reached, after), after)
}

proof fn follows_link(tree: Tree, link: Link) {
  spec node = linked(tree.stepper, tree.reached, link)
  spec parent = node_at(tree.reached, (link - 1) / 4)
  claim linked(tree.stepper, tree.reached, 0).depth == 0
  claim if link > 0 {
    node.depth == parent.depth + 1
      and node.board == tree.stepper.tilted(parent.board, (link - 1) % 4)
  }

  claim if link > 0 and (link - 1) / 4 < tree.links.size {
    parent == linked(tree.stepper, tree.reached, tree.links[(link - 1) / 4])
  }
}

// The boards that are kept

// This is empty unless the whole board is there.
spec fn stored(boards: [u64], words: Int, position: Int) -> [u64] {
  opaque

  start = position * words
  if 0 <= start <= start + words <= boards.size { boards[start..start + words] } else { [] }
}

spec fn has_board(boards: [u64], words: Int, position: Int, board: [u64]) -> Bool {
  board.size > 0 and stored(boards, words, position) == board
}

spec fn has_run(
  boards: [u64],
  words: Int,
  reached: [Node],
  first: Int,
  end: Int,
  position: Int,
) -> Bool {
  opaque

  every number in first..end {
    has_board(boards, words, position + number - first, node_at(reached, number).board)
  }
}

proof fn finds_board(tree: Tree, number: Int, first: Int, end: Int, position: Int) {
  require has_run(tree.boards, tree.words(), tree.reached, first, end, position)
  claim if first <= number < end {
    stored(tree.boards, tree.words(), position + number - first)
      == node_at(tree.reached, number).board
  }
}

proof fn starts_first(tree: Tree) {
  claim stored(tree.boards, tree.words(), 0) == linked(tree.stepper, tree.reached, 0).board
}

proof fn keeps_runs(
  boards: [u64],
  more_boards: [u64],
  words: Int,
  reached: [Node],
  more_reached: [Node],
) {
  require boards.is_prefix_of(more_boards), reached.is_prefix_of(more_reached)
  claim every first: Int, end: Int, position: Int {
    if has_run(boards, words, reached, first, end, position) {
      has_run(more_boards, words, more_reached, first, end, position)
    }
  }
}

proof fn appends_run(
  boards: [u64],
  made: [u64],
  words: Int,
  reached: [Node],
  first: Int,
  middle: Int,
  end: Int,
  position: Int,
) {
  require words > 0,
    boards.size == (position + middle - first) * words,
    made.size == (end - middle) * words
  require has_run(boards, words, reached, first, middle, position),
    has_run(made, words, reached, middle, end, 0)
  claim has_run(boards + made, words, reached, first, end, position)
  claim (boards + made).size == (position + end - first) * words
    and (boards + made).size % words == 0
}

proof fn writes_board(before: [u64], after: [u64], words: Int, position: Int, board: [u64]) {
  spec start = position * words

  require words > 0, 0 <= start, start + words <= after.size, before.size == after.size
  require after[start..start + words] == board
  require every at in 0..after.size { start <= at < start + words or after[at] == before[at] }

  claim has_board(after, words, position, board)
  claim every other: Int {
    if other != position { stored(after, words, other) == stored(before, words, other) }
  }
}

proof fn writes_run(
  before: [u64],
  after: [u64],
  words: Int,
  reached: [Node],
  first: Int,
  count: Int,
  job: Int,
  share: Int,
) {
  spec done = job * share
  spec start = job * (share * words)
  spec end = min(start + share * words, after.size)

  require words > 0,
    0 <= done <= count,
    0 <= start <= end,
    before.size == after.size,
    before[..start] == after[..start]
  require has_run(before, words, reached, first, first + done, 0)
  require has_run(
    after[start..end],
    words,
    reached,
    first + done,
    first + min(done + share, count),
    0,
  )

  claim has_run(after, words, reached, first, first + min((job + 1) * share, count), 0)
}

// The boards that are made again

spec fn followed(stepper: Stepper, board: [u64], path: Int) -> [u64] {
  opaque

  decreases max(path, 0)
  claim if path == 1 { result == board }

  if path <= 1 {
    board
  } else {
    followed(stepper, stepper.tilted(board, path % 4), max(path / 4, 1))
  }
}

pub spec fn Tree.made(self, recipe: Recipe) -> [u64] {
  followed(@stepper, stored(@boards, @words(), recipe.source), recipe.path)
}

pub spec fn Tree.has_loaded(self, bench: Bench, recipes: [Recipe], first: Int) -> Bool {
  first >= 0 and every k in 0..min(recipes.size - first, group_size) {
    board_in(bench.group, k) == @made(recipes[first + k])
  }
}
