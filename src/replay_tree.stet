// Remembers each board that a search has reached, by the tilts that led to it.
//
// Tilting a board is cheaper than fetching it from memory. So the newest boards, which are nearly
// all of them, are only a parent and a tilt, and are made again when they're needed.
import parallel
import ./boards { Lanes, Stepper, group_size }
import ./tray { Tilt }

const levels_not_kept = 2

// Once memory is short, only one level in this many is kept.
const sparse_level_step = 8

const max_jobs = 64
const max_boards_per_job = 256
const max_pairs_per_job = 2048
const words_per_copy = 1 << 18

// A link is 1 + 4 times a parent's number + a tilt. The start's link is 0.
pub type Link = u64

// Every level is kept up to the first number of words, and the older ones up to the second.
pub data Budget { free_words: Int, dense_words: Int }

// The boards from `first` up to `end` are kept, from this position on.
type Run { first: Int, end: Int, position: Int }

// Boards are numbered as they're reached, a level at a time. Those that are kept are end to end in
// `boards`: first all those below `dense_end`, and then the runs.
pub type Tree {
  pub readonly stepper: Stepper,
  budget: Budget,
  links: List<Link>,
  level_starts: List<Int> = [0],
  boards: List<u64>,
  dense_end: Size = 1,
  runs: List<Run> = [],
  levels_settled: Size = 1,  // It's been decided whether to keep these.
}

// How to make a board from the one that's kept at `source`. The path has two bits for each tilt,
// the first tilt's lowest, under a bit that marks their end. The offset is the board's in its job.
type Recipe { source: Int, path: u32, offset: u32 }

// Two groups of boards, to tilt from one to the other.
pub data Bench { group: List<Lanes>, spare: List<Lanes> }

pub fn Tree.new(stepper: Stepper, start: [u64], budget: Budget) -> Tree {
  Tree { stepper, budget, links: [0], boards: start }
}

inline fn Tree.words(self) -> Size { @stepper.layout.words }

pub fn Tree.size(self) -> Size { @links.size }

// Each child's second word is its link.
pub fn Tree.add_links(edit self, children: [[u64; 2]], is_new: [Bool]) {
  var size = @links.size
  @links.grow_by(children.size, 0)
  for at, child in children {
    @links[size] = child[1]
    size += Int(is_new[at])
  }

  @links.truncate(size)
}

pub inline fn link_of(parent: Int, way: Int) -> Link { Link(1 + 4 * parent + way) }

inline fn parent_of(link: Link) -> Int { Int((link - 1) / 4) }

inline fn way_of(link: Link) -> Int { Int((link - 1) % 4) }

pub fn Tree.tilts_to(self, last: Link) -> List<Tilt> {
  var tilts = List<Tilt>(), link = last
  while link != 0 {
    tilts.push(Tilt.all[way_of(link)])
    link = @links[parent_of(link)]
  }

  tilts.reversed()
}

fn Tree.bench(self) -> Bench {
  Bench { group: @stepper.empty_group(), spare: @stepper.empty_group() }
}

// Ends the newest level, and returns the range of its numbers.
pub fn Tree.close_level(edit self) -> (Int, Int) {
  @level_starts.push(@size())
  levels = @level_starts.size - 1
  is_small = @size() * @words() <= @budget.free_words
  while @levels_settled < levels - (if is_small { 0 } else { levels_not_kept }) {
    (first, end) = (@level_starts[@levels_settled], @level_starts[@levels_settled + 1])
    position = @boards.size / @words()
    if first == @dense_end and @boards.size < @budget.dense_words {
      @keep(first, end)
      @dense_end = end
    } else if @levels_settled % sparse_level_step == 0 {
      @keep(first, end)
      @runs.push(Run { first, end, position })
    }

    @levels_settled += 1
  }

  (@level_starts[levels - 1], @size())
}

fn Tree.keep(edit self, first: Int, end: Int) {
  step = max(words_per_copy / @words(), 1)
  for start in first..end by step { @boards.append(@make_boards(start, min(step, end - start))) }
}

// Returns a run of boards, end to end.
fn Tree.make_boards(self, first: Int, count: Size) -> List<u64> {
  words = @words()
  var boards = List.filled(count * words, u64(0))
  share = count.ceil_div(max_jobs).clamp(4 * group_size, max_boards_per_job)
  boards.parallel_chunks(share * words, (start, edit part) => {
    @each_group(first + start / words, part.size / words, (edit bench, offsets) => {
      for lane, offset in offsets {
        for at, edit word in part.chunk(offset, words) { word = bench.group[at][lane] }
      }
    })
  })

  boards
}

// Makes a run of boards, a group at a time. `visit` gets each lane's offset from `first`.
pub inline fn Tree.each_group(self, first: Int, count: Size, visit: fn(edit Bench, [u32])) {
  var recipes = List.filled_by(count, offset => {
    if first + offset < @dense_end {
      Recipe { source: first + offset, path: 1, offset: u32(offset) }
    } else {
      Recipe { ..@recipe(@links[first + offset]), offset: u32(offset) }
    }
  })

  // A group is quickest to make if its boards have the same path.
  if first + count > @dense_end { recipes.sort_by_int(recipe => Int(recipe.path)) }
  var bench = @bench(), offsets = [u32(0); group_size]
  for group in recipes.chunks(group_size) {
    @load(group, edit bench)
    for lane, recipe in group { offsets[lane] = recipe.offset }
    visit(edit bench, offsets[..group.size])
  }
}

inline fn Tree.recipe(self, last: Link) -> Recipe {
  var recipe = Recipe { source: 0, path: 1, offset: 0 }, link = last
  while link != 0 {
    recipe.path = 4 * recipe.path + u32(way_of(link))
    if @position_of(parent_of(link)) is some(position) {
      recipe.source = position
      break
    }

    link = @links[parent_of(link)]
  }

  @boards.prefetch(recipe.source * @words())
  recipe
}

inline fn Tree.position_of(self, number: Int) -> Int? {
  if number < @dense_end { return number }
  run = try @runs.get(@runs.partition_point(run => run.end <= number))
  if run.first <= number { run.position + number - run.first } else { none }
}

// Makes up to a group of boards, in the first lanes of the bench's group.
fn Tree.load(self, recipes: [Recipe], edit bench: Bench) {
  var paths = [u32(1); group_size]
  for lane, recipe in recipes {
    copy_to_lane(@boards.chunk(recipe.source, @words()), edit bench.group, lane)
    paths[lane] = recipe.path
  }

  loop {
    // A board whose path has ended goes in a fifth way, which leaves it as it is.
    var lanes_by_way = [u8(0); 5]
    for lane, edit path in paths[..recipes.size] {
      lanes_by_way[if path == 1 { 4 } else { path % 4 }] |= u8(1) << lane
      path = max(path / 4, 1)
    }

    if lanes_by_way[4].count_ones() == recipes.size { return }
    if lanes_by_way[4] != 0 { bench.spare.copy_from(bench.group) }
    for way, lanes in lanes_by_way[..4] {
      if lanes != 0 {
        @stepper.tilt_some(bench.group, way, lanes, edit bench.spare)
      }
    }

    swap(edit bench.group, edit bench.spare)
  }
}

inline fn copy_to_lane(board: [u64], edit group: [Lanes], lane: Size) {
  require board.size == group.size, lane < group_size

  for at, word in board { group[at][lane] = word }
}

// Says whether each pair of links leads to one and the same board.
pub fn Tree.are_all_equal(self, pairs: [(Link, Link)]) -> Bool {
  share = pairs.size.ceil_div(max_jobs).clamp(4 * group_size, max_pairs_per_job)
  not parallel.map(pairs.chunks(share).list(), job => @are_equal(job)).has(false)
}

fn Tree.are_equal(self, pairs: [(Link, Link)]) -> Bool {
  var recipes = pairs.map(((a, b)) => (@recipe(a), @recipe(b)))
  recipes.sort_by_int(((a, b)) => 64 * Int(a.path) + b.path)
  var first = @bench(), second = @bench(), half = [recipes[0].0; group_size]
  for group in recipes.chunks(group_size) {
    for lane, both in group { half[lane] = both.0 }
    @load(half[..group.size], edit first)
    for lane, both in group { half[lane] = both.1 }
    @load(half[..group.size], edit second)
    if differences(first.group, second.group)[..group.size].any(bits => bits != 0) { return false }
  }

  true
}

simd fn differences(a: [Lanes], b: [Lanes]) -> Lanes {
  var bits = [u64(0); group_size]
  for at, word in a {
    other = b[at]
    for k in 0..group_size { bits[k] |= word[k] ^ other[k] }
  }

  bits
}
