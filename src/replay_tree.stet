// Remembers each board that a search has reached, by the tilts that led to it.
//
// Tilting a board is cheaper than fetching it from memory. So the newest boards, which are nearly
// all of them, are only a parent and a tilt, and are made again when they're needed.
part proofs/replay_tree

import parallel
import ./boards { Lanes, Stepper, board_in, group_size }
import ./fingerprints
import ./tray { Tilt }

const levels_not_kept = 2

// A child's path usually has a tilt for each of those levels, and one of its own. That's two bits
// each, so there are this many such paths.
const usual_path_count = 1 << (2 * (levels_not_kept + 1))

// Once memory is short, only one level in this many is kept.
const sparse_level_step = 8

const max_jobs = 64
const max_boards_per_job = 256
const max_pairs_per_job = 2048
const words_per_copy = 1 << 18

// A link is 1 + 4 times a parent's number + a tilt. The start's link is 0.
pub type Link = u64

// A board that a search has just made, before it's known whether that's new.
pub data Child { fingerprint: u64, link: Link }

pub Child is fingerprints.Item {
  fn key(self) -> u64 { @fingerprint }
  fn note(self) -> u64 { @link }
}

// Every level is kept up to the first number of words, and the older ones up to the second.
pub data Budget { free_words: Int, dense_words: Int }

// The boards from `first` up to `end` are kept, from this position on.
type Run { first: Int, end: Int, position: Int }

// Boards are numbered as they're reached, a level at a time. Those that are kept are end to end in
// `boards`: first all those below `dense_end`, and then the runs.
pub type Tree {
  pub readonly stepper: Stepper,
  budget: Budget,
  links: List<Link>,
  pub readonly level_starts: List<Int> = [0],
  boards: List<u64>,
  dense_end: Size = 1,
  runs: List<Run> = [],
  levels_settled: Size = 1,  // It's been decided whether to keep these.
  pub readonly reached: ProofOnly<List<Node>>,
}
  claim @reached.size == @links.size and are_linked(@stepper, @reached, @links)
  claim @stepper.layout.words > 0 and @boards.size % @stepper.layout.words == 0
  claim @dense_end > 0 and has_run(@boards, @stepper.layout.words, @reached, 0, @dense_end, 0)
  claim every run in @runs {
    has_run(@boards, @stepper.layout.words, @reached, run.first, run.end, run.position)
  }

// What the tree stands for: a board, and the number of tilts that led to it.
pub spec data Node { board: List<u64>, depth: Int }

pub spec fn node_at(reached: [Node], number: Int) -> Node {
  if 0 <= number < reached.size { reached[number] } else { Node { board: [], depth: 0 } }
}

// The node that a link leads to.
pub spec fn linked(stepper: Stepper, reached: [Node], link: Int) -> Node {
  opaque

  if link <= 0 { return node_at(reached, 0) }
  parent = node_at(reached, (link - 1) / 4)
  Node { board: stepper.tilted(parent.board, (link - 1) % 4), depth: parent.depth + 1 }
}

// How to make a board from the one that's kept at `source`. The path has two bits for each tilt,
// the first tilt's lowest, under a bit that marks their end. The offset is the board's in its job.
pub type Recipe { source: Int, path: u32, pub readonly offset: u32 } where path > 0

// Two groups of boards, to tilt from one to the other.
pub data Bench { group: List<Lanes>, spare: List<Lanes> }

pub fn Tree.new(stepper: Stepper, start: [u64], budget: Budget) -> Tree {
  require start.size == stepper.layout.words, start.size > 0
  claim identical(result.stepper, stepper) and result.level_starts == [0]
  claim result.reached == [Node { board: start, depth: 0 }]

  Tree {
    stepper,
    budget,
    links: [0],
    boards: start,
    reached: proof_only([Node { board: start, depth: 0 }]),
  }
}

inline fn Tree.words(self) -> Size { @stepper.layout.words }

pub fn Tree.size(self) -> Size { @links.size }

// `is_new` has an item for each link from `first_link` on.
pub fn Tree.add_links(edit self, children: [Child], is_new: [Bool], first_link: Link) {
  proved require every child in children { 0 < child.link <= 4 * @reached.size }
  claim identical(@stepper, old @stepper) and @level_starts == old @level_starts
  claim (old @reached).is_prefix_of(@reached)
  claim every child in children {
    if is_new.get(child.link - first_link) == true {
      @reached.has(linked(@stepper, old @reached, child.link))
    }
  }

  claim every number in old @reached.size..@reached.size {
    any child in children {
      @reached[number] == linked(@stepper, old @reached, child.link)
    }
  }

  push_new(edit @links, children, is_new, first_link)
  @reached = proof_only(grown(@stepper, @reached, @links))
  proof stays_linked(@stepper, old @reached, old @links, @links)
}

inline fn push_new(edit links: List<Link>, children: [Child], is_new: [Bool], first_link: Link) {
  claim has_pushed(old links, links, links.size, children, children.size, is_new, first_link)

  var size = links.size
  links.grow_by(children.size, 0)
  for child in children {
    links[size] = child.link
    size += Int(is_new[child.link - first_link])
  }

  links.truncate(size)
}

pub inline fn link_of(parent: Int, way: Int) -> Link { Link(1 + 4 * parent + way) }

inline fn parent_of(link: Link) -> Int { Int((link - 1) / 4) }

inline fn way_of(link: Link) -> Int { Int((link - 1) % 4) }

pub fn Tree.tilts_to(self, last: Link) -> List<Tilt> {
  claim result.size == linked(@stepper, @reached, last).depth

  var tilts = List<Tilt>(), link = last
  while link != 0 {
    invariant tilts.size + linked(@stepper, @reached, link).depth
      == linked(@stepper, @reached, last).depth

    tilts.push(Tilt.all[way_of(link)])
    link = @links[parent_of(link)]
  }

  tilts.reversed()
}

pub fn Tree.bench(self) -> Bench {
  Bench { group: @stepper.empty_group(), spare: @stepper.empty_group() }
}

// Ends the newest level, and returns the range of its numbers.
pub fn Tree.close_level(edit self) -> (Int, Int) {
  claim identical(@stepper, old @stepper) and @reached == old @reached
  claim (old @level_starts).last() == result.0
  claim @level_starts.last() == result.1 and result.1 == @reached.size

  @level_starts.push(@size())
  levels = @level_starts.size - 1
  is_small = @size() * @words() <= @budget.free_words
  while @levels_settled < levels - (if is_small { 0 } else { levels_not_kept }) {
    (first, end) = (@level_starts[@levels_settled], @level_starts[@levels_settled + 1])
    position = @boards.size / @words()
    if first == @dense_end == position and @boards.size < @budget.dense_words {
      @keep(first, end)
      @dense_end += Size(end - first)
    } else if @levels_settled % sparse_level_step == 0 {
      @keep(first, end)
      @runs.push(Run { first, end, position })
    }

    @levels_settled += 1
  }

  (@level_starts[levels - 1], @size())
}

fn Tree.keep(edit self, first: Int, end: Int) {
  claim identical(self, Tree { ..old self, boards: @boards })
  claim has_run(@boards, @words(), @reached, first, end, old @boards.size / @words())

  words = @words()
  spec position = @boards.size / words
  var start = first
  while start < end {
    count = min(max(words_per_copy / words, 1), end - start)
    made = @make_boards(start, count)
    proof appends_run(@boards, made, words, @reached, first, start, start + count, position)
    proof keeps_runs(@boards, @boards + made, words, @reached, @reached)
    @boards.append(made)
    start += count
  }
}

// Returns a run of boards, end to end.
fn Tree.make_boards(self, first: Int, count: Size) -> List<u64> {
  claim result.size == count * @words()
    and has_run(result, @words(), @reached, first, first + count, 0)

  words = @words()
  var boards = List.filled(count * words, u64(0))
  share = count.ceil_div(max_jobs).clamp(4 * group_size, max_boards_per_job)
  parallel.each_index(count.ceil_div(share), job => {
    invariant has_run(boards, words, @reached, first, first + min(job * share, count), 0)

    spec before = boards
    @write_boards(
      first + job * share,
      min(share, count - job * share),
      edit boards.chunk_up_to(job, share * words),
    )
    proof writes_run(before, boards, words, @reached, first, count, job, share)
  })

  boards
}

fn Tree.write_boards(self, first: Int, count: Size, edit boards: [u64]) {
  claim has_run(boards, @words(), @reached, first, first + count, 0)

  recipes = @recipes(first, count)
  var bench = @bench()
  for done, recipe in recipes {
    spec lane = done % group_size

    invariant lane == 0 or @has_loaded(bench, recipes, done - lane)
    invariant every earlier in 0..done {
      offset = recipes[earlier].offset
      has_board(boards, @words(), offset, node_at(@reached, first + offset).board)
    }

    if done % group_size == 0 { @load(recipes, done, edit bench) }
    spec before = boards
    copy_from_lane(bench.group, done % group_size, edit boards.chunk(recipe.offset, @words()))
    proof writes_board(
      before,
      boards,
      @words(),
      recipe.offset,
      node_at(@reached, first + recipe.offset).board,
    )
  }
}

// Says how to make a run of boards, in the order that's quickest. Each offset is from `first`.
pub fn Tree.recipes(self, first: Int, count: Size) -> List<Recipe> {
  require 0 <= first, first + count <= @size()
  claim result.size == count
  claim every recipe in result {
    recipe.offset < count and @made(recipe) == node_at(@reached, first + recipe.offset).board
  }

  claim every offset in 0..count {
    any recipe in result { recipe.offset == offset }
  }

  var recipes = List.filled_by(count, offset => @recipe_for(first + offset, u32(offset)))

  // A group is quickest to make if its boards have the same path.
  if first + count > @dense_end { recipes.sort_by_int(recipe => Int(recipe.path)) }

  recipes
}

inline fn Tree.recipe_for(self, number: Size, offset: u32) -> Recipe {
  claim result.offset == offset and @made(result) == node_at(@reached, number).board

  if number < @dense_end { return Recipe { source: number, path: 1, offset } }

  Recipe { ..@recipe(@links[number]), offset }
}

inline fn Tree.recipe(self, last: Link) -> Recipe {
  claim @made(result) == linked(@stepper, @reached, last).board

  var source = 0, path = u32(1), link = last
  proof starts_first(self)
  while link != 0 {
    invariant path > 0 and source == 0
    invariant followed(@stepper, linked(@stepper, @reached, link).board, path)
      == linked(@stepper, @reached, last).board

    proof follows_link(self, link)
    path = 4 * path + u32(way_of(link))
    if @position_of(parent_of(link)) is some(position) {
      source = position
      break
    }

    link = @links[parent_of(link)]
  }

  @boards.prefetch(source * @words())
  Recipe { source, path, offset: 0 }
}

inline fn Tree.position_of(self, number: Int) -> Int? {
  proved require number >= 0
  claim if result is some(position) {
    stored(@boards, @words(), position) == node_at(@reached, number).board
  }

  proof finds_board(self, number, 0, @dense_end, 0)
  if number < @dense_end { return number }
  run = try @runs.get(@runs.partition_point(run => run.end <= number))
  if run.first <= number < run.end { run.position + number - run.first } else { none }
}

// Makes up to a group of boards, from the recipe at `first` on, in the bench's first lanes.
pub fn Tree.load(self, recipes: [Recipe], first: Size, edit bench: Bench) {
  claim @has_loaded(bench, recipes, first)

  count = min(recipes.size - first, group_size)
  var paths = [u32(1); group_size]
  for lane in 0..count {
    invariant every k in 0..group_size { paths[k] > 0 }

    recipe = recipes[first + lane]
    copy_to_lane(@boards.chunk(recipe.source, @words()), edit bench.group, lane)
    proof unfold stored(@boards, @words(), recipe.source)
    paths[lane] = recipe.path
  }

  while paths != [1; group_size] {
    invariant every k in 0..count {
      followed(@stepper, board_in(bench.group, k), paths[k]) == @made(recipes[first + k])
    }

    advance(@stepper, edit paths, edit bench)
  }
}

// Gives each board the next tilt of its path. One whose path has ended stays as it is.
inline fn advance(stepper: Stepper, edit paths: [u32; group_size], edit bench: Bench) {
  proved require every k in 0..group_size { paths[k] > 0 }
  claim every k in 0..group_size {
    paths[k] > 0
      and followed(stepper, board_in(bench.group, k), paths[k])
        == followed(stepper, board_in(old bench.group, k), (old paths)[k])
  }

  if paths[..].has(1) { bench.spare.copy_from(bench.group) }
  for way in 0..4 {
    invariant every k in 0..group_size {
      if paths[k] == 1 {
        board_in(bench.spare, k) == board_in(bench.group, k)
      } else if paths[k] % 4 < way {
        board_in(bench.spare, k) == stepper.tilted(board_in(bench.group, k), paths[k] % 4)
      }
    }

    lanes = lanes_going(paths, way)
    if lanes != 0 { stepper.tilt_some(bench.group, way, lanes, edit bench.spare) }
  }

  swap(edit bench.group, edit bench.spare)
  for k in 0..group_size { paths[k] = max(paths[k] / 4, 1) }
}

inline fn lanes_going(paths: [u32; group_size], way: Int) -> u8 {
  claim every k in 0..group_size {
    has_bit(result, k) == (paths[k] != 1 and paths[k] % 4 == way)
  }

  var lanes = u8(0)
  for k in 0..group_size {
    lanes |= if (paths[k] != 1) & (paths[k] % 4 == way) { u8(1) << k } else { 0 }
  }

  lanes
}

inline fn copy_to_lane(board: [u64], edit group: [Lanes], lane: Size) {
  require board.size == group.size, lane < group_size
  claim every k in 0..group_size {
    board_in(group, k) == if k == lane { board } else { board_in(old group, k) }
  }

  for at, word in board { group[at][lane] = word }
}

inline fn copy_from_lane(group: [Lanes], lane: Size, edit board: [u64]) {
  require board.size == group.size, lane < group_size
  claim board == board_in(group, lane)

  for at, edit word in board { word = group[at][lane] }
}

pub spec fn are_same(stepper: Stepper, reached: [Node], pairs: [(Link, Link)]) -> Bool {
  every pair in pairs {
    linked(stepper, reached, pair.0).board == linked(stepper, reached, pair.1).board
  }
}

// Says whether each pair of links leads to one and the same board, using all cores.
pub fn Tree.links_match(self, pairs: [(Link, Link)]) -> Bool {
  claim if result { are_same(@stepper, @reached, pairs) }

  share = pairs.size.ceil_div(max_jobs).clamp(4 * group_size, max_pairs_per_job)
  verdicts = parallel.filled_by(
    pairs.size.ceil_div(share),
    job => @links_match_in_job(pairs.chunk_up_to(job, share)),
  )
  if verdicts.has(false) { return false }
  prove every at in 0..pairs.size {
    linked(@stepper, @reached, pairs[at].0).board == linked(@stepper, @reached, pairs[at].1).board
  } by {
    prove verdicts[at / share]
  }

  true
}

// Does one core's share of that.
fn Tree.links_match_in_job(self, pairs: [(Link, Link)]) -> Bool {
  claim if result { are_same(@stepper, @reached, pairs) }

  var recipes = pairs.map(((a, b)) => (@recipe(a), @recipe(b)))

  // A group is quickest to make if its boards have the same path, so sort by the first path and
  // then by the second. Paths of an unusual length may be out of order, which only costs time.
  recipes.sort_by_int(((a, b)) => usual_path_count * Int(a.path) + b.path)
  @recipes_match(recipes)
}

// Makes the two boards of each pair, a group at a time, and compares all their words.
fn Tree.recipes_match(self, recipes: [(Recipe, Recipe)]) -> Bool {
  claim if result {
    every both in recipes { @made(both.0) == @made(both.1) }
  }

  (firsts, seconds) = (recipes.map(both => both.0), recipes.map(both => both.1))
  var first = @bench(), second = @bench(), done: Size = 0
  while done < recipes.size {
    @load(firsts, done, edit first)
    @load(seconds, done, edit second)
    count = min(recipes.size - done, group_size)
    changed = differences(first.group, second.group)
    if any k in 0..count { changed[k] != 0 } { return false }

    done += count
  }

  true
}

simd fn differences(a: [Lanes], b: [Lanes]) -> Lanes {
  require a.size == b.size
  claim every k in 0..group_size {
    if result[k] == 0 { board_in(a, k) == board_in(b, k) }
  }

  var bits = [u64(0); group_size]
  for at, word in a {
    invariant every k in 0..group_size, done in 0..at {
      if bits[k] == 0 { a[done][k] == b[done][k] }
    }

    other = b[at]
    for k in 0..group_size { bits[k] |= word[k] ^ other[k] }
  }

  bits
}
