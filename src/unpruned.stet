// A breadth-first search that skips nothing but the boards that it has already seen. It doesn't use
// the table of pairs or any other estimate, and it's the only judge of what's shortest.
//
// Tilting a board is cheaper than fetching it from memory. So the newest boards, which are nearly
// all of them, are kept only as a parent and a tilt, and are made again when they're needed. A
// board is skipped if its fingerprint has been seen. Before anything is concluded from that, the
// two boards are compared in full, and if they differ the search starts again with other
// fingerprints.
import parallel
import random
import ./boards { Lanes, Stepper, group_size }
import ./fingerprints { Fingerprints, fingerprint_of }
import ./measures { Measures }
import ./spots { Spot }
import ./tray { Tilt }

pub type Finding =
  | shortest(List<Tilt>)
  | nothing                         // No sequence within the limit on length gathers the droplets.
  | out_of_memory(ruled_out: Size)  // No sequence of up to this many tilts does.

pub data Report { finding: Finding, boards_stepped: Int }

data Limits {
  shorter_than: Size?,
  max_bytes: Int,
  words_kept_freely: Int = 1 << 20,  // Beyond this, the newest levels aren't kept in full.
}

// The search looks at its memory before each job, and a wave of jobs runs on all cores.
const parents_per_job = 256
const max_jobs_per_wave = 128
const max_repeats_per_job = 2048

const levels_not_kept = 2
const words_per_copy = 1 << 18

// A link is 1 + 4 times a parent's number + a tilt. The start's link is 0.
type Link = u64

// Boards are numbered as they're reached. The first few are in `boards`, end to end.
type Tree { stepper: Stepper, links: List<Link>, boards: List<u64> }

// How to make a board from one that's kept. The path has two bits for each tilt, the first tilt's
// lowest, under a bit that marks their end. The position is the board's in its job.
type Recipe { source: Int, path: Int, position: Size }

// Two groups of boards, to tilt from one to the other.
type Bench { group: List<Lanes>, spare: List<Lanes> }

// Each word of a board has two odd factors of its own.
type Hasher { factors: List<(u64, u64)>, mask: u64 }

// Looks for the shortest sequence. With `shorter_than`, it stops before sequences of that length.
pub fn search(
  stepper: Stepper,
  measures: Measures,
  start: [Spot],
  shorter_than: Size?,
  max_bytes: Int,
) -> Report {
  if start.size == 1 { return Report { finding: :shortest([]), boards_stepped: 0 } }

  var rng = random.new(0)
  loop {
    hasher = Hasher.new(stepper, edit rng)
    if try_search(stepper, measures, hasher, start, Limits { shorter_than, max_bytes })
        is some(report) {
      return report
    }
  }
}

// Returns none if two different boards had the same fingerprint.
fn try_search(
  stepper: Stepper,
  measures: Measures,
  hasher: Hasher,
  start: [Spot],
  limits: Limits,
) -> Report? {
  var group = stepper.empty_group()
  for spot in start { boards.put(stepper.bit_of[spot], edit group, 0) }
  var tree = Tree { stepper, links: [0], boards: group.map(word => word[0]) }
  max_boards = limits.max_bytes / measures.board_bytes()
  var seen = Fingerprints.new<2>(max_boards)
  seen.add_all([[hasher.of_group(group)[0], 0]], _ => {})

  var level_starts: List<Int> = [0, 1], boards_stepped = 0
  var children = List<[u64; 2]>(), is_new = List<Bool>(), repeats = List<(Link, Link)>()
  for length in 1..(limits.shorter_than else Int.max_value()) {
    (level_start, level_end) = (level_starts[length - 1], level_starts[length])
    if level_start == level_end { break }
    is_small = level_end * stepper.words <= limits.words_kept_freely
    tree.keep_up_to(
      if is_small { level_end } else { level_starts[max(length - levels_not_kept, 0)] }
    )

    // The last level's boards have to be looked at, but needn't be stored.
    is_last_level = limits.shorter_than == length + 1
    var first = level_start
    while first < level_end {
      room = max_boards - tree.links.size
      if room < 0 and not is_last_level {
        return Report { finding: :out_of_memory(length - 1), boards_stepped }
      }

      // No job of a wave can be the one before which memory runs out.
      jobs = if is_last_level {
        max_jobs_per_wave
      } else {
        min(1 + room / (4 * parents_per_job), max_jobs_per_wave)
      }

      count = min(jobs * parents_per_job, level_end - first)
      children.grow_to(4 * count, [0, 0])
      edit wave = children[..4 * count]
      if tree.expand(measures, hasher, first, edit wave) is some(position) {
        return Report {
          finding: :shortest(tree.tilts_to(wave[position][1])),
          boards_stepped: boards_stepped
            + min((position + 1).round_up(4 * parents_per_job), wave.size),
        }
      }

      boards_stepped += wave.size
      first += count
      if is_last_level { continue }

      is_new.clear()
      is_new.grow_to(wave.size, true)
      seen.add_all(wave, repeat => {
        is_new[repeat.position] = false
        repeats.push((wave[repeat.position][1], repeat.note))
      })

      tree.add_links(wave, is_new)
    }

    if not tree.are_all_equal(repeats) { return none }
    repeats.clear()
    level_starts.push(tree.links.size)
  }

  Report { finding: :nothing, boards_stepped }
}

fn Tree.add_links(edit self, children: [[u64; 2]], is_new: [Bool]) {
  var size = @links.size
  @links.grow_by(children.size, 0)
  for at, child in children {
    @links[size] = child[1]
    size += Int(is_new[at])
  }

  @links.truncate(size)
}

inline fn link_of(parent: Int, way: Int) -> Link { Link(1 + 4 * parent + way) }

inline fn parent_of(link: Link) -> Int { Int((link - 1) / 4) }

inline fn way_of(link: Link) -> Int { Int((link - 1) % 4) }

fn Tree.tilts_to(self, last: Link) -> List<Tilt> {
  var tilts = List<Tilt>(), link = last
  while link != 0 {
    tilts.push(Tilt.all[way_of(link)])
    link = @links[parent_of(link)]
  }

  tilts.reversed()
}

fn Tree.bench(self) -> Bench {
  Bench { group: @stepper.empty_group(), spare: @stepper.empty_group() }
}

fn Tree.kept(self) -> Size { @boards.size / @stepper.words }

fn Tree.keep_up_to(edit self, end: Int) {
  while @kept() < end {
    @boards.append(
      @make_boards(@kept(), min(end - @kept(), max(words_per_copy / @stepper.words, 1)))
    )
  }
}

// Returns a run of boards, end to end.
fn Tree.make_boards(self, first: Int, count: Size) -> List<u64> {
  words = @stepper.words
  var boards = List.filled(count * words, u64(0))
  boards.parallel_chunks(
    count.ceil_div(16).clamp(group_size, parents_per_job) * words,
    (start, edit part) => {
      var bench = @bench()
      for recipes in @recipes_from(first + start / words, part.size / words).chunks(group_size) {
        @load(recipes, edit bench)
        for lane, recipe in recipes {
          for at, edit word in part.chunk(recipe.position, words) { word = bench.group[at][lane] }
        }
      }
    },
  )

  boards
}

inline fn Tree.recipe(self, last: Link, kept: Size, position: Size) -> Recipe {
  var recipe = Recipe { source: 0, path: 1, position }, link = last
  while link != 0 {
    (recipe.source, recipe.path) = (parent_of(link), 4 * recipe.path + way_of(link))
    if recipe.source < kept { break }
    link = @links[recipe.source]
  }

  @boards.prefetch(recipe.source * @stepper.words)
  recipe
}

// Returns the recipes for a run of boards. They're sorted, since a group is quickest to make if its
// boards have the same path.
fn Tree.recipes_from(self, first: Int, count: Size) -> List<Recipe> {
  kept = @kept()
  var recipes = List.filled_by(count, position => {
    if first + position < kept {
      Recipe { source: first + position, path: 1, position }
    } else {
      @recipe(@links[first + position], kept, position)
    }
  })

  recipes.sort_by_int(recipe => recipe.path)
  recipes
}

// Makes up to a group of boards, in the first lanes of the bench's group.
fn Tree.load(self, recipes: [Recipe], edit bench: Bench) {
  var paths = [1; group_size]
  for lane, recipe in recipes {
    copy_to_lane(@boards.chunk(recipe.source, @stepper.words), edit bench.group, lane)
    paths[lane] = recipe.path
  }

  loop {
    // A board whose path has ended goes in a fifth way, which leaves it as it is.
    var lanes_by_way = [u8(0); 5]
    for lane, edit path in paths[..recipes.size] {
      lanes_by_way[if path == 1 { 4 } else { path % 4 }] |= u8(1) << lane
      path = max(path / 4, 1)
    }

    if lanes_by_way[4].count_ones() == recipes.size { return }
    if lanes_by_way[4] != 0 { bench.spare.copy_from(bench.group) }
    for way, lanes in lanes_by_way[..4] {
      if lanes != 0 {
        @stepper.tilt_some(bench.group, way, lanes, edit bench.spare)
      }
    }

    swap(edit bench.group, edit bench.spare)
  }
}

inline fn copy_to_lane(board: [u64], edit group: [Lanes], lane: Size) {
  require board.size == group.size, lane < group_size

  for at, word in board { group[at][lane] = word }
}

// Gives each child of the parents from `first` on its fingerprint and its link, in the search's
// order. Returns the position of the first child that has just one droplet.
fn Tree.expand(
  self,
  measures: Measures,
  hasher: Hasher,
  first: Int,
  edit children: [[u64; 2]],
) -> Int? {
  var gathered = List<Int?>.filled(children.size.ceil_div(4 * parents_per_job), none)
  parallel.each_index(gathered.size, job => {
    edit part = children.chunk_up_to(job, 4 * parents_per_job)
    gathered[job] = @expand_job(measures, hasher, first + job * parents_per_job, edit part)
  })

  job = try gathered.find_where(found => found is not none)
  4 * parents_per_job * job + try gathered[job]
}

fn Tree.expand_job(
  self,
  measures: Measures,
  hasher: Hasher,
  first: Int,
  edit children: [[u64; 2]],
) -> Int? {
  count = children.size / 4
  var bench = @bench(), gathered: Int? = none
  for recipes in @recipes_from(first, count).chunks(group_size) {
    @load(recipes, edit bench)
    for way in 0..4 {
      @stepper.tilt(bench.group, way, edit bench.spare)
      (prints, singles) = (hasher.of_group(bench.spare), find_singles(bench.spare))
      for lane, recipe in recipes {
        position = measures.position(recipe.position, way, count)
        children[position] = [prints[lane], link_of(first + recipe.position, way)]
        if (singles >> lane) & 1 == 1 { gathered = min(position, gathered else position) }
      }
    }
  }

  gathered
}

fn Tree.are_all_equal(self, pairs: [(Link, Link)]) -> Bool {
  share = pairs.size.ceil_div(max_jobs_per_wave).clamp(group_size, max_repeats_per_job)
  not parallel.map(pairs.chunks(share).list(), job => @are_equal(job)).has(false)
}

fn Tree.are_equal(self, pairs: [(Link, Link)]) -> Bool {
  kept = @kept()
  var sorted = pairs.map(((a, b)) => (@recipe(a, kept, 0), @recipe(b, kept, 0)))
  sorted.sort_by_int(((a, b)) => 256 * a.path + b.path)
  (firsts, seconds) = (sorted.map(pair => pair.0), sorted.map(pair => pair.1))
  var first = @bench(), second = @bench()
  for group in 0..pairs.size.ceil_div(group_size) {
    recipes = firsts.chunk_up_to(group, group_size)
    @load(recipes, edit first)
    @load(seconds.chunk_up_to(group, group_size), edit second)
    if differences(first.group, second.group)[..recipes.size].any(bits => bits != 0) {
      return false
    }
  }

  true
}

simd fn differences(a: [Lanes], b: [Lanes]) -> Lanes {
  var bits = [u64(0); group_size]
  for at, word in a {
    other = b[at]
    for k in 0..group_size { bits[k] |= word[k] ^ other[k] }
  }

  bits
}

// Returns a bit for each board that has just one droplet.
simd fn find_singles(group: [Lanes]) -> u8 {
  // `twice` has the bits that two words share.
  var once = [u64(0); group_size], twice = [u64(0); group_size]
  for word in group {
    for k in 0..group_size { twice[k] |= once[k] & word[k] }
    for k in 0..group_size { once[k] |= word[k] }
  }

  for k in 0..group_size { twice[k] |= once[k] & (once[k] -% 1) }
  var singles = u8(0)
  for k in 0..group_size {
    singles |= if (twice[k] == 0) & (once[k] != 0) { u8(1) << k } else { 0 }
  }

  singles
}

fn Hasher.new(stepper: Stepper, edit rng: random.Rng) -> Hasher {
  Hasher {
    factors: List.filled_by(stepper.words, _ => (rng.next() | 1, rng.next() | 1)),
    mask: u64.max_value(),
  }
}

simd fn Hasher.of_group(self, group: [Lanes]) -> Lanes {
  var sums = [u64(0); group_size]
  for at, word in group {
    (first, second) = @factors[at]
    var mixed = [u64(0); group_size]
    for k in 0..group_size { mixed[k] = (word[k] ^ (word[k] >> 32)) *% first }
    for k in 0..group_size { sums[k] = sums[k] +% (mixed[k] ^ (mixed[k] >> 32)) *% second }
  }

  for k in 0..group_size { sums[k] = fingerprint_of(sums[k] & @mask) }
  sums
}
