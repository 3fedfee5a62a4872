// A breadth-first search that skips nothing but the boards that it has already seen. It doesn't use
// the table of pairs or any other estimate, and it's the only judge of what's shortest.
//
// A board is skipped if its fingerprint has been seen. Before anything is concluded from that, the
// two boards are compared in full, and if they differ the search starts again with other
// fingerprints.
import parallel
import random
import ./boards { Lanes, Stepper, group_size }
import ./fingerprints { Fingerprints, fingerprint_of }
import ./measures { Measures }
import ./replay_tree { Budget, Link, Tree, link_of }
import ./tray { Puzzle, Tilt }

pub type Finding =
  | shortest(List<Tilt>)
  | nothing                         // No sequence within the limit on length gathers the droplets.
  | out_of_memory(ruled_out: Size)  // No sequence of up to this many tilts does.

pub data Report { finding: Finding, boards_stepped: Int }

data Limits { shorter_than: Size?, max_bytes: Int, budget: Budget }

// The search looks at its memory before each job, and a wave of jobs runs on all cores.
const parents_per_job = 256
const max_jobs_per_wave = 128

const free_bytes = 8 << 20

// Each word of a board has two odd factors of its own. Tests use the mask to force collisions.
type Hasher { factors: List<(u64, u64)>, mask: u64 }

// Looks for the shortest sequence. With `shorter_than`, it stops before sequences of that length.
pub fn search(puzzle: Puzzle, shorter_than: Size?, max_bytes: Int) -> Report {
  if puzzle.droplets.size == 1 { return Report { finding: :shortest([]), boards_stepped: 0 } }

  (stepper, measures) = (Stepper.new(puzzle.tray), Measures.new(puzzle.tray))
  start = stepper.layout.draw(puzzle.droplets)

  // A board can take twice the words that it's charged for, so the tree has to hold back in time.
  budget = Budget { free_words: min(free_bytes, max_bytes / 2) / 8, dense_words: max_bytes / 2 / 8 }
  limits = Limits { shorter_than, max_bytes, budget }
  var rng = random.new(0)
  loop {
    hasher = Hasher.new(stepper, edit rng)
    if try_search(stepper, measures, hasher, start, limits) is some(report) { return report }
  }
}

// Returns none if two different boards had the same fingerprint.
fn try_search(
  stepper: Stepper,
  measures: Measures,
  hasher: Hasher,
  start: [u64],
  limits: Limits,
) -> Report? {
  var tree = Tree.new(stepper, start, limits.budget), boards_stepped = 0
  max_boards = limits.max_bytes / measures.board_bytes()
  var seen = Fingerprints.new<2>(max_boards)
  var bench = tree.bench()
  tree.load(tree.recipes(0, 1), 0, edit bench)
  seen.add_all([[hasher.of_group(bench.group)[0], 0]], _ => {})

  var children = List<[u64; 2]>(), is_new = List<Bool>(), repeats = List<(Link, Link)>()
  for length in 1..(limits.shorter_than else Int.max_value()) {
    (level_start, level_end) = tree.close_level()
    if level_start == level_end { break }

    // The last level's boards have to be looked at, but needn't be stored.
    is_last_level = limits.shorter_than == length + 1
    var first = level_start
    while first < level_end {
      room = max_boards - tree.size()
      if room < 0 and not is_last_level {
        return Report { finding: :out_of_memory(length - 1), boards_stepped }
      }

      // No job of a wave can be the one before which memory runs out.
      jobs = if is_last_level {
        max_jobs_per_wave
      } else {
        min(1 + room / (4 * parents_per_job), max_jobs_per_wave)
      }

      count = min(jobs * parents_per_job, level_end - first)
      children.grow_to(4 * count, [0, 0])
      edit wave = children[..4 * count]
      if expand(tree, measures, hasher, first, edit wave) is some(position) {
        return Report {
          finding: :shortest(tree.tilts_to(wave[position][1])),
          boards_stepped: boards_stepped
            + min((position + 1).round_up(4 * parents_per_job), wave.size),
        }
      }

      boards_stepped += wave.size
      first += count
      if is_last_level { continue }

      is_new.clear()
      is_new.grow_to(wave.size, true)
      seen.add_all(wave, repeat => {
        is_new[wave[repeat.position][1] - link_of(first - count, 0)] = false
        repeats.push((wave[repeat.position][1], repeat.note))
      })

      tree.add_links(wave, is_new, link_of(first - count, 0))
    }

    if not tree.are_all_equal(repeats) { return none }
    repeats.clear()
  }

  Report { finding: :nothing, boards_stepped }
}

// Gives each child of the parents from `first` on its fingerprint and its link, in the search's
// order. Returns the position of the first child that has just one droplet.
fn expand(
  tree: Tree,
  measures: Measures,
  hasher: Hasher,
  first: Int,
  edit children: [[u64; 2]],
) -> Int? {
  var gathered = List<Int?>.filled(children.size.ceil_div(4 * parents_per_job), none)
  parallel.each_index(gathered.size, job => {
    edit part = children.chunk_up_to(job, 4 * parents_per_job)
    gathered[job] = expand_job(tree, measures, hasher, first + job * parents_per_job, edit part)
  })

  job = try gathered.find_where(found => found is not none)
  4 * parents_per_job * job + try gathered[job]
}

fn expand_job(
  tree: Tree,
  measures: Measures,
  hasher: Hasher,
  first: Int,
  edit children: [[u64; 2]],
) -> Int? {
  count = children.size / 4
  var gathered: Int? = none
  recipes = tree.recipes(first, count)
  var bench = tree.bench()
  for done in 0..count by group_size {
    tree.load(recipes, done, edit bench)
    for way in 0..4 {
      tree.stepper.tilt(bench.group, way, edit bench.spare)
      (prints, singles) = (hasher.of_group(bench.spare), find_singles(bench.spare))
      for lane, recipe in recipes[done..].first_items(group_size) {
        offset = recipe.offset
        position = measures.position(offset, way, count)
        children[position] = [prints[lane], link_of(first + offset, way)]
        if (singles >> lane) & 1 == 1 { gathered = min(position, gathered else position) }
      }
    }
  }

  gathered
}

// Returns a bit for each board that has just one droplet.
simd fn find_singles(group: [Lanes]) -> u8 {
  // `twice` has the bits that two words share.
  var once = [u64(0); group_size], twice = [u64(0); group_size]
  for word in group {
    for k in 0..group_size { twice[k] |= once[k] & word[k] }
    for k in 0..group_size { once[k] |= word[k] }
  }

  for k in 0..group_size { twice[k] |= once[k] & (once[k] -% 1) }
  var singles = u8(0)
  for k in 0..group_size {
    singles |= if (twice[k] == 0) & (once[k] != 0) { u8(1) << k } else { 0 }
  }

  singles
}

fn Hasher.new(stepper: Stepper, edit rng: random.Rng) -> Hasher {
  Hasher {
    factors: List.filled_by(stepper.layout.words, _ => (rng.next() | 1, rng.next() | 1)),
    mask: u64.max_value(),
  }
}

simd fn Hasher.of_group(self, group: [Lanes]) -> Lanes {
  var sums = [u64(0); group_size]
  for at, word in group {
    (first, second) = @factors[at]
    var mixed = [u64(0); group_size]
    for k in 0..group_size { mixed[k] = (word[k] ^ (word[k] >> 32)) *% first }
    for k in 0..group_size { sums[k] = sums[k] +% (mixed[k] ^ (mixed[k] >> 32)) *% second }
  }

  for k in 0..group_size { sums[k] = fingerprint_of(sums[k] & @mask) }
  sums
}
