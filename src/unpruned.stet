// A breadth-first search that skips nothing but the boards that it has already seen. It doesn't use
// the table of pairs or any other estimate, and it's the only judge of what's shortest.
//
// A board is skipped if its fingerprint has been seen. Before anything is concluded from that, the
// two boards are compared in full, and if they differ the search starts again with other
// fingerprints.
part proofs/unpruned

import parallel
import random
import ./bit_sets { is_set }
import ./boards { Lanes, Stepper, board_in, group_size }
import ./fingerprints { Fingerprints, fingerprint_of }
import ./measures { Measures }
import ./replay_tree {
  Budget, Child, Link, Node, Recipe, Tree, are_same, link_of, linked, links_stay, node_at,
}
import ./rules { Sequence, cannot_be_gathered, destination, gathers_at, needs_at_least }
import ./tray { Cell, Puzzle, Tilt }

pub type Finding =
  | shortest(List<Tilt>)
  | nothing                         // No sequence within the limit on length gathers the droplets.
  | out_of_memory(ruled_out: Size)  // No sequence of up to this many tilts does.

pub data Report { finding: Finding, boards_stepped: Int }

data Limits { shorter_than: Size?, max_bytes: Int, budget: Budget }

// The search looks at its memory before each job, so changing this changes answers.
const parents_per_job = 256

// A wave of jobs runs on all cores.
const max_jobs_per_wave = 128

const free_bytes = 8 << 20

// Each word of a board has two odd factors of its own. Tests use the mask to force collisions.
type Hasher { factors: List<(u64, u64)>, mask: u64 }

// `children`, `is_new` and `repeats` are working space.
type Search {
  tree: Tree,
  measures: Measures,
  hasher: Hasher,
  max_boards: Int,
  seen: Fingerprints<2>,  // Each has the link of the first board that had it, as its note.
  boards_stepped: Int = 0,
  children: List<Child> = [],
  is_new: List<Bool> = [],
  repeats: List<(Link, Link)> = [],
}

type LevelEnd = finished | gathered(Link) | out_of_memory | collision

// Looks for the shortest sequence. With `shorter_than`, it stops before sequences of that length.
pub fn search(puzzle: Puzzle, shorter_than: Size?, max_bytes: Int) -> Report {
  require not puzzle.droplets.is_empty()
  claim match (result.finding, shorter_than) {
    (:shortest(tilts), _) => needs_at_least(puzzle, tilts.size)
    (:nothing, some(length)) => needs_at_least(puzzle, length)
    (:nothing, none) => cannot_be_gathered(puzzle)
    (:out_of_memory(ruled_out), _) => needs_at_least(puzzle, ruled_out + 1)
  }

  if puzzle.droplets.size == 1 { return Report { finding: :shortest([]), boards_stepped: 0 } }

  (stepper, measures) = (Stepper.new(puzzle.tray), Measures.new(puzzle.tray))
  start = stepper.layout.draw(puzzle.droplets)
  proof starts_scattered(puzzle, stepper, start)

  // A board can take twice the words that it's charged for, so the tree has to hold back in time.
  budget = Budget { free_words: min(free_bytes, max_bytes / 2) / 8, dense_words: max_bytes / 2 / 8 }
  limits = Limits { shorter_than, max_bytes, budget }
  var rng = random.new(0)
  loop {
    hasher = Hasher.new(stepper, edit rng)
    report = try_search(stepper, measures, hasher, start, limits) else continue
    proof speaks_of_the_puzzle(puzzle, stepper, start, ruled_out_by(report.finding, shorter_than))
    return report
  }
}

// Returns none if two different boards had the same fingerprint.
fn try_search(
  stepper: Stepper,
  measures: Measures,
  hasher: Hasher,
  start: [u64],
  limits: Limits,
) -> Report? {
  proved require not is_single(start)
  claim if result is some(report) {
    rules_out(stepper, start, ruled_out_by(report.finding, limits.shorter_than))
  }

  tree = Tree.new(stepper, start, limits.budget)
  max_boards = limits.max_bytes / measures.board_bytes()
  var run = Search {
    seen: seen_at_first(tree, hasher, max_boards),
    tree,
    measures,
    hasher,
    max_boards,
  }

  var depth: Size = 0
  while depth + 1 < (limits.shorter_than else Int.max_value()) {
    invariant identical(run.tree.stepper, stepper)
    invariant run.tree.level_starts.last() is some(done)
      and has_searched(stepper, start, run.tree.reached, done, depth)
    invariant rules_out(stepper, start, depth)

    // The last level's boards have to be looked at, but needn't be stored.
    is_last_level = limits.shorter_than == depth + 2
    (level_start, level_end) = run.tree.close_level()
    spec known = run.tree.reached
    if level_start == level_end {
      proof runs_out(stepper, start, known, depth)
      break
    }

    finding: Finding? = match run.tilt_level(level_start, is_last_level) {
      :finished => none
      :gathered(link) => :shortest(run.tree.tilts_to(link))
      :out_of_memory => :out_of_memory(depth)
      :collision => return none
    }

    if finding is some(found) {
      return Report { finding: found, boards_stepped: run.boards_stepped }
    }

    proof goes_deeper(stepper, start, known, run.tree.reached, level_start, depth)
    depth += 1
    if is_last_level { break }
  }

  Report { finding: :nothing, boards_stepped: run.boards_stepped }
}

fn seen_at_first(tree: Tree, hasher: Hasher, max_boards: Size) -> Fingerprints<2> {
  var seen = Fingerprints.new<2>(max_boards), bench = tree.bench()
  tree.load(tree.recipes(0, 1), 0, edit bench)
  start = Child { fingerprint: hasher.of_group(bench.group)[0], link: 0 }
  seen.add_all([start], _ => {})
  seen
}

// Tilts each of the tree's boards from `level_start` on in every way, a wave of jobs at a time.
fn Search.tilt_level(edit self, level_start: Size, is_last_level: Bool) -> LevelEnd {
  spec stepper = old @tree.stepper
  spec known = old @tree.reached
  proved require level_start <= known.size, has_children(stepper, known, known, level_start)
  claim identical(@tree.stepper, stepper) and @tree.level_starts == old @tree.level_starts
  claim has_grown(stepper, known, @tree.reached)
  claim if result is :gathered(link) { link <= 4 * known.size }
  claim if result is :finished {
    are_scattered(stepper, known, level_start, known.size)
      and (is_last_level or has_children(stepper, known, @tree.reached, known.size))
  }

  level_end = @tree.size()
  var first = level_start
  @repeats.clear()
  while first < level_end {
    // No child so far has just one droplet, and each is kept or is listed as a repeat of one that
    // is.
    invariant are_scattered(stepper, known, level_start, first)
      and (is_last_level or is_sifted(stepper, known, @tree.reached, @repeats, first))

    room = @max_boards - @tree.size()
    if room < 0 and not is_last_level { return :out_of_memory }

    // No job of a wave can be the one before which memory runs out.
    jobs = if is_last_level {
      max_jobs_per_wave
    } else {
      min(1 + room / (4 * parents_per_job), max_jobs_per_wave)
    }

    count = min(jobs * parents_per_job, level_end - first)
    @children.grow_to(4 * count, Child { fingerprint: 0, link: 0 })
    edit wave = @children[..4 * count]
    proof links_stay(stepper, known, @tree.reached)
    if expand(@tree, @measures, @hasher, first, edit wave) is some(position) {
      @boards_stepped += min((position + 1).round_up(4 * parents_per_job), wave.size)
      return :gathered(wave[position].link)
    }

    @boards_stepped += wave.size
    if not is_last_level {
      spec (reached, repeats) = (@tree.reached, @repeats)
      sift(wave, link_of(first, 0), edit @seen, edit @is_new, edit @repeats)
      @tree.add_links(wave, @is_new, link_of(first, 0))
      proof sifts_wave(
        stepper, known, reached, @tree.reached, repeats, @repeats, wave, @is_new, first, count,
      )
    }

    first += count
  }

  proof links_stay(stepper, known, @tree.reached)
  if @tree.links_match(@repeats) { :finished } else { :collision }
}

// Finds which of a wave's links lead to new fingerprints, and pairs each of the others with a link
// that's kept. The proofs take nothing on trust from the set of fingerprints.
fn sift(
  wave: [Child],
  first_link: Link,
  edit seen: Fingerprints<2>,
  edit is_new: List<Bool>,
  edit repeats: List<(Link, Link)>,
) {
  claim is_new.size == wave.size and has_stand_ins(old repeats, repeats, is_new, first_link)

  earlier = repeats.size
  seen.add_all(wave, repeat => repeats.push((wave[repeat.position].link, repeat.note)))

  is_new.clear()
  is_new.grow_to(wave.size, true)
  for at in earlier..repeats.size {
    invariant every done in earlier..at { repeats[done].0 < first_link + is_new.size }

    is_new[repeats[at].0 - first_link] = false
  }

  for at in earlier..repeats.size {
    kept = repeats[at].1
    if kept >= first_link and not is_new[kept - first_link] {
      panic("a board repeats one that wasn't kept")
    }
  }
}

// Gives each child of the parents from `first` on its fingerprint and its link, in the search's
// order. Returns the position of the first child that has just one droplet.
fn expand(
  tree: Tree,
  measures: Measures,
  hasher: Hasher,
  first: Size,
  edit children: [Child],
) -> Int? {
  require children.size % 4 == 0
  claim lists_links(children, children.size, first)
  claim if result is none {
    are_scattered(tree.stepper, tree.reached, first, first + children.size / 4)
  }

  var gathered = List<Int?>.filled(children.size.ceil_div(4 * parents_per_job), none)
  parallel.each_index(gathered.size, job => {
    spec done = min(4 * parents_per_job * job, children.size)

    invariant if every earlier in 0..job { gathered[earlier] is none } {
      are_scattered(tree.stepper, tree.reached, first, first + done / 4)
    }

    spec before = children
    gathered[job] = expand_job(
      tree,
      measures,
      hasher,
      first + job * parents_per_job,
      edit children.chunk_up_to(job, 4 * parents_per_job),
    )
    proof joins_links(
      before,
      children,
      first,
      4 * parents_per_job * job,
      min(4 * parents_per_job * (job + 1), children.size),
    )
  })

  job = try gathered.find_where(found => found is not none)
  4 * parents_per_job * job + try gathered[job]
}

fn expand_job(
  tree: Tree,
  measures: Measures,
  hasher: Hasher,
  first: Size,
  edit children: [Child],
) -> Int? {
  require children.size % 4 == 0
  claim lists_links(children, children.size, first)
  claim if result is none {
    are_scattered(tree.stepper, tree.reached, first, first + children.size / 4)
  }

  recipes = tree.recipes(first, children.size / 4)
  var bench = tree.bench(), gathered: Int? = none, done: Size = 0
  while done < recipes.size {
    invariant every at in 0..done, way in 0..4 {
      child = child_of(recipes[at], way)
      is_listed(measures, children, first, child)
        and (gathered is not none
          or is_scattered(tree.stepper, tree.reached, 1 + 4 * first + child))
    }

    tree.load(recipes, done, edit bench)
    end = min(done + group_size, recipes.size)
    for way in 0..4 {
      tree.stepper.tilt(bench.group, way, edit bench.spare)
      prove every at in done..end {
        board_in(bench.spare, at - done)
          == linked(tree.stepper, tree.reached, 1 + 4 * first + child_of(recipes[at], way)).board
      } by {
        prove board_in(bench.group, at - done) == tree.made(recipes[at])
      }

      (prints, singles) = (hasher.of_group(bench.spare), find_singles(bench.spare))
      for next in done..end {
        invariant every at in 0..end, other in 0..4 {
          child = child_of(recipes[at], other)
          if at < done or other < way or (other == way and at < next) {
            is_listed(measures, children, first, child)
              and (gathered is not none
                or is_scattered(tree.stepper, tree.reached, 1 + 4 * first + child))
          }
        }

        lane = next - done
        position = list_child(measures, edit children, first, recipes[next], way, prints[lane])
        if (singles >> lane) & 1 == 1 { gathered = min(position, gathered else position) }
      }
    }

    done = end
  }

  prove every child in 0..children.size {
    is_listed(measures, children, first, child)
      and (gathered is not none or is_scattered(tree.stepper, tree.reached, 1 + 4 * first + child))
  } by {
    if recipes.find_where(recipe => recipe.offset == child / 4) is some(at) {
      unfold child_of(recipes[at], child % 4)
    }
  }

  proof lists_all(measures, children, first)

  gathered
}

// Returns the child's position.
inline fn list_child(
  measures: Measures,
  edit children: [Child],
  first: Size,
  parent: Recipe,
  way: Size,
  fingerprint: u64,
) -> Size {
  proved require parent.offset < children.size / 4, way < 4
  claim is_listed(measures, children, first, child_of(parent, way))
  claim every child in 0..children.size {
    if is_listed(measures, old children, first, child) {
      is_listed(measures, children, first, child)
    }
  }

  position = measures.position(parent.offset, way, children.size / 4)
  children[position] = Child { fingerprint, link: link_of(first + parent.offset, way) }
  position
}

// Returns a bit for each board that has just one droplet.
simd fn find_singles(group: [Lanes]) -> u8 {
  claim every k in 0..group_size {
    if is_single(board_in(group, k)) { has_bit(result, k) }
  }

  // `twice` has the bits that two words share.
  var once = [u64(0); group_size], twice = [u64(0); group_size]
  for _done, word in group {
    invariant every k in 0..group_size { is_tally(board_in(group, k), _done, once[k], twice[k]) }

    spec (once_before, twice_before) = (once, twice)
    for k in 0..group_size { twice[k] |= once[k] & word[k] }
    for k in 0..group_size { once[k] |= word[k] }
    prove every k in 0..group_size {
      is_tally(board_in(group, k), _done + 1, once[k], twice[k])
    } by {
      tallies(board_in(group, k), _done, once_before[k], twice_before[k])
    }
  }

  lanes_with_one_bit(once, twice)
}

inline fn lanes_with_one_bit(once: Lanes, twice: Lanes) -> u8 {
  claim every k in 0..group_size {
    if twice[k] == 0 and has_one_bit(once[k]) { has_bit(result, k) }
  }

  var extra = twice, singles = u8(0)
  for k in 0..group_size { extra[k] |= once[k] & (once[k] -% 1) }
  for k in 0..group_size {
    singles |= if (extra[k] == 0) & (once[k] != 0) { u8(1) << k } else { 0 }
  }

  singles
}

fn Hasher.new(stepper: Stepper, edit rng: random.Rng) -> Hasher {
  Hasher {
    factors: List.filled_by(stepper.layout.words, _ => (rng.next() | 1, rng.next() | 1)),
    mask: u64.max_value(),
  }
}

simd fn Hasher.of_group(self, group: [Lanes]) -> Lanes {
  var sums = [u64(0); group_size]
  for at, word in group {
    (first, second) = @factors[at]
    var mixed = [u64(0); group_size]
    for k in 0..group_size { mixed[k] = (word[k] ^ (word[k] >> 32)) *% first }
    for k in 0..group_size { sums[k] = sums[k] +% (mixed[k] ^ (mixed[k] >> 32)) *% second }
  }

  for k in 0..group_size { sums[k] = fingerprint_of(sums[k] & @mask) }
  sums
}
