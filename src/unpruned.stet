// A breadth-first search that skips nothing but the boards that it has already seen. It doesn't use
// the table of pairs or any other estimate, and it's the only judge of what's shortest.
import ./bitboard { Stepper, count_droplets }
import ./board_tree { BoardTree, hash_of }
import ./tray { Tilt }

pub type Finding =
  | shortest(List<Tilt>)
  | nothing                         // No sequence within the limit on length gathers the droplets.
  | out_of_memory(ruled_out: Size)  // No sequence of up to this many tilts does.

pub data Report { finding: Finding, boards_stepped: Int }

// The search adds to the tree as it reads from it, so it copies this many parents out at a time.
const parents_per_copy = 256

// Looks for the shortest sequence. With `shorter_than`, it stops before sequences of that length.
pub simd fn search(stepper: Stepper, start: [u64], shorter_than: Size?, max_bytes: Int) -> Report {
  if count_droplets(start) == 1 { return Report { finding: :shortest([]), boards_stepped: 0 } }

  var tree = BoardTree.new(start), scratch = stepper.scratch(), hashes = List<u64>()
  var level_start = 0, length = 1, boards_stepped = 0
  while level_start < tree.size() and length < (shorter_than else Int.max_value()) {
    // The last level's boards have to be looked at, but needn't be stored.
    is_last_level = shorter_than == length + 1
    level_end = tree.size()
    for offset in level_start..level_end by parents_per_copy {
      if tree.bytes() > max_bytes and not is_last_level {
        return Report { finding: :out_of_memory(length - 1), boards_stepped }
      }

      parents = copy tree.range(offset, min(offset + parents_per_copy, level_end))
      var found: List<Tilt>? = none
      stepper.each_tilted_batch(parents, edit scratch, (first, tilt, batch) => {
        boards_stepped += batch.size / stepper.words
        if found is not none { return }
        if find_gathered(batch, stepper.words) is some(at) {
          found = tree.trail.tilts_to(offset + first + at) + [tilt]
        } else if not is_last_level {
          add_batch(edit tree, batch, stepper.words, offset + first, tilt, edit hashes)
        }
      })

      if found is some(tilts) { return Report { finding: :shortest(tilts), boards_stepped } }
    }

    level_start = level_end
    length += 1
  }

  Report { finding: :nothing, boards_stepped }
}

inline fn find_gathered(batch: [u64], words: Size) -> Int? {
  for at in 0..batch.size / words {
    if count_droplets(batch[at * words..(at + 1) * words]) == 1 { return at }
  }

  none
}

// The table is far larger than the cache, so all of a batch's slots are fetched before any is used.
fn add_batch(
  edit tree: BoardTree,
  batch: [u64],
  words: Size,
  first_parent: Int,
  tilt: Tilt,
  edit hashes: List<u64>,
) {
  hashes.clear()
  for board in batch.chunks(words) {
    hash = hash_of(board)
    tree.prefetch(hash)
    hashes.push(hash)
  }

  for at, hash in hashes {
    _ = tree.add(batch[at * words..(at + 1) * words], hash, first_parent + at, tilt)
  }
}
