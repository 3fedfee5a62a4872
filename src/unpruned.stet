// A breadth-first search that skips nothing but the boards that it has already seen. It doesn't use
// the table of pairs or any other estimate, and it's the only judge of what's shortest.
import ./bitboard { Stepper, count_droplets }
import ./board_tree { BoardTree }
import ./tray { Tilt }

pub type Finding =
  | shortest(List<Tilt>)
  | nothing                         // No sequence within the limit on length gathers the droplets.
  | out_of_memory(ruled_out: Size)  // No sequence of up to this many tilts does.

pub data Report { finding: Finding, boards_stepped: Int }

// The search adds to the tree as it reads from it, so it copies this many parents out at a time.
const parents_per_copy = 256

// Looks for the shortest sequence. With `shorter_than`, it stops before sequences of that length.
pub simd fn search(stepper: Stepper, start: [u64], shorter_than: Size?, max_bytes: Int) -> Report {
  if count_droplets(start) == 1 { return Report { finding: :shortest([]), boards_stepped: 0 } }

  words = stepper.words
  var tree = BoardTree.new(start), scratch = stepper.scratch(), hashes = List<u64>()
  var level_start = 0, length = 1, boards_stepped = 0
  while level_start < tree.size() and length < (shorter_than else Int.max_value()) {
    // The last level's boards have to be looked at, but needn't be stored.
    is_last_level = shorter_than == length + 1
    level_end = tree.size()
    for offset in level_start..level_end by parents_per_copy {
      if tree.bytes() > max_bytes and not is_last_level {
        return Report { finding: :out_of_memory(length - 1), boards_stepped }
      }

      parents = copy tree.range(offset, min(offset + parents_per_copy, level_end))
      var found: List<Tilt>? = none
      stepper.each_tilted_batch(parents, edit scratch, (first, tilt, batch) => {
        boards_stepped += batch.size / words
        if found is not none { return }
        if find_gathered(batch, words) is some(at) {
          found = tree.tilts_to(offset + first + at) + [tilt]
        } else if not is_last_level {
          tree.prepare(batch, edit hashes)
          for at, hash in hashes {
            _ = tree.add(batch[at * words..(at + 1) * words], hash, offset + first + at, tilt)
          }
        }
      })

      if found is some(tilts) { return Report { finding: :shortest(tilts), boards_stepped } }
    }

    level_start = level_end
    length += 1
  }

  Report { finding: :nothing, boards_stepped }
}

inline fn find_gathered(batch: [u64], words: Size) -> Int? {
  for at in 0..batch.size / words {
    if count_droplets(batch[at * words..(at + 1) * words]) == 1 { return at }
  }

  none
}
