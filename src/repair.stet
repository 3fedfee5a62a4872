// Looks for sticky patches that let a tray be gathered.
import ./parting { no_patches_help }
import ./tray { Cell, Puzzle }

pub type Remedy =
  | parted(first: Cell, second: Cell)  // No patches can bring these two droplets together.
  | not_found

pub fn search(puzzle: Puzzle) -> Remedy {
  claim if result is :parted(first, second) {
    puzzle.droplets.has(first)
      and puzzle.droplets.has(second)
      and no_patches_help(puzzle.tray, first, second)
  }

  if parting.first_pair_parted(puzzle) is some((first, second)) { return :parted(first, second) }
  :not_found
}
