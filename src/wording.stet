// Puts a verdict into words.
import ./repair { Remedy, Repair }
import ./rules
import ./solver { Answer, Standing }
import ./tray { Cell, Puzzle, Tilt, Tray }
import ./verdicts { Verdict }

pub const no_repair_tried = "No repair was tried, since the tray may not need one."

// A sequence always has the second line to itself, so that a script can pick it out. `drawn` has
// the droplets of the designer's own drawing.
pub fn describe(puzzle: Puzzle, drawn: Set<Cell>, verdict: Verdict) -> Text {
  claim if verdict is :with_remedy(_, :not_tried) { result.ends_with(no_repair_tried) }

  match verdict {
    :usual(answer) => describe_answer(puzzle, answer)
    :over_limit(max_tilts) => "The droplets can't be gathered within {count_tilts(max_tilts)}."
    :undecided_within(max_tilts, best_length, ruled_out) => """
      Undecided: no sequence was found within {count_tilts(max_tilts)}, but one may exist.
      The best that was found has {count_tilts(best_length)}. {describe_bound(ruled_out)}
      """
    :with_remedy(answer, remedy) => describe_remedy(puzzle, drawn, answer, remedy)
  }
}

fn describe_answer(puzzle: Puzzle, answer: Answer) -> Text {
  match answer {
    :gathered(tilts, end, standing) => describe_sequence(puzzle, tilts, end, standing)
    :pair_apart(first, second, placements) => """
      The droplets at {place(puzzle.tray, first)} and {place(puzzle.tray, second)} can never meet.
      Checked every placement that they can reach ({placements.with_commas()} in all).
      """
    :no_sequence => """
      The droplets can't all be gathered, although any two of them can meet.
      A complete search found that every sequence leaves two or more.
      """
    :undecided(ruled_out) => """
      Undecided: any two droplets can meet, but no sequence was found that gathers them all.
      {describe_bound(ruled_out)}
      """
  }
}

// A repair takes the answer's place. Any other remedy is a line after it.
fn describe_remedy(puzzle: Puzzle, drawn: Set<Cell>, answer: Answer, remedy: Remedy) -> Text {
  line: Text = match remedy {
    :repaired(repair) => return describe_repair(repair, drawn)
    :parted(first, second) => describe_parted(puzzle.tray, first, second)
    :not_found => "No repair was found, but one may exist."
    :not_tried => no_repair_tried
  }

  "{describe_answer(puzzle, answer)}\n{line}"
}

fn describe_repair(repair: Repair, drawn: Set<Cell>) -> Text {
  tray = repair.puzzle.tray
  aside = ", after adding {repair.patches.size.with_noun("patch", "patches")}"
  """
    {describe_sequence(repair.puzzle, repair.tilts, repair.end, repair.standing, aside)}
    {repair.patches.map(cell => "Add a patch at {place(tray, cell)}.").join("\n")}

    {tray.draw(drawn).trim_end()}
    """
}

fn describe_parted(tray: Tray, first: Cell, second: Cell) -> Text {
  places = "{place(tray, first)} and {place(tray, second)}"
  "No patches can help: walls or gaps part the droplets at {places}."
}

fn describe_sequence(
  puzzle: Puzzle,
  tilts: [Tilt],
  end: Cell,
  standing: Standing,
  aside: Str = "",
) -> Text {
  droplets = count_droplets(puzzle.droplets.size)
  """
    Gathered {droplets} at {place(puzzle.tray, end)} in {count_tilts(tilts.size)}{aside}:
    {tilts.map(tilt => tilt.letter).join("")}
    {describe_standing(standing)}
    """
}

fn describe_standing(standing: Standing) -> Text {
  match standing {
    :shortest => "This is a shortest sequence, as an unpruned search confirmed."
    :unconfirmed(ruled_out) => "A shorter one may exist. {describe_bound(ruled_out)}"
  }
}

fn describe_bound(ruled_out: Size) -> Text {
  "An unpruned search ruled out up to {count_tilts(ruled_out)} before it reached --memory."
}

// Only a verdict that has a sequence has frames.
pub fn each_frame(puzzle: Puzzle, verdict: Verdict, show: fn(Str)) {
  match verdict {
    :usual(:gathered(tilts, _, _)) => draw_sequence(puzzle, tilts, show)
    :with_remedy(_, :repaired(repair)) => draw_sequence(repair.puzzle, repair.tilts, show)
    else => {}
  }
}

// Draws the tray at the start, and after each tilt.
fn draw_sequence(puzzle: Puzzle, tilts: [Tilt], show: fn(Str)) {
  var droplets = copy puzzle.droplets
  show(frame("Start", puzzle.tray, droplets))
  for done, tilt in tilts {
    droplets = rules.after_tilt(puzzle.tray, droplets, tilt)
    show(frame("Tilt {done + 1}, {tilt.name}", puzzle.tray, droplets))
  }
}

fn frame(title: Str, tray: Tray, droplets: Set<Cell>) -> Text {
  "\n{title}: {count_droplets(droplets.size)}\n{tray.draw(droplets).trim_end()}"
}

fn count_droplets(count: Size) -> Text { count.with_noun("droplet", "droplets") }

fn count_tilts(count: Size) -> Text { count.with_noun("tilt", "tilts") }

fn place(tray: Tray, cell: Cell) -> Text {
  "row {cell / tray.width + 1}, column {cell % tray.width + 1}"
}
