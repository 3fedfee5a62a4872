// Spends an allowance of work on wider and wider beams. Each has to beat the best sequence so far,
// and what it cost says how wide the next can afford to be.
import ./beam { Field }
import ./tray { Tilt }

// Changing either of these two numbers changes answers.
const growth = 8

// With no sequence to beat, a beam may wander for ever, so it gets only a part of the allowance.
const parts_while_lost = 6

pub data Report { best: List<Tilt>?, boards_stepped: Int }

pub fn improve(field: Field, take known: List<Tilt>?, max_work: Int, max_bytes: Int) -> Report {
  var best = known, boards_stepped = 0, work_left = max_work, width: Size = 1
  while best?.size != 0 {
    allowance = if best is none { min(work_left, max_work / parts_while_lost) } else { work_left }
    limits = beam.Limits { width, shorter_than: best?.size, max_work: allowance, max_bytes }
    run = beam.search(field, limits)
    boards_stepped += run.boards_stepped
    work_left -= run.work
    if run.tilts is some(tilts) { best = tilts }
    if not run.was_full or work_left <= 0 { break }

    width = match best {
      some(tilts) => {
        affordable = work_left / run.work.ceil_div(width)
        fitting = max_bytes / field.measures.bytes_per_width(tilts.size)
        next_width(width, min(affordable, fitting)) else break
      }
      none => width * growth
    }
  }

  Report { best, boards_stepped }
}

// Only the widest beam matters much, so this leaps to it once another step would eat into its
// share.
fn next_width(width: Size, widest: Int) -> Size? {
  if widest < 2 * width {
    none
  } else if widest < growth * growth * width {
    widest
  } else {
    growth * width
  }
}
