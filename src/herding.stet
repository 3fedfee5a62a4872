// Tries to find the first pair that can never meet, without the table of all pairs.
//
// Two droplets are plainly apart if there's no spot that both can reach. That's the first such pair
// if all the earlier ones can meet, and this shows that they can by bringing them together.
import random
import ./spots { Landings, Spot, Spots }

// It gives up after this many tries in a row that bring nothing together.
const max_vain_tries = 16

// It also gives up once it has made a move for every so many pairs of stops, which costs a small
// part of what the table will. Changing either number changes which trays need a table, and so
// which are refused.
const pairs_per_move = 16

const unreachable = u32.max_value()

// For each spot, these are the spots that one tilt takes to it: items[starts[to]..starts[to + 1]].
type Sources { starts: List<u32>, items: List<Spot> }

type Herder { landings: [Landings], sources: Sources, rng: random.Rng, moves_left: Int }

// A droplet that's being herded, and its position in the list of those that started.
type Sheep { spot: Spot, number: u32 }

// If this returns none, there may still be such a pair.
pub fn first_pair_apart(spots: Spots, max_moves: Int) -> (Spot, Spot)? {
  var herder = Herder {
    landings: spots.landings,
    sources: Sources.new(spots.landings),
    rng: random.new(0),
    moves_left: max_moves,
  }

  first = try spots.start.first()
  (_, steps) = herder.find_trap(first)
  if spots.start.all(spot => steps[spot] != unreachable) { return none }

  for at, a in spots.start {
    ahead = herder.reach(a)
    steps_to_join = herder.steps_to(ahead)
    later = spots.start[at + 1..]
    apart = later.find_where(b => steps_to_join[b] == unreachable)
    if not herder.can_all_meet(a, ahead, later[..apart else later.size]) { return none }
    if apart is some(position) { return (a, later[position]) }
  }

  none
}

pub fn moves_worth_trying(spots: Spots) -> Int {
  spots.stop_count() * spots.stop_count() / pairs_per_move
}

fn Sources.new(landings: [Landings]) -> Sources {
  var starts = List.filled(landings.size + 1, u32(0))
  for ends in landings {
    for end in ends { starts[end] += 1 }
  }

  for to in 1..starts.size { starts[to] += starts[to - 1] }
  var items = List.filled(4 * landings.size, Spot(0))
  for from, ends in landings {
    for end in ends {
      starts[end] -= 1
      items[starts[end]] = Spot(from)
    }
  }

  Sources { starts, items }
}

// Lists the spots that a droplet can get to, nearest first.
fn Herder.reach(edit self, start: Spot) -> List<Spot> {
  var is_found = List.filled(@landings.size, false), found: List<Spot> = [start], done = 0
  is_found[start] = true
  while done < found.size {
    for end in @landings[found[done]] {
      if not replace(edit is_found[end], true) { found.push(end) }
    }

    done += 1
  }

  @moves_left -= 4 * found.size
  found
}

// Counts the tilts that a droplet needs to get from each spot to one of these.
fn Herder.steps_to(edit self, homes: [Spot]) -> List<u32> {
  var steps = List.filled(@landings.size, unreachable), found = copy homes, done = 0
  for home in homes { steps[home] = 0 }
  while done < found.size {
    to = found[done]
    for from in @sources.items[@sources.starts[to]..@sources.starts[to + 1]] {
      if steps[from] != unreachable { continue }
      steps[from] = steps[to] + 1
      found.push(from)
    }

    done += 1
  }

  @moves_left -= 4 * found.size + steps.size / 8
  steps
}

// Finds a spot beyond this one that a droplet can always get back to. Returns how many spots it can
// reach from there, and the steps to it.
fn Herder.find_trap(edit self, start: Spot) -> (Size, List<u32>) {
  var home = start
  loop {
    steps = @steps_to([home])
    ahead = @reach(home)
    home = ahead.last_where(spot => steps[spot] == unreachable) else return (ahead.size, steps)
  }
}

// Returns true only if it has brought each of the others together with `a`, in some try. They can
// all get to a spot of `ahead`, which is where `a` can get to.
fn Herder.can_all_meet(edit self, a: Spot, ahead: [Spot], others: [Spot]) -> Bool {
  var is_ahead = List.filled(@landings.size, false), doubtful = copy others, vain_tries = 0
  for spot in ahead { is_ahead[spot] = true }
  while @moves_left > 0 and vain_tries < max_vain_tries {
    b = doubtful.first() else return true
    shared = @reach(b).last_where(spot => is_ahead[spot]) else panic("these droplets share no spot")
    (trap_size, steps) = @find_trap(shared)
    left = @herd(a, doubtful, steps, trap_size)
    vain_tries = if left.size == doubtful.size { vain_tries + 1 } else { 0 }
    doubtful = left
  }

  false
}

// Tilts all the droplets at once, steering `a` and one of the others home in turn, with a few
// random tilts to shake them together. Returns the others that didn't meet `a`.
fn Herder.herd(edit self, a: Spot, others: [Spot], steps: [u32], trap_size: Size) -> List<Spot> {
  var flock = List.filled_by(others.size + 1, at => {
    Sheep { spot: if at == 0 { a } else { others[at - 1] }, number: u32(at) }
  })

  // Each droplet has the number of an earlier one that it has met, or else its own.
  var met = flock.map(sheep => sheep.number), occupants = List.filled(steps.size, unreachable)

  // Droplets wander in a large trap for about as many tilts as it has spots before they meet.
  var patience = 4 * trap_size + 64, is_leaders_turn = @rng.below(2) == 0, shakes = @rng.below(8)
  while flock.size > 1 and flock[0].number == 0 and patience > 0 and @moves_left > 0 {
    steered = flock[if is_leaders_turn { 0 } else { 1 }].spot
    var way = @rng.below(4)
    if shakes > 0 {
      shakes -= 1
      patience -= 1
    } else if steps[steered] == 0 {
      (is_leaders_turn, shakes) = (not is_leaders_turn, 1 + @rng.below(4))
    } else {
      while steps[@landings[steered][way]] >= steps[steered] { way = (way + 1) % 4 }
    }

    @moves_left -= flock.size + 8
    var kept = 0
    for at in 0..flock.size {
      (number, spot) = (flock[at].number, @landings[flock[at].spot][way])
      if occupants[spot] != unreachable {
        met[number] = occupants[spot]
      } else if steps[spot] != unreachable {
        occupants[spot] = number
        flock[kept] = Sheep { spot, number }
        kept += 1
      }
    }

    if kept < flock.size { patience = 4 * trap_size + 64 }
    flock.truncate(kept)
    for sheep in flock { occupants[sheep.spot] = unreachable }
  }

  var left = List<Spot>()
  for at, spot in others {
    met[at + 1] = met[met[at + 1]]
    if met[at + 1] != 0 { left.push(spot) }
  }

  left
}
