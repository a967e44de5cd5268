// Holds the trouble spots on drawn plans up against the slow models.
import ./drawn { drawn_plan }
import ./hall { Letter }
import ./handmade { at, facing_corners }
import ./model {
  approach_of, closures, covers, doors_of, flood, in_reading_order, lengths_over, open_doors,
  open_floor, sides_of, spots_in, whole_hall,
}
import ./model_ropes { model_dead_ends, narrow_widths }
import ./plan { Plan }
import ./review { Review }

type Spot = (Problem, List<Square>)

// Only where the people stand is taken from the review. survey.tests checks that.
fn model_trouble(plan: Plan, review: Review, closed: Letter?) -> List<Spot> {
  lengths = lengths_over(open_floor(plan), open_doors(plan, closed))
  var spots = List<Spot>()
  for spot in spots_in(open_floor(plan).filter(square => not lengths.has(square))) {
    people = review.survey.crowd.filter(group => spot.has(group.square)).sum(group => group.people)
    spots.push((:cut_off(people), spot))
  }

  stranded = plan.pieces.filter(
    piece => piece.tag.kind == :booth and not sides_of(plan, piece.area).any(it => lengths.has(it))
  )
  for spot in spots_in(
    whole_hall(plan).filter(it => stranded.any(booth => covers(booth.area, it)))
  ) {
    spots.push(
      (:booths_cut_off(stranded.count(booth => spot.any(it => covers(booth.area, it)))), spot)
    )
  }

  for position, exit in plan.exits {
    people = review.with_closed(closed).outcome.loads.by_exit[position]
    if people > exit.doors * plan.limits.people_per_door {
      spots.push((:overload(exit, people), doors_of(plan, exit)))
    }
  }

  for exit in plan.exits {
    approach = approach_of(plan, exit)
    booths = plan.booths().filter(booth => approach.any(it => covers(booth.area, it)))
    if closed is none and not booths.is_empty() {
      squares = approach.filter(it => booths.any(booth => covers(booth.area, it)))
      spots.push((:booths_in_front(exit, booths.size), squares))
    }
  }

  for (spot, length) in model_dead_ends(plan, closed) {
    if length > plan.limits.dead_end * 100 { spots.push((:dead_end(length), spot)) }
  }

  for spot in spots_in(lengths.keys().filter(square => lengths[square] > plan.limits.walk * 100)) {
    spots.push((:long_walk(spot.map(square => lengths[square]).max() else 0), spot))
  }

  if closed is none {
    widths = narrow_widths(plan)
    for spot in spots_in(widths.keys().filter(square => lengths.has(square))) {
      spots.push((:narrow_aisle(spot.map(square => widths[square]).min() else 0), spot))
    }
  }

  spots
}

test "every broken limit has a trouble spot with the right figure, and nothing else has one" (
  seed: u32,
) {
  set_time_limit(120s)
  plan = drawn_plan(seed)
  review = Review(plan)
  for closed in closures(plan) {
    found = review.with_closed(closed).trouble.map(it => (it.problem, in_reading_order(it.squares)))
    expect found
      == if open_floor(plan).is_empty() {
        [(Problem.cut_off(plan.visitors), List<Square>())]
      } else {
        model_trouble(plan, review, closed)
      }
  }
}

test "a pin stands on its spot, where the walk is longest or the aisle is narrowest" (seed: u32) {
  set_time_limit(120s)
  plan = drawn_plan(seed)
  for check in Review(plan).checks {
    lengths = lengths_over(open_floor(plan), open_doors(plan, check.closed))
    for spot in check.trouble {
      expect spot.squares.has(spot.pin) or open_floor(plan).is_empty()
      if spot.problem is :long_walk(length) { expect lengths[spot.pin] == length }
      if spot.problem is :narrow_aisle(width) { expect narrow_widths(plan)[spot.pin] == width }
    }
  }
}

test "the way between facing corners is marked just if it's narrower than the limit" {
  (across, down, limit) = (each(1..=5), each(1..=5), each(1..=6))
  plan = facing_corners(across, down, each(false, true), limit)
  expect Review(plan).checks[0].trouble.count(spot => spot.problem is :narrow_aisle(_))
    == if across * across + down * down < limit * limit { 1 } else { 0 }
}

// How many open squares lie in a straight line through a square.
fn clear_run(floor: [Square], square: Square, dx: Int, dy: Int) -> Int {
  var run = 1
  for sign in [1, -1] {
    var next = at(square.x + sign * dx, square.y + sign * dy)
    while floor.has(next) {
      run += 1
      next = at(next.x + sign * dx, next.y + sign * dy)
    }
  }

  run
}

// This knows nothing of ropes. A doorway that's walled in on every side isn't an aisle.
test "wherever a tape measure finds an aisle too narrow, it's marked" (seed: u32) {
  set_time_limit(120s)
  plan = drawn_plan(seed)
  floor = open_floor(plan)
  narrow = Review(plan).checks[0].trouble.filter(spot => spot.problem is :narrow_aisle(_))
  for square in flood(floor, open_doors(plan, none)) {
    (across, down) = (clear_run(floor, square, 1, 0), clear_run(floor, square, 0, 1))
    if min(across, down) < plan.limits.narrowest_aisle and max(across, down) > 1 {
      expect narrow.any(spot => spot.squares.has(square))
    }
  }
}

// Without this, a change to `drawn_plan` could leave the tests above with nothing to find.
test "drawn plans break every kind of limit, meet each one exactly, and sometimes pass" {
  var seen = Set<Text>()
  for seed in u32(0)..200 {
    plan = drawn_plan(seed)
    check = Review(plan).checks[0]
    seen.extend(check.trouble.map(spot => kind_of(spot.problem)))
    if check.trouble.is_empty() { seen.add("no trouble") }
    if check.outcome.longest_walk?.length == plan.limits.walk * 100 { seen.add("exact walk") }
    if check.outcome.longest_dead_end() == plan.limits.dead_end * 100 { seen.add("exact dead end") }
    for position, exit in plan.exits {
      if check.outcome.loads.by_exit[position] == plan.limits.capacity(exit) {
        seen.add("exact load")
      }
    }
  }

  expect seen == Set.of<Text>([
    "floor cut off", "booths cut off", "overload", "dead end", "long walk", "narrow aisle",
    "exact walk", "exact dead end", "exact load", "no trouble", "booths in front",
  ])
}

fn kind_of(problem: Problem) -> Text {
  match problem {
    :cut_off(_) => "floor cut off"
    :booths_cut_off(_) => "booths cut off"
    :overload(_, _) => "overload"
    :booths_in_front(_, _) => "booths in front"
    :dead_end(_) => "dead end"
    :long_walk(_) => "long walk"
    :narrow_aisle(_) => "narrow aisle"
  }
}
