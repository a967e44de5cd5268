// Works out what one more booth would do to walks, loads and aisles, without a new review. A booth
// changes only the walks that it stands in the way of, which in a large hall are very few.
import ./crowd { Loads, loads_by_area }
import ./floor { Floor, meter, step_length }
import ./gaps { narrow_widths }
import ./grid { Square }
import ./limits { Limits }
import ./rect { Rect }
import ./review { Review }
import ./survey { Outcome }
import ./walks { Walk, is_better }

// The walks that change in one check. A square has none if it's cut off.
type Detours = Map<Square, Walk?>

// Whether a booth on this open floor would make a long walk, an overload or a narrow aisle, or make
// one worse, in any check. It doesn't look for other trouble.
pub fn is_sure_to_add_trouble(review: Review, area: Rect) -> Bool {
  var floor = copy review.survey.floor
  floor.cover(area.squares())
  var detours = List<Detours>()
  for check in review.checks {
    found = detours_round(floor, check.outcome, area)
    if worsens_a_walk(review.survey.plan.limits, check.outcome, found) { return true }
    detours.push(found)
  }

  worsens_a_load(review, loads_after(review, area, detours))
    or worsens_an_aisle(review, floor, detours[0])
}

fn worsens_a_walk(limits: Limits, before: Outcome, detours: Detours) -> Bool {
  detours.any(
    (square, found) => found is some(walk)
      and limits.is_long_walk(walk.length)
      and before.walk_at(square)?.length != walk.length
  )
}

fn worsens_a_load(review: Review, after: [Loads]) -> Bool {
  plan = review.survey.plan
  for i, loads in after {
    before = review.checks[i].outcome.loads
    for position, exit in plan.exits {
      if loads.by_exit[position] > max(plan.limits.capacity(exit), before.by_exit[position]) {
        return true
      }
    }
  }

  false
}

// `floor` has the booth on it, and `detours` are those with every exit open.
fn worsens_an_aisle(review: Review, floor: Floor, detours: Detours) -> Bool {
  usual = review.checks[0].outcome
  narrow_widths(floor, review.survey.plan.limits.narrowest_aisle).any(
    (square, width) => floor.is_open(square)
      and walk_after(usual, detours, square) is not none
      and not (usual.narrow_widths.get(square) is some(was) and was <= width)
  )
}

// `floor` has the booth on it, and `outcome` is from before.
fn detours_round(floor: Floor, outcome: Outcome, area: Rect) -> Detours {
  // A walk is lost once it has no first step to a square whose walk still holds.
  var detours = Detours(), doubtful = area.grown().squares()
  while doubtful.pop() is some(square) {
    if not floor.is_open(square) or detours.has(square) { continue }
    walk = outcome.walk_at(square) else continue
    if walk.length == meter or walk_by_a_neighbor(floor, outcome, detours, square) == walk {
      continue
    }

    detours[square] = none
    for other in square.neighbors() {
      if outcome.walk_at(other) == step_onto(walk, other) { doubtful.push(other) }
    }
  }

  // New walks then spread in from the squares that kept theirs.
  var offers = Heap<Walk>()
  for square, _ in detours {
    if walk_by_a_neighbor(floor, outcome, detours, square) is some(walk) {
      offers.push(walk, is_better)
    }
  }

  while offers.pop(is_better) is some(walk) {
    if detours[walk.from] is not none { continue }
    detours[walk.from] = walk
    for other in walk.from.neighbors() {
      if detours.get(other) is some(none) and floor.can_step(other, walk.from) {
        offers.push(step_onto(walk, other), is_better)
      }
    }
  }

  detours
}

// The best walk that begins with a step.
fn walk_by_a_neighbor(floor: Floor, outcome: Outcome, detours: Detours, from: Square) -> Walk? {
  var best: Walk? = none
  for next in from.neighbors() {
    walk = step_onto(walk_after(outcome, detours, next) else continue, from)
    if best is some(known) and not is_better(walk, known) { continue }
    if floor.can_step(from, next) { best = walk }
  }

  best
}

fn step_onto(walk: Walk, from: Square) -> Walk {
  Walk { from, exit: walk.exit, length: walk.length + step_length(from, walk.from) }
}

fn walk_after(outcome: Outcome, detours: Detours, square: Square) -> Walk? {
  if detours.get(square) is some(walk) { walk } else { outcome.walk_at(square) }
}

// The loads in each check.
fn loads_after(review: Review, area: Rect, detours: [Detours]) -> List<Loads> {
  checks = review.checks
  var areas = List.filled(checks.size, List.filled<Size>(checks.size, 0))
  for group in review.survey.crowd {
    if area.has(group.square) { continue }
    (nearest, second) = ways_out(review, i => checks[i].outcome.walk_at(group.square))
    areas[nearest][second] += 1
  }

  for square in Set.of(detours.flat_map(it => it.keys())) {
    was = ways_out(review, i => checks[i].outcome.walk_at(square))
    now = ways_out(review, i => walk_after(checks[i].outcome, detours[i], square))
    areas[was.0][was.1] -= 1
    areas[now.0][now.1] += 1
  }

  loads_by_area(review.survey.plan.visitors, areas)
}

// The positions of a square's nearest exit, and of its nearest when that's closed, given its walk
// in each check. Being cut off comes after the last.
fn ways_out(review: Review, walk_in: fn(Size) -> Walk?) -> (Size, Size) {
  cut_off = review.survey.plan.exits.size
  nearest = walk_in(0)?.exit else return (cut_off, cut_off)
  (nearest, walk_in(nearest + 1)?.exit else cut_off)
}
