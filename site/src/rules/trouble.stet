// Holds what was measured up against the venue's limits.
import ./floor { meter }
import ./gaps { find_gaps }
import ./grid { Grid, Square }
import ./hall { Exit }
import ./patches { middle_of, patches_of }
import ./survey { Outcome, Survey }

// Lengths and widths are in centimeters.
pub type Problem =
  | cut_off(people: Int)
  | booths_cut_off(count: Int)
  | overload(exit: Exit, people: Int)
  | dead_end(length: Int)
  | long_walk(length: Int)
  | narrow_aisle(width: Int)

// `pin` is where it's marked on the plan, and `squares` is all that it covers.
pub data Trouble { problem: Problem, pin: Square, squares: List<Square> }

// A figure that's exactly at its limit is allowed. The gravest kinds of trouble come first.
pub fn find_trouble(survey: Survey, outcome: Outcome) -> List<Trouble> {
  var found = cut_off_floor(survey, outcome)
  found.append(cut_off_booths(survey, outcome))
  found.append(overloads(survey, outcome))
  found.append(long_dead_ends(survey, outcome))
  found.append(long_walks(survey, outcome))

  // Closing an exit doesn't change an aisle's width, so that's reported just once.
  if outcome.closed is none { found.append(narrow_aisles(survey, outcome)) }
  found
}

fn cut_off_floor(survey: Survey, outcome: Outcome) -> List<Trouble> {
  if survey.crowd.is_empty() {
    return [
      Trouble { problem: :cut_off(outcome.loads.cut_off), pin: Square { x: 0, y: 0 }, squares: [] },
    ]
  }

  stranded = survey.crowd.filter(group => outcome.walks.at(group.square) is none)
  people = Map.of(stranded, group => (group.square, group.people))
  places(survey, people.keys()).map(squares => Trouble {
    problem: :cut_off(squares.sum(square => people[square])),
    pin: middle_of(squares),
    squares,
  })
}

// Booths that touch are reported together.
fn cut_off_booths(survey: Survey, outcome: Outcome) -> List<Trouble> {
  stranded = survey.plan.booths().filter(booth => survey.booth_walk(booth, outcome.closed) is none)
  corners = Set.of(stranded.map(booth => Square { x: booth.area.x, y: booth.area.y }))
  places(survey, stranded.flat_map(booth => booth.area.squares())).map(squares => Trouble {
    problem: :booths_cut_off(squares.count(square => corners.has(square))),
    pin: middle_of(squares),
    squares,
  })
}

fn overloads(survey: Survey, outcome: Outcome) -> List<Trouble> {
  var found = List<Trouble>()
  for position, exit in survey.plan.exits {
    people = outcome.loads.by_exit[position]
    if people <= survey.plan.limits.capacity(exit) { continue }
    squares = survey.plan.hall.doorway(exit).squares()
    found.push(Trouble { problem: :overload(exit, people), pin: middle_of(squares), squares })
  }

  found
}

fn long_dead_ends(survey: Survey, outcome: Outcome) -> List<Trouble> {
  outcome.dead_ends.filter(it => survey.plan.limits.is_long_dead_end(it.length)).map(it => Trouble {
    problem: :dead_end(it.length),
    pin: middle_of(it.squares),
    squares: it.squares,
  })
}

fn long_walks(survey: Survey, outcome: Outcome) -> List<Trouble> {
  too_far = outcome.walks.squares_where(
    it => it is some(walk) and survey.plan.limits.is_long_walk(walk.length)
  )
  places(survey, too_far).filter_map(squares => {
    longest = try squares.filter_map(square => outcome.walks.at(square)).max_by(walk => walk.length)
    Trouble { problem: :long_walk(longest.length), pin: longest.from, squares }
  })
}

fn narrow_aisles(survey: Survey, outcome: Outcome) -> List<Trouble> {
  narrowest = survey.plan.limits.narrowest_aisle
  var widths = Map<Square, Int>()
  for gap in find_gaps(survey.floor, narrowest) {
    if gap.width() >= narrowest * meter { continue }
    for square in gap.crossings().flat_map(((first, second)) => [first, second]) {
      if outcome.walks.at(square) is none { continue }
      widths[square] = min(widths.get(square) else gap.width(), gap.width())
    }
  }

  places(survey, widths.keys()).filter_map(squares => {
    width = try squares.map(square => widths[square]).min()
    tightest = squares.filter(square => widths[square] == width)
    Trouble { problem: :narrow_aisle(width), pin: middle_of(tightest), squares }
  })
}

fn places(survey: Survey, squares: [Square]) -> List<List<Square>> {
  if squares.is_empty() { return [] }
  var marked = Grid.new(survey.plan.hall.width, survey.plan.hall.depth, false)
  for square in squares { marked.set(square, true) }
  patches_of(marked)
}
