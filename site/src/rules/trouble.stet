// Holds what was measured up against the venue's limits.
import ./approaches { approach_to, is_in_front_of }
import ./grid { Grid, Square }
import ./hall { Exit }
import ./patches { middle_of, patches_of, times_in }
import ./plan { Piece, Plan }
import ./survey { Outcome, Survey }

// Lengths and widths are in centimeters.
pub type Problem =
  | cut_off(people: Int)
  | booths_cut_off(count: Int)
  | overload(exit: Exit, people: Int)
  | booths_in_front(exit: Exit, count: Int)
  | dead_end(length: Int)
  | long_walk(length: Int)
  | narrow_aisle(width: Int)

// `pin` is where it's marked on the plan, and `squares` is all that it covers.
pub data Trouble { problem: Problem, pin: Square, squares: List<Square> }

// A figure that's exactly at its limit is allowed. The gravest kinds of trouble come first.
pub fn find_trouble(survey: Survey, outcome: Outcome) -> List<Trouble> {
  proved require survey.has_measured(outcome)
  claim is_all_the_trouble(survey, outcome, result)

  var found = cut_off_floor(survey, outcome)
  found.append(cut_off_booths(survey, outcome))
  found.append(overloads(survey, outcome))
  found.append(blocked_approaches(survey, outcome))
  found.append(long_dead_ends(survey, outcome))
  found.append(long_walks(survey, outcome))
  found.append(narrow_aisles(survey, outcome))
  found
}

fn cut_off_floor(survey: Survey, outcome: Outcome) -> List<Trouble> {
  proved require survey.has_measured(outcome)
  claim every spot in result { is_true_spot(survey, outcome, spot) }
  claim marks_cut_off_floor(survey, outcome, result)

  if survey.crowd.is_empty() {
    return [
      Trouble { problem: :cut_off(outcome.loads.cut_off), pin: Square { x: 0, y: 0 }, squares: [] },
    ]
  }

  stranded = survey.crowd.filter(group => outcome.walks.at(group.square) is none)
  people = Map.of(stranded, group => (group.square, group.people))
  prove every square: Square {
    survey.crowd.any(group => group.square == square) == survey.plan.is_free(square)
  } by {
    count_of_positive(survey.crowd.map(group => group.square), square)
  }

  prove every square: Square { people.has(square) == is_cut_off(survey, outcome, square) }
  prove every square: Square {
    people.keys().has(square) == is_cut_off(survey, outcome, square)
  }

  places(survey, people.keys()).map(squares => Trouble {
    problem: :cut_off(squares.sum(square => people[square])),
    pin: middle_of(squares),
    squares,
  })
}

// Booths that touch are reported together.
fn cut_off_booths(survey: Survey, outcome: Outcome) -> List<Trouble> {
  proved require survey.has_measured(outcome)
  claim every spot in result { is_true_spot(survey, outcome, spot) }
  claim marks_cut_off_booths(survey, outcome, result)

  stranded = survey.plan.booths().filter(booth => survey.booth_walk(booth, outcome.closed) is none)
  prove every piece in survey.plan.pieces { stranded.has(piece) == is_stranded(outcome, piece) }
  prove every piece in stranded { survey.plan.pieces.has(piece) }
  corners = Set.of(stranded.map(booth => Square { x: booth.area.x, y: booth.area.y }))
  var covered = List<Square>()
  for i, booth in stranded {
    invariant every square: Square {
      covered.has(square) == stranded[..i].any(it => it.area.has(square))
    }

    covered.append(booth.area.squares())
  }

  places(survey, covered).map(squares => Trouble {
    problem: :booths_cut_off(squares.count(square => corners.has(square))),
    pin: middle_of(squares),
    squares,
  })
}

fn overloads(survey: Survey, outcome: Outcome) -> List<Trouble> {
  proved require survey.has_measured(outcome)
  claim every spot in result { is_true_spot(survey, outcome, spot) }
  claim marks_overloads(survey, outcome, result)

  var found = List<Trouble>()
  for position, exit in survey.plan.exits {
    people = outcome.loads.by_exit[position]
    if people <= survey.plan.limits.capacity(exit) { continue }
    squares = survey.plan.hall.doorway(exit).squares()
    found.push(Trouble { problem: :overload(exit, people), pin: middle_of(squares), squares })
  }

  found
}

// Closing an exit moves no booth, so these are marked only with every exit open.
fn blocked_approaches(survey: Survey, outcome: Outcome) -> List<Trouble> {
  claim every spot in result { is_true_spot(survey, outcome, spot) }
  claim marks_approaches(survey, outcome, result)

  if outcome.closed is not none { return [] }
  survey.plan.exits.filter_map(exit => blocked_approach(survey.plan, exit))
}

fn blocked_approach(plan: Plan, exit: Exit) -> Trouble? {
  proved require plan.exits.has(exit)
  claim if result is some(spot) {
    spot.problem is :booths_in_front(same, _) and same == exit and spot.squares.size > 0
  }

  claim every square: Square {
    (result is some(spot) and spot.squares.has(square)) == has_booth_in_front(plan, exit, square)
  }

  approach = try approach_to(plan, exit)
  booths = plan.booths().filter(booth => booth.area.overlaps(approach))
  squares = approach.squares().filter(square => booths.any(booth => booth.area.has(square)))
  if squares.is_empty() { return none }
  Trouble { problem: :booths_in_front(exit, booths.size), pin: middle_of(squares), squares }
}

fn long_dead_ends(survey: Survey, outcome: Outcome) -> List<Trouble> {
  claim every spot in result { is_true_spot(survey, outcome, spot) }
  claim marks_dead_ends(survey, outcome, result)

  outcome.dead_ends.filter(it => survey.plan.limits.is_long_dead_end(it.length)).map(it => Trouble {
    problem: :dead_end(it.length),
    pin: middle_of(it.squares),
    squares: it.squares,
  })
}

fn long_walks(survey: Survey, outcome: Outcome) -> List<Trouble> {
  proved require survey.has_measured(outcome)
  claim every spot in result { is_true_spot(survey, outcome, spot) }
  claim marks_long_walks(survey, outcome, result)

  too_far = outcome.walks.squares_where(
    it => it is some(walk) and survey.plan.limits.is_long_walk(walk.length)
  )
  places(survey, too_far).map(squares => long_walk_over(survey, outcome, squares))
}

fn long_walk_over(survey: Survey, outcome: Outcome, squares: [Square]) -> Trouble {
  proved require survey.has_measured(outcome) and squares.size > 0
  proved require every square in squares {
    outcome.walk_at(square) is some(walk) and walk.length > survey.plan.limits.walk * 100
  }

  claim result.problem is :long_walk(_)
    and result.squares == squares
    and is_true_spot(survey, outcome, result)

  longest = squares.filter_map(square => outcome.walks.at(square)).max_by(walk => walk.length)
    else panic("each of these squares has a walk")
  Trouble { problem: :long_walk(longest.length), pin: longest.from, squares }
}

fn narrow_aisles(survey: Survey, outcome: Outcome) -> List<Trouble> {
  proved require survey.has_measured(outcome)
  claim every spot in result { is_true_spot(survey, outcome, spot) }

  widths = outcome.narrow_widths
  in_reach = widths.keys().filter(square => outcome.walks.at(square) is not none)
  places(survey, in_reach).filter_map(squares => {
    width = try squares.map(square => widths[square]).min()
    tightest = squares.filter(square => widths[square] == width)
    Trouble { problem: :narrow_aisle(width), pin: middle_of(tightest), squares }
  })
}

fn places(survey: Survey, squares: [Square]) -> List<List<Square>> {
  claim every place in result {
    place.size > 0 and every square in place { squares.has(square) }
  }

  claim every square in squares {
    any place in result { place.has(square) }
  }

  if squares.is_empty() { return [] }
  var marked = Grid.new(survey.plan.hall.width, survey.plan.hall.depth, false)
  for i, square in squares {
    invariant every other: Square { (times_in(marked, other) == 1) == squares[..i].has(other) }

    marked.set(square, true)
  }

  patches_of(marked)
}

// Every spot shows a broken limit, and every broken limit has a spot. That each narrow aisle has
// one is only tested.
pub spec fn is_all_the_trouble(survey: Survey, outcome: Outcome, spots: [Trouble]) -> Bool {
  (every spot in spots { is_true_spot(survey, outcome, spot) })
    and marks_cut_off_floor(survey, outcome, spots)
    and marks_cut_off_booths(survey, outcome, spots)
    and marks_overloads(survey, outcome, spots)
    and marks_approaches(survey, outcome, spots)
    and marks_dead_ends(survey, outcome, spots)
    and marks_long_walks(survey, outcome, spots)
}

// The limits are spelled out here, so that a slip in limits.stet can't pass.
spec fn is_true_spot(survey: Survey, outcome: Outcome, spot: Trouble) -> Bool {
  limits = survey.plan.limits
  match spot.problem {
    :cut_off(_) => (spot.squares.size > 0 or survey.crowd.is_empty())
      and every square in spot.squares { is_cut_off(survey, outcome, square) }
    :booths_cut_off(_) => spot.squares.size > 0 and every square in spot.squares {
      any piece in survey.plan.pieces { is_stranded(outcome, piece) and piece.area.has(square) }
    }
    :overload(exit, people) => people > exit.doors * limits.people_per_door
      and any position, it in survey.plan.exits {
        it == exit and outcome.loads.by_exit.get(position) == people
      }
    :booths_in_front(exit, _) => outcome.closed is none
      and survey.plan.exits.has(exit)
      and spot.squares.size > 0
      and every square in spot.squares { has_booth_in_front(survey.plan, exit, square) }
    :dead_end(length) => length > limits.dead_end * 100
      and any it in outcome.dead_ends { it.length == length and it.squares == spot.squares }
    :long_walk(length) => spot.squares.has(spot.pin)
      and outcome.walk_at(spot.pin)?.length == length
      and every square in spot.squares {
        outcome.walk_at(square) is some(walk) and limits.walk * 100 < walk.length <= length
      }
    :narrow_aisle(width) => outcome.closed is none and width < limits.narrowest_aisle * 100
  }
}

pub spec fn is_cut_off(survey: Survey, outcome: Outcome, square: Square) -> Bool {
  survey.plan.is_free(square) and outcome.walk_at(square) is none
}

pub spec fn has_booth_in_front(plan: Plan, exit: Exit, square: Square) -> Bool {
  is_in_front_of(plan, exit, square)
    and any piece in plan.pieces { piece.tag.kind == :booth and piece.area.has(square) }
}

spec fn is_stranded(outcome: Outcome, piece: Piece) -> Bool {
  piece.tag.kind == :booth and every side: Square {
    if piece.area.is_beside(side) { outcome.walk_at(side) is none }
  }
}

spec fn marks_cut_off_floor(survey: Survey, outcome: Outcome, spots: [Trouble]) -> Bool {
  (if survey.crowd.is_empty() {
    any spot in spots { spot.problem is :cut_off(_) }
  })
    and every square: Square {
      if is_cut_off(survey, outcome, square) {
        any spot in spots { spot.problem is :cut_off(_) and spot.squares.has(square) }
      }
    }
}

spec fn marks_cut_off_booths(survey: Survey, outcome: Outcome, spots: [Trouble]) -> Bool {
  every piece in survey.plan.pieces {
    every square: Square {
      if is_stranded(outcome, piece) and piece.area.has(square) {
        any spot in spots {
          spot.problem is :booths_cut_off(_) and spot.squares.has(square)
        }
      }
    }
  }
}

spec fn marks_overloads(survey: Survey, outcome: Outcome, spots: [Trouble]) -> Bool {
  every position, exit in survey.plan.exits {
    if outcome.loads.by_exit.get(position) is some(people)
        and people > exit.doors * survey.plan.limits.people_per_door {
      any spot in spots { spot.problem == :overload(exit, people) }
    }
  }
}

spec fn marks_approaches(survey: Survey, outcome: Outcome, spots: [Trouble]) -> Bool {
  every exit in survey.plan.exits {
    every square: Square {
      if outcome.closed is none and has_booth_in_front(survey.plan, exit, square) {
        any spot in spots {
          spot.problem is :booths_in_front(same, _) and same == exit and spot.squares.has(square)
        }
      }
    }
  }
}

spec fn marks_dead_ends(survey: Survey, outcome: Outcome, spots: [Trouble]) -> Bool {
  every it in outcome.dead_ends {
    if it.length > survey.plan.limits.dead_end * 100 {
      any spot in spots {
        spot.problem == :dead_end(it.length) and spot.squares == it.squares
      }
    }
  }
}

spec fn marks_long_walks(survey: Survey, outcome: Outcome, spots: [Trouble]) -> Bool {
  every square: Square {
    if outcome.walk_at(square) is some(walk) and walk.length > survey.plan.limits.walk * 100 {
      any spot in spots { spot.problem is :long_walk(_) and spot.squares.has(square) }
    }
  }
}
