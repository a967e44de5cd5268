// Measures a plan: first what doesn't depend on which exits are open, and then each case.
import ./crowd {
  Group, Loads, count_out, groups_on, is_even, is_near_share, others_keep_their_people, sent_to,
  spread,
}
import ./dead_ends { DeadEnd, find_dead_ends }
import ./floor { Floor, route_length }
import ./gaps { Gap, find_gaps, narrow_widths }
import ./grid { Grid, Square }
import ./patches { patches_of }
import ./pillars { without_pillars }
import ./plan { Piece, Plan }
import ./routes { Routes }
import ./walks { Walk, walk_from, walk_from_any }

// `exits` has the routes to each of the plan's exits. `cleared` is the floor without its pillars,
// and `mouths` are the gaps in that where a dead end could begin.
pub type Survey {
  pub readonly plan: Plan,
  pub readonly floor: Floor,
  pub readonly crowd: List<Group>,
  exits: List<Routes>,
  cleared: Floor,
  mouths: List<Gap>,
}
  claim every square: Square { @floor.is_open(square) == @plan.is_free(square) }
  claim @exits.size == @plan.exits.size
  claim every i, routes in @exits {
    identical(routes.floor, @floor) and every square: Square {
      routes.goals.has(square) == @plan.hall.doorway(@plan.exits[i]).has(square)
    }
  }
  // The crowd stands on just the open squares, once each.
  claim every square: Square {
    groups_on(@crowd, square) == if @plan.is_free(square) { 1 } else { 0 }
  }
  claim @crowd.is_empty() or @crowd.sum(group => group.people) == @plan.visitors
  claim is_even(@crowd, @plan.visitors, @exits)

// What happens with every exit open, or with the one at position `closed` shut.
pub data Outcome {
  closed: Size?,
  walks: Grid<Walk?>,
  longest_walk: Walk?,
  loads: Loads,
  dead_ends: List<DeadEnd>,
  // Closing an exit doesn't change an aisle's width, so these are given only with every exit open.
  narrow_widths: Map<Square, Int>,
}

pub fn Survey.new(plan: Plan) -> Survey {
  claim identical(result.plan, plan)

  floor = Floor(plan)
  exits = plan.exits.map(exit => Routes(floor, plan.hall.doorway(exit).squares()))

  // Taking the floor patch by patch gives each sealed spot its own share.
  squares = patches_of(floor.squares).flat_map(patch => patch)
  cleared = without_pillars(plan, floor)
  Survey {
    plan,
    floor,
    crowd: spread(plan.visitors, squares, exits),
    exits,
    cleared,
    mouths: find_gaps(cleared, plan.limits.widest_mouth),
  }
}

pub fn Survey.loads(self, closed: Size?) -> Loads {
  // Nobody is lost or counted twice, and nobody leaves by a closed exit.
  claim result.by_exit.size == @plan.exits.size
  claim result.by_exit.sum() + result.cut_off == @plan.visitors
  claim every exit, load in result.by_exit {
    if closed == exit { load == 0 }
  }

  claim @crowd.is_empty() or result == count_out(@crowd, @exits, closed)
  claim every exit, load in result.by_exit {
    is_near_share(load, exit, closed, @crowd, @plan.visitors, @exits)
  }

  claim is_near_share(result.cut_off, none, closed, @crowd, @plan.visitors, @exits)

  var loads = count_out(@crowd, @exits, closed)

  // A hall with no open floor has nowhere to stand, and so no way out.
  if @crowd.is_empty() { loads.cut_off = @plan.visitors }
  loads
}

// Closing an exit takes nobody from another, or from those who are cut off.
pub proof fn closing_an_exit_lightens_no_other(survey: Survey, closed: Size) {
  claim every exit, load in survey.loads(closed).by_exit {
    exit == closed or load >= survey.loads(none).by_exit[exit]
  }

  claim survey.loads(closed).cut_off >= survey.loads(none).cut_off

  others_keep_their_people(survey.crowd, survey.exits, closed)
}

// A booth's walk starts at its edge, on whichever side gives the shortest way out.
pub fn Survey.booth_walk(self, booth: Piece, closed: Size?) -> Walk? {
  // It's a real walk, from a square that shares a side with the booth, and no such square has a
  // better one.
  claim if result is some(walk) {
    booth.area.is_beside(walk.from) and walk_from(@exits, closed, walk.from) == walk
  }

  claim every side: Square {
    if booth.area.is_beside(side) and walk_from(@exits, closed, side) is some(other) {
      result is some(walk) and (walk.length, walk.exit) <= (other.length, other.exit)
    }
  }

  claim every side in booth.area.border() { @has_earliest_letter(closed, side, result) }

  // Closing an exit never brings a booth nearer to one.
  claim if result is some(walk) {
    walk_from_any(@exits, none, booth.area.border()) is some(usual) and usual.length <= walk.length
  }

  walk_from_any(@exits, closed, booth.area.border())
}

// The squares that a walk passes over.
pub fn Survey.route(self, walk: Walk) -> List<Square> {
  // Nobody is sent through a booth, an obstacle or a wall.
  claim every square in result { @plan.is_free(square) }

  // Nor does anyone jump over one, or across its corner.
  claim every i in 1..result.size {
    (result[i].x - result[i - 1].x).abs() <= 1
      and (result[i].y - result[i - 1].y).abs() <= 1
      and @plan.is_free(Square { x: result[i].x, y: result[i - 1].y })
      and @plan.is_free(Square { x: result[i - 1].x, y: result[i].y })
  }

  // The route is as long as the search said, and ends at the right exit's doors.
  claim if @exits[walk.exit].distance(walk.from) is some(length) {
    result.first() == walk.from and route_length(result) == length
  }

  claim if result.last() is some(end) { @plan.hall.doorway(@plan.exits[walk.exit]).has(end) }

  @exits[walk.exit].route(walk.from)
}

pub fn Survey.outcome(self, closed: Size?) -> Outcome {
  claim result.closed == closed and result.loads == @loads(closed)
  claim every group in @crowd {
    result.walks.at(group.square) == walk_from(@exits, closed, group.square)
  }

  claim every group in @crowd {
    @has_earliest_letter(closed, group.square, result.walks.at(group.square))
  }

  claim @has_measured(result)

  var walks: Grid<Walk?> = Grid.new(@plan.hall.width, @plan.hall.depth, none)
  for i, group in @crowd {
    invariant every square: Square {
      if walks.has(square) {
        walks.at(square)
          == if groups_on(@crowd[..i], square) > 0 {
            walk_from(@exits, closed, square)
          } else {
            none
          }
      }
    }

    walks.set(group.square, walk_from(@exits, closed, group.square))
  }

  prove every square: Square { walk_in(walks, square) == walk_from(@exits, closed, square) }
  longest_walk = longest_in(walks)
  Outcome {
    closed,
    walks,
    longest_walk,
    loads: @loads(closed),
    dead_ends: find_dead_ends(@floor, @cleared, @mouths, open_thresholds(@plan, closed)),
    narrow_widths: if closed is none {
      narrow_widths(@floor, @plan.limits.narrowest_aisle)
    } else {
      Map()
    },
  }
}

// The figures are those of this plan, with the outcome's own exit closed.
pub spec fn Survey.has_measured(self, outcome: Outcome) -> Bool {
  (every square: Square {
    outcome.walk_at(square) == walk_from(@exits, outcome.closed, square)
  })
    and is_longest(outcome.walks, outcome.longest_walk)
    and (every _, width in outcome.narrow_widths {
      outcome.closed is none and width < @plan.limits.narrowest_aisle * 100
    })
    and outcome.loads.by_exit.size == @plan.exits.size
    and outcome.loads.by_exit.sum() + outcome.loads.cut_off == @plan.visitors
    and every exit, load in outcome.loads.by_exit {
      load == sent_to(@crowd, @exits, outcome.closed, exit)
        and if outcome.closed == exit { load == 0 }
    }
}

// Of equally long walks, it's the first in reading order.
fn longest_in(walks: Grid<Walk?>) -> Walk? {
  claim is_longest(walks, result)

  walks
    .squares_where(walk => walk is not none)
    .filter_map(square => walks.at(square))
    .max_by(walk => walk.length)
}

// The longest walk is somebody's, and nobody's is longer.
spec fn is_longest(walks: Grid<Walk?>, found: Walk?) -> Bool {
  (found is none or any square: Square { walk_in(walks, square) == found })
    and every square: Square {
      if walk_in(walks, square) is some(walk) {
        found is some(longest) and walk.length <= longest.length
      }
    }
}

fn walk_in(walks: Grid<Walk?>, square: Square) -> Walk? {
  if walks.has(square) { walks.at(square) } else { none }
}

// No open exit that's just as near to `from` has an earlier letter than the walk's.
spec fn Survey.has_earliest_letter(self, closed: Size?, from: Square, found: Walk?) -> Bool {
  walk = found else return true
  every position, other in @plan.exits {
    if closed != position and @exits[position].distance(from) == walk.length {
      Int(@plan.exits[walk.exit].letter) <= Int(other.letter)
    }
  }
}

fn open_thresholds(plan: Plan, closed: Size?) -> List<Square> {
  var squares = List<Square>()
  for position, exit in plan.exits {
    if closed != position { squares.append(plan.hall.threshold(exit).squares()) }
  }

  squares
}

// It's none outside the hall too.
pub fn Outcome.walk_at(self, square: Square) -> Walk? { walk_in(@walks, square) }

pub fn Outcome.longest_dead_end(self) -> Int? {
  claim if result is some(length) {
    any dead_end in @dead_ends { dead_end.length == length }
  }

  claim every dead_end in @dead_ends { result is some(length) and dead_end.length <= length }

  @dead_ends.map(dead_end => dead_end.length).max()
}
