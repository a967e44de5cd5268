// What's found in a hall doesn't depend on which way round it's drawn.
import ./booth_list { BoothRow, booth_rows }
import ./drawn { drawn_plan, pillared_plan }
import ./grid { Square }
import ./hall { Exit, Hall, Wall }
import ./handmade { at, facing_corners }
import ./model { in_reading_order }
import ./plan { Plan }
import ./rect { Rect }
import ./review { Review }
import ./wording { headline }

// Between them, these two make every turn and reflection.
type Flip = left_to_right | over_the_diagonal

fn Flip.square(self, hall: Hall, square: Square) -> Square {
  match self {
    :left_to_right => at(hall.width - 1 - square.x, square.y)
    :over_the_diagonal => at(square.y, square.x)
  }
}

fn Flip.area(self, hall: Hall, area: Rect) -> Rect {
  squares = area.squares().map(square => @square(hall, square))
  Rect.between(squares[0], squares[squares.size - 1])
}

table flipped_wall(flip: Flip, wall: Wall) -> Wall {
  :left_to_right     | :east  => :west
  :left_to_right     | :west  => :east
  :left_to_right     | _      => wall
  :over_the_diagonal | :north => :west
  :over_the_diagonal | :west  => :north
  :over_the_diagonal | :east  => :south
  :over_the_diagonal | :south => :east
}

fn Flip.plan(self, plan: Plan) -> Plan {
  hall = plan.hall
  var flipped =
    Plan(if self == :left_to_right { hall } else { Hall { width: hall.depth, depth: hall.width } })
  (flipped.limits, flipped.visitors) = (plan.limits, plan.visitors)
  for piece in plan.pieces { flipped.add(piece.tag.kind, @area(hall, piece.area)) }
  for exit in plan.exits {
    (wall, doorway) = (flipped_wall(self, exit.wall), @area(hall, hall.doorway(exit)))
    start = if wall is :north | :south { doorway.x } else { doorway.y }
    flipped.place_exit(Exit { ..exit, wall, start })
  }

  flipped
}

// Each dead end and trouble spot, in words, with its squares moved as given.
fn findings(review: Review, move: fn(Square) -> Square) -> List<Text> {
  var found = List<Text>()
  for i, check in review.checks {
    for it in check.outcome.dead_ends {
      found.push("{i}: {it.length} at {listed(it.squares.map(square => move(square)))}")
    }

    for it in check.trouble {
      found.push("{i}: {headline(it.problem)} at {listed(it.squares.map(square => move(square)))}")
    }
  }

  found.sorted()
}

fn listed(squares: [Square]) -> Text {
  in_reading_order(squares).map(it => "{it.x},{it.y}").join(" ")
}

// With an exit closed, a person who's left over by rounding may go either way, so the hall is
// emptied of people.
fn expect_the_same_when_flipped(take plan: Plan) {
  plan.visitors = 0
  review = Review(plan)
  for flip in Flip.all {
    flipped = Review(flip.plan(plan))
    expect findings(flipped, it => it) == findings(review, it => flip.square(plan.hall, it))
    expect booth_rows(flipped).map(row => BoothRow { ..row, size: "" })
      == booth_rows(review).map(row => BoothRow { ..row, size: "" })
  }
}

test "a hall that's turned or mirrored has the same dead ends, trouble and booth list" (seed: u32) {
  set_time_limit(120s)
  expect_the_same_when_flipped(
    if each(false, true) { pillared_plan(seed) } else { drawn_plan(seed) }
  )
}

test "a room behind facing corners has the same findings when turned or mirrored, at any distance" {
  set_time_limit(120s)
  expect_the_same_when_flipped(facing_corners(each(1..=5), each(1..=5), each(false, true), 6))
}
