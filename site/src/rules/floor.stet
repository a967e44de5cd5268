// Where a person can stand and step. Every distance on the page is built from these steps.
import ./grid { Grid, Square }
import ./plan { Plan }

// Lengths are in centimeters. A diagonal is rounded up, so that no walk is understated.
pub const meter = 100
const diagonal = 142

// A square is true if it's open, and false if something stands on it.
pub data Floor { squares: Grid<Bool> }

pub fn Floor.new(plan: Plan) -> Floor {
  claim every square: Square { result.is_open(square) == plan.is_free(square) }

  var floor = Floor { squares: Grid.new(plan.hall.width, plan.hall.depth, true) }
  for piece in plan.pieces { floor.cover(piece.area.squares()) }

  floor
}

pub fn Floor.cover(edit self, covered: [Square]) {
  claim @squares.width == old @squares.width and @squares.depth == old @squares.depth
  claim every square: Square {
    @is_open(square) == ((old self).is_open(square) and not covered.has(square))
  }

  for square in covered { @squares.set(square, false) }
}

pub fn Floor.is_open(self, square: Square) -> Bool { @squares.has(square) and @squares.at(square) }

pub fn Floor.open_squares(self) -> List<Square> { @squares.squares_where(is_open => is_open) }

// A step goes to one of the eight squares around. A diagonal needs both squares beside it to be
// open too, so nobody clips a booth's corner or slips between two booths whose corners touch.
pub fn Floor.can_step(self, from: Square, to: Square) -> Bool {
  @is_open(from)
    and @is_open(to)
    and -1 <= to.x - from.x <= 1
    and -1 <= to.y - from.y <= 1
    and from != to
    and @is_open(Square { x: from.x, y: to.y })
    and @is_open(Square { x: to.x, y: from.y })
}

pub fn step_length(from: Square, to: Square) -> Int {
  // A step's length is the true one, rounded up to a whole centimeter.
  spec squared = ((to.x - from.x) * (to.x - from.x) + (to.y - from.y) * (to.y - from.y)) * 100 * 100
  claim if from != to and -1 <= to.x - from.x <= 1 and -1 <= to.y - from.y <= 1 {
    (result - 1) * (result - 1) < squared <= result * result
  }

  if from.x == to.x or from.y == to.y { meter } else { diagonal }
}

// A route is a chain of steps over open squares that ends at one of the goals.
pub spec fn Floor.is_route(self, route: [Square], goals: [Square]) -> Bool {
  route.size > 0
    and goals.has(route[route.size - 1])
    and (every square in route { @is_open(square) })
    and (every i in 1..route.size { @can_step(route[i - 1], route[i]) })
}

// Steps run from the middle of one square to the middle of the next. The meter on top of them is
// half a square at each end: from the edge where the walk starts, and on to the threshold.
pub spec fn route_length(route: [Square]) -> Int {
  if route.size <= 1 { return meter }
  last = route.size - 1
  route_length(route[..last]) + step_length(route[last - 1], route[last])
}
