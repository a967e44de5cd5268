// A slow model of the floor and its walks, which the tests on drawn plans share. It has its own
// idea of a step, a door and a booth's side, and must never call the code that it checks.
import ./grid { Square }
import ./hall { Exit, Letter }
import ./handmade { at }
import ./plan { Plan }
import ./rect { Rect }

const no_way = 1_000_000

// Every square of the hall, in reading order.
pub fn whole_hall(plan: Plan) -> List<Square> {
  width = plan.hall.width
  List.filled_by(width * plan.hall.depth, i => at(i % width, i / width))
}

pub fn covers(area: Rect, square: Square) -> Bool {
  0 <= square.x - area.x < area.width and 0 <= square.y - area.y < area.depth
}

pub fn open_floor(plan: Plan) -> List<Square> {
  whole_hall(plan).filter(square => not plan.pieces.any(piece => covers(piece.area, square)))
}

pub fn are_side_by_side(a: Square, b: Square) -> Bool { (a.x - b.x).abs() + (a.y - b.y).abs() == 1 }

// The open squares that share a side with an area.
pub fn sides_of(plan: Plan, area: Rect) -> List<Square> {
  inside = whole_hall(plan).filter(square => covers(area, square))
  open_floor(plan).filter(square => inside.any(it => are_side_by_side(it, square)))
}

// Whether a step in some one direction takes all of an area's edge onto open floor in aisles.
pub fn faces_an_aisle(plan: Plan, area: Rect) -> Bool {
  aisles = plan.zones.filter(zone => zone.kind == :aisle)
  floor = open_floor(plan).filter(square => aisles.any(zone => covers(zone.area, square)))
  inside = whole_hall(plan).filter(square => covers(area, square))
  [(0, -1), (0, 1), (-1, 0), (1, 0)].any(
    ((dx, dy)) => inside
      .map(it => at(it.x + dx, it.y + dy))
      .all(it => covers(area, it) or floor.has(it))
  )
}

pub fn doors_of(plan: Plan, exit: Exit) -> List<Square> {
  whole_hall(plan).filter(square => {
    (is_on_wall, along) = match exit.wall {
      :north => (square.y == 0, square.x)
      :south => (square.y == plan.hall.depth - 1, square.x)
      :west => (square.x == 0, square.y)
      :east => (square.x == plan.hall.width - 1, square.y)
    }

    is_on_wall and exit.start <= along < exit.start + exit.doors
  })
}

// The squares that someone passes who walks straight in at a door, for as far as is kept clear.
pub fn approach_of(plan: Plan, exit: Exit) -> List<Square> {
  doors = doors_of(plan, exit)
  whole_hall(plan).filter(square => doors.any(door => {
    is_in_line = if exit.wall is :north | :south { square.x == door.x } else { square.y == door.y }
    is_in_line
      and (square.x - door.x).abs() + (square.y - door.y).abs() < plan.limits.clear_at_exits
  }))
}

pub fn open_doors(plan: Plan, closed: Letter?) -> List<Square> {
  plan.exits.filter(exit => exit.letter != closed).flat_map(exit => doors_of(plan, exit))
}

// The checks that a review has to have, each given by the exit that's closed in it.
pub fn closures(plan: Plan) -> List<Letter?> {
  var all: List<Letter?> = [none]
  for letter in Letter.all {
    if plan.exits.any(exit => exit.letter == letter) { all.push(letter) }
  }

  all
}

// Goes over the whole floor until no square can be improved.
pub fn lengths_over(floor: [Square], goals: [Square]) -> Map<Square, Int> {
  open = Set.of(floor)
  var lengths = Map<Square, Int>()
  loop {
    before = copy lengths
    for Square { x, y } in floor {
      var best = if goals.has(at(x, y)) { 100 } else { no_way }
      for next_y in y - 1..=y + 1 {
        for next_x in x - 1..=x + 1 {
          rest = lengths.get(at(next_x, next_y)) else continue
          if not open.has(at(x, next_y)) or not open.has(at(next_x, y)) { continue }
          best = min(best, rest + if next_x != x and next_y != y { 142 } else { 100 })
        }
      }

      if best < no_way { lengths[at(x, y)] = best }
    }

    if lengths == before { return lengths }
  }
}

// For each exit, the lengths of the walks to it.
pub type Model = Map<Letter, Map<Square, Int>>

pub fn model_of(plan: Plan) -> Model {
  Map.of(plan.exits, exit => (exit.letter, lengths_over(open_floor(plan), doors_of(plan, exit))))
}

// The length and the exit of the shortest walk from any of `starts`.
pub fn model_walk(model: Model, closed: Letter?, starts: [Square]) -> (Int, Letter)? {
  var choices = List<(Int, Letter)>()
  for letter, lengths in model {
    if letter == closed { continue }
    for start in starts { choices.push((lengths.get(start) else continue, letter)) }
  }

  choices.min_by(((length, letter)) => (length, letter.capital()))
}

pub fn in_reading_order(squares: [Square]) -> List<Square> { squares.sorted_by(it => (it.y, it.x)) }

// The squares of `floor` that can be reached from `starts`, without taking any of the `barred`
// steps.
pub fn flood(floor: [Square], starts: [Square], barred: [(Square, Square)] = []) -> Set<Square> {
  open = Set.of(floor)
  var reached = Set<Square>(), pending = starts.filter(start => open.has(start))
  while pending.pop() is some(square) {
    if not reached.add(square) { continue }
    for (dx, dy) in [(0, 1), (1, 0), (0, -1), (-1, 0)] {
      next = at(square.x + dx, square.y + dy)
      if open.has(next) and not barred.has((square, next)) { pending.push(next) }
    }
  }

  reached
}

// Groups squares that are side by side. The groups and their squares are in reading order.
pub fn spots_in(squares: [Square]) -> List<List<Square>> {
  var spots = List<List<Square>>(), left = in_reading_order(squares)
  while not left.is_empty() {
    spot = flood(left, [left[0]])
    spots.push(left.filter(square => spot.has(square)))
    left.retain(square => not spot.has(square))
  }

  spots
}

pub fn is_on_a_zone(plan: Plan, area: Rect) -> Bool {
  whole_hall(plan).any(it => covers(area, it) and plan.zones.any(zone => covers(zone.area, it)))
}
