// A slow model of gaps and dead ends, which tries a rope between every two corners of the grid. It
// must never call the code that it checks.
import ./grid { Square }
import ./hall { Letter }
import ./handmade { at }
import ./model { are_side_by_side, flood, lengths_over, open_doors, open_floor, spots_in }
import ./plan { Piece, Plan }
import ./rect { Rect }

type Steps = List<(Square, Square)>

// Each end is the north-west corner of that square. So that nobody is right on the rope, people
// stand a centimeter north of their squares' middles, and then a centimeter south. `barred` has
// each step over it, both ways, for each of those.
pub data Rope { from: Square, to: Square, centimeters: Int, barred: [Steps; 2] }

pub fn Rope.all_barred(self) -> Steps { @barred[0] + @barred[1] }

// Every rope of up to `longest` meters that can be tied across an aisle.
pub fn ropes_in(plan: Plan, longest: Int) -> List<Rope> {
  floor = open_floor(plan)
  open = Set.of(floor)
  row = plan.hall.width + 1
  corners = List.filled_by(row * (plan.hall.depth + 1), i => at(i % row, i / row))
  var ropes = List<Rope>()
  for i, from in corners {
    for to in corners[i + 1..] {
      squared = (to.x - from.x).pow(2) + (to.y - from.y).pow(2)
      if squared > longest * longest or not can_tie(open, from, to) { continue }
      var centimeters = 0
      while (centimeters + 1).pow(2) <= squared * 100 * 100 { centimeters += 1 }
      barred = [steps_over(floor, from, to, -1), steps_over(floor, from, to, 1)]
      ropes.push(Rope { from, to, centimeters, barred })
    }
  }

  ropes
}

// A rope has something solid behind each end, and passes over half a meter from anything else. One
// across a single square only has to miss the rest.
fn can_tie(open: Set<Square>, from: Square, to: Square) -> Bool {
  posts = [behind(from, to), behind(to, from)]
  if posts.any(squares => squares.all(square => open.has(square))) { return false }
  margin = if (to.x - from.x).abs() == 1 and to.y - from.y == 1 { 0 } else { 50 }
  for y in from.y - 1..=to.y {
    for x in min(from.x, to.x) - 1..=max(from.x, to.x) {
      if open.has(at(x, y)) or posts.any(squares => squares.has(at(x, y))) { continue }
      sides = [-margin, 100 + margin].flat_map(
        dx => [-margin, 100 + margin].map(
          dy => turn(in_centimeters(from), in_centimeters(to), at(x * 100 + dx, y * 100 + dy))
        )
      )
      if sides.any(side => side <= 0) and sides.any(side => side >= 0) { return false }
    }
  }

  true
}

fn in_centimeters(corner: Square) -> Square { at(corner.x * 100, corner.y * 100) }

// The squares that touch `end`, on the side that's away from the rope.
fn behind(end: Square, other: Square) -> List<Square> {
  [(-1, -1), (1, -1), (-1, 1), (1, 1)]
    .filter(((dx, dy)) => dx * (other.x - end.x) <= 0 and dy * (other.y - end.y) <= 0)
    .map(((dx, dy)) => at(end.x + min(dx, 0), end.y + min(dy, 0)))
}

fn steps_over(floor: [Square], from: Square, to: Square, shift: Int) -> Steps {
  (start, end) = (in_centimeters(from), in_centimeters(to))
  var steps: Steps = []
  for square in floor {
    for next in [at(square.x + 1, square.y), at(square.x, square.y + 1)] {
      (a, b) = (stand_on(square, shift), stand_on(next, shift))
      if turn(start, end, a) * turn(start, end, b) < 0 and turn(a, b, start) * turn(a, b, end) < 0 {
        steps.extend([(square, next), (next, square)])
      }
    }
  }

  steps
}

fn stand_on(square: Square, shift: Int) -> Square {
  at(square.x * 100 + 50, square.y * 100 + 50 + shift)
}

// Its sign says which side of the line from a to b the point is on.
fn turn(a: Square, b: Square, point: Square) -> Int {
  (b.x - a.x) * (point.y - a.y) - (b.y - a.y) * (point.x - a.x)
}

// An obstacle of at most 2 m each way that touches no wall or other piece, even at a corner.
pub fn is_pillar(plan: Plan, piece: Piece) -> Bool {
  Rect { x, y, width, depth } = piece.area
  piece.tag.kind == :obstacle
    and max(width, depth) <= 2
    and min(x, y) > 0
    and x + width < plan.hall.width
    and y + depth < plan.hall.depth
    and plan.pieces.all(other => other == piece or not do_touch(piece.area, other.area))
}

fn do_touch(a: Rect, b: Rect) -> Bool {
  max(a.x, b.x) <= min(a.x + a.width, b.x + b.width)
    and max(a.y, b.y) <= min(a.y + a.depth, b.y + b.depth)
}

// Each dead end's squares and length, in reading order. The ropes are tied in the hall without its
// pillars, and the lengths are walked in the real one.
pub fn model_dead_ends(plan: Plan, closed: Letter?) -> List<(List<Square>, Int)> {
  var cleared = plan
  cleared.remove(plan.pieces.filter(piece => is_pillar(plan, piece)).map(piece => piece.tag))
  (floor, doors) = (open_floor(cleared), open_doors(plan, closed))
  var never_shut_off = copy floor
  all_barred = ropes_in(cleared, plan.limits.widest_mouth).flat_map(rope => rope.barred)
  for steps in Set.of(all_barred) {
    reached = flood(floor, doors, barred: steps)
    never_shut_off.retain(square => reached.has(square))
  }

  (at_all, directly) = (flood(floor, doors), flood(never_shut_off, doors))
  real = open_floor(plan)
  through = real.filter(square => directly.has(square))
  spots_in(real.filter(square => at_all.has(square) and not directly.has(square))).map(spot => {
    mouth = spot.filter(square => through.any(other => are_side_by_side(square, other)))
    (spot, lengths_over(spot, mouth).values().max() else panic("a dead end has a mouth"))
  })
}

// For each square beside a rope that's too short for an aisle, the shortest such rope.
pub fn narrow_widths(plan: Plan) -> Map<Square, Int> {
  var widths = Map<Square, Int>()
  for rope in ropes_in(plan, plan.limits.narrowest_aisle).sorted_by(rope => -rope.centimeters) {
    if rope.centimeters == plan.limits.narrowest_aisle * 100 { continue }
    for (square, _) in rope.all_barred() { widths[square] = rope.centimeters }
  }

  widths
}
