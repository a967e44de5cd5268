// Where each exit's sign stands. Lengths are in meters, from the hall's north-west corner.
import ./grid { Square }
import ./hall { Exit, Hall }
import ./plan { Plan }

// Before scaling: a sign's size, how far its middle is from the wall, and the gap between two.
pub const sign_width = 2.7
pub const sign_height = 2.5
const stand_off = 2.5
const gap = 0.1

// Twelve exits side by side take the most rounds of nudging, which is about half of this.
const most_rounds = 1000

// x and y give its middle.
pub data Sign { exit: Exit, x: F64, y: F64 }

// A large hall is drawn smaller, so its signs grow to stay legible.
pub fn sign_scale(hall: Hall) -> F64 { max(F64(max(hall.width, hall.depth)) / 40.0, 1.0) }

// One sign for each of the plan's exits, outside its doors. Where two would overlap, they're nudged
// apart along the walls, and neither passes the other.
pub fn signs_of(plan: Plan) -> List<Sign> {
  (hall, scale) = (plan.hall, sign_scale(plan.hall))
  var signs = plan.exits.map(exit => {
    (x, y) = beside_exit(hall, exit, stand_off * scale)
    Sign { exit, x, y }
  })

  signs.sort_by(sign => sign.bearing(hall))
  for _ in 0..most_rounds {
    var is_settled = true
    for i in 0..signs.size {
      next = (i + 1) % signs.size
      if not signs[i].runs_into(signs[next], hall) { continue }
      signs[i].slide(hall, -0.1 * scale)
      signs[next].slide(hall, 0.1 * scale)
      is_settled = false
    }

    if is_settled { break }
  }

  signs.sorted_by(sign => Int(sign.exit.letter))
}

// Whether the whole square is under the sign.
pub fn Sign.covers(self, square: Square, hall: Hall) -> Bool {
  (F64(square.x) + 0.5 - @x).abs() + 0.5 <= sign_width * sign_scale(hall) / 2.0
    and (F64(square.y) + 0.5 - @y).abs() + 0.5 <= sign_height * sign_scale(hall) / 2.0
}

// Its direction from the middle of the hall, which grows clockwise.
fn Sign.bearing(self, hall: Hall) -> F64 {
  (@y - F64(hall.depth) / 2.0).atan2(@x - F64(hall.width) / 2.0)
}

// Whether `other` overlaps this sign, on its clockwise side.
fn Sign.runs_into(self, other: Sign, hall: Hall) -> Bool {
  (other.x - @x).abs() < (sign_width + gap) * sign_scale(hall)
    and (other.y - @y).abs() < (sign_height + gap) * sign_scale(hall)
    and (other.bearing(hall) - @bearing(hall)).sin() > 0.0
}

// Moves clockwise along the line that the signs stand on, as far as its next corner at most.
fn Sign.slide(edit self, hall: Hall, distance: F64) {
  out = stand_off * sign_scale(hall)
  (east, south) = (F64(hall.width) + out, F64(hall.depth) + out)
  dx = if @y <= -out { distance } else if @y >= south { -distance } else { 0.0 }
  dy = if @x >= east { distance } else if @x <= -out { -distance } else { 0.0 }
  (@x, @y) = ((@x + dx).clamp(-out, east), (@y + dy).clamp(-out, south))
}

// The middle of an exit, moved out of the hall by some meters.
pub fn beside_exit(hall: Hall, exit: Exit, outward: F64) -> (F64, F64) {
  middle = F64(exit.start) + F64(exit.doors) / 2.0
  match exit.wall {
    :north => (middle, 0.0 - outward)
    :east => (F64(hall.width) + outward, middle)
    :south => (middle, F64(hall.depth) + outward)
    :west => (0.0 - outward, middle)
  }
}
