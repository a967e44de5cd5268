// An exit's approach is the floor in front of it, which booths should stay off.
import ./grid { Square }
import ./hall { Exit, Letter }
import ./plan { Plan }
import ./rect { Rect }

// It's as wide as the doors, and as deep as the limit, up to the far wall.
pub fn approach_to(plan: Plan, exit: Exit) -> Rect? {
  proved require plan.exits.has(exit)
  claim every square: Square {
    (result is some(area) and area.has(square)) == is_in_front_of(plan, exit, square)
  }

  meters = plan.limits.clear_at_exits
  if meters == 0 { return none }
  doorway = plan.hall.doorway(exit)
  (width, depth) = (min(meters, plan.hall.width), min(meters, plan.hall.depth))
  match exit.wall {
    :north => Rect { ..doorway, depth }
    :south => Rect { ..doorway, y: plan.hall.depth - depth, depth }
    :west => Rect { ..doorway, width }
    :east => Rect { ..doorway, x: plan.hall.width - width, width }
  }
}

// The exits whose approaches an area is on.
pub fn exits_blocked_by(plan: Plan, area: Rect) -> List<Letter> {
  claim result.is_empty() == not is_on_an_approach(plan, area)

  var letters = List<Letter>()
  for exit in plan.exits {
    if is_on_approach_to(plan, exit, area) { letters.push(exit.letter) }
  }

  letters
}

fn is_on_approach_to(plan: Plan, exit: Exit, area: Rect) -> Bool {
  proved require plan.exits.has(exit)
  claim result == faces(plan, exit, area)

  approach = approach_to(plan, exit) else return false

  // If they overlap, they share this square.
  spec corner = Square { x: max(area.x, approach.x), y: max(area.y, approach.y) }
  prove approach.overlaps(area) == (area.has(corner) and is_in_front_of(plan, exit, corner))
  approach.overlaps(area)
}

pub spec fn is_on_an_approach(plan: Plan, area: Rect) -> Bool {
  any exit in plan.exits { faces(plan, exit, area) }
}

spec fn faces(plan: Plan, exit: Exit, area: Rect) -> Bool {
  any square: Square { area.has(square) and is_in_front_of(plan, exit, square) }
}

// It's in the hall, in line with one of the doors, and within the limit of their wall.
pub spec fn is_in_front_of(plan: Plan, exit: Exit, square: Square) -> Bool {
  (along, inward) = match exit.wall {
    :north => (square.x, square.y)
    :south => (square.x, plan.hall.depth - 1 - square.y)
    :west => (square.y, square.x)
    :east => (square.y, plan.hall.width - 1 - square.x)
  }

  0 <= square.x < plan.hall.width
    and 0 <= square.y < plan.hall.depth
    and exit.start <= along < exit.start + exit.doors
    and inward < plan.limits.clear_at_exits
}
