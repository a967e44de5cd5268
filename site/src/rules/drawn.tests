// Plans drawn at random, with limits that are low enough to be met and broken.
import random { Rng }
import ./grid { Square }
import ./hall { Exit, Hall, Letter, Wall }
import ./limits { Limits }
import ./model { whole_hall }
import ./model_ropes { is_pillar }
import ./plan { Kind, Plan, ZoneKind }
import ./rect { Rect }

// Generated numbers lean toward 0, which would pile the booths in one corner, so this takes a seed.
// Whatever doesn't fit is left out, as it is on the page.
pub fn drawn_plan(seed: u32) -> Plan {
  var rng = random.new(seed)
  var plan = Plan(Hall { width: 6 + rng.below(7), depth: 6 + rng.below(5) })
  plan.visitors = rng.below(150)
  plan.limits = Limits {
    walk: 1 + rng.below(16),
    dead_end: 1 + rng.below(5),
    people_per_door: 1 + rng.below(40),
    narrowest_aisle: 1 + rng.below(4),
    widest_mouth: 1 + rng.below(6),
  }

  for _ in 0..rng.below(7) {
    (letter, wall) = (Letter.all[rng.below(12)], Wall.all[rng.below(4)])
    plan.place_exit(Exit { letter, wall, start: rng.below(9), doors: 1 + rng.below(3) }) catch _ {}
  }

  for _ in 0..rng.below(30) {
    kind: Kind = if rng.below(4) == 0 { :obstacle } else { :booth }
    plan.add(kind, drawn_area(edit rng, plan.hall)) catch _ {}
  }

  if rng.below(2) == 0 { plan.limits.clear_at_exits = 1 + rng.below(8) }
  plan
}

// A drawn plan seldom has room for one more booth. Here most of its limits are lifted, so that
// there's often room, or else just one reason why there isn't.
pub fn lenient_plan(seed: u32) -> Plan {
  var plan = drawn_plan(seed), rng = random.stream(seed, 2)
  if rng.below(4) > 0 { plan.limits.walk = 999 }
  if rng.below(4) > 0 { plan.limits.dead_end = 999 }
  if rng.below(4) > 0 { plan.limits.people_per_door = 9999 }
  if rng.below(4) > 0 { plan.limits.narrowest_aisle = 1 }
  if rng.below(2) > 0 { plan.limits.clear_at_exits = 0 }
  plan
}

// A lenient plan with two corners sealed off, if there's room, and with so many visitors that any
// new booth leaves more of them there.
pub fn sealed_plan(seed: u32) -> Plan {
  var plan = lenient_plan(seed)
  plan.visitors = 5000
  (east, south) = (plan.hall.width - 1, plan.hall.depth - 1)
  for (x, y) in [(1, 0), (0, 1), (east - 1, south), (east, south - 1)] {
    plan.add(:obstacle, Rect { x, y, width: 1, depth: 1 }) catch _ {}
  }

  plan
}

// The plan with one more pillar, for each size of pillar and each place where it could stand.
pub fn with_each_pillar(plan: Plan) -> List<Plan> {
  var found = List<Plan>()
  for Square { x, y } in whole_hall(plan) {
    for (width, depth) in [(1, 1), (1, 2), (2, 1), (2, 2)] {
      var next = plan
      next.add(:obstacle, Rect { x, y, width, depth }) catch _ { continue }
      if is_pillar(next, next.pieces[plan.pieces.size]) { found.push(next) }
    }
  }

  found
}

// A drawn plan seldom has a pillar. This one has up to three more, wherever there's room.
pub fn pillared_plan(seed: u32) -> Plan {
  var plan = drawn_plan(seed), rng = random.stream(seed, 3)
  for _ in 0..=rng.below(3) {
    choices = with_each_pillar(plan)
    if not choices.is_empty() { plan = choices[rng.below(choices.size)] }
  }

  plan
}

// The plan with up to eight zones, of either kind.
pub fn with_drawn_zones(take plan: Plan, seed: u32) -> Plan {
  var rng = random.stream(seed, 4)
  for _ in 0..=rng.below(8) {
    plan.add_zone(ZoneKind.all[rng.below(2)], drawn_area(edit rng, plan.hall)) catch _ {}
  }

  plan
}

// Places for one more booth, some of which are taken.
pub fn drawn_areas(seed: u32, hall: Hall) -> List<Rect> {
  var rng = random.stream(seed, 1)
  List.filled_by(8, _ => drawn_area(edit rng, hall))
}

fn drawn_area(edit rng: Rng, hall: Hall) -> Rect {
  (width, depth) = (1 + rng.below(3), 1 + rng.below(3))
  Rect { x: rng.below(hall.width - width + 1), y: rng.below(hall.depth - depth + 1), width, depth }
}
