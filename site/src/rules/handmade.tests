// Plans that are made by hand for tests, and short ways to write their parts.
import json
import ./blocks { block }
import ./changes { changed }
import ./grid { Square }
import ./hall { Exit, Hall, Wall }
import ./limits { Clearance, Limits }
import ./plan { Plan, Tag }
import ./rect { Rect }

pub fn at(x: Int, y: Int) -> Square { Square { x, y } }

pub fn rect(x: Int, y: Int, width: Int, depth: Int) -> Rect { Rect { x, y, width, depth } }

pub fn booth(number: Int) -> Tag { Tag { kind: :booth, number } }

// A hall that's small enough to check by hand, with ten visitors on each of its 30 open squares.
//
//     A............B
//      1111..222222
//      1111..222222
//      1111..222222
//      333333444455
//      ............   This row is sealed off.
pub fn small_show() -> Plan {
  var plan = Plan(Hall { width: 12, depth: 6 })
  plan.visitors = 300
  plan.limits = Limits {
    walk: 9,
    dead_end: 3,
    people_per_door: 120,
    narrowest_aisle: 1,
    widest_mouth: 2,
  }

  plan.place_exit(Exit { letter: :a, wall: :west, start: 0, doors: 1 })
  plan.place_exit(Exit { letter: :b, wall: :east, start: 0, doors: 1 })
  for area in [
    rect(0, 1, 4, 3), rect(6, 1, 6, 3), rect(0, 4, 6, 1), rect(6, 4, 4, 1), rect(10, 4, 2, 1),
  ] {
    plan.add(:booth, area)
  }

  plan
}

// An empty hall. Each exit is given as its wall, its start and its doors, from A onward.
pub fn hall_with(width: Int, depth: Int, exits: [(Wall, Int, Int)], visitors: Int = 0) -> Plan {
  var plan = Plan(Hall { width, depth })
  plan.visitors = visitors
  for (wall, start, doors) in exits {
    plan.place_exit(Exit { letter: plan.free_letter(), wall, start, doors })
  }

  plan
}

// Both exits are at the west end, so the east end is too far out. No dead end is too long.
pub fn long_hall(booths: [Rect] = []) -> Plan {
  var plan = hall_with(20, 6, [(:west, 0, 3), (:west, 3, 3)])
  (plan.limits.walk, plan.limits.dead_end) = (10, 999)
  for area in booths { plan.add(:booth, area) }
  plan
}

// The smallest hall, with one booth and no exits.
pub fn lone_booth() -> Plan {
  var plan = hall_with(6, 6, [])
  plan.add(:booth, rect(0, 0, 3, 3), name: "Kiln")
  plan
}

// Sixteen blocks of eight booths, and an exit in the middle of each wall.
pub fn full_show() -> Plan {
  exits: List<(Wall, Int, Int)> = [(:north, 30, 3), (:east, 18, 3), (:south, 30, 3), (:west, 18, 3)]
  var plan = hall_with(63, 39, exits, visitors: 1450)
  plan.limits.people_per_door = 120
  for y in [3, 12, 21, 30] {
    for x in [3, 18, 33, 48] {
      for area in block(plan.hall, :standard, at(x, y), at(x + 11, y + 5)) {
        plan.add(:booth, area)
      }
    }
  }

  plan
}

// The plan's file, with its last exit listed first.
pub fn saved_backward(plan: Plan) -> Text {
  json.encode(plan).replace(json.encode(plan.exits), json.encode(plan.exits.reversed()))
}

// The largest hall, with three exits in each wall and more visitors than some of them may take.
pub fn large_show() -> Plan {
  exits = Wall.all.flat_map(wall => [15, 57, 99].map(start => (wall, start, 6)))
  hall_with(120, 120, exits, visitors: 12_000)
}

// Two booths in opposite corners of the hall, whose own corners are that far apart. `limit` is both
// the narrowest aisle and the widest mouth.
pub fn facing_corners(across: Int, down: Int, is_mirrored: Bool, limit: Int) -> Plan {
  (first, second) = if is_mirrored { (across + 6, 0) } else { (0, across + 6) }
  var plan = hall_with(across + 12, down + 12, [(:north, second, 6)])
  plan.limits.narrowest_aisle = limit
  plan.limits.widest_mouth = limit
  plan.add(:booth, rect(first, 0, 6, 6))
  plan.add(:booth, rect(second, down + 6, 6, 6))
  plan
}

// A wall runs across the hall, with one opening in its middle. Both exits are south of it.
pub fn room_with_opening(opening: Int) -> Plan {
  var plan = hall_with(20 + opening, 20, [(:west, 14, 3), (:east, 14, 3)], visitors: 100)
  plan.limits.narrowest_aisle = 2
  for x in [0, 10 + opening] { plan.add(:obstacle, rect(x, 9, 10, 1)) }
  plan
}

// Booths line the walls, except at the exits and in the corners, which they seal off. One block
// stands on the open floor. It's laid first, and the order decides where more booths are fitted.
pub fn lined_hall() -> Plan {
  exits: List<(Wall, Int, Int)> = [(:west, 15, 6), (:east, 15, 6), (:north, 24, 6), (:south, 24, 6)]
  var plan = hall_with(54, 36, exits, visitors: 1500)
  plan.limits.walk = 75
  rows = [
    (at(6, 6), at(17, 11)),
    (at(3, 0), at(50, 0)), (at(3, 33), at(50, 33)), (at(0, 3), at(0, 32)), (at(51, 3), at(51, 32)),
  ]
  for (from, to) in rows {
    plan = changed(plan, :lay_booths(block(plan.hall, :standard, from, to)))
  }

  plan
}

// An empty hall with a wide exit in the middle of each wall.
pub fn open_hall() -> Plan {
  exits: List<(Wall, Int, Int)> = [(:west, 12, 6), (:east, 12, 6), (:north, 21, 6), (:south, 21, 6)]
  var plan = hall_with(48, 30, exits, visitors: 1000)
  plan.limits.walk = 75
  plan.limits.clear_at_exits = 3
  plan
}

// Three aisles run each way, round four islands of floor.
pub fn hall_with_aisles() -> Plan {
  var plan = open_hall()
  for area in [
    rect(0, 3, 48, 3), rect(0, 12, 48, 6), rect(0, 24, 48, 3),
    rect(0, 3, 3, 24), rect(21, 0, 6, 30), rect(45, 3, 3, 24),
  ] {
    plan.add_zone(:aisle, area)
  }

  plan
}

// Two booths stand 4 m from Exit B, and between them face all three of its doors.
pub fn crowded_exit(clear: Clearance) -> Plan {
  var plan = hall_with(24, 15, [(:west, 6, 3), (:east, 6, 3)], visitors: 100)
  plan.limits.clear_at_exits = clear
  for y in [4, 7] { plan.add(:booth, rect(17, y, 3, 3)) }
  plan
}
