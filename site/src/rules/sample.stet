// The plan that a first visit opens with. It has a dead end to mend, and floor left to sell.
import ./blocks { BoothSize, block }
import ./grid { Square }
import ./hall { Exit, Hall }
import ./plan { Plan, Tag }
import ./rect { Rect }

const exits = [
  Exit { letter: :a, wall: :north, start: 25, doors: 4 },
  Exit { letter: :b, wall: :east, start: 11, doors: 4 },
  Exit { letter: :c, wall: :south, start: 24, doors: 6 },
  Exit { letter: :d, wall: :west, start: 21, doors: 4 },
]

// Each block has its booths' size, its x and y, and its columns and rows.
const layout: List<(BoothSize, Int, Int, Int, Int)> = [
  (:standard, 6, 0, 6, 1),
  (:standard, 30, 0, 6, 1),
  (:standard, 3, 6, 3, 2),
  (:standard, 15, 6, 3, 2),
  (:standard, 30, 6, 3, 2),
  (:standard, 42, 6, 3, 2),
  (:standard, 3, 15, 3, 2),
  (:standard, 15, 15, 1, 2),
  (:island, 18, 15, 1, 1),
  (:island, 30, 15, 1, 1),
  (:standard, 36, 15, 1, 2),
  (:standard, 42, 15, 4, 2),
  (:standard, 15, 24, 3, 2),
  (:standard, 30, 24, 3, 2),
  (:wide, 42, 24, 2, 1),
]

const exhibitors = [(45, "Alder Looms"), (46, "Kiln & Co."), (69, "Paper Mill"), (70, "Tin Fox")]

pub fn sample_plan() -> Plan {
  build() catch _ { panic("the sample's pieces all fit") }
}

fn build() -> Plan {
  var plan = Plan(Hall { width: 54, depth: 36 })
  plan.title = "Spring Makers Fair"
  plan.visitors = 1500
  plan.limits.walk = 36
  plan.limits.clear_at_exits = 3
  for exit in exits { plan.place_exit(exit) }
  for (size, x, y, columns, rows) in layout {
    from = Square { x, y }
    to = from.plus(columns * size.width - 1, rows * size.depth - 1)
    for area in block(plan.hall, size, from, to) { plan.add(:booth, area) }
  }

  for (number, name) in exhibitors { plan.rename(Tag { kind: :booth, number }, name) }
  plan.add(:obstacle, Rect { x: 0, y: 30, width: 12, depth: 6 }, name: "Stage")
  plan.add(:obstacle, Rect { x: 45, y: 27, width: 9, depth: 9 }, name: "Kitchen")
  plan
}
