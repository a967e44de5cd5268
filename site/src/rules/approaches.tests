import ./handmade { hall_with }
import ./model { approach_of }

test "an approach is as wide as its doors and as deep as the limit, up to the far wall" {
  var plan = hall_with(9, 7, [(:north, 1, 2), (:east, 2, 3), (:south, 5, 1), (:west, 3, 4)])
  plan.limits.clear_at_exits = each(0, 1, 3, 7, 8, 9, 20)
  for exit in plan.exits {
    expect (approach_to(plan, exit)?.squares() else []) == approach_of(plan, exit)
  }
}
