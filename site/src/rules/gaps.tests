import ./drawn { drawn_plan }
import ./handmade { at, facing_corners, rect }
import ./model_ropes { ropes_in }
import ./plan { Plan }
import ./sketches { floor_of }

test "a gap runs from a booth to the wall, along each of its sides" {
  gaps = find_gaps(floor_of(["...", "...", "...", "#..", "...", "...", "..."]), 2)
  expect gaps.map(gap => (gap.from.y, gap.width())) == [(3, 200), (4, 200)]
  expect gaps[0].crossings() == [(at(1, 2), at(1, 3)), (at(2, 2), at(2, 3))]
}

test "corners that face each other leave a slanting gap, whichever way it leans" {
  sketch = each(
    ["###....", "###....", "###....", ".......", "....###", "....###", "....###"],
    ["....###", "....###", "....###", ".......", "###....", "###....", "###...."],
  )
  expect find_gaps(floor_of(sketch), 3).map(gap => gap.width()) == [141]
}

fn expect_the_models_ropes(plan: Plan) {
  gaps = find_gaps(Floor(plan), plan.limits.widest_mouth)
    .sorted_by(gap => (gap.from.y, gap.from.x, gap.to.y, gap.to.x))
  ropes = ropes_in(plan, plan.limits.widest_mouth)
  expect gaps.map(gap => (at(gap.from.x, gap.from.y), at(gap.to.x, gap.to.y), gap.width()))
    == ropes.map(rope => (rope.from, rope.to, rope.centimeters))
  for i, gap in gaps {
    expect Set.of(gap.crossings().flat_map(((a, b)) => [(a, b), (b, a)]))
      == Set.of(ropes[i].all_barred())
  }
}

test "the gaps are just the ropes that the model can tie, and bar the same steps" (seed: u32) {
  set_time_limit(120s)
  expect_the_models_ropes(drawn_plan(seed))
}

// Drawn plans seldom have a long slanting gap, such as one of exactly 5 m.
test "the gaps between facing corners are the model's ropes, at every distance and limit" {
  set_time_limit(120s)
  expect_the_models_ropes(
    facing_corners(each(1..=6), each(1..=6), each(false, true), limit: each(1..=6))
  )
}

test "the gaps between facing corners are the model's ropes, with a pillar anywhere between them" {
  set_time_limit(120s)
  (across, down) = each((1, 1), (4, 4), (5, 3), (2, 4))
  var plan = facing_corners(across, down, each(false, true), limit: 6)
  plan.add(:obstacle, rect(each(5..=across + 6), each(5..=down + 6), 1, 1)) catch _ { return }
  expect_the_models_ropes(plan)
}
