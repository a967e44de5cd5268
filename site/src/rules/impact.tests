import ./changes { Change, changed }
import ./drawn { drawn_areas, drawn_plan, lenient_plan }
import ./grid { Square }
import ./model { closures }
import ./model_harm { harms }
import ./model_ropes { model_dead_ends }
import ./plan { Plan }
import ./sketches { at, hall_with, rect, small_show }

fn after(change: Change) -> Review { Review(changed(small_show(), change)) }

fn dead_ends_of(review: Review) -> List<DeadEnd> { review.checks[0].outcome.dead_ends }

test "trouble that was there already is no setback" {
  expect setbacks(Review(small_show()), after(:set_title("Another"))) == []
}

test "a dead end is shortened, filled in, or made" {
  usual = dead_ends_of(Review(small_show()))
  filled = dead_ends_of(after(:lay_booths([rect(4, 1, 2, 3)])))
  expect dead_end_changes(usual, dead_ends_of(after(:lay_booths([rect(4, 2, 2, 2)]))))
    == [:resized(300, 100)]
  expect dead_end_changes(usual, filled) == [:removed(300)]
  expect dead_end_changes(filled, usual) == [:made(300)]
  expect dead_end_changes(usual, usual) == []
}

test "an overload that grows is a setback, and one that shrinks isn't" {
  exits = small_show().exits
  expect setbacks(Review(small_show()), after(:set_visitors(270))) == []
  expect setbacks(after(:set_visitors(270)), Review(small_show())) == [
    Setback { closed: none, problem: :cut_off(120) },
    Setback { closed: :a, problem: :overload(exits[1], 180) },
    Setback { closed: :b, problem: :overload(exits[0], 180) },
  ]
}

test "a narrow aisle that gets longer is a setback, though it's no narrower" {
  var plan = small_show()
  plan.limits.narrowest_aisle = 3
  shorter = Review(changed(plan, :add_obstacle(rect(4, 3, 2, 1))))
  expect setbacks(shorter, Review(plan)).has(Setback { closed: none, problem: :narrow_aisle(100) })
}

test "removing the first exit sends its people to the second" {
  expect load_change(Review(small_show()), after(:remove_exit(:a)), none, :b) == 120
}

test "a walk that gets longer from the same squares is worse" {
  short = Trouble { problem: :long_walk(900), pin: at(0, 0), squares: [at(0, 0)] }
  long = Trouble { ..short, problem: :long_walk(942) }
  expect is_no_worse(short, long) and not is_no_worse(long, short)
}

// The booth takes floor from the open half, so more of the crowd stands in the sealed half.
test "more people cut off on the same floor is a setback, and fewer isn't" {
  var plan = hall_with(13, 6, [(:east, 0, 2), (:east, 4, 2)], visitors: 72)
  plan.limits.dead_end = 20
  plan.add(:obstacle, rect(6, 0, 1, 6))
  (before, fuller) = (Review(plan), Review(changed(plan, :lay_booths([rect(7, 0, 3, 3)]))))
  expect before.checks[0].outcome.loads.cut_off == 36
  expect setbacks(before, fuller) == [Setback { closed: none, problem: :cut_off(41) }]
  expect setbacks(fuller, before) == []
}

test "a hall with no floor left is no worse for a new title" {
  var plan = hall_with(6, 6, [], visitors: 10)
  plan.add(:obstacle, rect(0, 0, 6, 6))
  expect setbacks(Review(plan), Review(changed(plan, :set_title("Another")))) == []
}

// The plans that one more booth would make.
fn with_a_booth(seed: u32, plan: Plan) -> List<Plan> {
  drawn_areas(seed, plan.hall)
    .filter_map(area => some(changed(plan, :lay_booths([area]))) catch _ { none })
}

test "the preview never calls a booth harmless if it does harm in some check" (seed: u32) {
  set_time_limit(120s)
  plan = lenient_plan(seed)
  for next in with_a_booth(seed, plan) {
    if setbacks(Review(plan), Review(next)).is_empty() { expect harms(plan, next) == [] }
  }
}
