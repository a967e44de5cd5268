import ./drawn { drawn_areas, drawn_plan, lenient_plan, sealed_plan }
import ./handmade { hall_with, rect }
import ./impact { setbacks }
import ./sample { sample_plan }

// Holds a forecast up against a review, and returns what it said, or false if the booth doesn't
// fit.
fn check_forecast(review: Review, area: Rect) -> Bool {
  var plan = review.survey.plan
  plan.add(:booth, area) catch _ { return false }
  after = Review(plan)
  floor = after.survey.floor
  detours = review.checks.map(check => detours_round(floor, check.outcome, area))
  for i, check in after.checks {
    for square in floor.open_squares() {
      expect walk_after(review.checks[i].outcome, detours[i], square)
        == check.outcome.walk_at(square)
    }
  }

  expect loads_after(review, area, detours) == after.checks.map(check => check.outcome.loads)
  is_worse = is_sure_to_add_trouble(review, area)
  expect is_worse == setbacks(review, after)
    .any(it => it.problem is :long_walk(_) | :overload(_, _) | :narrow_aisle(_))
  is_worse
}

test "a forecast has the walks, the loads and the warnings of its three kinds that a whole review has" (
  seed: u32,
) {
  set_time_limit(120s)
  plan = [drawn_plan(seed), lenient_plan(seed), sealed_plan(seed)][each(0..3)]
  review = Review(plan)
  for area in drawn_areas(seed, plan.hall) { _ = check_forecast(review, area) }
}

// Each booth sends a fraction of a person more to each exit, so rounding decides which are refused.
test "a forecast agrees with a whole review all over the sample, when its exits are overloaded" {
  set_time_limit(120s)
  var plan = sample_plan()
  (plan.visitors, plan.limits.people_per_door, plan.limits.walk) = (300, 20, 999)
  plan.limits.narrowest_aisle = 1
  review = Review(plan)
  areas = review.survey.floor.open_squares().chunks(23).map(run => rect(run[0].x, run[0].y, 1, 1))
  refused = areas.count(area => check_forecast(review, area))
  expect 0 < refused < areas.size - 5
}

test "a booth that takes the last of the floor leaves everyone cut off" {
  expect not check_forecast(Review(hall_with(6, 6, [], visitors: 9)), rect(0, 0, 6, 6))
}
