import ./sample { sample_plan }
import ./sketches { rect }

test "a booth may finish a row, but may not plug an aisle or leave a narrow one" {
  var plan = sample_plan()
  plan.visitors = 100
  review = Review(plan)
  expect with_harmless_booth(review, rect(3, 0, 3, 3)) is not none
  expect with_harmless_booth(review, rect(12, 6, 3, 3)) is none
  expect with_harmless_booth(review, rect(12, 6, 2, 2)) is none
}

test "a booth is refused for trouble that only shows with an exit closed" {
  var plan = sample_plan()
  by_main_exit = rect(30, 30, 3, 3)
  expect with_harmless_booth(Review(plan), by_main_exit) is none
  plan.limits.walk = 60
  expect with_harmless_booth(Review(plan), by_main_exit) is not none
}
