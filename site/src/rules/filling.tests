import ./sample { sample_plan }
import ./sketches { rect }

test "a booth may finish a row, but may not plug an aisle or leave a narrow one" {
  var plan = sample_plan()
  plan.visitors = 100
  review = Review(plan)
  expect with_harmless_booth(review, rect(3, 0, 3, 3)) is not none
  expect with_harmless_booth(review, rect(12, 6, 3, 3)) is none
  expect with_harmless_booth(review, rect(12, 6, 2, 2)) is none
}
