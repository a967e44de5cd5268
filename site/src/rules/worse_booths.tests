import ./changes { changed }
import ./handmade { hall_with, long_hall, rect }

test "a flagged booth is worse off if it's moved further out, and not if it's moved nearer" {
  plan = long_hall(booths: [rect(12, 0, 3, 3)])
  (dx, expected) = each((1, 1), (0, 0), (-1, 0), (-2, 0), (-3, 0))
  moved = changed(plan, :move([plan.pieces[0].tag], dx, 0))
  expect worse_booths(Review(plan), Review(moved)).size == expected
}

// The spot in front of the exit keeps its squares and its count, so only the booths can tell.
test "a booth that takes another's place on an approach is worse off, though it was on another" {
  var plan = hall_with(24, 15, [(:west, 6, 3), (:east, 6, 3)])
  plan.limits.clear_at_exits = 6
  (first, second) = (rect(each(3, 10), 6, 3, 3), rect(18, 6, 3, 3))
  before = Review(changed(plan, :lay_booths([first, second])))
  after = Review(changed(plan, :lay_booths([second, first])))
  expect after.checks == before.checks
  expect worse_booths(before, after).map(row => row.number)
    == if first.x == 3 { [1, 2].list() } else { [1].list() }
  expect worse_booths(before, before) == []
}
