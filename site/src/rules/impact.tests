import ./changes { Change, changed }
import ./sketches { at, rect, small_show }

fn after(change: Change) -> Review { Review(changed(small_show(), change)) }

fn dead_ends_of(review: Review) -> List<DeadEnd> { review.checks[0].outcome.dead_ends }

test "trouble that was there already is no setback" {
  expect setbacks(Review(small_show()), after(:set_title("Another"))) == []
}

test "a dead end is shortened, filled in, or made" {
  usual = dead_ends_of(Review(small_show()))
  filled = dead_ends_of(after(:lay_booths([rect(4, 1, 2, 3)])))
  expect dead_end_changes(usual, dead_ends_of(after(:lay_booths([rect(4, 2, 2, 2)]))))
    == [:resized(300, 100)]
  expect dead_end_changes(usual, filled) == [:removed(300)]
  expect dead_end_changes(filled, usual) == [:made(300)]
  expect dead_end_changes(usual, usual) == []
}

test "an overload that grows is a setback, and one that shrinks isn't" {
  exits = small_show().exits
  expect setbacks(Review(small_show()), after(:set_visitors(270))) == []
  expect setbacks(after(:set_visitors(270)), Review(small_show())) == [
    Setback { closed: :a, problem: :overload(exits[1], 180) },
    Setback { closed: :b, problem: :overload(exits[0], 180) },
  ]
}

test "a narrow aisle that gets longer is a setback, though it's no narrower" {
  var plan = small_show()
  plan.limits.narrowest_aisle = 3
  shorter = Review(changed(plan, :add_obstacle(rect(4, 3, 2, 1))))
  expect setbacks(shorter, Review(plan)).has(Setback { closed: none, problem: :narrow_aisle(100) })
}

test "removing the first exit sends its people to the second" {
  expect load_change(Review(small_show()), after(:remove_exit(:a)), none, :b) == 120
}

test "a walk that gets longer from the same squares is worse" {
  short = Trouble { problem: :long_walk(900), pin: at(0, 0), squares: [at(0, 0)] }
  long = Trouble { ..short, problem: :long_walk(942) }
  expect is_no_worse(short, long) and not is_no_worse(long, short)
}
