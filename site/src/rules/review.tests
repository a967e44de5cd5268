import ./crowd { Loads }
import ./hall { Hall }
import ./sketches { at, rect, small_show }
import ./trouble { Problem }

fn problems(plan: Plan, closed: Letter? = none) -> List<Problem> {
  Review(plan).with_closed(closed).trouble.map(trouble => trouble.problem)
}

test "the crowd is counted with every exit open, and with each one closed" {
  expect Review(small_show()).checks.map(check => check.outcome.loads) == [
    Loads { by_exit: [120, 60], cut_off: 120 },
    Loads { by_exit: [0, 180], cut_off: 120 },
    Loads { by_exit: [180, 0], cut_off: 120 },
  ]
}

test "a load, a dead end and an aisle that are exactly at their limits are allowed" {
  expect problems(small_show()) == [:cut_off(120), :booths_cut_off(2)]
}

test "each limit is broken by one step more" {
  var plan = small_show()
  plan.limits.people_per_door = 119
  plan.limits.dead_end = 2
  plan.limits.walk = 7
  plan.limits.narrowest_aisle = 2
  expect problems(plan)[2..]
    == [:overload(plan.exits[0], 120), :dead_end(300), :long_walk(842), :narrow_aisle(100)]
  expect Review(plan).checks[0].trouble[4].pin == at(5, 3)
}

test "with an exit closed, the same limits are checked again" {
  plan = small_show()
  expect problems(plan, closed: :a)[2..]
    == [:overload(plan.exits[1], 180), :dead_end(1100), :long_walk(1200), :long_walk(1042)]
}

test "with no exits, or no floor, everyone is cut off" {
  var plan = Plan(Hall { width: 6, depth: 6 })
  expect problems(plan) == [:cut_off(1000)]
  plan.add(:booth, rect(0, 0, 6, 6))
  expect Review(plan).checks[0].outcome.loads.cut_off == 1000
}

test "a hall that one obstacle fills doesn't pass" {
  var plan = Plan(Hall { width: 6, depth: 6 })
  plan.add(:obstacle, rect(0, 0, 6, 6))
  expect problems(plan) == [:cut_off(1000)]
}

test "a booth behind a partition is cut off when its side's exit is closed" {
  var plan = small_show()
  plan.remove(plan.pieces[1..].map(piece => piece.tag))
  plan.add(:obstacle, rect(6, 0, 1, 6))
  expect problems(plan, closed: :a).has(:booths_cut_off(1))
  expect not problems(plan, closed: :b).has(:booths_cut_off(1))
}
