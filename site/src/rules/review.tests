import ./crowd { Loads }
import ./hall { Hall }
import ./handmade { at, crowded_exit, full_show, hall_with, rect, small_show }
import ./sample { sample_plan }
import ./trouble { Problem }

fn problems(plan: Plan, closed: Letter? = none) -> List<Problem> {
  Review(plan).with_closed(closed).trouble.map(trouble => trouble.problem)
}

fn usual_loads(plan: Plan) -> Loads { Survey(plan).loads(none) }

fn overloaded(plan: Plan) -> List<Letter> {
  problems(plan).filter_map(it => if it is :overload(exit, _) { some(exit.letter) } else { none })
}

test "the crowd is counted with every exit open, and with each one closed" {
  expect Review(small_show()).checks.map(check => check.outcome.loads) == [
    Loads { by_exit: [120, 60], cut_off: 120 },
    Loads { by_exit: [0, 180], cut_off: 120 },
    Loads { by_exit: [180, 0], cut_off: 120 },
  ]
}

test "two matching exits that face each other take half the crowd each" {
  var plan = hall_with(60, 40, [(:west, 19, 2), (:east, 19, 2)], visitors: 600)
  plan.limits.people_per_door = 150
  expect usual_loads(plan).by_exit == [300, 300]
  expect overloaded(plan) == []
}

test "a thin crowd is halved too, and an odd person goes to the earlier letter" {
  var plan = hall_with(30, 20, [(:west, 9, 2), (:east, 9, 2)], visitors: 20)
  expect usual_loads(plan).by_exit == [10, 10]
  plan.visitors = 21
  expect usual_loads(plan).by_exit == [11, 10]
}

test "the people left over go to the shares with the largest fractions" {
  var plan = sample_plan()
  expect usual_loads(plan).by_exit == [355, 276, 481, 388]
  plan.visitors = 1150
  expect usual_loads(plan).by_exit == [272, 211, 369, 298]
}

test "in a full hall, an exit whose share is one too many is overloaded" {
  expect usual_loads(full_show()).by_exit == [371, 367, 351, 361]
  expect overloaded(full_show()) == [:a, :b, :d]
}

test "sealed floor has its share of a thin crowd" {
  var plan = hall_with(31, 20, [(:east, 9, 2)], visitors: 20)
  plan.add(:obstacle, rect(15, 0, 1, 20))
  expect usual_loads(plan) == Loads { by_exit: [10], cut_off: 10 }
  expect problems(plan) == [:cut_off(10)]

  // Between equal fractions, those cut off come last.
  plan.visitors = 21
  expect usual_loads(plan) == Loads { by_exit: [11], cut_off: 10 }
}

test "two matching spots with no way out have half of those cut off each" {
  var plan = hall_with(31, 20, [], visitors: 20)
  plan.add(:obstacle, rect(15, 0, 1, 20))
  expect problems(plan) == [:cut_off(10), :cut_off(10)]
}

test "of two longest walks, the one that's given is the first in reading order" {
  plan = hall_with(8, 6, [(:east, 0, 6), (:west, 0, 6)])
  expect Review(plan).checks[0].outcome.longest_walk?.from == at(3, 0)
}

test "a load, a dead end and an aisle that are exactly at their limits are allowed" {
  expect problems(small_show()) == [:cut_off(120), :booths_cut_off(2)]
}

test "each limit is broken by one step more" {
  var plan = small_show()
  plan.limits.people_per_door = 119
  plan.limits.dead_end = 2
  plan.limits.walk = 7
  plan.limits.narrowest_aisle = 2
  expect problems(plan)[2..]
    == [:overload(plan.exits[0], 120), :dead_end(300), :long_walk(842), :narrow_aisle(100)]
  expect Review(plan).checks[0].trouble[4].pin == at(5, 3)
}

test "with an exit closed, the same limits are checked again" {
  plan = small_show()
  expect problems(plan, closed: :a)[2..]
    == [:overload(plan.exits[1], 180), :dead_end(1100), :long_walk(1200), :long_walk(1042)]
}

test "with no exits, or no floor, everyone is cut off" {
  var plan = Plan(Hall { width: 6, depth: 6 })
  expect problems(plan) == [:cut_off(1000)]
  plan.add(:booth, rect(0, 0, 6, 6))
  expect Review(plan).checks[0].outcome.loads.cut_off == 1000
}

test "a hall that one obstacle fills doesn't pass" {
  var plan = Plan(Hall { width: 6, depth: 6 })
  plan.add(:obstacle, rect(0, 0, 6, 6))
  expect problems(plan) == [:cut_off(1000)]
}

test "a booth behind a partition is cut off when its side's exit is closed" {
  var plan = small_show()
  plan.remove(plan.pieces[1..].map(piece => piece.tag))
  plan.add(:obstacle, rect(6, 0, 1, 6))
  expect problems(plan, closed: :a).has(:booths_cut_off(1))
  expect not problems(plan, closed: :b).has(:booths_cut_off(1))
}

test "each exit's check has its own letter, though some letters aren't in use" {
  var plan = hall_with(8, 6, [(:north, 0, 1), (:east, 0, 6), (:south, 0, 1), (:west, 1, 4)], 48)
  plan.remove_exit(:a)
  plan.remove_exit(:c)
  review = Review(plan)
  expect review.checks.map(check => check.closed) == [none, :b, :d]
  expect review.with_closed(:b).outcome.loads.by_exit == [0, 48]
  expect review.with_closed(:d).outcome.loads.by_exit == [48, 0]
  expect review.with_closed(:c) == review.checks[0]
}

test "booths on an approach make one spot, of just their squares within it" {
  expect Review(crowded_exit(4)).checks.all(check => check.trouble.is_empty())
  plan = crowded_exit(5)
  expect Review(plan).checks.flat_map(check => check.trouble).map(it => (it.problem, it.squares))
    == [(:booths_in_front(plan.exits[1], 2), [at(19, 6), at(19, 7), at(19, 8)])]
}

test "an obstacle on an approach isn't trouble" {
  var plan = crowded_exit(4)
  plan.add(:obstacle, rect(3, 7, 1, 1))
  expect problems(plan) == []
}

test "the sample has a booth in front of an exit only if more floor is to be clear" {
  var plan = sample_plan()
  expect plan.limits.clear_at_exits == 3 and problems(plan) == [:dead_end(1200)]
  plan.limits.clear_at_exits = 4
  expect problems(plan) == [:booths_in_front(plan.exits[1], 1), :dead_end(1200)]
  expect Review(plan).checks[0].trouble[0].squares == [at(50, 11)]
  expect Review(plan).checks[1..] == Review(sample_plan()).checks[1..]
}
