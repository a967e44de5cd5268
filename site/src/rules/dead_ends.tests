import ./changes { changed }
import ./drawn { drawn_plan, pillared_plan, with_each_pillar }
import ./gaps { find_gaps }
import ./hall { Wall }
import ./handmade { at, hall_with, rect, room_with_opening }
import ./model { closures, covers, flood, in_reading_order, open_doors, open_floor }
import ./model_ropes { is_pillar, model_dead_ends }
import ./plan { Plan }
import ./review { Review }
import ./sketches { floor_of }
import ./wording { headline }

// The doors are in the west and east walls, in the top row. A sketch has only booths, so there are
// no pillars to clear.
fn lengths(sketch: [Str], widest: Int = 3) -> List<Int> {
  floor = floor_of(sketch)
  doors = [at(-1, 0), at(sketch[0].size, 0)]
  find_dead_ends(floor, floor, find_gaps(floor, widest), doors).map(dead_end => dead_end.length)
}

test "an empty hall has no dead ends, even in its corners" {
  expect lengths(["......", "......", "......", "......"]) == []
}

test "a side aisle is as long as it is deep, however wide it is" {
  expect lengths([".......", "#...#.#", "#...#.#", "#...###"]) == [300, 200]
}

test "an aisle that's open at both ends isn't a dead end" {
  expect lengths([".......", "#.###.#", "#.....#"]) == []
}

test "a dead end is measured round its bends, and past a booth that stands alone" {
  expect lengths([".......", "#.#####", "#....##"]) == [500]
  expect lengths([".......", "#...###", "#.#.###", "#...###"]) == [400]
}

test "a loop with one way in is a dead end" {
  expect lengths([".....", "##.##", "#...#", "#.#.#", "#...#"]) == [600]
}

test "a bay that's wider than the widest mouth is open floor" {
  bay = ["......", "#....#", "#....#"]
  expect lengths(bay, widest: 3) == []
  expect lengths(bay, widest: 4) == [200]
}

test "a room that's entered between two corners is a dead end" {
  sketch = [
    "..........", "#####.....", "#####.....", "#####.....", "..........", "......####",
    "......####", "......####",
  ]
  expect lengths(sketch).size == 1
}

test "floor that's sealed off isn't a dead end" {
  expect lengths([".....", "#####", "#...#"]) == []
}

test "closing an exit makes a dead end of the aisle that led to it" {
  floor = floor_of(["........", "....####", "....####", "....####"])
  gaps = find_gaps(floor, 3)
  expect find_dead_ends(floor, floor, gaps, [at(-1, 0), at(8, 0)]) == []
  expect find_dead_ends(floor, floor, gaps, [at(-1, 0)]).map(it => (it.squares, it.length))
    == [(rect(4, 0, 4, 1).squares(), 400)]
}

test "a square that's hemmed in between two dead ends joins them" {
  floor = floor_of([
    "#...#...", ".#.....#", "..#.#.##", "........", "........", "........", "........", "........",
  ])
  found = find_dead_ends(floor, floor, find_gaps(floor, 4), [at(-1, 7), at(6, 8)])
  expect found.map(it => it.squares.size) == [11, 3]  // The second is the nook by the west wall.
  expect found[0].squares.has(at(4, 1))
}

type Small = Int where 0 <= it < 8

test "the short cut finds the same floor as trying one rope at a time" (
  taken: List<(Small, Small)>,
  west: Small,
  south: Small,
) {
  var squares = Grid.new(8, 8, true)
  for (x, y) in taken { squares.set(at(x, y), false) }
  for doorway in [at(0, west), at(south, 7)] { squares.set(doorway, true) }
  floor = Floor { squares }
  doors = [at(-1, west), at(south, 8)]
  gaps = find_gaps(floor, 4)

  var outside_dead_ends = copy floor
  for barred in gaps.flat_map(gap => [gap.staircase(:north), gap.staircase(:south)]) {
    reached = reach(floor, tie_ropes(floor, barred), doors)
    for square in reached.squares_where(it => not it) {
      outside_dead_ends.squares.set(square, false)
    }
  }

  no_ropes = tie_ropes(floor, [])
  (at_all, directly) = (reach(floor, no_ropes, doors), reach(outside_dead_ends, no_ropes, doors))
  expected = floor.open_squares().filter(square => at_all.at(square) and not directly.at(square))
  found = find_dead_ends(floor, floor, gaps, doors).flat_map(dead_end => dead_end.squares)
  expect found.sorted_by(square => (square.y, square.x)) == expected
}

test "every check's dead ends have the model's squares and lengths" (seed: u32) {
  set_time_limit(120s)
  plan = if each(false, true) { pillared_plan(seed) } else { drawn_plan(seed) }
  review = Review(plan)
  for closed in closures(plan) {
    outcome = review.with_closed(closed).outcome
    expected = model_dead_ends(plan, closed)
    expect outcome.dead_ends.map(it => (in_reading_order(it.squares), it.length)) == expected
    expect outcome.longest_dead_end() == expected.map(it => it.1).max()
  }
}

// This knows nothing of ropes. The way across one square can be 1.41 m wide, between two corners.
test "floor that one blocked square of an aisle would trap is in a dead end" (seed: u32) {
  set_time_limit(120s)
  var plan = drawn_plan(seed)
  plan.limits.widest_mouth = max(plan.limits.widest_mouth, 2)
  (review, floor) = (Review(plan), open_floor(plan))
  for closed in closures(plan) {
    doors = open_doors(plan, closed)
    dead = review.with_closed(closed).outcome.dead_ends.flat_map(dead_end => dead_end.squares)
    before = flood(floor, doors)
    for blocked in floor.filter(square => not doors.has(square)) {
      left = floor.filter(square => square != blocked)
      after = flood(left, doors)
      expect left.filter(it => before.has(it) and not after.has(it) and not dead.has(it)) == []
    }
  }
}

// The room is entered between two corners, 5.7 m apart. The pillar is well to one side of that.
test "a pillar outside a room's mouth doesn't hide its dead end" {
  var plan = hall_with(24, 24, [(:north, 19, 2), (:east, 3, 2)])
  plan.add(:obstacle, rect(0, 0, 10, 10))
  plan.add(:obstacle, rect(14, 14, 10, 10))
  room = Review(plan).checks[0].outcome.dead_ends
  expect room.size == 1
  plan.add(:obstacle, rect(14, 10, 1, 1))
  expect Review(plan).checks[0].outcome.dead_ends == room
}

// The hall looks the same when it's turned half round, so only the exits have to move.
test "a room behind a slanting mouth is as long a dead end in a hall that's turned round" {
  var plan = hall_with(
    24,
    24,
    each([(Wall.north, 19, 2), (Wall.east, 3, 2)], [(Wall.south, 3, 2), (Wall.west, 19, 2)]),
  )
  plan.add(:obstacle, rect(0, 0, 10, 10))
  plan.add(:obstacle, rect(14, 14, 10, 10))
  expect Review(plan).checks[0].outcome.longest_dead_end() == 1762
}

fn trouble_in_each_check(plan: Plan) -> List<Text> {
  Review(plan).checks.map(check => check.trouble.map(spot => headline(spot.problem)).join(", "))
}

fn longest_in_each_check(plan: Plan) -> List<Int?> {
  Review(plan).checks.map(check => check.outcome.longest_dead_end())
}

test "a pillar in a room's only opening doesn't hide its dead end" {
  var plan = room_with_opening(5)
  dead_end = "Dead end of 15.4 m"
  expect trouble_in_each_check(plan) == [dead_end, dead_end, dead_end]
  plan.add(:obstacle, rect(12, 9, 1, 1))
  expect trouble_in_each_check(plan) == [dead_end, dead_end, dead_end]
  expect Review(plan).checks[0].outcome.loads.by_exit == [52, 48]
  plan.limits.narrowest_aisle = 3
  expect trouble_in_each_check(plan)
    == ["{dead_end}, Aisle of only 2 m, Aisle of only 2 m", dead_end, dead_end]
}

test "a pillar just inside or outside an aisle's mouth lengthens its dead end by the walk round it" {
  var plan = hall_with(25, 20, [(:west, 14, 3), (:east, 14, 3)], visitors: 100)
  plan.limits.narrowest_aisle = 2
  for x in [0, 15] { plan.add(:obstacle, rect(x, 0, 10, 7)) }
  expect longest_in_each_check(plan) == [700, 700, 700]
  plan.add(:obstacle, rect(12, each(6, 7), 1, 1))
  expect longest_in_each_check(plan) == [742, 742, 742]
  expect trouble_in_each_check(plan) == List.filled<Text>(3, "Dead end of 7.5 m")
}

test "anything but a pillar still makes two ways out of an opening" {
  var plan = room_with_opening(5)
  match each("too long", "a booth", "touching at a corner") {
    "too long" => plan.add(:obstacle, rect(12, 8, 1, 3))
    "a booth" => plan.add(:booth, rect(12, 9, 1, 1))
    else => for area in [rect(12, 9, 1, 1), rect(13, 10, 1, 1)] { plan.add(:obstacle, area) }
  }

  expect longest_in_each_check(plan) == [none, none, none]
}

test "an opening is measured across the pillar in it, and may be too wide for an aisle" {
  plan = changed(room_with_opening(7), :add_obstacle(rect(13, 9, 1, 1)))
  expect longest_in_each_check(plan) == [none, none, none]
}

fn dead_floor_in_each_check(plan: Plan) -> List<List<Square>> {
  Review(plan).checks
    .map(check => in_reading_order(check.outcome.dead_ends.flat_map(dead_end => dead_end.squares)))
}

// This knows nothing of ropes.
test "a new pillar, wherever it stands, moves no other square into or out of a dead end" (
  seed: u32,
) {
  set_time_limit(120s)
  plan = if each(false, true) { pillared_plan(seed) } else { drawn_plan(seed) }
  before = dead_floor_in_each_check(plan)
  for next in with_each_pillar(plan) {
    pillar = next.pieces[plan.pieces.size].area
    expect dead_floor_in_each_check(next)
      == before.map(squares => squares.filter(square => not covers(pillar, square)))
  }
}

// Without this, a change to `pillared_plan` could leave the tests above with nothing to find.
test "some drawn plans have a pillar at the mouth of a dead end" {
  var at_mouths = 0
  for seed in u32(0)..200 {
    plan = pillared_plan(seed)
    dead = model_dead_ends(plan, none).flat_map(((squares, _)) => squares)
    for pillar in plan.pieces.filter(piece => is_pillar(plan, piece)) {
      sides = pillar.area.border()
      if 0 < sides.count(side => dead.has(side)) < sides.size { at_mouths += 1 }
    }
  }

  expect at_mouths >= 15
}
