import ./drawn { lenient_plan, with_drawn_zones }
import ./handmade { hall_with, rect }
import ./model { faces_an_aisle, is_on_a_zone, whole_hall }
import ./plan { ZoneKind }

test "the places along aisles are all that face one and are on no zone, row by row" (
  seed: u32,
  size: BoothSize,
) {
  set_time_limit(120s)
  plan = with_drawn_zones(lenient_plan(seed), seed)
  expect places_along_aisles(Survey(plan), size)
    == whole_hall(plan)
      .map(it => rect(it.x, it.y, size.width, size.depth))
      .filter(it => it.x + it.width <= plan.hall.width and it.y + it.depth <= plan.hall.depth)
      .filter(it => faces_an_aisle(plan, it) and not is_on_a_zone(plan, it))
}

test "a side may run along two aisles, but not past an obstacle or floor that's only kept clear" {
  var plan = hall_with(12, 6, [])
  for (kind, x) in [(ZoneKind.aisle, 0), (ZoneKind.aisle, 4), (ZoneKind.keep_clear, 8)] {
    plan.add_zone(kind, rect(x, 3, 4, 3))
  }

  plan.add(:obstacle, rect(1, 3, 1, 1))
  expect places_along_aisles(Survey(plan), :standard) == [2, 3, 4, 5].map(x => rect(x, 0, 3, 3))
}

test "the places beside a block are flush with each of its sides, at both ends" {
  expect places_beside(rect(10, 10, 6, 6), :shallow).map(place => (place.x, place.y))
    == [(13, 16), (13, 8), (10, 16), (10, 8), (16, 14), (7, 14), (16, 10), (7, 10)]
}

fn corners_left(take places: Places) -> List<(Int, Int)> {
  var corners = List<(Int, Int)>()
  while places.take_next() is some(place) { corners.push((place.x, place.y)) }
  corners
}

test "a place is left to try once, and not if it's been tried, is taken or is outside the hall" {
  var plan = hall_with(12, 6, [])
  plan.add(:obstacle, rect(11, 2, 1, 1))
  var places = Places {
    method: :growing_blocks,
    size: :standard,
    waiting: Deque.of([-1, 9, 6, 0, 3, 0].map(x => rect(x, 0, 3, 3))),
    tried: Set.of([rect(6, 0, 3, 3)]),
  }

  places.weed(plan)
  expect corners_left(places) == [(0, 0), (3, 0)]
}

// Refuses so many places, and fits a booth at the one after them.
fn fit_after(refused: Int, edit places: Places, edit plan: Plan) {
  for _ in 0..refused { _ = places.take_next() }
  place = places.take_next() else panic("a place is left")
  plan.add(:booth, place)
  places.go_on_after(plan, place)
}

test "aisles are lined row by row, and after a booth the places that were refused come round again" {
  var plan = hall_with(6, 6, [])
  plan.add_zone(:aisle, rect(0, 2, 5, 2))
  var places = Places(Survey(plan), :kiosk)
  expect corners_left(places) == [(0, 0), (1, 0), (2, 0), (3, 0), (0, 4), (1, 4), (2, 4), (3, 4)]
  fit_after(2, edit places, edit plan)
  expect corners_left(places) == [(0, 4), (1, 4), (2, 4), (3, 4), (0, 0)]
}

test "blocks grow from the last booth, then from each new one, and no place is tried twice" {
  var plan = hall_with(15, 6, [])
  for x in [0, 9] { plan.add(:booth, rect(x, 0, 3, 3)) }
  var places = Places(Survey(plan), :standard)
  expect corners_left(places) == [(9, 3), (12, 0), (6, 0), (0, 3), (3, 0)]
  fit_after(1, edit places, edit plan)
  expect corners_left(places) == [(12, 3), (6, 0), (0, 3), (3, 0)]
  fit_after(0, edit places, edit plan)
  expect corners_left(places) == [(6, 0), (0, 3), (3, 0)]
}
