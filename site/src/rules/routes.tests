import ./handmade { at }
import ./sketches { floor_of, marked }

fn routes_in(sketch: [Str]) -> Routes { Routes(floor_of(sketch), marked(sketch, 'A')) }

test "the walk down an aisle of five squares is five meters" {
  expect routes_in(["A...."]).distance(at(4, 0)) == 500
}

test "open floor is crossed diagonally" {
  expect routes_in(["A...", "....", "...."]).distance(at(3, 2)) == 100 + 100 + 2 * 142
}

test "a walk goes round a booth, and doesn't clip its corners" {
  routes = routes_in(["A#.", "..."])
  expect routes.route(at(2, 0)) == [at(2, 0), at(2, 1), at(1, 1), at(0, 1), at(0, 0)]
  expect routes.distance(at(2, 0)) == 500
}

test "nobody slips between booths whose corners touch" {
  routes = routes_in(["A#", "#."])
  expect routes.distance(at(1, 1)) is none
  expect routes.route(at(1, 1)).is_empty()
}

test "there's no route from a booth, from outside, or to a goal that's built over" {
  expect routes_in(["A#"]).distance(at(each(-1, 1, 2), 0)) is none
  expect Routes(floor_of(["#."]), [at(0, 0)]).distance(at(1, 0)) is none
}
