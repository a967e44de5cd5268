import ./handmade { at }

test "a walker takes longer over a diagonal, and is gone at the door" {
  route = [at(0, 0), at(1, 1), at(2, 1)]
  expect position(route, 71.0) == (0.5, 0.5)
  expect position(route, 192.0) == (1.5, 1.0)
  expect position(route, 242.0) is none
}
