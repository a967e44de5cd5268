test "the people left over go to the largest fractions, and not the largest shares" {
  expect apportion(10, [62, 19, 19]) == [6, 2, 2]
}

test "between equal fractions the earlier share comes first, unless it has no floor" {
  expect apportion(2, [0, 5, 5, 5]) == [0, 1, 1, 0]
  expect apportion(2, [1, 3]) == [1, 1]
  expect apportion(0, [1, 3]) == [0, 0]
}
