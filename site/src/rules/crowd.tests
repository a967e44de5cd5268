import ./sketches { exits_of, floor_of }

test "a crowd that doesn't divide is spread along the floor, and not piled at one end" {
  squares = floor_of(["......"]).open_squares()
  expect spread(3, squares, []).map(group => group.people) == [0, 1, 0, 1, 0, 1]
  expect spread(8, squares, []).map(group => group.people) == [1, 1, 2, 1, 1, 2]
}

test "visitors are counted at their nearest open exit, or as cut off" {
  sketch = ["A...B#.."]
  groups = spread(70, floor_of(sketch).open_squares(), exits_of(sketch))
  expect count_out(groups, exits_of(sketch), none) == Loads { by_exit: [30, 20], cut_off: 20 }
  expect count_out(groups, exits_of(sketch), 0) == Loads { by_exit: [0, 50], cut_off: 20 }
  expect count_out(groups, [], none) == Loads { by_exit: [], cut_off: 70 }
}
