import ./sketches { at, floor_of }

test "a gap runs from a booth to the wall, along each of its sides" {
  gaps = find_gaps(floor_of(["...", "...", "...", "#..", "...", "...", "..."]), 2)
  expect gaps.map(gap => (gap.from.y, gap.width())) == [(3, 200), (4, 200)]
  expect gaps[0].crossings() == [(at(1, 2), at(1, 3)), (at(2, 2), at(2, 3))]
}

test "corners that face each other leave a slanting gap, whichever way it leans" {
  sketch = each(
    ["###....", "###....", "###....", ".......", "....###", "....###", "....###"],
    ["....###", "....###", "....###", ".......", "###....", "###....", "###...."],
  )
  expect find_gaps(floor_of(sketch), 3).map(gap => gap.width()) == [141]
}
