import ./handmade { at, rect }

const room = Hall { width: 11, depth: 9 }

test "a click lays one booth, which is pushed in from the far walls" {
  expect block(room, :wide, at(1, 2), at(1, 2)) == [rect(1, 2, 6, 3)]
  expect block(room, :standard, at(10, 8), at(10, 8)) == [rect(8, 6, 3, 3)]
}

test "a drag grows from its first booth in any direction, and stops at the walls" {
  expect block(room, :standard, at(4, 4), at(0, 3))
    == [rect(1, 1, 3, 3), rect(4, 1, 3, 3), rect(1, 4, 3, 3), rect(4, 4, 3, 3)]
  expect block(room, :standard, at(3, 0), at(10, 0)) == [rect(3, 0, 3, 3), rect(6, 0, 3, 3)]
}
