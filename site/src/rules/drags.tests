import ./handmade { at, hall_with, rect, small_show }

fn change_of(grip: Grip, from: Square, to: Square) -> Change? {
  Drag { grip, from, to }.change(Hall { width: 20, depth: 10 })
}

test "an exit is drawn on the wall where the drag began, and ends at the corner" {
  expect change_of(:new_exit, at(8, 9), at(6, 1)) == :add_exit(:south, 6, 3)
  expect change_of(:new_exit, at(21, 7), at(21, 30)) == :add_exit(:east, 7, 3)
}

test "every drag along the foot of a wall is outlined as just the squares that it covers" {
  plan = hall_with(7, 6, [])
  for row in [rect(0, 0, 7, 1), rect(6, 0, 1, 6), rect(0, 5, 7, 1), rect(0, 0, 1, 6)] {
    for from in row.squares() {
      for to in row.squares() {
        expect Drag { grip: :new_exit, from, to }.outlines(plan) == [Rect.between(from, to)]
      }
    }
  }
}

test "a drag that leaves a corner past the end of one wall runs along the other" {
  expect change_of(:new_exit, at(0, 0), at(-4, 2)) == :add_exit(:west, 0, 3)
  expect change_of(:new_exit, at(20, 10), at(17, 15)) == :add_exit(:south, 17, 3)
}

test "an exit slides along its wall, and can be carried to another" {
  exit = Exit { letter: :b, wall: :north, start: 5, doors: 3 }
  expect change_of(:exit(exit), at(6, -2), at(8, -1)) == :replace_exit(Exit { ..exit, start: 7 })
  expect change_of(:exit(exit), at(6, -2), at(-2, 9))
    == :replace_exit(Exit { ..exit, wall: :west, start: 7 })
  expect change_of(:exit(exit), at(6, -2), at(6, -2)) is none
}

test "an obstacle that's dragged out of the hall stops at the wall" {
  expect change_of(:new_obstacle, at(2, 8), at(-5, 15)) == :add_obstacle(rect(0, 8, 3, 2))
}

test "an exit is picked up by its doorway or its sign" {
  expect exit_at(small_show(), at(each(11, 14), 0))?.letter == :b
  expect exit_at(small_show(), each(at(10, 0), at(14, 1))) is none
}
