import ./handmade { at }
import ./sketches { exits_of }

test "the nearest exit is the nearest on foot, and not as the crow flies" {
  exits = exits_of(["A#...B", ".#....", "......"])
  expect walk_from(exits, none, at(2, 0)) == Walk { from: at(2, 0), exit: 1, length: 400 }
  expect walk_from(exits, 1, at(2, 0)) == Walk { from: at(2, 0), exit: 0, length: 700 }
}

test "a tie goes to the first exit" {
  expect walk_from(exits_of(["B.A"]), none, at(1, 0))?.exit == 0
}

test "closing the only exit in reach leaves no walk" {
  expect walk_from(exits_of(["A.#B"]), 0, at(1, 0)) is none
}

test "a booth's walk starts from its best side, and skips a side that's cut off" {
  exits = exits_of(["A..#.#.B"])
  sides = [at(4, 0), at(2, 0), at(6, 0)]
  expect walk_from_any(exits, none, sides) == Walk { from: at(6, 0), exit: 1, length: 200 }
  expect walk_from_any(exits, none, []) is none
}
