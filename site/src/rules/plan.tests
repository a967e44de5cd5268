import ./sketches { floor_of, rect }

fn small_plan() -> Plan {
  var plan = Plan(Hall { width: 8, depth: 6 })
  plan.place_exit(Exit { letter: :a, wall: :east, start: 1, doors: 2 })
  plan.add(:booth, rect(3, 1, 3, 2))
  plan.add(:obstacle, rect(0, 5, 1, 1))
  plan
}

test "booths and obstacles are taken out of the floor" {
  expect small_plan().floor()
    == floor_of(["........", "...###..", "...###..", "........", "........", "#......."])
}

test "a piece is refused outside the hall, on another piece and in a doorway" {
  var plan = small_plan()
  expect plan.add(:booth, rect(6, 4, 3, 2)) fails Refusal.outside
  expect plan.add(:booth, rect(1, 2, 3, 2)) fails Refusal.occupied
  expect plan.add(:booth, rect(6, 2, 2, 2)) fails Refusal.blocks_doors
  plan.add(:booth, rect(6, 3, 2, 3))
}

test "a booth keeps its number, and a number that's freed is used again" {
  var plan = small_plan()
  plan.add(:booth, rect(0, 0, 2, 2))
  plan.remove([Tag { kind: :booth, number: 1 }])
  plan.add(:booth, rect(0, 2, 2, 2))
  expect plan.booths().map(booth => booth.tag.title()) == ["Booth 2", "Booth 1"]
}

test "exits can't overlap, and run out after the twelfth" {
  var plan = Plan(Hall { width: 20, depth: 6 })
  for start in 0..12 {
    plan.place_exit(Exit { letter: plan.free_letter(), wall: :north, start, doors: 1 })
  }

  expect plan.free_letter() fails Refusal.too_many_exits
  plan.remove_exit(:c)
  expect plan.place_exit(Exit {
    letter: :c,
    wall: :north,
    start: 2,
    doors: 2,
  }) fails Refusal.exits_overlap

  plan.place_exit(Exit { letter: plan.free_letter(), wall: :south, start: 0, doors: 2 })
  expect plan.exits[2].wall == :south
}

test "a hall can't shrink past a booth, or bring a doorway onto one" {
  expect small_plan().resized(Hall { width: 7, depth: 6 }).pieces == small_plan().pieces
  expect small_plan().resized(Hall { width: 6, depth: 6 }) fails Refusal.blocks_doors
  var deep = small_plan().resized(Hall { width: 8, depth: 9 })
  deep.add(:booth, rect(0, 7, 2, 2))
  expect deep.resized(Hall { width: 8, depth: 8 }) fails Refusal.outside
}

test "a saved plan reads back, unless it was changed to break a rule" {
  saved = json.encode(small_plan())
  expect json.try_decode<Plan>(saved) == small_plan()
  broken = each(`"x":3,"y":1`, `"x":7,"y":1`, `"x":9223372036854775807,"y":5`)
  expect json.try_decode<Plan>(saved.replace(`"x":0,"y":5`, broken)) is none
}

test "a file may list its exits in any order, but may not give a letter twice" {
  saved = """
    \{"hall": \{"width": 7, "depth": 6}, "exits": [
      \{"letter": "e", "wall": "east", "start": 0, "doors": 6},
      \{"letter": "a", "wall": "west", "start": 1, "doors": 2}
    ]}
    """
  var plan = Plan(Hall { width: 7, depth: 6 })
  plan.place_exit(Exit { letter: :a, wall: :west, start: 1, doors: 2 })
  plan.place_exit(Exit { letter: :e, wall: :east, start: 0, doors: 6 })
  expect json.try_decode<Plan>(saved) == plan
  expect json.try_decode<Plan>(saved.replace(`"e"`, `"a"`)) is none
}
