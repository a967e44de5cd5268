import ./floor { Floor }
import ./handmade { booth, rect, small_show }
import ./sketches { floor_of }

fn small_plan() -> Plan {
  var plan = Plan(Hall { width: 8, depth: 6 })
  plan.place_exit(Exit { letter: :a, wall: :east, start: 1, doors: 2 })
  plan.add(:booth, rect(3, 1, 3, 2))
  plan.add(:obstacle, rect(0, 5, 1, 1))
  plan
}

test "booths and obstacles are taken out of the floor" {
  expect Floor(small_plan())
    == floor_of(["........", "...###..", "...###..", "........", "........", "#......."])
}

test "a piece is refused outside the hall, on another piece and in a doorway" {
  var plan = small_plan()
  expect plan.add(:booth, rect(6, 4, 3, 2)) fails Refusal.outside
  expect plan.add(:booth, rect(1, 2, 3, 2)) fails Refusal.occupied
  expect plan.add(:booth, rect(6, 2, 2, 2)) fails Refusal.blocks_doors
  plan.add(:booth, rect(6, 3, 2, 3))
}

test "a booth keeps its number, and a number that's freed is used again" {
  var plan = small_plan()
  plan.add(:booth, rect(0, 0, 2, 2))
  plan.remove([booth(1)])
  plan.add(:booth, rect(0, 2, 2, 2))
  expect plan.booths().map(it => it.tag.title()) == ["Booth 2", "Booth 1"]
}

test "exits can't overlap, and run out after the twelfth" {
  var plan = Plan(Hall { width: 20, depth: 6 })
  for start in 0..12 {
    plan.place_exit(Exit { letter: plan.free_letter(), wall: :north, start, doors: 1 })
  }

  expect plan.free_letter() fails Refusal.too_many_exits
  plan.remove_exit(:c)
  expect plan.place_exit(Exit {
    letter: :c,
    wall: :north,
    start: 2,
    doors: 2,
  }) fails Refusal.exits_overlap

  plan.place_exit(Exit { letter: plan.free_letter(), wall: :south, start: 0, doors: 2 })
  expect plan.exits[2].wall == :south
}

test "a hall can't shrink past a booth, or bring a doorway onto one" {
  expect small_plan().resized(Hall { width: 7, depth: 6 }).pieces == small_plan().pieces
  expect small_plan().resized(Hall { width: 6, depth: 6 }) fails Refusal.blocks_doors
  var deep = small_plan().resized(Hall { width: 8, depth: 9 })
  deep.add(:booth, rect(0, 7, 2, 2))
  expect deep.resized(Hall { width: 8, depth: 8 }) fails Refusal.outside
}

test "a saved plan reads back, unless it was changed to break a rule" {
  saved = json.encode(small_plan())
  expect json.try_decode<Plan>(saved) == small_plan()
  broken = each(`"x":3,"y":1`, `"x":7,"y":1`, `"x":9223372036854775807,"y":5`)
  expect json.try_decode<Plan>(saved.replace(`"x":0,"y":5`, broken)) is none
}

test "a file may list its exits in any order, but may not give a letter twice" {
  saved = """
    \{"hall": \{"width": 7, "depth": 6}, "exits": [
      \{"letter": "e", "wall": "east", "start": 0, "doors": 6},
      \{"letter": "a", "wall": "west", "start": 1, "doors": 2}
    ]}
    """
  var plan = Plan(Hall { width: 7, depth: 6 })
  plan.place_exit(Exit { letter: :a, wall: :west, start: 1, doors: 2 })
  plan.place_exit(Exit { letter: :e, wall: :east, start: 0, doors: 6 })
  expect json.try_decode<Plan>(saved) == plan
  expect json.try_decode<Plan>(saved.replace(`"e"`, `"a"`)) is none
}

test "a file is damaged if a zone is on a booth, is outside the hall or has another's id" {
  var plan = small_plan()
  plan.add_zone(:aisle, rect(0, 3, 8, 2), name: "Main")
  plan.add_zone(:keep_clear, rect(0, 0, 2, 6))
  saved = json.encode(plan)
  expect json.try_decode<Plan>(saved) == plan
  (sound, broken) =
    each((`"x":0,"y":3`, `"x":0,"y":2`), (`"x":0,"y":3`, `"x":1,"y":3`), (`"id":2`, `"id":1`))
  expect json.try_decode<Plan>(saved.replace(sound, broken)) is none
}

test "a file that gives only a hall has the title and the crowd of a new plan" {
  plan = json.decode<Plan>(`{"hall": {"width": 7, "depth": 6}}`)
  expect plan == Plan(Hall { width: 7, depth: 6 })
  expect plan.title == "Untitled show" and plan.visitors == 1000
}

test "a plan that was saved before there were zones opens as it was" {
  saved = """
    \{"title":"Untitled show","visitors":300,
    "limits":\{"walk":9,"dead_end":3,"people_per_door":120,"narrowest_aisle":1,"widest_mouth":2},
    "hall":\{"width":12,"depth":6},
    "exits":[\{"letter":"a","wall":"west","start":0,"doors":1},
    \{"letter":"b","wall":"east","start":0,"doors":1}],
    "pieces":[
    \{"tag":\{"kind":"booth","number":1},"area":\{"x":0,"y":1,"width":4,"depth":3},"name":""},
    \{"tag":\{"kind":"booth","number":2},"area":\{"x":6,"y":1,"width":6,"depth":3},"name":""},
    \{"tag":\{"kind":"booth","number":3},"area":\{"x":0,"y":4,"width":6,"depth":1},"name":""},
    \{"tag":\{"kind":"booth","number":4},"area":\{"x":6,"y":4,"width":4,"depth":1},"name":""},
    \{"tag":\{"kind":"booth","number":5},"area":\{"x":10,"y":4,"width":2,"depth":1},"name":""}]}
    """
  plan = json.decode<Plan>(saved)
  expect plan == small_show() and plan.zones == [] and plan.limits.clear_at_exits == 0
}
