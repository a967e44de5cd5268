import ./drags { exit_at }
import ./hall { Side, Wall }
import ./handmade { at, hall_with, large_show }

type Start = Int where 0 <= it < 120

fn expect_clear_signs(plan: Plan) {
  (hall, signs) = (plan.hall, signs_of(plan))
  (width, height) = (sign_width * sign_scale(hall), sign_height * sign_scale(hall))
  expect signs.map(sign => sign.exit) == plan.exits
  for i, Sign { exit, x, y } in signs {
    expect signs[..i].all(other => (other.x - x).abs() > width or (other.y - y).abs() > height)
    expect max(max(-x, x - F64(hall.width)), max(-y, y - F64(hall.depth))) > 0.9 * width
    under = at(x.floor().to_int_clamped(-999, 999), y.floor().to_int_clamped(-999, 999))
    expect exit_at(plan, under) == exit
  }
}

test "a sign with room stands in line with its doors" {
  expect signs_of(large_show())[..4].map(sign => (sign.x, sign.y))
    == [(18.0, -7.5), (60.0, -7.5), (102.0, -7.5), (127.5, 18.0)]
}

test "signs stay off each other and the hall, and each picks up its own exit" (
  width: Side,
  depth: Side,
  doors: [(Wall, Start); 16],
) {
  var plan = hall_with(width, depth, [])
  for (wall, along) in doors {
    start = along % if wall is :north | :south { width } else { depth }
    plan.place_exit(Exit { letter: plan.free_letter(), wall, start, doors: 1 }) catch _ {}
  }

  expect_clear_signs(plan)
}

test "twelve exits side by side have their signs in the same order" {
  plan = hall_with(120, each(6, 120), List.filled_by(12, i => (Wall.north, 54 + i, 1)))
  expect_clear_signs(plan)
  expect signs_of(plan).sorted_by(sign => sign.x) == signs_of(plan)
}

test "signs go round a corner when their wall is too short for them" {
  wall = each(Wall.north, Wall.south)
  exits = List.filled_by(6, i => (Wall.west, i, 1)) + List.filled_by(6, i => (wall, i + 1, 1))
  expect_clear_signs(hall_with(each(7, 120), each(6, 120), exits))
}
