import ./drawn { drawn_plan }
import ./handmade { crowded_exit, full_show, hall_with, rect }
import ./model { Model, approach_of, closures, covers, model_of, model_walk, sides_of }
import ./model_ropes { model_dead_ends }
import ./plan { Kind, Plan, Tag }

test "a booth that's as near to two exits has the earlier letter first, and the other second" {
  rows = booth_rows(Review(full_show())).filter(row => [8, 29, 88, 100].has(row.number))
  expect rows.all(row => row.walk == row.next_walk)
  expect rows.map(row => row.exit) == ["A", "A", "B", "C"]
  expect rows.map(row => row.next_exit) == ["D", "B", "C", "D"]
}

// The booth stands where a dead end leaves the main aisle, and is 5 m from Exit A by either side.
test "a booth with one of its best sides on a long dead end is flagged, however the hall is turned" {
  is_turned = each(false, true)
  var plan = if is_turned {
    hall_with(6, 12, [(:north, 0, 1), (:south, 0, 1)])
  } else {
    hall_with(12, 6, [(:west, 0, 1), (:east, 0, 1)])
  }

  plan.limits.dead_end = 4
  for (kind, x, width) in [(Kind.obstacle, 0, 3), (Kind.booth, 4, 2), (Kind.obstacle, 6, 6)] {
    plan.add(kind, if is_turned { rect(1, x, 5, width) } else { rect(x, 1, width, 5) })
  }

  [row] = booth_rows(Review(plan)) else panic("there's one booth")
  expect row.walk == 500 and row.verdict.label == "On a long dead end"
}

fn model_row(plan: Plan, model: Model, booth: Piece) -> BoothRow {
  sides = sides_of(plan, booth.area)
  usual = model_walk(model, none, sides)
  second = usual.map(walk => model_walk(model, walk.1, sides)) else none
  best_sides = sides.filter(side => model_walk(model, none, [side])?.0 == usual?.0)
  long_dead_ends = model_dead_ends(plan, none).filter(it => it.1 > plan.limits.dead_end * 100)
  longest = plan.limits.walk * 100
  approaches = plan.exits.flat_map(exit => approach_of(plan, exit))
  BoothRow {
    number: booth.tag.number,
    exhibitor: booth.name,
    size: "{booth.area.width} × {booth.area.depth} m",
    area: booth.area.width * booth.area.depth,
    exit: usual.map(walk => walk.1.capital()) else "",
    walk: usual.map(walk => walk.0),
    next_exit: second.map(walk => walk.1.capital()) else "",
    next_walk: second.map(walk => walk.0),
    verdict: match (usual, second) {
      (none, _) => :no_way_out
      _ if approaches.any(square => covers(booth.area, square)) => :in_front_of_exit
      (some((length, _)), _) if length > longest => :too_far
      _ if long_dead_ends.any(it => best_sides.any(side => it.0.has(side))) => :on_long_dead_end
      (_, none) => :no_second_exit
      (_, some((length, _))) if length > longest => :second_exit_too_far
      else => :ok
    },
  }
}

// The first booth is put back last, so that the pieces aren't in the order of their numbers.
fn drawn_show(seed: u32) -> Plan {
  var plan = drawn_plan(seed)
  first = plan.booths().first() else return plan
  plan.remove([first.tag])
  plan.add(:booth, first.area, name: "Tin Fox") catch _ { panic("it stood there before") }
  plan
}

test "the list has the model's row for each booth, in the order of their numbers" (seed: u32) {
  set_time_limit(120s)
  plan = drawn_show(seed)
  model = model_of(plan)
  booths = plan.pieces.filter(piece => piece.tag.kind == :booth)
  expect booth_rows(Review(plan))
    == booths.map(booth => model_row(plan, model, booth)).sorted_by(row => row.number)
}

test "a booth that's OK has a walk within the limit, whichever exit is closed" (seed: u32) {
  set_time_limit(120s)
  plan = drawn_plan(seed)
  model = model_of(plan)
  for row in booth_rows(Review(plan)).filter(row => row.verdict == :ok) {
    booth = plan.pieces.first_where(piece => piece.tag == Tag { kind: :booth, number: row.number })
      else panic("a row is for a booth")
    for closed in closures(plan) {
      expect model_walk(model, closed, sides_of(plan, booth.area)) is some((length, _))
        and length <= plan.limits.walk * 100
    }
  }
}

test "a booth in front of an exit keeps its walk, and is flagged for that before a long walk" {
  var plan = crowded_exit(5)
  plan.limits.walk = each(45, 3)
  expect booth_rows(Review(plan)).map(row => (row.exit, row.walk, row.verdict))
    == List.filled<(Text, Int?, Verdict)>(2, ("B", 400, :in_front_of_exit))
}
