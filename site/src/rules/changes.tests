import json
import random
import ./blocks { block }
import ./booth_list { booth_rows }
import ./drawn { drawn_areas, drawn_plan, pillared_plan, with_drawn_zones }
import ./handmade { at, booth, open_hall, rect, small_show }
import ./model { covers, whole_hall }
import ./review { Review }

fn two_booths() -> Plan {
  changed(Plan(Hall { width: 9, depth: 6 }), :lay_booths([rect(0, 0, 3, 2), rect(3, 0, 3, 2)]))
}

fn areas(plan: Plan) -> List<Rect> {
  plan.pieces.sorted_by(it => it.tag.number).map(it => it.area)
}

test "a block leaves out the booths that don't fit, and is refused if none does" {
  expect changed(two_booths(), :lay_booths([rect(4, 0, 3, 2), rect(4, 2, 3, 2)])).pieces.size == 3
  expect changed(two_booths(), :lay_booths([rect(4, 0, 3, 2)])) fails Refusal.occupied
}

test "booths that move together can take each other's places, and all move or none does" {
  both: List<Tag> = [booth(1), booth(2)]
  expect areas(changed(two_booths(), :move(both, 3, 0))) == [rect(3, 0, 3, 2), rect(6, 0, 3, 2)]
  expect changed(two_booths(), :move(both, 4, 0)) fails Refusal.outside
  expect changed(two_booths(), :move([booth(1)], 1, 0)) fails Refusal.occupied
}

test "a booth turns about its north-west corner" {
  expect areas(changed(two_booths(), :turn(booth(2)))) == [rect(0, 0, 3, 2), rect(3, 0, 2, 3)]
}

test "an exit can't be widened onto a booth" {
  wider = Exit { letter: :a, wall: :west, start: 0, doors: 2 }
  expect changed(small_show(), :replace_exit(wider)) fails Refusal.blocks_doors
}

// A block is dragged across the only aisle.
fn lined_aisle() -> Plan {
  plan = changed(open_hall(), :add_zone(:aisle, rect(0, 12, 48, 6)))
  changed(plan, :lay_booths(block(plan.hall, :standard, at(3, 9), at(8, 20))))
}

test "a block leaves out the booths that would be on a zone" {
  expect areas(lined_aisle()).map(it => (it.x, it.y)) == [(3, 9), (6, 9), (3, 18), (6, 18)]
}

test "a booth can't be laid, moved or turned onto a zone, but an obstacle can" {
  plan = changed(lined_aisle(), :lay_booths([rect(12, 9, 6, 3)]))
  expect changed(plan, :lay_booths([rect(30, 10, 3, 3)])) fails Refusal.kept_clear
  expect changed(plan, :move([booth(1)], 0, 1)) fails Refusal.kept_clear
  expect changed(plan, :turn(booth(5))) fails Refusal.kept_clear
  expect changed(plan, :add_obstacle(rect(30, 14, 1, 1))).pieces.size == 6
}

test "a zone can't be drawn or moved onto a booth, or be left outside the hall" {
  plan = lined_aisle()
  expect changed(plan, :add_zone(:keep_clear, rect(0, 0, 4, 10))) fails Refusal.booth_there
  expect changed(plan, :move_zone(1, 0, -1)) fails Refusal.booth_there
  expect changed(plan, :move_zone(1, 1, 0)) fails Refusal.outside
  expect changed(plan, :resize(Hall { width: 47, depth: 30 })) fails Refusal.outside
  expect changed(plan, :resize(Hall { width: 49, depth: 30 })).zones == plan.zones
}

test "a zone may cover a zone, a doorway and an obstacle, and an exit may be drawn on it" {
  var plan = changed(lined_aisle(), :add_obstacle(rect(44, 10, 2, 3)))
  plan = changed(plan, :add_zone(:keep_clear, rect(42, 0, 6, 20)))
  expect changed(plan, :add_exit(:east, 2, 2)).exits.size == 5 and plan.zones.size == 2
}

fn zone_changes(seed: u32, plan: Plan) -> List<Change> {
  var changes: List<Change> = drawn_areas(seed, plan.hall).map(area => :add_zone(:aisle, area))
  for zone in plan.zones {
    changes.extend([:move_zone(zone.id, 1, 0), :move_zone(zone.id, 0, -1), :remove_zone(zone.id)])
  }

  changes
}

test "no change to a zone changes any check, or the booth list" (seed: u32) {
  set_time_limit(120s)
  bare = if each(false, true) { pillared_plan(seed) } else { drawn_plan(seed) }
  (plan, before) = (with_drawn_zones(bare, seed), Review(bare))
  for change in zone_changes(seed, plan) {
    after = Review(changed(plan, change) catch _ { continue })
    expect after.checks == before.checks and booth_rows(after) == booth_rows(before)
  }
}

test "no run of changes leaves a booth on a zone, or a plan that doesn't read back" (seed: u32) {
  set_time_limit(120s)
  var plan = with_drawn_zones(drawn_plan(seed), seed)
  var changes = zone_changes(seed, plan)
  for area in drawn_areas(seed, plan.hall) { changes.push(:lay_booths([area.moved(1, 0)])) }
  for piece in plan.pieces { changes.extend([:turn(piece.tag), :move([piece.tag], 0, 1)]) }
  var rng = random.new(seed)
  rng.shuffle(edit changes)
  for change in changes {
    plan = changed(plan, change) catch _ { continue }
    zoned = whole_hall(plan).filter(square => plan.zones.any(zone => covers(zone.area, square)))
    expect not plan.booths().any(it => zoned.any(square => covers(it.area, square)))
    expect json.try_decode<Plan>(json.encode(plan)) == plan
  }
}
