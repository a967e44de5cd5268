import ./sketches { rect, small_show }

fn booth(number: Int) -> Tag { Tag { kind: :booth, number } }

fn two_booths() -> Plan {
  changed(Plan(Hall { width: 9, depth: 6 }), :lay_booths([rect(0, 0, 3, 2), rect(3, 0, 3, 2)]))
}

fn areas(plan: Plan) -> List<Rect> {
  plan.pieces.sorted_by(it => it.tag.number).map(it => it.area)
}

test "a block leaves out the booths that don't fit, and is refused if none does" {
  expect changed(two_booths(), :lay_booths([rect(4, 0, 3, 2), rect(4, 2, 3, 2)])).pieces.size == 3
  expect changed(two_booths(), :lay_booths([rect(4, 0, 3, 2)])) fails Refusal.occupied
}

test "booths that move together can take each other's places, and all move or none does" {
  both: List<Tag> = [booth(1), booth(2)]
  expect areas(changed(two_booths(), :move(both, 3, 0))) == [rect(3, 0, 3, 2), rect(6, 0, 3, 2)]
  expect changed(two_booths(), :move(both, 4, 0)) fails Refusal.outside
  expect changed(two_booths(), :move([booth(1)], 1, 0)) fails Refusal.occupied
}

test "a booth turns about its north-west corner" {
  expect areas(changed(two_booths(), :turn(booth(2)))) == [rect(0, 0, 3, 2), rect(3, 0, 2, 3)]
}

test "an exit can't be widened onto a booth" {
  wider = Exit { letter: :a, wall: :west, start: 0, doors: 2 }
  expect changed(small_show(), :replace_exit(wider)) fails Refusal.blocks_doors
}
