import json
import random
import ./booth_list { BoothRow, booth_rows }
import ./changes { Change, changed }
import ./drawn { drawn_areas, drawn_plan }
import ./handmade { booth, hall_with, long_hall, rect }
import ./impact { setbacks }
import ./review { Review }
import ./sample { sample_plan }
import ./worse_booths { worse_booths }

fn booths(from: Int, to: Int) -> List<Tag> { List.filled_by(to - from + 1, i => booth(from + i)) }

fn numbers(plan: Plan) -> List<Int> { plan.pieces.map(piece => piece.tag.number) }

// The first booth is the westernmost, but its corner is a meter south of the others'.
fn uneven_row() -> Plan {
  var plan = hall_with(12, 6, [])
  for area in [rect(0, 1, 2, 2), rect(9, 0, 3, 6), rect(3, 0, 3, 3)] { plan.add(:booth, area) }
  plan.add(:obstacle, rect(7, 0, 1, 1))
  plan
}

test "booths are taken by their corners, however they were picked, and an obstacle isn't counted" {
  tags = uneven_row().pieces.map(piece => piece.tag)
  picked = each(tags, tags.reversed(), tags + tags + [booth(4)])
  expect numbers(changed(uneven_row(), :renumber(picked, 1, 1))) == [3, 2, 1, 1]
  expect numbers(changed(uneven_row(), :renumber(picked, 9995, 2))) == [9999, 9997, 9995, 1]
}

test "a count may reach 9999, but not pass it" {
  for (first, stride) in [(9995, 1), (9990, 2)] {
    expect changed(
      sample_plan(),
      :renumber(booths(13, 18), first, stride),
    ) fails Refusal.number_too_high
  }

  expect numbers(changed(sample_plan(), :renumber(booths(13, 18), 9994, 1)))[12..18]
    == [9994, 9995, 9996, 9997, 9998, 9999]
}

test "a count may step over the number of a booth that isn't picked, but not land on it" {
  expect changed(sample_plan(), :renumber(booths(13, 18), 14, 1)) fails Refusal.number_taken(19)
  expect changed(sample_plan(), :renumber(booths(13, 18), 11, 1)) fails Refusal.number_taken(11)
  expect numbers(changed(uneven_row(), :renumber([booth(1), booth(3)], 1, 2))) == [3, 2, 1, 1]
}

// Some of a drawn plan's pieces, and a count that often meets another booth's number, or 9999.
fn drawn_count(seed: u32, plan: Plan) -> (List<Tag>, FirstNumber, Stride) {
  var rng = random.stream(seed, 5)
  var tags = plan.pieces.map(piece => piece.tag)
  rng.shuffle(edit tags)
  tags.truncate(rng.below(2 * tags.size + 1))
  first = if rng.below(4) == 0 { 9999 - rng.below(12) } else { 1 + rng.below(12) }
  (tags, first, 1 + rng.below(2))
}

// Walks over the hall square by square, and gives the next number to each corner that it meets.
fn model_pieces(plan: Plan, tags: [Tag], first: Int, stride: Int) -> List<Piece> {
  var pieces = plan.pieces, next = first
  for y in 0..plan.hall.depth {
    for x in 0..plan.hall.width {
      at = plan.pieces.find_where(it => it.area.x == x and it.area.y == y) else continue
      if plan.pieces[at].tag.kind != :booth or not tags.has(plan.pieces[at].tag) { continue }
      pieces[at].tag.number = next
      next += stride
    }
  }

  pieces
}

test "a renumbering gives the model's numbers, unless one is too high or is given twice" (
  seed: u32,
) {
  set_time_limit(120s)
  plan = drawn_plan(seed)
  (tags, first, stride) = drawn_count(seed, plan)
  expected = model_pieces(plan, tags, first, stride)
  doubled = expected.filter(piece => expected.count(other => other.tag == piece.tag) > 1)
  if expected.any(piece => piece.tag.number > 9999) {
    expect changed(plan, :renumber(tags, first, stride)) fails Refusal.number_too_high
  } else if doubled.map(piece => piece.tag.number).min() is some(lowest) {
    expect changed(plan, :renumber(tags, first, stride)) fails Refusal.number_taken(lowest)
  } else {
    renumbered = changed(plan, :renumber(tags, first, stride))
    expect renumbered.pieces == expected
    expect json.try_decode<Plan>(json.encode(renumbered)) == renumbered
  }
}

test "a renumbering changes no check, and nothing in a booth's row but its number" (seed: u32) {
  set_time_limit(120s)
  var plan = drawn_plan(seed)
  for piece in plan.booths() { plan.rename(piece.tag, "Once {piece.tag.number}") }
  (tags, first, stride) = drawn_count(seed, plan)
  renumbered = changed(plan, :renumber(tags, first, stride)) catch _ { return }
  (before, after) = (Review(plan), Review(renumbered))
  expect after.checks == before.checks
  expect unnumbered_rows(after) == unnumbered_rows(before)
}

fn unnumbered_rows(review: Review) -> List<BoothRow> {
  booth_rows(review).map(row => BoothRow { ..row, number: 0 }).sorted_by(row => row.exhibitor[..])
}

test "neither a renumbering nor its undoing is a setback, or leaves a booth worse off" (seed: u32) {
  set_time_limit(120s)
  plan = drawn_plan(seed)
  (tags, first, stride) = drawn_count(seed, plan)
  renumbered = changed(plan, :renumber(tags, first, stride)) catch _ { return }
  (before, after) = (Review(plan), Review(renumbered))
  expect setbacks(before, after) == [] and worse_booths(before, after) == []
  expect setbacks(after, before) == [] and worse_booths(after, before) == []
}

test "a renumbered booth is still worse off if it's moved further out, or a limit is lowered" {
  plan = long_hall(booths: [rect(12, 0, 3, 3)])
  renumbered = changed(plan, :renumber([booth(1)], 700, 1))
  var stricter = copy renumbered
  stricter.limits.walk = 9
  moved = changed(renumbered, :move([booth(700)], 1, 0))
  expect worse_booths(Review(renumbered), Review(moved)).map(row => row.number) == [700]
  expect worse_booths(Review(plan), Review(stricter)).map(row => row.number) == [700]
}

test "no other change to the pieces is taken for a renumbering, done or undone" (seed: u32) {
  set_time_limit(120s)
  plan = drawn_plan(seed)
  tags = plan.pieces.map(piece => piece.tag)
  var changes: List<Change> = drawn_areas(seed, plan.hall).map(area => :lay_booths([area]))
  for i, tag in tags {
    changes.extend([:turn(tag), :rename(tag, "Eve"), :remove([tag])])
    for step in -3..=3 {
      changes.extend([:move(tags[i..], step, 0), :move([tag], 0, step)])
    }
  }

  for change in changes {
    next = changed(plan, change) catch _ { continue }
    expect not next.is_renumbering_of(plan) and not plan.is_renumbering_of(next)
  }
}
