import ./booth_list { booth_rows }
import ./drawn { drawn_areas, lenient_plan, sealed_plan, with_drawn_zones }
import ./handmade { long_hall, rect }
import ./impact { setbacks }
import ./model {
  approach_of, closures, covers, faces_an_aisle, flood, is_on_a_zone, open_doors, open_floor,
  spots_in,
}
import ./model_harm { harms_that_bar_a_booth }
import ./places { places_along_aisles }
import ./sample { sample_plan }
import ./way_out { Verdict }

test "a booth may finish a row, but may not plug an aisle or leave a narrow one" {
  var plan = sample_plan()
  plan.visitors = 100
  review = Review(plan)
  expect with_harmless_booth(review, rect(3, 0, 3, 3)) is not none
  expect with_harmless_booth(review, rect(12, 6, 3, 3)) is none
  expect with_harmless_booth(review, rect(12, 6, 2, 2)) is none
}

test "a booth is refused for trouble that only shows with an exit closed" {
  var plan = sample_plan()
  by_main_exit = rect(30, 30, 3, 3)
  expect with_harmless_booth(Review(plan), by_main_exit) is none
  plan.limits.walk = 60
  expect with_harmless_booth(Review(plan), by_main_exit) is not none
}

fn verdicts(plan: Plan) -> List<Verdict> { booth_rows(Review(plan)).map(row => row.verdict) }

test "a booth isn't fitted where the booth list would flag it" {
  area = rect(17, 0, 3, 3)
  expect verdicts(changed(long_hall(), :lay_booths([area]))) == [:too_far]
  expect with_harmless_booth(Review(long_hall()), area) is none
}

test "a booth isn't fitted against the only side from which another is near enough" {
  (plan, area) = (changed(long_hall(), :lay_booths([rect(9, 0, 3, 3)])), rect(6, 0, 3, 3))
  expect verdicts(plan) == [:ok]
  expect verdicts(changed(plan, :lay_booths([area]))) == [:second_exit_too_far, :ok]
  expect with_harmless_booth(Review(plan), area) is none
}

test "a booth that's fitted does no harm in any check, and parts no floor from the rest" (
  seed: u32,
) {
  set_time_limit(120s)
  plan = if each(false, true) { sealed_plan(seed) } else { lenient_plan(seed) }
  review = Review(plan)
  for area in drawn_areas(seed, plan.hall) {
    fuller = with_harmless_booth(review, area) else continue
    expect harms_that_bar_a_booth(plan, fuller) == []
    expect spots_in(open_floor(fuller)).size <= spots_in(open_floor(plan)).size
  }
}

// Someone who walks round the booth, right beside it, can't get to all the open floor there.
fn plugs_an_aisle(plan: Plan, area: Rect) -> Bool {
  around = rect(area.x - 1, area.y - 1, area.width + 2, area.depth + 2)
  spots_in(open_floor(plan).filter(it => covers(around, it) and not covers(area, it))).size > 1
}

fn cuts_off_more_floor(before: Plan, after: Plan) -> Bool {
  closures(before).any(closed => {
    doors = open_doors(before, closed)
    (was, now) = (flood(open_floor(before), doors), flood(open_floor(after), doors))
    open_floor(after).any(square => was.has(square) and not now.has(square))
  })
}

test "a booth is refused only if it doesn't fit, plugs an aisle, or does more than add to those cut off" (
  seed: u32,
) {
  set_time_limit(120s)
  plan = if each(false, true) { sealed_plan(seed) } else { lenient_plan(seed) }
  review = Review(plan)
  for area in drawn_areas(seed, plan.hall) {
    var fuller = plan
    fuller.add(:booth, area) catch _ {
      expect with_harmless_booth(review, area) is none
      continue
    }

    after = Review(fuller)
    is_harmless = not plugs_an_aisle(plan, area)
      and not cuts_off_more_floor(plan, fuller)
      and setbacks(review, after).all(setback => setback.problem is :cut_off(_))
      and worse_booths(review, after).is_empty()
    expect with_harmless_booth(review, area) == if is_harmless { some(fuller) } else { none }
  }
}

test "zones refuse a booth only if it's on one or faces no aisle, and none is fitted on an approach" (
  seed: u32,
) {
  set_time_limit(120s)
  bare = lenient_plan(seed)
  plan = with_drawn_zones(bare, seed)
  (bare_review, review) = (Review(bare), Review(plan))
  approaches = plan.exits.flat_map(exit => approach_of(plan, exit))
  for area in drawn_areas(seed, plan.hall) + places_along_aisles(review.survey, :kiosk) {
    is_allowed = not is_on_a_zone(plan, area)
      and (plan.zones.all(zone => zone.kind != :aisle) or faces_an_aisle(plan, area))
    fuller = with_harmless_booth(review, area)
    expect fuller?.pieces
      == if is_allowed { with_harmless_booth(bare_review, area)?.pieces } else { none }
    expect fuller is none or not approaches.any(square => covers(area, square))
  }
}

// Without this, a change to `lenient_plan` could leave the tests above with no booth to judge.
test "some drawn plans have room for a booth, though they have trouble already" {
  var fitted = 0
  for seed in u32(0)..200 {
    review = Review(lenient_plan(seed))
    if review.checks[0].trouble.is_empty() { continue }
    fitted += drawn_areas(seed, review.survey.plan.hall)
      .count(area => with_harmless_booth(review, area) is not none)
  }

  expect fitted >= 15
}

test "some drawn plans have room for a booth that leaves more people cut off, which the preview warns of" {
  var fitted = 0
  for seed in u32(0)..200 {
    review = Review(sealed_plan(seed))
    fitted += drawn_areas(seed, review.survey.plan.hall)
      .filter_map(area => with_harmless_booth(review, area))
      .count(fuller => not setbacks(review, Review(fuller)).is_empty())
  }

  expect fitted >= 15
}
