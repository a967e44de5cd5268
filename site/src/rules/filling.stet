// Looks for room for more booths, by growing the blocks that are there.
import ./blocks { BoothSize }
import ./booth_list { flags_no_other_booth, worse_booths }
import ./changes { changed }
import ./floor { Floor }
import ./grid { Grid }
import ./impact { has_nothing_new_but_people_cut_off, is_tolerable }
import ./patches { patches_of }
import ./plan { Plan }
import ./rect { Rect }
import ./review { Check, Review }
import ./survey { Survey }

// The places for a booth that are flush with one side of an area, and in line with another.
pub fn places_beside(area: Rect, size: BoothSize) -> List<Rect> {
  booth = Rect { ..area, width: size.width, depth: size.depth }
  var places = List<Rect>()
  for dy in [0, area.depth - size.depth] {
    places.extend([booth.moved(-size.width, dy), booth.moved(area.width, dy)])
  }

  for dx in [0, area.width - size.width] {
    places.extend([booth.moved(dx, -size.depth), booth.moved(dx, area.depth)])
  }

  places
}

// The plan with one more booth, unless that wouldn't fit, would close an aisle, would add
// trouble to any check, or would make the booth list worse. Any booth leaves a little more of the
// crowd on floor that's cut off already, so that alone doesn't count.
pub fn with_harmless_booth(review: Review, area: Rect) -> Plan? {
  claim if result is some(plan) { has_one_more_booth(review.survey.plan, plan, area) }
  claim if result is some(plan) and Review(plan) returns after {
    has_nothing_new_but_people_cut_off(review, after)
  }

  claim if result is some(plan) and Review(plan) returns after {
    flags_no_other_booth(review, after)
  }

  plan = changed(review.survey.plan, :lay_booths([area])) catch _ { return none }
  prove has_one_more_booth(review.survey.plan, plan, area)
  if closes_an_aisle(review.survey.floor, area) { return none }
  survey = Survey(plan)
  is_harmless =
    review.checks.all(before => is_tolerable(before, Check(survey, before.outcome.closed)))
  if not is_harmless { return none }

  fuller = Review(plan)
  prove every i, check in fuller.checks {
    check.closed == review.checks[i].closed
      and check.outcome.closed == review.checks[i].outcome.closed
  }

  prove every i, check in fuller.checks {
    identical(review.with_closed(check.closed), review.checks[i])
      and identical(check, Check(survey, review.checks[i].outcome.closed))
  }

  prove has_nothing_new_but_people_cut_off(review, fuller)
  if worse_booths(review, fuller).is_empty() { plan } else { none }
}

// Nothing else has changed.
spec fn has_one_more_booth(before: Plan, after: Plan, area: Rect) -> Bool {
  booth = after.pieces.last() else return false
  booth.tag.kind == :booth
    and booth.area == area
    and after.pieces == before.pieces + [booth]
    and (after.hall, after.exits, after.limits, after.visitors)
      == (before.hall, before.exits, before.limits, before.visitors)
}

// A booth that plugs an aisle leaves the open squares round it in more than one piece.
fn closes_an_aisle(floor: Floor, area: Rect) -> Bool {
  around = area.grown()
  var ring = Grid.new(around.width, around.depth, false)
  for square in around.squares() {
    ring.set(square.plus(-around.x, -around.y), floor.is_open(square) and not area.has(square))
  }

  patches_of(ring).size > 1
}
