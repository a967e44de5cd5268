// Judges whether one more booth may be fitted at a place.
import ./approaches { exits_blocked_by, is_on_an_approach }
import ./changes { changed }
import ./floor { Floor }
import ./forecast { is_sure_to_add_trouble }
import ./grid { Grid, Square }
import ./impact { has_nothing_new_but_people_cut_off, is_tolerable }
import ./patches { patches_of }
import ./plan { Plan }
import ./rect { Rect }
import ./review { Review, review_if_all }
import ./survey { Survey }
import ./worse_booths { flags_no_other_booth, worse_booths }

// One side may run along several aisles.
pub fn lines_an_aisle(survey: Survey, area: Rect) -> Bool {
  claim result == has_side_on_aisle(survey.plan, area)

  sides = [
    Rect { ..area, y: area.y - 1, depth: 1 },
    Rect { ..area, y: area.y + area.depth, depth: 1 },
    Rect { ..area, x: area.x - 1, width: 1 },
    Rect { ..area, x: area.x + area.width, width: 1 },
  ]
  sides.any(side => side.squares().all(square => is_open_aisle(survey, square)))
}

fn is_open_aisle(survey: Survey, square: Square) -> Bool {
  survey.floor.is_open(square)
    and survey.plan.zones.any(zone => zone.kind == :aisle and zone.area.has(square))
}

spec fn has_side_on_aisle(plan: Plan, area: Rect) -> Bool {
  (west, east, north, south) = (area.x, area.x + area.width, area.y, area.y + area.depth)
  is_aisle_floor(plan, west, east, north - 1, north)
    or is_aisle_floor(plan, west, east, south, south + 1)
    or is_aisle_floor(plan, west - 1, west, north, south)
    or is_aisle_floor(plan, east, east + 1, north, south)
}

// Every square between those four lines is free, and in some aisle.
spec fn is_aisle_floor(plan: Plan, west: Int, east: Int, north: Int, south: Int) -> Bool {
  every square: Square {
    if west <= square.x < east and north <= square.y < south {
      plan.is_free(square)
        and any zone in plan.zones { zone.kind == :aisle and zone.area.has(square) }
    }
  }
}

// The plan with one more booth, unless that wouldn't fit, would line none of the plan's aisles,
// would close an aisle, would add trouble to any check, or would make the booth list worse. Any
// booth leaves a little more of the crowd on floor that's cut off already, so that alone doesn't
// count.
pub fn with_harmless_booth(review: Review, area: Rect) -> Plan? {
  claim if result is some(plan) { has_one_more_booth(review.survey.plan, plan, area) }
  claim if result is some(plan) and Review(plan) returns after {
    has_nothing_new_but_people_cut_off(review, after)
  }

  claim if result is some(plan) and Review(plan) returns after {
    flags_no_other_booth(review, after)
  }

  claim if result is some(plan) { not is_on_an_approach(plan, area) }
  claim if result is some(plan) and plan.zones.any(zone => zone.kind == :aisle) {
    has_side_on_aisle(plan, area)
  }

  plan = changed(review.survey.plan, :lay_booths([area])) catch _ { return none }
  if not exits_blocked_by(plan, area).is_empty() { return none }
  if plan.has_aisle() and not lines_an_aisle(review.survey, area) { return none }
  if closes_an_aisle(review.survey.floor, area) { return none }

  // The checks below would refuse these too, but in a large hall they take a hundred times as long.
  if is_sure_to_add_trouble(review, area) { return none }
  fuller = try review_if_all(plan, check => is_tolerable(review.with_closed(check.closed), check))
  if worse_booths(review, fuller).is_empty() { plan } else { none }
}

// Nothing else has changed.
spec fn has_one_more_booth(before: Plan, after: Plan, area: Rect) -> Bool {
  booth = after.pieces.last() else return false
  booth.tag.kind == :booth
    and booth.area == area
    and after.pieces == before.pieces + [booth]
    and (after.hall, after.exits, after.zones, after.limits, after.visitors)
      == (before.hall, before.exits, before.zones, before.limits, before.visitors)
}

// A booth that plugs an aisle leaves the open squares round it in more than one piece.
fn closes_an_aisle(floor: Floor, area: Rect) -> Bool {
  around = area.grown()
  var ring = Grid.new(around.width, around.depth, false)
  for square in around.squares() {
    ring.set(square.plus(-around.x, -around.y), floor.is_open(square) and not area.has(square))
  }

  patches_of(ring).size > 1
}
