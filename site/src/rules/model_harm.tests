// What an organizer would call worse, put without a word about trouble spots.
import ./grid { Square }
import ./hall { Letter }
import ./model {
  approach_of, closures, covers, lengths_over, open_doors, open_floor, sides_of, whole_hall,
}
import ./model_ropes { model_dead_ends, narrow_widths }
import ./plan { Plan }
import ./review { Review }

const more_people_cut_off = "more people are cut off"

// Each harm that `after` does in some check. The plans have the same exits and limits. Only the
// loads are taken from their reviews, and survey.tests checks those.
pub fn harms(before: Plan, after: Plan) -> List<Text> {
  (old_review, new_review) = (Review(before), Review(after))
  var found = List<Text>()
  for closed in closures(before) {
    (was, now) =
      (old_review.with_closed(closed).outcome.loads, new_review.with_closed(closed).outcome.loads)
    if now.cut_off > was.cut_off { found.push(more_people_cut_off) }
    for position, exit in before.exits {
      if now.by_exit[position]
          > max(was.by_exit[position], exit.doors * before.limits.people_per_door) {
        found.push("more people are over an exit's limit")
      }
    }

    known = breaches(before, closed)
    for name, excess in breaches(after, closed) {
      if excess.any((square, amount) => amount > (known.get(name)?.get(square) else 0)) {
        found.push("{name} is new or worse on some square")
      }
    }
  }

  found
}

// A fitted booth may leave more people cut off. If it cuts off more floor, that's a harm of its
// own.
pub fn harms_that_bar_a_booth(before: Plan, after: Plan) -> List<Text> {
  harms(before, after).filter(harm => harm != more_people_cut_off)
}

// For each kind of breach, the squares that suffer it, and how far they are past the limit.
fn breaches(plan: Plan, closed: Letter?) -> Map<Text, Map<Square, Int>> {
  limits = plan.limits
  lengths = lengths_over(open_floor(plan), open_doors(plan, closed))
  stranded =
    plan.booths().filter(booth => not sides_of(plan, booth.area).any(it => lengths.has(it)))
  var dead = Map<Square, Int>()
  for (squares, length) in model_dead_ends(plan, closed) {
    for square in squares { dead[square] = length - limits.dead_end * 100 }
  }

  narrow = if closed is none { narrow_widths(plan) } else { Map<Square, Int>() }
  var all = Map<Text, Map<Square, Int>>()
  all["sealed floor"] = past_limit(open_floor(plan), it => if lengths.has(it) { 0 } else { 1 })
  all["stranded booth"] =
    past_limit(whole_hall(plan), it => stranded.count(booth => covers(booth.area, it)))
  all["long walk"] = past_limit(lengths.keys(), it => lengths[it] - limits.walk * 100)
  all["dead end"] = past_limit(dead.keys(), it => dead[it])
  all["narrow aisle"] = past_limit(
    narrow.keys().filter(it => lengths.has(it)),
    it => limits.narrowest_aisle * 100 - narrow[it],
  )
  for exit in plan.exits {
    approach = approach_of(plan, exit)
    all["built-on approach to {exit.title()}"] =
      past_limit(approach, it => plan.booths().count(booth => covers(booth.area, it)))
  }

  for booth in plan.booths() {
    (sides, name) = (sides_of(plan, booth.area), booth.tag.title())
    walk = sides.filter_map(side => lengths.get(side)).min() else continue
    is_in_dead_end = sides.any(side => lengths.get(side) == walk and (dead.get(side) else 0) > 0)
    all["{name}'s long walk"] = past_limit(booth.area.squares(), _ => walk - limits.walk * 100)
    if closed is none and is_in_dead_end {
      all["{name}'s dead end"] = past_limit(booth.area.squares(), _ => 1)
    }
  }

  all
}

fn past_limit(squares: [Square], excess: fn(Square) -> Int) -> Map<Square, Int> {
  Map.of(squares.filter(square => excess(square) > 0), square => (square, excess(square)))
}
