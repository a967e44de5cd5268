// Who walks to which exit. Each exit is searched once, and closing one only leaves it out of the
// choice. An exit is known here by its position in the list.
import ./grid { Square }
import ./routes { Routes }

pub data Walk { from: Square, exit: Size, length: Int }

// The shorter walk is the better. In a tie, the first exit wins.
pub fn is_better(a: Walk, b: Walk) -> Bool {
  a.length < b.length or (a.length == b.length and a.exit < b.exit)
}

// The walk to the nearest exit that isn't `closed`.
pub fn walk_from(exits: [Routes], closed: Size?, from: Square) -> Walk? {
  claim if result is some(walk) { walk.from == from and is_real(exits, closed, walk) }
  claim is_first_choice(exits, closed, from, result)

  var best: Walk? = none
  for exit, routes in exits {
    if closed == exit { continue }
    length = routes.distance(from) else continue

    // The exits come in order, so this is all that's left of `is_better`. It's a review's busiest
    // loop, which would be slowed by making a Walk for each exit just to compare it.
    if best is some(known) and known.length <= length { continue }
    best = Walk { from, exit, length }
  }

  best
}

// The best walk from any of `starts`, such as the squares along a booth's sides.
pub fn walk_from_any(exits: [Routes], closed: Size?, starts: [Square]) -> Walk? {
  claim if result is some(walk) { starts.has(walk.from) and is_real(exits, closed, walk) }
  claim every start in starts { is_first_choice(exits, closed, start, result) }

  var best: Walk? = none
  for start in starts {
    walk = walk_from(exits, closed, start) else continue
    if best is some(known) and not is_better(walk, known) { continue }
    best = walk
  }

  best
}

spec fn is_real(exits: [Routes], closed: Size?, walk: Walk) -> Bool {
  walk.exit < exits.size
    and closed != walk.exit
    and exits[walk.exit].distance(walk.from) == walk.length
}

// If any open exit can be reached from `from`, then there's a walk, and it's no longer than that.
// If it's just as long, its exit is no later in the list.
spec fn is_first_choice(exits: [Routes], closed: Size?, from: Square, found: Walk?) -> Bool {
  every exit, routes in exits {
    if closed != exit and routes.distance(from) is some(length) {
      found is some(walk) and (walk.length, walk.exit) <= (length, exit)
    }
  }
}

// Whoever can get out with an exit closed could get out before, by a walk that was no longer.
pub proof fn closing_an_exit_shortens_no_walk(
  exits: [Routes],
  closed: Size,
  from: Square,
  sides: [Square],
) {
  claim if walk_from(exits, closed, from) is some(after) {
    walk_from(exits, none, from) is some(before) and before.length <= after.length
  }

  claim if walk_from_any(exits, closed, sides) is some(after) {
    walk_from_any(exits, none, sides) is some(before) and before.length <= after.length
  }
}
