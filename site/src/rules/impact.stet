// What a change does, found by comparing the reviews from before and after it.
import ./dead_ends { DeadEnd }
import ./grid { Square }
import ./hall { Letter }
import ./review { Check, Review }
import ./survey { Outcome }
import ./trouble { Problem, Trouble, has_booth_in_front, is_all_the_trouble, is_cut_off }

// Trouble that's new or has grown, and the check in which it shows.
pub data Setback { closed: Letter?, problem: Problem }

pub type DeadEndChange = made(length: Int) | resized(from: Int, to: Int) | removed(length: Int)

// A setback that's the same in several checks is listed for the first.
pub fn setbacks(before: Review, after: Review) -> List<Setback> {
  claim result.is_empty() == has_nothing_new(before, after)
  claim every setback in result { is_real(before, after, setback) }

  var found = List<Setback>(), listed = List<Trouble>()
  for i, check in after.checks {
    invariant found.size == listed.size
      and every setback in found { is_real(before, after, setback) }
    invariant found.is_empty() == every done in after.checks[..i] { is_no_setback(before, done) }

    spec count_before = found.size
    for j, trouble in new_trouble(before.with_closed(check.closed), check) {
      invariant found.is_empty() == (count_before == 0 and j == 0)

      if listed.has(trouble) { continue }
      found.push(Setback { closed: check.closed, problem: trouble.problem })
      listed.push(trouble)
    }
  }

  found
}

pub fn new_trouble(before: Check, after: Check) -> List<Trouble> {
  claim every spot in result { after.trouble.has(spot) and is_new(before, after, spot) }
  claim every spot in after.trouble {
    if is_new(before, after, spot) { result.has(spot) }
  }

  after.trouble.filter(
    spot => not before.trouble.any(known => is_no_worse(spot, known))
      or has_worse_square(before.outcome, after.outcome, spot)
  )
}

// Whether nothing is worse, but for the number of people on floor that was already cut off.
pub fn is_tolerable(before: Check, after: Check) -> Bool {
  claim result == adds_only_people(before, after)

  new_trouble(before, after).all(spot => was_cut_off(before, spot))
}

fn was_cut_off(before: Check, spot: Trouble) -> Bool {
  spot.problem is :cut_off(_)
    and before.trouble.any(known => known.problem is :cut_off(_) and lies_within(spot, known))
}

// A spot's figure is only that of its worst square, so each of the others is compared too.
fn has_worse_square(was: Outcome, now: Outcome, spot: Trouble) -> Bool {
  match spot.problem {
    :long_walk(_) =>
      spot.squares.any(it => (now.walk_at(it)?.length else 0) > (was.walk_at(it)?.length else 0))
    :narrow_aisle(_) => spot.squares.any(
      it => (now.narrow_widths.get(it) else 0) < (was.narrow_widths.get(it) else 0)
    )
    else => false
  }
}

fn is_no_worse(now: Trouble, known: Trouble) -> Bool {
  claim result == was_as_bad(known, now)

  match (now.problem, known.problem) {
    (:overload(exit, people), :overload(old_exit, old_people)) =>
      exit.letter == old_exit.letter and people * old_exit.doors <= old_people * exit.doors
    (:booths_in_front(exit, count), :booths_in_front(old_exit, old_count)) =>
      exit.letter == old_exit.letter and count <= old_count and lies_within(now, known)
    (:cut_off(count), :cut_off(old_count)) | (:booths_cut_off(count), :booths_cut_off(old_count)) =>
      count <= old_count and lies_within(now, known)
    (:dead_end(length), :dead_end(old_length)) | (:long_walk(length), :long_walk(old_length)) =>
      length <= old_length and lies_within(now, known)
    (:narrow_aisle(width), :narrow_aisle(old_width)) =>
      width >= old_width and lies_within(now, known)
    else => false
  }
}

fn lies_within(inner: Trouble, outer: Trouble) -> Bool {
  claim result == every square in inner.squares { outer.squares.has(square) }

  // Most spots are far apart, and one square shows that.
  if inner.squares.first() is some(square) and not outer.squares.has(square) { return false }
  covered = Set.of(outer.squares)
  inner.squares.all(square => covered.has(square))
}

spec fn is_new(before: Check, after: Check, spot: Trouble) -> Bool {
  has_worse_square(before.outcome, after.outcome, spot)
    or every known in before.trouble { not was_as_bad(known, spot) }
}

// It's the same kind of trouble, it hasn't spread, and its figure is no worse.
spec fn was_as_bad(known: Trouble, now: Trouble) -> Bool {
  is_inside = every square in now.squares { known.squares.has(square) }
  match now.problem {
    :cut_off(people) => is_inside and known.problem is :cut_off(was) and people <= was
    :booths_cut_off(count) => is_inside and known.problem is :booths_cut_off(was) and count <= was
    :dead_end(length) => is_inside and known.problem is :dead_end(was) and length <= was
    :long_walk(length) => is_inside and known.problem is :long_walk(was) and length <= was
    :narrow_aisle(width) => is_inside and known.problem is :narrow_aisle(was) and width >= was
    :booths_in_front(exit, count) => is_inside
      and known.problem is :booths_in_front(same, was)
      and same.letter == exit.letter
      and count <= was
    :overload(exit, people) => known.problem is :overload(same, was)
      and same.letter == exit.letter
      and people * same.doors <= was * exit.doors
  }
}

spec fn is_real(before: Review, after: Review, setback: Setback) -> Bool {
  any check in after.checks {
    check.closed == setback.closed and any spot in check.trouble {
      spot.problem == setback.problem and is_new(before.with_closed(check.closed), check, spot)
    }
  }
}

spec fn is_no_setback(before: Review, check: Check) -> Bool {
  every spot in check.trouble { not is_new(before.with_closed(check.closed), check, spot) }
}

pub spec fn has_nothing_new(before: Review, after: Review) -> Bool {
  every check in after.checks { is_no_setback(before, check) }
}

spec fn adds_only_people(before: Check, after: Check) -> Bool {
  every spot in after.trouble {
    if is_new(before, after, spot) {
      any known in before.trouble { is_on_sealed_floor(known, spot) }
    }
  }
}

spec fn is_on_sealed_floor(known: Trouble, now: Trouble) -> Bool {
  now.problem is :cut_off(_)
    and known.problem is :cut_off(_)
    and every square in now.squares { known.squares.has(square) }
}

pub spec fn has_nothing_new_but_people_cut_off(before: Review, after: Review) -> Bool {
  every check in after.checks { adds_only_people(before.with_closed(check.closed), check) }
}

// What "no new or worse trouble" means for the people in the hall, in any one check. It all holds
// too if there are only more people on floor that was already cut off.
pub proof fn nothing_new_does_no_harm(
  before: Review,
  after: Review,
  position: Size,
  square: Square,
) {
  require has_nothing_new(before, after) or has_nothing_new_but_people_cut_off(before, after)
  require position < after.checks.size

  spec now = after.checks[position].outcome
  spec was = before.with_closed(after.checks[position].closed).outcome
  spec limits = after.survey.plan.limits

  // No more floor is cut off.
  claim if is_cut_off(after.survey, now, square) { is_cut_off(before.survey, was, square) }

  // A walk that's too long was too long already, and has grown no longer.
  claim if now.walk_at(square) is some(walk) and walk.length > limits.walk * 100 {
    was.walk_at(square) is some(usual)
      and usual.length > before.survey.plan.limits.walk * 100
      and walk.length <= usual.length
  }

  // A dead end that's too long lies in one that was at least as long.
  claim every dead_end in now.dead_ends {
    if dead_end.length > limits.dead_end * 100 {
      any known in was.dead_ends {
        known.length >= dead_end.length and every it in dead_end.squares { known.squares.has(it) }
      }
    }
  }

  // An exit that's overloaded has no more people to a door than it had.
  claim every i, exit in after.survey.plan.exits {
    if now.loads.by_exit[i] > exit.doors * limits.people_per_door {
      any j, known in before.survey.plan.exits {
        known.letter == exit.letter
          and now.loads.by_exit[i] * known.doors <= was.loads.by_exit[j] * exit.doors
      }
    }
  }

  // No more of an exit's approach is built on.
  claim every exit in after.survey.plan.exits {
    if now.closed is none and has_booth_in_front(after.survey.plan, exit, square) {
      any known in before.survey.plan.exits {
        known.letter == exit.letter and has_booth_in_front(before.survey.plan, known, square)
      }
    }
  }

  spec check = after.checks[position]
  spec old_check = before.with_closed(check.closed)
  prove is_all_the_trouble(before.survey, was, old_check.trouble)
    and before.survey.has_measured(was)
  prove is_all_the_trouble(after.survey, now, check.trouble) and after.survey.has_measured(now)
  prove every spot in check.trouble {
    any known in old_check.trouble { was_as_bad(known, spot) or is_on_sealed_floor(known, spot) }
  }
}

// A dead end is taken to be the same one if it has any of the same floor.
pub fn dead_end_changes(before: [DeadEnd], after: [DeadEnd]) -> List<DeadEndChange> {
  var changes = List<DeadEndChange>()
  for dead_end in after {
    match longest_that_meets(before, dead_end) {
      none => changes.push(:made(dead_end.length))
      some(length) => if length != dead_end.length {
        changes.push(:resized(length, dead_end.length))
      }
    }
  }

  for dead_end in before {
    if longest_that_meets(after, dead_end) is none { changes.push(:removed(dead_end.length)) }
  }

  changes
}

fn longest_that_meets(others: [DeadEnd], dead_end: DeadEnd) -> Int? {
  covered = Set.of(dead_end.squares)
  others
    .filter(other => other.squares.any(square => covered.has(square)))
    .map(other => other.length)
    .max()
}

// How many more people come to an exit.
pub fn load_change(before: Review, after: Review, closed: Letter?, exit: Letter) -> Int {
  load_at(after, closed, exit) - load_at(before, closed, exit)
}

// Exits are matched by letter, since adding or removing one moves the others in the list.
fn load_at(review: Review, closed: Letter?, exit: Letter) -> Int {
  position = review.survey.plan.exits.find_where(it => it.letter == exit) else return 0
  review.with_closed(closed).outcome.loads.by_exit[position]
}
