// What a change does, found by comparing the reviews from before and after it.
import ./dead_ends { DeadEnd }
import ./hall { Letter }
import ./review { Check, Review }
import ./trouble { Problem, Trouble }

// Trouble that's new or has grown, and the check in which it shows.
pub data Setback { closed: Letter?, problem: Problem }

pub type DeadEndChange = made(length: Int) | resized(from: Int, to: Int) | removed(length: Int)

// A setback that's the same in several checks is listed for the first.
pub fn setbacks(before: Review, after: Review) -> List<Setback> {
  var found = List<Setback>(), listed = List<Trouble>()
  for check in after.checks {
    for trouble in new_trouble(before.with_closed(check.closed), check) {
      if listed.has(trouble) { continue }
      found.push(Setback { closed: check.closed, problem: trouble.problem })
      listed.push(trouble)
    }
  }

  found
}

pub fn new_trouble(before: Check, after: Check) -> List<Trouble> {
  after.trouble.filter(trouble => not before.trouble.any(known => is_no_worse(trouble, known)))
}

fn is_no_worse(now: Trouble, known: Trouble) -> Bool {
  match (now.problem, known.problem) {
    (:overload(exit, people), :overload(old_exit, old_people)) =>
      exit.letter == old_exit.letter and people * old_exit.doors <= old_people * exit.doors
    (:cut_off(count), :cut_off(old_count)) | (:booths_cut_off(count), :booths_cut_off(old_count)) =>
      count <= old_count and lies_within(now, known)
    (:dead_end(length), :dead_end(old_length)) | (:long_walk(length), :long_walk(old_length)) =>
      length <= old_length and lies_within(now, known)
    (:narrow_aisle(width), :narrow_aisle(old_width)) =>
      width >= old_width and lies_within(now, known)
    else => false
  }
}

fn lies_within(inner: Trouble, outer: Trouble) -> Bool {
  // Most spots are far apart, and one square shows that.
  if inner.squares.first() is some(square) and not outer.squares.has(square) { return false }
  covered = Set.of(outer.squares)
  inner.squares.all(square => covered.has(square))
}

// A dead end is taken to be the same one if it has any of the same floor.
pub fn dead_end_changes(before: [DeadEnd], after: [DeadEnd]) -> List<DeadEndChange> {
  var changes = List<DeadEndChange>()
  for dead_end in after {
    match longest_that_meets(before, dead_end) {
      none => changes.push(:made(dead_end.length))
      some(length) => if length != dead_end.length {
        changes.push(:resized(length, dead_end.length))
      }
    }
  }

  for dead_end in before {
    if longest_that_meets(after, dead_end) is none { changes.push(:removed(dead_end.length)) }
  }

  changes
}

fn longest_that_meets(others: [DeadEnd], dead_end: DeadEnd) -> Int? {
  covered = Set.of(dead_end.squares)
  others
    .filter(other => other.squares.any(square => covered.has(square)))
    .map(other => other.length)
    .max()
}

// How many more people come to an exit.
pub fn load_change(before: Review, after: Review, closed: Letter?, exit: Letter) -> Int {
  load_at(after, closed, exit) - load_at(before, closed, exit)
}

// Exits are matched by letter, since adding or removing one moves the others in the list.
fn load_at(review: Review, closed: Letter?, exit: Letter) -> Int {
  position = review.survey.plan.exits.find_where(it => it.letter == exit) else return 0
  review.with_closed(closed).outcome.loads.by_exit[position]
}
