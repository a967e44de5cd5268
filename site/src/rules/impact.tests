import ./changes { Change, changed }
import ./drawn { drawn_areas, drawn_plan, lenient_plan }
import ./grid { Square }
import ./hall { Exit, Letter }
import ./handmade { at, crowded_exit, hall_with, rect, small_show }
import ./model { closures, lengths_over, open_doors, open_floor }
import ./model_harm { harms }
import ./model_ropes { model_dead_ends, narrow_widths }
import ./plan { Plan }
import ./worse_booths { worse_booths }

fn after(change: Change) -> Review { Review(changed(small_show(), change)) }

fn dead_ends_of(review: Review) -> List<DeadEnd> { review.checks[0].outcome.dead_ends }

test "trouble that was there already is no setback" {
  expect setbacks(Review(small_show()), after(:set_title("Another"))) == []
}

test "a dead end is shortened, filled in, or made" {
  usual = dead_ends_of(Review(small_show()))
  filled = dead_ends_of(after(:lay_booths([rect(4, 1, 2, 3)])))
  expect dead_end_changes(usual, dead_ends_of(after(:lay_booths([rect(4, 2, 2, 2)]))))
    == [:resized(300, 100)]
  expect dead_end_changes(usual, filled) == [:removed(300)]
  expect dead_end_changes(filled, usual) == [:made(300)]
  expect dead_end_changes(usual, usual) == []
}

test "an overload that grows is a setback, and one that shrinks isn't" {
  exits = small_show().exits
  expect setbacks(Review(small_show()), after(:set_visitors(270))) == []
  expect setbacks(after(:set_visitors(270)), Review(small_show())) == [
    Setback { closed: none, problem: :cut_off(120) },
    Setback { closed: :a, problem: :overload(exits[1], 180) },
    Setback { closed: :b, problem: :overload(exits[0], 180) },
  ]
}

test "a narrow aisle that gets longer is a setback, though it's no narrower" {
  var plan = small_show()
  plan.limits.narrowest_aisle = 3
  shorter = Review(changed(plan, :add_obstacle(rect(4, 3, 2, 1))))
  expect setbacks(shorter, Review(plan)).has(Setback { closed: none, problem: :narrow_aisle(100) })
}

test "removing the first exit sends its people to the second" {
  expect load_change(Review(small_show()), after(:remove_exit(:a)), none, :b) == 120
}

test "a walk that gets longer from the same squares is worse" {
  short = Trouble { problem: :long_walk(900), pin: at(0, 0), squares: [at(0, 0)] }
  long = Trouble { ..short, problem: :long_walk(942) }
  expect is_no_worse(short, long) and not is_no_worse(long, short)
}

// The booth takes floor from the open half, so more of the crowd stands in the sealed half.
test "more people cut off on the same floor is a setback, and fewer isn't" {
  var plan = hall_with(13, 6, [(:east, 0, 2), (:east, 4, 2)], visitors: 72)
  plan.limits.dead_end = 20
  plan.add(:obstacle, rect(6, 0, 1, 6))
  (before, fuller) = (Review(plan), Review(changed(plan, :lay_booths([rect(7, 0, 3, 3)]))))
  expect before.checks[0].outcome.loads.cut_off == 36
  expect setbacks(before, fuller) == [Setback { closed: none, problem: :cut_off(41) }]
  expect setbacks(fuller, before) == []
}

test "a hall with no floor left is no worse for a new title" {
  var plan = hall_with(6, 6, [], visitors: 10)
  plan.add(:obstacle, rect(0, 0, 6, 6))
  expect setbacks(Review(plan), Review(changed(plan, :set_title("Another")))) == []
}

// People behind the partition have to go round it. The hall's far end is no further than it was.
test "a walk that's too long and gets longer is a setback, though it isn't the longest" {
  var plan = hall_with(30, 10, [(:west, 0, 2)])
  (plan.limits.walk, plan.limits.dead_end) = (5, 999)
  (before, parted) = (Review(plan), Review(changed(plan, :add_obstacle(rect(10, 3, 1, 7)))))
  expect before.checks[0].outcome.walk_at(at(11, 9))?.length == 1536
  expect parted.checks[0].outcome.walk_at(at(11, 9))?.length == 1942
  expect setbacks(before, parted) == [Setback { closed: none, problem: :long_walk(3336) }]
}

test "a second pinch in a narrow aisle is a setback, though it's no tighter than the first" {
  var plan = hall_with(20, 6, [(:west, 0, 2), (:east, 0, 2)])
  plan.limits.dead_end = 999
  plan.add(:obstacle, rect(0, 2, 20, 4))
  plan.add(:obstacle, rect(5, 1, 1, 1))
  expect setbacks(Review(plan), Review(changed(plan, :add_obstacle(rect(12, 1, 1, 1)))))
    == [Setback { closed: none, problem: :narrow_aisle(100) }]
}

// How many booths each setback has in front of an exit.
fn newly_in_front(before: Plan, after: Plan) -> List<(Letter, Int)> {
  setbacks(Review(before), Review(after))
    .filter_map(it => if it.problem is :booths_in_front(exit, count) {
      some((exit.letter, count))
    } else {
      none
    })
}

test "booths in front of an exit are a setback if they're new, have spread or are more" {
  plan = crowded_exit(5)
  expect newly_in_front(crowded_exit(4), plan) == [(:b, 2)]
  expect newly_in_front(plan, crowded_exit(6)) == [(:b, 2)]
  expect newly_in_front(crowded_exit(6), plan) == []

  // Two booths take the same squares as one did.
  halves = changed(plan, :remove([plan.pieces[1].tag]))
  split = changed(halves, :lay_booths([rect(17, 7, 3, 1), rect(17, 8, 3, 2)]))
  expect newly_in_front(plan, split) == [(:b, 3)] and newly_in_front(split, plan) == []
}

test "a second exit behind the same squares is a setback of its own" {
  plan = changed(crowded_exit(9), :remove([crowded_exit(9).pieces[0].tag]))
  expect newly_in_front(plan, changed(plan, :add_exit(:north, 17, 3))) == [(:c, 1)]
}

// Whichever of these changes can be made, each by itself.
fn outcomes_of(plan: Plan, changes: [Change]) -> List<Plan> {
  changes.filter_map(change => some(changed(plan, change)) catch _ { none })
}

test "with no spot worse, the preview calls a booth harmless just if it does no harm" (seed: u32) {
  set_time_limit(120s)
  plan = lenient_plan(seed)
  for next in outcomes_of(plan, drawn_areas(seed, plan.hall).map(area => :lay_booths([area]))) {
    (before, review) = (Review(plan), Review(next))
    if not setbacks(before, review).is_empty() { continue }
    expect worse_booths(before, review).is_empty() == harms(plan, next).is_empty()
  }
}

// New booths, and a change of each other kind that could ease trouble or move an exit in the list.
fn drawn_changes(seed: u32, plan: Plan) -> List<Change> {
  var changes: List<Change> = [:add_exit(:south, 1, 2), :set_visitors(75)]
  for area in drawn_areas(seed, plan.hall)[..4] { changes.push(:lay_booths([area])) }
  if plan.pieces.first() is some(piece) {
    changes.extend([:remove([piece.tag]), :move([piece.tag], 1, 0)])
  }

  if plan.exits.first() is some(exit) {
    changes.extend([
      :remove_exit(exit.letter),
      :replace_exit(Exit { ..exit, doors: exit.doors % 3 + 1 }),
    ])
  }

  changes
}

// An exit that's new is compared with the check that has every exit open.
fn check_before(before: Review, closed: Letter?) -> Check {
  before.checks.first_where(check => check.closed == closed) else before.checks[0]
}

// What a problem is about, and a figure that's larger when it's worse. An exit has up to 3 doors.
fn gravity(problem: Problem) -> (Text, Int) {
  match problem {
    :cut_off(people) => ("floor", people)
    :booths_cut_off(count) => ("booths", count)
    :overload(exit, people) => (exit.title(), people * 6 / exit.doors)
    :booths_in_front(exit, count) => ("in front of {exit.title()}", count)
    :dead_end(length) => ("dead end", length)
    :long_walk(length) => ("walk", length)
    :narrow_aisle(width) => ("aisle", -width)
  }
}

fn was_as_bad(known: Trouble, now: Trouble) -> Bool {
  ((old_subject, old_figure), (subject, figure)) = (gravity(known.problem), gravity(now.problem))
  is_same_place = now.problem is :overload(_, _) or now.squares.all(it => known.squares.has(it))
  subject == old_subject and figure <= old_figure and is_same_place
}

// How bad a kind of trouble is on each square, for the kinds in which that varies.
fn grades(plan: Plan, closed: Letter?, problem: Problem) -> Map<Square, Int> {
  match problem {
    :long_walk(_) => lengths_over(open_floor(plan), open_doors(plan, closed))
    :narrow_aisle(_) => Map.of(narrow_widths(plan).map((it, width) => (it, -width)), it => it)
    else => Map()
  }
}

fn is_worse_somewhere(before: Plan, after: Plan, closed: Letter?, spot: Trouble) -> Bool {
  (was, now) = (grades(before, closed, spot.problem), grades(after, closed, spot.problem))
  spot.squares.any(it => now.get(it) is some(grade) and grade > was[it])
}

test "the setbacks are just the spots that are new, larger or graver, once each" (seed: u32) {
  set_time_limit(120s)
  before = Review(drawn_plan(seed))
  for next in outcomes_of(before.survey.plan, drawn_changes(seed, before.survey.plan)) {
    review = Review(next)
    var first_seen = Map<Trouble, Letter?>()
    for check in review.checks {
      known = check_before(before, check.closed).trouble
      for spot in check.trouble {
        if known.any(it => was_as_bad(it, spot))
            and not is_worse_somewhere(before.survey.plan, next, check.closed, spot) {
          continue
        }

        _ = first_seen.get_or_insert(spot, check.closed)
      }
    }

    expect setbacks(before, review)
      == first_seen.map((spot, closed) => Setback { closed, problem: spot.problem })
  }
}

fn loads_by_letter(plan: Plan, check: Check) -> Map<Letter, Int> {
  var loads = Map<Letter, Int>()
  for position, exit in plan.exits { loads[exit.letter] = check.outcome.loads.by_exit[position] }
  loads
}

test "an exit's change of load is its new load less its old, in the same check" (seed: u32) {
  set_time_limit(120s)
  plan = drawn_plan(seed)
  before = Review(plan)
  for next in outcomes_of(plan, drawn_changes(seed, plan)) {
    review = Review(next)
    for check in review.checks {
      was = loads_by_letter(plan, check_before(before, check.closed))
      for letter, load in loads_by_letter(next, check) {
        expect load_change(before, review, check.closed, letter) == load - (was.get(letter) else 0)
      }
    }
  }
}

// The length of the dead end that each square is in.
fn dead_floor(plan: Plan, closed: Letter?) -> Map<Square, Int> {
  Map.of(
    model_dead_ends(plan, closed).flat_map(((squares, length)) => squares.map(it => (it, length))),
    it => it,
  )
}

test "a booth's changes to dead ends are those between the model's before and after" (seed: u32) {
  set_time_limit(120s)
  plan = drawn_plan(seed)
  closed = closures(plan)[Int(seed) % closures(plan).size]
  was = dead_floor(plan, closed)
  for next in outcomes_of(plan, drawn_areas(seed, plan.hall).map(area => :lay_booths([area]))) {
    var expected = List<DeadEndChange>()
    for (squares, length) in model_dead_ends(next, closed) {
      old_length = squares.filter_map(square => was.get(square)).max()
      if old_length is none { expected.push(:made(length)) }
      if old_length is some(from) and from != length { expected.push(:resized(from, length)) }
    }

    now = dead_floor(next, closed)
    for (squares, length) in model_dead_ends(plan, closed) {
      if not squares.any(square => now.has(square)) { expected.push(:removed(length)) }
    }

    expect dead_end_changes(
      Review(plan).with_closed(closed).outcome.dead_ends,
      Review(next).with_closed(closed).outcome.dead_ends,
    ) == expected
  }
}
