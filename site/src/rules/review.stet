// The whole check of a plan: with every exit open, and again with each one closed.
import ./dead_ends { DeadEnd }
import ./grid { Grid, Square }
import ./hall { Letter }
import ./plan { Plan }
import ./survey { Outcome, Survey }
import ./trouble { Trouble, find_trouble, is_all_the_trouble }

pub data Check { closed: Letter?, outcome: Outcome, trouble: List<Trouble> }

// `long_dead_ends` marks the floor of those that are too long with every exit open, so that each
// booth needn't search them all.
pub type Review {
  pub readonly survey: Survey,
  pub readonly checks: List<Check>,
  long_dead_ends: Grid<Bool>,
}
  // The first check has every exit open. Then each exit has one, with its letter on it.
  claim @checks.size == @survey.plan.exits.size + 1
  claim @checks[0].closed is none and @checks[0].outcome.closed is none
  claim every position, exit in @survey.plan.exits {
    @checks[position + 1].closed == exit.letter and @checks[position + 1].outcome.closed == position
  }
  claim every check in @checks { @survey.has_measured(check.outcome) }
  claim every check in @checks { is_all_the_trouble(@survey, check.outcome, check.trouble) }
  claim marks_long_dead_ends(@long_dead_ends, @survey.plan, @checks[0].outcome.dead_ends)

pub fn Review.new(plan: Plan) -> Review {
  claim identical(result.survey.plan, plan)
  claim identical(result.survey, Survey(plan))
  claim every check in result.checks {
    identical(check, Check(result.survey, check.outcome.closed))
  }

  claim identical(
    result.long_dead_ends,
    mark_long_dead_ends(plan, result.checks[0].outcome.dead_ends),
  )

  review_if_all(plan, _ => true) else panic("a test that passes everything gives up at no check")
}

// The plan's review if all its checks pass a test. It gives up at the first that doesn't.
pub fn review_if_all(plan: Plan, passes: fn(Check) -> Bool) -> Review? {
  claim if result is some(review) and Review(plan) returns whole { identical(review, whole) }
  claim if result is some(review) {
    every check in review.checks { passes(check) }
  }

  survey = Survey(plan)
  var checks: List<Check> = [Check(survey, none)]
  if not passes(checks[0]) { return none }
  for closed in 0..plan.exits.size {
    check = Check(survey, closed)
    if not passes(check) { return none }
    checks.push(check)
  }

  long_dead_ends = mark_long_dead_ends(plan, checks[0].outcome.dead_ends)
  Review { survey, checks, long_dead_ends }
}

fn mark_long_dead_ends(plan: Plan, dead_ends: [DeadEnd]) -> Grid<Bool> {
  claim marks_long_dead_ends(result, plan, dead_ends)

  var marked = Grid.new(plan.hall.width, plan.hall.depth, false)
  for dead_end in dead_ends {
    if not plan.limits.is_long_dead_end(dead_end.length) { continue }
    for square in dead_end.squares { marked.set(square, true) }
  }

  marked
}

spec fn marks_long_dead_ends(marked: Grid<Bool>, plan: Plan, dead_ends: [DeadEnd]) -> Bool {
  every square: Square {
    (marked.has(square) and marked.at(square)) == any it in dead_ends {
      it.length > plan.limits.dead_end * 100 and it.squares.has(square)
    }
  }
}

pub fn Review.is_in_long_dead_end(self, square: Square) -> Bool {
  @long_dead_ends.has(square) and @long_dead_ends.at(square)
}

pub fn Check.new(survey: Survey, closed: Size?) -> Check {
  outcome = survey.outcome(closed)
  trouble = find_trouble(survey, outcome)
  Check { closed: closed.map(position => survey.plan.exits[position].letter), outcome, trouble }
}

// For an exit that isn't on the plan, this is the check with every exit open.
pub fn Review.with_closed(self, closed: Letter?) -> read Check {
  claim @checks.has(result)
  claim every check in @checks {
    if check.closed == closed { identical(result, check) }
  }

  claim result.closed
    == if @survey.plan.exits.any(exit => exit.letter == closed) { closed } else { none }

  @checks[@checks.find_where(check => check.closed == closed) else 0]
}

// The spec's rules, said of the figures that the page shows.
pub proof fn every_check_keeps_the_rules(review: Review, position: Size, square: Square) {
  require position < review.checks.size

  spec usual = review.checks[0].outcome
  spec outcome = review.checks[position].outcome
  claim outcome.loads.by_exit.sum() + outcome.loads.cut_off == review.survey.plan.visitors
  claim every exit, load in outcome.loads.by_exit {
    if review.checks[position].closed == review.survey.plan.exits[exit].letter { load == 0 }
  }

  claim if outcome.walk_at(square) is some(walk) {
    review.checks[position].closed != review.survey.plan.exits[walk.exit].letter
      and usual.walk_at(square) is some(before)
      and before.length <= walk.length
  }
}
