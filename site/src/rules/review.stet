// The whole check of a plan: with every exit open, and again with each one closed.
import ./hall { Letter }
import ./plan { Plan }
import ./survey { Outcome, Survey }
import ./trouble { Trouble, find_trouble }

pub data Check { closed: Letter?, outcome: Outcome, trouble: List<Trouble> }

// The first check has every exit open. Then there's one for each exit.
pub data Review { survey: Survey, checks: List<Check> }

pub fn Review.new(plan: Plan) -> Review {
  survey = Survey(plan)
  var checks: List<Check> = [Check(survey, none)]
  for closed in 0..plan.exits.size { checks.push(Check(survey, closed)) }
  Review { survey, checks }
}

pub fn Check.new(survey: Survey, closed: Size?) -> Check {
  outcome = survey.outcome(closed)
  trouble = find_trouble(survey, outcome)
  Check { closed: closed.map(position => survey.plan.exits[position].letter), outcome, trouble }
}

// For an exit that isn't on the plan, this is the check with every exit open.
pub fn Review.with_closed(self, closed: Letter?) -> read Check {
  @checks[@checks.find_where(check => check.closed == closed) else 0]
}
