// Puts another plan in place of the only one that's saved, and asks first if work would be lost.
import ../rules/plan { Plan }
import ../rules/sample { sample_plan }
import ./commands
import ./document

pub type Replacement = empty_hall | sample | file(Plan)

pub var is_asking = false
var is_agreed = false

// Returns false if the organizer keeps her plan.
pub fn replace_plan(replacement: Replacement) -> Bool {
  claim before document.open(_) { last is_laid_out returned false or last agrees returned true }

  if is_laid_out(document.plan) and not await agrees() { return false }
  plan = match replacement {
    :empty_hall => emptied(document.plan)
    :sample => sample_plan()
    :file(opened) => opened
  }

  commands.run(:cancel)
  commands.run(:pick(if plan.exits.is_empty() { :exit } else { :select }))
  document.open(plan)
  true
}

pub fn answer(is_yes: Bool) { (@is_asking, @is_agreed) = (false, is_yes) }

fn agrees() -> Bool {
  @is_asking = true
  await until not @is_asking
  @is_agreed
}

fn is_laid_out(plan: Plan) -> Bool {
  is_bare = plan.exits.is_empty() and plan.pieces.is_empty() and plan.zones.is_empty()
  not is_bare and plan != sample_plan()
}

fn emptied(plan: Plan) -> Plan {
  // What's drawn goes, with the title. All that the checks are run against stays.
  claim result.exits == [] and result.pieces == [] and result.zones == []
  claim result.title == "Untitled show"
  claim (result.visitors, result.hall, result.limits) == (plan.visitors, plan.hall, plan.limits)

  var empty = Plan(plan.hall)
  empty.visitors = plan.visitors
  empty.limits = plan.limits
  empty
}
