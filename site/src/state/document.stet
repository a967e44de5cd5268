// The plan, which is saved in the browser, with its review and its history.
import storage
import extra/undo { History }
import widgets/toasts
import ../rules/changes { Change, changed }
import ../rules/plan { Plan, Tag }
import ../rules/review { Review }
import ../rules/sample { sample_plan }

var history = History<Plan>.new(max_steps: 200)

type Named = piece(Tag) | zone(id: Int)

// The piece or zone whose name is being typed. All those keys are undone as one step.
var naming: Named? = none

// The review from before the last change, to show what that did.
pub var previous: Frozen<Review>? = none

live saved = storage.slot("plan", sample_plan(), on.outside_change: forget_history())

pub live plan = @saved.value
pub live is_unreadable = @saved.is_unreadable
pub live review = Frozen.of(Review(@plan))
pub live can_undo = @history.can_undo()
pub live can_redo = @history.can_redo()

// Makes a change, or tells the organizer why it can't be made.
pub fn make(change: Change) {
  next = changed(@plan, change) catch refusal {
    toasts.show(refusal.reason(), kind: :warning)
    return
  }

  if next == @plan { return }
  named: Named? = match change {
    :rename(tag, _) => :piece(tag)
    :rename_zone(id, _) => :zone(id)
    else => none
  }

  if named is not none and named == @naming { amend(next) } else { replace_with(next) }
  @naming = named
}

// Each visit to a name's field is a step of its own.
pub fn start_naming() { @naming = none }

// There's no sense in comparing this plan with the one that it replaces.
pub fn open(other: Plan) {
  replace_with(other)
  @previous = none
}

pub fn replace_with(next: Plan) {
  if next == @plan { return }
  @history.record(@plan)
  save(next)
}

// Adds to the last change, so that both are undone as one step.
pub fn amend(next: Plan) { @saved.set(next) }

pub fn step_back() {
  var restored = copy @plan
  if @history.undo(edit restored) { save(restored) }
}

pub fn step_forward() {
  var restored = copy @plan
  if @history.redo(edit restored) { save(restored) }
}

fn save(next: Plan) {
  @naming = none
  @previous = @review
  @saved.set(next)
}

// After another tab has saved, an undo here would erase its work.
fn forget_history() {
  @history.clear()
  @previous = none
  @naming = none
}
