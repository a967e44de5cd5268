// The plan, which is saved in the browser, with its review and its history.
import storage
import extra/undo { History }
import widgets/toasts
import ../rules/changes { Change, changed }
import ../rules/plan { Plan }
import ../rules/review { Review }
import ../rules/sample { sample_plan }

var history = History<Plan>.new(max_steps: 200)

// After another tab has saved, an undo here would erase its work.
live saved = storage.slot("plan", sample_plan(), on.outside_change: @history.clear())

pub live plan = @saved.value
pub live review = Frozen.of(Review(@plan))
pub live can_undo = @history.can_undo()
pub live can_redo = @history.can_redo()

// Makes a change, or tells the organizer why it can't be made.
pub fn make(change: Change) {
  next = changed(@plan, change) catch refusal {
    toasts.show(refusal.reason, kind: :warning)
    return
  }

  replace_with(next)
}

pub fn replace_with(next: Plan) {
  if next == @plan { return }
  @history.record(@plan)
  @saved.set(next)
}

pub fn step_back() {
  var restored = copy @plan
  if @history.undo(edit restored) { @saved.set(restored) }
}

pub fn step_forward() {
  var restored = copy @plan
  if @history.redo(edit restored) { @saved.set(restored) }
}
