// What's on the screen: one check of the plan, as it would be if the drag ended now.
import ../rules/changes { Change, changed }
import ../rules/hall { Letter }
import ../rules/plan { Plan, Refusal }
import ../rules/review { Review }
import ./document
import ./editor

pub type Preview = nothing | refused(Refusal) | possible(Frozen<Review>)

var closed: Letter? = none

live proposal = editor.drag?.change(document.plan.hall)

pub live preview = try_out(document.plan, @proposal)
pub live review = if @preview is :possible(proposed) { proposed } else { document.review }
pub live check = @review.with_closed(@closed)

fn try_out(plan: Plan, change: Change?) -> Preview {
  next = changed(plan, change else return :nothing) catch refusal { return :refused(refusal) }
  :possible(Frozen.of(Review(next)))
}

pub fn close(letter: Letter?) { @closed = letter }
