// What's on the screen: one check of the plan, as it would be if the drag ended now.
import ../rules/changes { Change, changed }
import ../rules/drags { piece_at }
import ../rules/hall { Letter }
import ../rules/plan { Piece, Plan, Refusal }
import ../rules/review { Review }
import ../rules/walks { Walk }
import ./document
import ./editor
import ./selection

const most_walks_while_moving = 20_000

pub type Preview = nothing | refused(Refusal) | possible(Frozen<Review>)

var closed: Letter? = none

// A deleted exit's letter goes to the next new one, which shouldn't start out closed.
task forget_deleted_exit {
  restart on document.plan.exits

  if document.plan.exits.all(exit => exit.letter != @closed) { @closed = none }
}

live proposal = editor.drag?.change(document.plan.hall)

// A review of a large hall is too slow to keep up with the pointer, so it waits for that to rest.
live is_large =
  document.review.survey.crowd.size * document.review.checks.size > most_walks_while_moving

var rested_on: Change? = none

task wait_for_rest {
  run while @is_large
  restart on @proposal

  await sleep(200ms)
  @rested_on = @proposal
}

live is_preview_due = not @is_large or @rested_on == @proposal

pub live preview: Preview = if @is_preview_due {
  try_out(document.plan, @proposal)
} else {
  :nothing
}

pub live review = if @preview is :possible(proposed) { proposed } else { document.review }
pub live check = @review.with_closed(@closed)
pub live is_preview = @preview is :possible(_)

// What the review on the screen is compared with.
pub live baseline: Frozen<Review>? = if @is_preview { document.review } else { document.previous }

// This is looked up in the preview, so that its walk follows it as it's dragged.
live selected_booth: Piece? = if selection.pieces is [piece] {
  @review.survey.plan.booths().first_where(booth => booth.tag == piece.tag)
} else {
  none
}

pub live selected_walk = if @selected_booth is some(booth) { walk_of(booth) } else { none }

// The walk that's drawn is that of what's pointed at, of the selected booth, or else the longest.
pub live walk = if editor.tool == :select
    and editor.pointer is some(square)
    and @check.outcome.walks.has(square) {
  if piece_at(@review.survey.plan, square) is some(piece) {
    walk_of(piece)
  } else {
    @check.outcome.walks.at(square)
  }
} else if @selected_booth is not none {
  @selected_walk
} else {
  @check.outcome.longest_walk
}

fn walk_of(piece: Piece) -> Walk? {
  if piece.tag.kind == :booth {
    @review.survey.booth_walk(piece, @check.outcome.closed)
  } else {
    none
  }
}

fn try_out(plan: Plan, change: Change?) -> Preview {
  next = changed(plan, change else return :nothing) catch refusal { return :refused(refusal) }
  :possible(Frozen.of(Review(next)))
}

pub fn close(letter: Letter?) { @closed = letter }
