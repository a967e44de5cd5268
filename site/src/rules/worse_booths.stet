// What a change does to the booth list, found by comparing the reviews from before and after it.
import ./booth_list { BoothRow, row_for }
import ./plan { Piece }
import ./review { Review }
import ./way_out { WayOut }

// The rows of the booths that a change flags, or leaves worse off than they were. Trouble spots
// don't show that, since the floor beside such a booth may have been marked already.
pub fn worse_booths(before: Review, after: Review) -> List<BoothRow> {
  claim if result.is_empty() { flags_no_other_booth(before, after) }
  claim every row in result { row.verdict != :ok }

  is_renumbered = after.survey.plan.is_renumbering_of(before.survey.plan)
  after.survey.plan.booths()
    .filter(booth => is_worse_off(before, after, booth, is_renumbered))
    .sorted_by(booth => booth.tag.number)
    .map(booth => row_for(after, booth))
}

// A booth that's flagged was on the plan before, and was flagged then.
pub spec fn flags_no_other_booth(before: Review, after: Review) -> Bool {
  every piece in after.survey.plan.pieces {
    if piece.tag.kind == :booth and row_for(after, piece).verdict != :ok {
      was_flagged(before, piece, after.survey.plan.is_renumbering_of(before.survey.plan))
    }
  }
}

spec fn was_flagged(review: Review, booth: Piece, is_renumbered: Bool) -> Bool {
  any piece in review.survey.plan.pieces {
    (if is_renumbered { piece.area == booth.area } else { piece.tag == booth.tag })
      and row_for(review, piece).verdict != :ok
  }
}

fn is_worse_off(before: Review, after: Review, booth: Piece, is_renumbered: Bool) -> Bool {
  claim if row_for(after, booth).verdict == :ok {
    not result
  } else {
    result or was_flagged(before, booth, is_renumbered)
  }

  now = WayOut(after, booth).faults
  if now.verdict() == :ok { return false }
  known = before.survey.plan.pieces.first_where(piece => piece.is_same_as(booth, is_renumbered))
    else return true
  was = WayOut(before, known).faults
  now.is_worse_than(was)
}
