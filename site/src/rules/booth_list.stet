// The booth list: each booth with its walk, and the worst that closing one exit does to that.
import fields
import ./approaches { is_on_an_approach }
import ./grid { Square }
import ./plan { Piece }
import ./review { Review }
import ./survey { Outcome }
import ./walks { Walk }
import ./way_out { Verdict, WayOut, starts_on_long_dead_end }

// Walks are in centimeters, and are none where there's no way out. The next exit is the one to
// use if the nearest is closed.
pub data BoothRow {
  number: Int,
  exhibitor: Text,
  size: Text,
  area: Int,
  exit: Text,
  walk: Int?,
  next_exit: Text,
  next_walk: Int?,
  verdict: Verdict,
}

pub BoothRow is fields.Fields

pub fn booth_rows(review: Review) -> List<BoothRow> {
  // Each booth has a row, in the order of their numbers, and there are no others.
  claim result.size == review.survey.plan.pieces.count(piece => piece.tag.kind == :booth)
  claim every piece in review.survey.plan.pieces {
    if piece.tag.kind == :booth {
      any row in result { is_row_for(review, piece, row) }
    }
  }

  claim every i in 1..result.size { result[i - 1].number <= result[i].number }

  review.survey.plan.booths()
    .sorted_by(booth => booth.tag.number)
    .map(booth => row_for(review, booth))
}

pub fn row_for(review: Review, booth: Piece) -> BoothRow {
  claim is_row_for(review, booth, result)

  // The second walk is no shorter than the first, and no closed exit makes it longer still.
  claim if result.next_walk is some(worst) {
    result.walk is some(usual)
      and usual <= worst
      and every check in review.checks { can_leave_within(check.outcome, booth, worst) }
  }

  // A booth is never passed if some check leaves it with no way out, or with too long a walk.
  claim if result.verdict == :ok {
    every check in review.checks {
      can_leave_within(check.outcome, booth, review.survey.plan.limits.walk * 100)
    }
  }

  WayOut { walk, next_walk, faults } = WayOut(review, booth)
  BoothRow {
    number: booth.tag.number,
    exhibitor: booth.name,
    size: "{booth.area.width} × {booth.area.depth} m",
    area: booth.area.size(),
    exit: exit_letter(review, walk),
    walk: walk?.length,
    next_exit: exit_letter(review, next_walk),
    next_walk: next_walk?.length,
    verdict: faults.verdict(),
  }
}

fn exit_letter(review: Review, walk: Walk?) -> Text {
  walk.map(it => review.survey.plan.exits[it.exit].letter.capital()) else ""
}

spec fn is_row_for(review: Review, booth: Piece, row: BoothRow) -> Bool {
  usual = review.checks[0].outcome
  row.number == booth.tag.number
    and row.exhibitor == booth.name
    and row.area == booth.area.width * booth.area.depth
    and is_way_out(review, usual, booth, row.exit, row.walk)
    and (if row.walk is none { row.next_exit == "" and row.next_walk is none })
    and (every side: Square {
      if is_best_side(usual, booth, side) and usual.walk_at(side) is some(walk) {
        is_way_out(
          review,
          review.checks[walk.exit + 1].outcome,
          booth,
          row.next_exit,
          row.next_walk,
        )
      }
    })
    and has_right_verdict(review, booth, row)
}

spec fn is_way_out(
  review: Review,
  outcome: Outcome,
  booth: Piece,
  exit: Str,
  length: Int?,
) -> Bool {
  if length is none {
    return exit == "" and every side: Square {
      if booth.area.is_beside(side) { outcome.walk_at(side) is none }
    }
  }

  any side: Square {
    is_best_side(outcome, booth, side)
      and outcome.walk_at(side) is some(walk)
      and length == walk.length
      and exit == review.survey.plan.exits[walk.exit].letter.capital()
  }
}

// No other side has a shorter walk, or an equal one to an earlier exit.
spec fn is_best_side(outcome: Outcome, booth: Piece, side: Square) -> Bool {
  best = outcome.walk_at(side) else return false
  booth.area.is_beside(side) and every other: Square {
    if booth.area.is_beside(other) and outcome.walk_at(other) is some(walk) {
      (best.length, best.exit) <= (walk.length, walk.exit)
    }
  }
}

// The limit and the words are spelled out here, so that a slip in way_out.stet can't pass.
spec fn has_right_verdict(review: Review, booth: Piece, row: BoothRow) -> Bool {
  longest = review.survey.plan.limits.walk * 100
  match (row.walk, row.next_walk) {
    (none, _) => row.verdict.label == "No way out"
    _ if is_on_an_approach(review.survey.plan, booth.area) =>
      row.verdict.label == "In front of an exit"
    (some(first), _) if first > longest => row.verdict.label == "Too far"
    (some(first), _) if starts_on_long_dead_end(review, booth, first) =>
      row.verdict.label == "On a long dead end"
    (_, none) => row.verdict.label == "No second exit"
    (_, some(second)) if second > longest => row.verdict.label == "Second exit too far"
    else => row.verdict.label == "OK"
  }
}

spec fn can_leave_within(outcome: Outcome, booth: Piece, limit: Int) -> Bool {
  any side: Square {
    booth.area.is_beside(side) and outcome.walk_at(side) is some(walk) and walk.length <= limit
  }
}
