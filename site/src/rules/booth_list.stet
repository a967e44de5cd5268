// The booth list: each booth with its walk, and the worst that closing one exit does to that.
import csv
import fields
import ./approaches { exits_blocked_by, is_on_an_approach }
import ./floor { meter }
import ./grid { Square }
import ./hall { Letter }
import ./plan { Piece }
import ./review { Review }
import ./survey { Outcome }
import ./walks { Walk }
import ./wording { in_meters }

// Walks are in centimeters, and are none where there's no way out. The next exit is the one to
// use if the nearest is closed.
pub data BoothRow {
  number: Int,
  exhibitor: Text,
  size: Text,
  area: Int,
  exit: Text,
  walk: Int?,
  next_exit: Text,
  next_walk: Int?,
  verdict: Text,
}

pub BoothRow is fields.Fields

pub const all_clear = "OK"

pub fn booth_rows(review: Review) -> List<BoothRow> {
  // Each booth has a row, in the order of their numbers, and there are no others.
  claim result.size == review.survey.plan.pieces.count(piece => piece.tag.kind == :booth)
  claim every piece in review.survey.plan.pieces {
    if piece.tag.kind == :booth {
      any row in result { is_row_for(review, piece, row) }
    }
  }

  claim every i in 1..result.size { result[i - 1].number <= result[i].number }

  review.survey.plan.booths()
    .sorted_by(booth => booth.tag.number)
    .map(booth => row_for(review, booth))
}

// Only closing a booth's own exit can lengthen its walk, so that's its worst case.
fn row_for(review: Review, booth: Piece) -> BoothRow {
  claim is_row_for(review, booth, result)

  // The second walk is no shorter than the first, and no closed exit makes it longer still.
  claim if result.next_walk is some(worst) {
    result.walk is some(usual)
      and usual <= worst
      and every check in review.checks { can_leave_within(check.outcome, booth, worst) }
  }

  // A booth is never passed if some check leaves it with no way out, or with too long a walk.
  claim if result.verdict == all_clear {
    every check in review.checks {
      can_leave_within(check.outcome, booth, review.survey.plan.limits.walk * 100)
    }
  }

  walk = review.survey.booth_walk(booth, none)
  fallback = review.survey.booth_walk(booth, walk?.exit)
  BoothRow {
    number: booth.tag.number,
    exhibitor: booth.name,
    size: "{booth.area.width} × {booth.area.depth} m",
    area: booth.area.size(),
    exit: exit_letter(review, walk),
    walk: walk?.length,
    next_exit: exit_letter(review, fallback),
    next_walk: fallback?.length,
    verdict: verdict(review, booth, walk, fallback),
  }
}

fn exit_letter(review: Review, walk: Walk?) -> Text {
  walk.map(it => review.survey.plan.exits[it.exit].letter.capital()) else ""
}

// The gravest thing that's wrong with a booth's way out.
fn verdict(review: Review, booth: Piece, usual: Walk?, fallback: Walk?) -> Text {
  limits = review.survey.plan.limits
  walk = usual else return "No way out"
  if not exits_blocked_by(review.survey.plan, booth.area).is_empty() {
    return "In front of an exit"
  }

  if limits.is_long_walk(walk.length) { return "Too far" }
  if is_on_long_dead_end(review, booth, walk) { return "On a long dead end" }
  next = fallback else return "No second exit"
  if limits.is_long_walk(next.length) { "Second exit too far" } else { all_clear }
}

// Every side that's as good as the walk's counts, or the answer would depend on how the hall is
// turned.
fn is_on_long_dead_end(review: Review, booth: Piece, walk: Walk) -> Bool {
  claim result == starts_on_long_dead_end(review, booth, walk.length)

  usual = review.checks[0].outcome
  best_sides = booth.area.border().filter(side => usual.walk_at(side)?.length == walk.length)
  usual.dead_ends.any(
    it => review.survey.plan.limits.is_long_dead_end(it.length)
      and best_sides.any(side => it.squares.has(side))
  )
}

// The rows of the booths that a change flags, or leaves worse off than they were. Trouble spots
// don't show that, since the floor beside such a booth may have been marked already.
pub fn worse_booths(before: Review, after: Review) -> List<BoothRow> {
  claim if result.is_empty() { flags_no_other_booth(before, after) }
  claim every row in result { row.verdict != all_clear }

  is_renumbered = after.survey.plan.is_renumbering_of(before.survey.plan)
  after.survey.plan.booths()
    .filter(booth => is_worse_off(before, after, booth, is_renumbered))
    .sorted_by(booth => booth.tag.number)
    .map(booth => row_for(after, booth))
}

// A booth that's flagged was on the plan before, and was flagged then.
pub spec fn flags_no_other_booth(before: Review, after: Review) -> Bool {
  every piece in after.survey.plan.pieces {
    if piece.tag.kind == :booth and row_for(after, piece).verdict != all_clear {
      was_flagged(before, piece, after.survey.plan.is_renumbering_of(before.survey.plan))
    }
  }
}

spec fn was_flagged(review: Review, booth: Piece, is_renumbered: Bool) -> Bool {
  any piece in review.survey.plan.pieces {
    (if is_renumbered { piece.area == booth.area } else { piece.tag == booth.tag })
      and row_for(review, piece).verdict != all_clear
  }
}

fn is_worse_off(before: Review, after: Review, booth: Piece, is_renumbered: Bool) -> Bool {
  claim if row_for(after, booth).verdict == all_clear {
    not result
  } else {
    result or was_flagged(before, booth, is_renumbered)
  }

  now = faults(after, booth)
  if now == Faults {} { return false }
  known = before.survey.plan.pieces.first_where(piece => piece.is_same_as(booth, is_renumbered))
    else return true
  was = faults(before, known)
  now.walk_over > was.walk_over
    or now.next_walk_over > was.next_walk_over
    or (now.is_on_dead_end and not was.is_on_dead_end)
    or now.blocked_exits.any(letter => not was.blocked_exits.has(letter))
}

// All that's wrong with a booth's way out, and not just the gravest. Having no way out is worse
// than any walk or dead end.
data Faults {
  walk_over: Int = 0,
  next_walk_over: Int = 0,
  is_on_dead_end: Bool = false,
  blocked_exits: List<Letter> = [],
}

fn faults(review: Review, booth: Piece) -> Faults {
  claim (result == Faults {}) == (row_for(review, booth).verdict == all_clear)
  claim result.walk_over >= 0 and result.next_walk_over >= 0

  walk = review.survey.booth_walk(booth, none)
  Faults {
    walk_over: over_the_limit(review, walk),
    next_walk_over: over_the_limit(review, review.survey.booth_walk(booth, walk?.exit)),
    is_on_dead_end: walk.map(it => is_on_long_dead_end(review, booth, it)) else true,
    blocked_exits: exits_blocked_by(review.survey.plan, booth.area),
  }
}

fn over_the_limit(review: Review, found: Walk?) -> Int {
  walk = found else return Int.max_value()
  max(walk.length - review.survey.plan.limits.walk * meter, 0)
}

spec fn is_row_for(review: Review, booth: Piece, row: BoothRow) -> Bool {
  usual = review.checks[0].outcome
  row.number == booth.tag.number
    and row.exhibitor == booth.name
    and row.area == booth.area.width * booth.area.depth
    and is_way_out(review, usual, booth, row.exit, row.walk)
    and (if row.walk is none { row.next_exit == "" and row.next_walk is none })
    and (every side: Square {
      if is_best_side(usual, booth, side) and usual.walk_at(side) is some(walk) {
        is_way_out(
          review,
          review.checks[walk.exit + 1].outcome,
          booth,
          row.next_exit,
          row.next_walk,
        )
      }
    })
    and has_right_verdict(review, booth, row)
}

spec fn is_way_out(
  review: Review,
  outcome: Outcome,
  booth: Piece,
  exit: Str,
  length: Int?,
) -> Bool {
  if length is none {
    return exit == "" and every side: Square {
      if booth.area.is_beside(side) { outcome.walk_at(side) is none }
    }
  }

  any side: Square {
    is_best_side(outcome, booth, side)
      and outcome.walk_at(side) is some(walk)
      and length == walk.length
      and exit == review.survey.plan.exits[walk.exit].letter.capital()
  }
}

// No other side has a shorter walk, or an equal one to an earlier exit.
spec fn is_best_side(outcome: Outcome, booth: Piece, side: Square) -> Bool {
  best = outcome.walk_at(side) else return false
  booth.area.is_beside(side) and every other: Square {
    if booth.area.is_beside(other) and outcome.walk_at(other) is some(walk) {
      (best.length, best.exit) <= (walk.length, walk.exit)
    }
  }
}

spec fn has_right_verdict(review: Review, booth: Piece, row: BoothRow) -> Bool {
  longest = review.survey.plan.limits.walk * 100
  match (row.walk, row.next_walk) {
    (none, _) => row.verdict == "No way out"
    _ if is_on_an_approach(review.survey.plan, booth.area) => row.verdict == "In front of an exit"
    (some(first), _) if first > longest => row.verdict == "Too far"
    (some(first), _) if starts_on_long_dead_end(review, booth, first) =>
      row.verdict == "On a long dead end"
    (_, none) => row.verdict == "No second exit"
    (_, some(second)) if second > longest => row.verdict == "Second exit too far"
    else => row.verdict == "OK"
  }
}

spec fn starts_on_long_dead_end(review: Review, booth: Piece, length: Int) -> Bool {
  usual = review.checks[0].outcome
  any dead_end in usual.dead_ends {
    dead_end.length > review.survey.plan.limits.dead_end * 100 and any side in dead_end.squares {
      booth.area.is_beside(side) and usual.walk_at(side)?.length == length
    }
  }
}

spec fn can_leave_within(outcome: Outcome, booth: Piece, limit: Int) -> Bool {
  any side: Square {
    booth.area.is_beside(side) and outcome.walk_at(side) is some(walk) and walk.length <= limit
  }
}

pub fn as_csv(rows: [BoothRow]) -> Text {
  var sheet = csv.Writer.for_people(',', [:general, :words])
  sheet.write_row([
    "Booth", "Exhibitor", "Size", "Area (m²)", "Nearest exit", "Walk (m)", "Second exit",
    "Second walk (m)", "Way out",
  ])
  for row in rows {
    (walk, next_walk) = (row.walk.map(in_meters) else "", row.next_walk.map(in_meters) else "")
    sheet.write_row([
      "{row.number}",
      row.exhibitor,
      row.size,
      "{row.area}",
      row.exit,
      walk,
      row.next_exit,
      next_walk,
      row.verdict,
    ])
  }

  // Excel needs the byte-order mark to read the file as UTF-8.
  "\u{feff}{sheet.take_text()}"
}
