// The booth list: each booth with its walk, and the worst that closing one exit does to that.
import csv
import fields
import ./plan { Piece }
import ./review { Review }
import ./walks { Walk }
import ./wording { in_meters }

// Walks are in centimeters, and are none where there's no way out. The next exit is the one to
// use if the nearest is closed.
pub data BoothRow {
  number: Int,
  exhibitor: Text,
  size: Text,
  area: Int,
  exit: Text,
  walk: Int?,
  next_exit: Text,
  next_walk: Int?,
  verdict: Text,
}

pub BoothRow is fields.Fields

pub const all_clear = "OK"

pub fn booth_rows(review: Review) -> List<BoothRow> {
  review.survey.plan.booths()
    .sorted_by(booth => booth.tag.number)
    .map(booth => row_for(review, booth))
}

// Only closing a booth's own exit can lengthen its walk, so that's its worst case.
fn row_for(review: Review, booth: Piece) -> BoothRow {
  walk = review.survey.booth_walk(booth, none)
  fallback = review.survey.booth_walk(booth, walk?.exit)
  BoothRow {
    number: booth.tag.number,
    exhibitor: booth.name,
    size: "{booth.area.width} × {booth.area.depth} m",
    area: booth.area.size(),
    exit: exit_letter(review, walk),
    walk: walk?.length,
    next_exit: exit_letter(review, fallback),
    next_walk: fallback?.length,
    verdict: verdict(review, booth, walk, fallback),
  }
}

fn exit_letter(review: Review, walk: Walk?) -> Text {
  walk.map(it => review.survey.plan.exits[it.exit].letter.capital()) else ""
}

// The gravest thing that's wrong with a booth's way out.
fn verdict(review: Review, booth: Piece, usual: Walk?, fallback: Walk?) -> Text {
  limits = review.survey.plan.limits
  walk = usual else return "No way out"
  if limits.is_long_walk(walk.length) { return "Too far" }
  if is_on_long_dead_end(review, booth, walk) { return "On a long dead end" }
  next = fallback else return "No second exit"
  if limits.is_long_walk(next.length) { "Second exit too far" } else { all_clear }
}

// Every side that's as good as the walk's counts, or the answer would depend on how the hall is
// turned.
fn is_on_long_dead_end(review: Review, booth: Piece, walk: Walk) -> Bool {
  usual = review.checks[0].outcome
  best_sides = booth.area.border().filter(side => usual.walk_at(side)?.length == walk.length)
  usual.dead_ends.any(
    it => review.survey.plan.limits.is_long_dead_end(it.length)
      and best_sides.any(side => it.squares.has(side))
  )
}

pub fn as_csv(rows: [BoothRow]) -> Text {
  var sheet = csv.Writer.for_people(',', [:general, :words])
  sheet.write_row([
    "Booth", "Exhibitor", "Size", "Area (m²)", "Nearest exit", "Walk (m)", "Second exit",
    "Second walk (m)", "Way out",
  ])
  for row in rows {
    (walk, next_walk) = (row.walk.map(in_meters) else "", row.next_walk.map(in_meters) else "")
    sheet.write_row([
      "{row.number}",
      row.exhibitor,
      row.size,
      "{row.area}",
      row.exit,
      walk,
      row.next_exit,
      next_walk,
      row.verdict,
    ])
  }

  // Excel needs the byte-order mark to read the file as UTF-8.
  "\u{feff}{sheet.take_text()}"
}
