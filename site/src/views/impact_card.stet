// What the change under the pointer would do, or else what the last one did.
import ../rules/impact { DeadEndChange, Setback, dead_end_changes, setbacks }
import ../rules/review { Review }
import ../rules/survey { Outcome }
import ../rules/wording { headline_with_figure, meters, meters_or_none, signed }
import ../rules/worse_booths { worse_booths }
import ../state/shown

const most_listed = 3

pub view ImpactCard() {
  <section class="impact" class.preview={shown.is_preview}>
    if shown.baseline is some(before) {
      <Comparison before={before} after={shown.review}/>
    } else {
      <h2>"What would one more booth do?"</h2>
      <p class="muted">"Pick Booths and point at the floor. Every check runs again as you move."</p>
    }
  </section>
}

view Comparison(before: Frozen<Review>, after: Frozen<Review>) {
  live more_booths = after.survey.plan.booths().size - before.survey.plan.booths().size
  live worse = setbacks(before, after).map(describe_setback)
    + worse_booths(before, after).map(row => "Booth {row.number}: {row.verdict.label}")

  <h2>
    if shown.is_preview { "If you do this" } else { "Your last change" }
    if @more_booths != 0 {
      <span class="badge">
        "{signed(@more_booths)} " if @more_booths.abs() == 1 { "booth" } else { "booths" }
      </span>
    }
  </h2>
  <ul>
    if @worse.is_empty() {
      <li class="success">"No new or worse trouble in any check"</li>
    }
    <Lines lines={@worse} is_trouble={true}/>
    <Lines
      lines={differences(before.with_closed(shown.check.closed).outcome, shown.check.outcome)}
      is_trouble={false}
    />
  </ul>
}

view Lines(lines: List<Text>, is_trouble: Bool) {
  for i, line in lines[..min(lines.size, most_listed)] key i {
    <li class.danger={is_trouble}>{line}</li>
  }
  if lines.size > most_listed {
    <li class.danger={is_trouble}>"and {lines.size - most_listed} more"</li>
  }
}

fn differences(before: Outcome, after: Outcome) -> List<Text> {
  var lines = dead_end_changes(before.dead_ends, after.dead_ends).map(describe_dead_end)
  if lines.is_empty() { lines.push("No dead end changes in length") }
  (was, now) =
    (meters_or_none(before.longest_walk?.length), meters_or_none(after.longest_walk?.length))
  if was != now { lines.push("The longest walk goes from {was} to {now}") }
  lines
}

fn describe_setback(setback: Setback) -> Text {
  problem = headline_with_figure(setback.problem)
  letter = setback.closed else return "Breaks a limit: {problem}"
  "With Exit {letter.capital()} closed: {problem}"
}

fn describe_dead_end(change: DeadEndChange) -> Text {
  match change {
    :made(length) => "Makes a dead end of {meters(length)}"
    :resized(from, to) => "A dead end goes from {meters(from)} to {meters(to)}"
    :removed(length) => "Removes a dead end of {meters(length)}"
  }
}
