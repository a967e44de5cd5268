// How figures and trouble are put into words, on the page and in the report.
import ./blocks { BoothSize }
import ./hall { Letter }
import ./limits { Limits }
import ./places { Method }
import ./plan { Plan }
import ./trouble { Problem }

// This rounds up, so that a length that's over its limit never reads as if it were at it.
pub fn in_meters(centimeters: Int) -> Text { as_decimal(centimeters.ceil_div(10)) }

pub fn meters(centimeters: Int) -> Text { "{in_meters(centimeters)} m" }

pub fn meters_or_none(centimeters: Int?) -> Text { centimeters.map(meters) else "none" }

fn as_decimal(tenths: Int) -> Text {
  if tenths % 10 == 0 { "{tenths / 10}" } else { "{tenths / 10}.{tenths % 10}" }
}

pub fn booth_totals(plan: Plan) -> Text {
  booths = plan.booths()
  area = booths.sum(booth => booth.area.size())
  percent = area * 100 / (plan.hall.width * plan.hall.depth)
  "{booths.size.with_noun("booth", "booths")} on {area.with_commas()} m², {percent}% of the hall"
}

pub fn signed(number: Int) -> Text {
  if number < 0 { "−{number.abs().with_commas()}" } else { "+{number.with_commas()}" }
}

pub fn check_title(closed: Letter?) -> Text {
  if closed is some(letter) { "Exit {letter.capital()} closed" } else { "All exits open" }
}

pub fn trouble_count(count: Int) -> Text {
  if count == 0 { "No trouble" } else { count.with_noun("trouble spot", "trouble spots") }
}

pub fn headline(problem: Problem) -> Text {
  match problem {
    :cut_off(_) => "Floor with no way out"
    :booths_cut_off(count) => "{count.with_noun("booth", "booths")} with no way out"
    :overload(exit, _) => "{exit.title()} is overloaded"
    :booths_in_front(exit, count) =>
      "{count.with_noun("booth", "booths")} in front of exit {exit.letter.capital()}"
    :dead_end(length) => "Dead end of {meters(length)}"
    :long_walk(length) => "Walk of {meters(length)}"
    :narrow_aisle(width) => "Aisle of only {as_decimal(width / 10)} m"
  }
}

// For a line that stands alone, with no detail under it.
pub fn headline_with_figure(problem: Problem) -> Text {
  match problem {
    :cut_off(people) => "{headline(problem)}, for {people.with_noun("visitor", "visitors")}"
    :overload(_, people) => "{headline(problem)}, with {people.with_commas()} people"
    else => headline(problem)
  }
}

pub fn detail(problem: Problem, limits: Limits) -> Text {
  match problem {
    :cut_off(people) => "{people.with_noun("visitor is", "visitors are")} cut off here."
    :booths_cut_off(_) => "No side opens onto an aisle that leads to an exit."
    :overload(exit, people) => "{people.with_commas()} people come here, and it may take {limits.capacity(exit).with_commas()}."
    :booths_in_front(_, _) => "The first {limits.clear_at_exits} m must be clear."
    :dead_end(_) => "The limit is {limits.dead_end} m."
    :long_walk(_) => "The limit is {limits.walk} m."
    :narrow_aisle(_) => "Aisles must be {limits.narrowest_aisle} m wide."
  }
}

pub fn no_room_message(method: Method, size: BoothSize) -> Text {
  "No {method.noun} has room for another booth of {size.label()} without more trouble."
}

// More people on floor that was cut off already is the one trouble that fitting may add.
pub fn fitted_message(added: Int, cut_off_before: Int, cut_off: Int) -> Text {
  booths = added.with_noun("booth", "booths")
  if cut_off <= cut_off_before { return "Added {booths}, with no new trouble." }
  "Added {booths}. The number of visitors cut off rose from {cut_off_before.with_commas()} to {cut_off.with_commas()}."
}
