import test_tabs { BrowserTab, becomes_true, css, wait }
import ../pages { empty_show, open_with, saved_areas, saved_plan }
import ../rules/drawn { lenient_plan, sealed_plan }
import ../rules/model_harm { harms, harms_that_bar_a_booth }
import ../rules/plan { Plan }
import ../rules/review { Review }
import ../rules/sample { sample_plan }
import ../rules/sketches { hall_with, lined_hall, rect }

with test_tabs

// There's room for a row of four along the south wall. A second row would block the aisle.
fn start_filling() -> BrowserTab {
  var plan = empty_show()
  plan.add(:booth, rect(0, 3, 3, 3))
  tab = open_with(plan)
  tab.click("Fit more booths")
  tab
}

test "a block grows as far as it safely can, and is undone in one step" {
  tab = start_filling()
  wait(1s)
  expect saved_areas(tab)
    == [rect(0, 3, 3, 3), rect(3, 3, 3, 3), rect(6, 3, 3, 3), rect(9, 3, 3, 3)]
  expect tab.is_visible("Added 3 booths, with no new trouble.")
  expect tab.texts(css(".impact .badge")) == ["+3 booths"]
  tab.click("Fit more booths")
  wait(1s)
  expect tab.is_visible("No block has room for another booth of 3 × 3 m without more trouble.")
  tab.click("Undo")
  expect saved_areas(tab).size == 1
}

test "Stop keeps what has been added, and Undo ends the filling too" {
  (button, left) = each(("Stop fitting", 2), ("Undo", 1))
  tab = start_filling()
  while saved_areas(tab).size < 2 { wait(1ms) }
  tab.click(button)
  wait(1s)
  expect saved_areas(tab).size == left
}

fn cut_off(plan: Plan) -> Int { Review(plan).checks[0].outcome.loads.cut_off }

fn has_trouble_and_room(plan: Plan) -> Bool {
  review = Review(plan)
  places = plan.booths().flat_map(booth => places_beside(booth.area, :kiosk))
  not review.checks[0].trouble.is_empty()
    and not plan.exits.is_empty()
    and places.any(place => with_harmless_booth(review, place) is not none)
}

test "all the booths that are fitted, taken together, do no harm but to add to those cut off" {
  set_time_limit(120s)
  is_sealed = each(false, true)
  plans = List
    .filled_by(80, i => if is_sealed { sealed_plan(u32(i)) } else { lenient_plan(u32(i)) })
    .filter(has_trouble_and_room)
  expect plans.size >= 5
  for plan in plans {
    tab = open_with(plan)
    tab.type("Booth size", "2 × 2 m")
    tab.click("Fit more booths")
    expect becomes_true(10s, () => tab.is_visible("Fit more booths"))
    filled = saved_plan(tab)
    expect filled.pieces.size > plan.pieces.size
      and filled.pieces[..plan.pieces.size] == plan.pieces
    expect harms_that_bar_a_booth(plan, filled) == []
    (was, now) = (cut_off(plan), cut_off(filled))
    added = "Added {(filled.pieces.size - plan.pieces.size).with_noun("booth", "booths")}"
    expect message(tab)
      == if now > was {
        "{added}. The number of visitors cut off rose from {was.with_commas()} to {now.with_commas()}."
      } else {
        "{added}, with no new trouble."
      }

    verdict = tab.texts(css(".impact li"))[0]
    if harms(plan, filled).is_empty() {
      expect verdict == "No new or worse trouble in any check"
    } else {
      expect verdict.contains("Floor with no way out, for")
    }

    tab.close()
  }
}

// A toast ends with its button.
fn message(tab: BrowserTab) -> Text { tab.texts(css(".toast"))[0].cut_text(" ×").0 }

// The booths that are added, and the message at the end.
fn fit_into(plan: Plan) -> (List<Rect>, Text) {
  tab = open_with(plan)
  tab.click("Fit more booths")
  expect becomes_true(60s, () => tab.is_visible("Fit more booths"))
  found = (saved_areas(tab)[plan.pieces.size..].list(), message(tab))
  tab.close()
  found
}

test "sealed corners take no more room from new booths than obstacles there would" {
  set_time_limit(120s)
  var plan = lined_hall()
  expect plan.booths().size == 52 and cut_off(plan) == 37
  (added, said) = fit_into(plan)
  expect added.size == 38
  expect said == "Added 38 booths. The number of visitors cut off rose from 37 to 47."
  for (x, y) in [(0, 0), (51, 0), (0, 33), (51, 33)] { plan.add(:obstacle, rect(x, y, 3, 3)) }
  expect fit_into(plan) == (added, "Added 38 booths, with no new trouble.")
}

// A wall parts the hall. Its west part has only Exit A, and 36 of the 90 squares that are left
// open.
test "more people cut off with an exit closed don't stop a booth, and only the preview tells of them" {
  var plan = hall_with(19, 6, [(:west, 0, 2), (:east, 0, 2), (:east, 4, 2)], visitors: 100)
  plan.limits.dead_end = 20
  plan.add(:obstacle, rect(6, 0, 1, 6))
  plan.add(:booth, rect(7, 3, 3, 3))
  tab = open_with(plan)
  tab.click("Fit more booths")
  expect becomes_true(10s, () => tab.is_visible("Added 1 booth, with no new trouble."))
  expect tab.texts(css(".impact .danger"))
    == ["With Exit A closed: Floor with no way out, for 40 visitors"]
}

test "the sample has room for ten more booths" {
  set_time_limit(120s)
  expect fit_into(sample_plan()).1 == "Added 10 booths, with no new trouble."
}
