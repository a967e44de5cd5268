import test_tabs { BrowserTab, becomes_true, css, wait }
import ../pages { empty_show, open_with, saved_areas, saved_plan }
import ../rules/booth_list { booth_rows }
import ../rules/drawn { lenient_plan, sealed_plan, with_drawn_zones }
import ../rules/hall { Wall }
import ../rules/handmade { hall_with, hall_with_aisles, lined_hall, open_hall, rect }
import ../rules/model { faces_an_aisle, whole_hall }
import ../rules/model_harm { harms, harms_that_bar_a_booth }
import ../rules/places { places_beside }
import ../rules/plan { Plan }
import ../rules/rect as rects { Rect }
import ../rules/review { Review }
import ../rules/sample { sample_plan }

with test_tabs

// There's room for a row of four along the south wall. A second row would block the aisle.
fn start_filling() -> BrowserTab {
  var plan = empty_show()
  plan.add(:booth, rect(0, 3, 3, 3))
  tab = open_with(plan)
  tab.click("Fit more booths")
  tab
}

test "a block grows as far as it safely can, and is undone in one step" {
  tab = start_filling()
  wait(1s)
  expect saved_areas(tab)
    == [rect(0, 3, 3, 3), rect(3, 3, 3, 3), rect(6, 3, 3, 3), rect(9, 3, 3, 3)]
  expect tab.is_visible("Added 3 booths, with no new trouble.")
  expect tab.texts(css(".impact .badge")) == ["+3 booths"]
  tab.click("Fit more booths")
  wait(1s)
  expect tab.is_visible("No block has room for another booth of 3 × 3 m without more trouble.")
  tab.click("Undo")
  expect saved_areas(tab).size == 1
}

test "Stop keeps what has been added, and Undo ends the filling too" {
  (button, left) = each(("Stop fitting", 2), ("Undo", 1))
  tab = start_filling()
  while saved_areas(tab).size < 2 { wait(1ms) }
  tab.click(button)
  wait(1s)
  expect saved_areas(tab).size == left
}

// The booths added and the places left, as the page gives them.
fn counts_shown(tab: BrowserTab) -> (Int, Int) {
  words =
    tab.texts(css(".fitting")).join(" ").replace(",", "").words().list().map(it => it.to_int())
  [added, left] = words.filter_map(number => number) else panic("the counts show while it runs")
  (added, left)
}

// The last booth of the row has only the floor to its north left. That of the others has been
// tried.
test "the places that are counted as left are those that are free and untried" {
  tab = start_filling()
  while saved_areas(tab).size < 4 { wait(1ms) }
  expect tab.texts(css(".fitting")) == ["Fitting: 3 booths added, 1 place left to try"]
}

test "in drawn halls the counts show for just as long as it runs, and have each booth that's added" {
  set_time_limit(480s)
  var readings = 0
  for plan in List.filled_by(80, i => roomy_plan(u32(i))) {
    if plan.exits.is_empty() or plan.booths().is_empty() { continue }
    tab = open_with(plan)
    tab.type("Booth size", "2 × 2 m")
    tab.click("Fit more booths")
    while tab.is_visible("Stop fitting") {
      expect counts_shown(tab).0 == saved_areas(tab).size - plan.pieces.size
      readings += 1
      wait(1ms)
    }

    expect tab.count(css(".fitting")) == 0
    tab.close()
  }

  expect readings >= 10
}

test "Stop takes the counts away in the largest hall, and adds nothing more" {
  set_time_limit(120s)
  exits = Wall.all.flat_map(wall => [21, 57, 93].map(start => (wall, start, 4)))
  var plan = hall_with(120, 120, exits, visitors: 5000)
  plan.limits.walk = 70
  for y in 3..=111 by 9 { plan.add_zone(:aisle, rect(0, y, 120, 3)) }
  tab = open_with(plan)
  tab.click("Fit more booths")
  (added, left) = counts_shown(tab)
  wait(1ms)
  expect added == 0 and 2800 < counts_shown(tab).1 < left <= 3068
  tab.click("Stop fitting")
  wait(1s)
  expect tab.count(css(".fitting")) == 0 and saved_plan(tab) == plan
}

test "a renumbering ends the filling, isn't overwritten by it, and is a step of its own" {
  var plan = empty_show()
  plan.add(:booth, rect(0, 3, 3, 3))
  tab = open_with(plan)
  tab.focus(css("#plan"))
  for key in ["left", "left", "left", "left", "enter", "enter"] { tab.press(key) }
  tab.type("First number", "101")
  tab.click("Fit more booths")
  while saved_areas(tab).size < 2 { wait(1ms) }
  tab.click("Renumber")
  wait(1s)
  expect saved_plan(tab).pieces.map(it => it.tag.number) == [101, 2]
  tab.click("Undo")
  expect saved_plan(tab).pieces.map(it => it.tag.number) == [1, 2]
}

fn cut_off(plan: Plan) -> Int { Review(plan).checks[0].outcome.loads.cut_off }

fn has_trouble_and_room(plan: Plan) -> Bool {
  review = Review(plan)
  places = plan.booths().flat_map(booth => places_beside(booth.area, :kiosk))
  not review.checks[0].trouble.is_empty()
    and not plan.exits.is_empty()
    and places.any(place => with_harmless_booth(review, place) is not none)
}

test "all the booths that are fitted, taken together, do no harm but to add to those cut off" {
  set_time_limit(120s)
  is_sealed = each(false, true)
  plans = List
    .filled_by(80, i => if is_sealed { sealed_plan(u32(i)) } else { lenient_plan(u32(i)) })
    .filter(has_trouble_and_room)
  expect plans.size >= 5
  for plan in plans {
    tab = open_with(plan)
    tab.type("Booth size", "2 × 2 m")
    tab.click("Fit more booths")
    expect becomes_true(10s, () => tab.is_visible("Fit more booths"))
    filled = saved_plan(tab)
    expect filled.pieces.size > plan.pieces.size
      and filled.pieces[..plan.pieces.size] == plan.pieces
    expect harms_that_bar_a_booth(plan, filled) == []
    (was, now) = (cut_off(plan), cut_off(filled))
    added = "Added {(filled.pieces.size - plan.pieces.size).with_noun("booth", "booths")}"
    expect message(tab)
      == if now > was {
        "{added}. The number of visitors cut off rose from {was.with_commas()} to {now.with_commas()}."
      } else {
        "{added}, with no new trouble."
      }

    verdict = tab.texts(css(".impact li"))[0]
    if harms(plan, filled).is_empty() {
      expect verdict == "No new or worse trouble in any check"
    } else {
      expect verdict.contains("Floor with no way out, for")
    }

    tab.close()
  }
}

// A toast ends with its button.
fn message(tab: BrowserTab) -> Text { tab.texts(css(".toast"))[0].cut_text(" ×").0 }

// The booths that are added, and the message at the end.
fn fit_into(plan: Plan) -> (List<Rect>, Text) {
  tab = open_with(plan)
  fit(tab)
  found = (saved_areas(tab)[plan.pieces.size..].list(), message(tab))
  tab.close()
  found
}

test "sealed corners take no more room from new booths than obstacles there would" {
  set_time_limit(120s)
  var plan = lined_hall()
  expect plan.booths().size == 52 and cut_off(plan) == 37
  (added, said) = fit_into(plan)
  expect added.size == 38
  expect said == "Added 38 booths. The number of visitors cut off rose from 37 to 47."
  for (x, y) in [(0, 0), (51, 0), (0, 33), (51, 33)] { plan.add(:obstacle, rect(x, y, 3, 3)) }
  expect fit_into(plan) == (added, "Added 38 booths, with no new trouble.")
}

// A wall parts the hall. Its west part has only Exit A, and 36 of the 90 squares that are left
// open.
test "more people cut off with an exit closed don't stop a booth, and only the preview tells of them" {
  var plan = hall_with(19, 6, [(:west, 0, 2), (:east, 0, 2), (:east, 4, 2)], visitors: 100)
  plan.limits.dead_end = 20
  plan.add(:obstacle, rect(6, 0, 1, 6))
  plan.add(:booth, rect(7, 3, 3, 3))
  tab = open_with(plan)
  tab.click("Fit more booths")
  expect becomes_true(10s, () => tab.is_visible("Added 1 booth, with no new trouble."))
  expect tab.texts(css(".impact .danger"))
    == ["With Exit A closed: Floor with no way out, for 40 visitors"]
}

test "the sample has room for ten more booths" {
  set_time_limit(120s)
  expect fit_into(sample_plan()).1 == "Added 10 booths, with no new trouble."
}

test "the sample's blocks grow in the same order, whichever check is on the screen" {
  set_time_limit(120s)
  tab = open_with(sample_plan())
  tab.click(css(".checks b", text: each("All exits open", "Exit C closed")))
  fit(tab)
  expect added_to_sample(tab) == [
    (71, 42, 27), (72, 42, 30), (73, 42, 33), (74, 21, 30), (75, 12, 24),
    (76, 9, 24), (77, 48, 0), (78, 51, 0), (79, 3, 0), (80, 0, 0),
  ]
}

test "the sample has room for three booths of 6 × 3 m" {
  set_time_limit(120s)
  tab = open_with(sample_plan())
  tab.type("Booth size", "6 × 3 m")
  fit(tab)
  expect added_to_sample(tab) == [(71, 9, 24), (72, 48, 0), (73, 0, 0)]
}

// Each new booth's number and corner.
fn added_to_sample(tab: BrowserTab) -> List<(Int, Int, Int)> {
  saved_plan(tab).pieces[sample_plan().pieces.size..]
    .map(it => (it.tag.number, it.area.x, it.area.y))
}

test "floor that's kept clear changes none of the sample's checks, and takes no booth as blocks grow" {
  set_time_limit(120s)
  var plan = sample_plan()
  zones = [rect(0, 24, 15, 6), rect(42, 27, 3, 9)]
  for area in zones { plan.add_zone(:keep_clear, area) }
  (before, after) = (Review(sample_plan()), Review(plan))
  expect after.checks == before.checks and booth_rows(after) == booth_rows(before)
  (added, said) = fit_into(plan)
  expect said == "Added 6 booths, with no new trouble."
  expect not added.any(area => zones.any(zone => zone.overlaps(area)))
}

fn loads(tab: BrowserTab) -> List<Text> { tab.texts(css(".sign .load")) }

fn fit(tab: BrowserTab) {
  tab.click("Fit more booths")
  expect becomes_true(60s, () => tab.is_visible("Fit more booths"))
}

test "an empty hall's aisles are lined with booths, which are undone in one step" {
  set_time_limit(120s)
  tab = open_with(hall_with_aisles())
  fit(tab)
  expect message(tab) == "Added 76 booths, with no new trouble."
  row = [0, 3, 6, 9, 12, 15, 18, 27, 30, 33, 36, 39, 42, 45]
  expect saved_areas(tab) == [0, 6, 9, 18, 21, 27].flat_map(
    y => (if y is 0 | 27 { row[..] } else { row[1..13] }).map(x => rect(x, y, 3, 3))
  )
  expect saved_plan(tab).pieces.map(it => it.tag.number) == List.filled_by(76, i => i + 1)
  expect loads(tab) == ["259", "259", "241", "241"]
  expect tab.texts(css(".checks small")) == List.filled<Text>(5, "No trouble")
  fit(tab)
  expect tab.is_visible("No aisle has room for another booth of 3 × 3 m without more trouble.")
  tab.click("Undo")
  expect saved_plan(tab) == hall_with_aisles()
}

test "booths go round floor that's kept clear beside an aisle" {
  set_time_limit(120s)
  var plan = hall_with_aisles()
  plan.add_zone(:keep_clear, rect(3, 6, 6, 6))
  tab = open_with(plan)
  fit(tab)
  expect saved_areas(tab).size == 72 and saved_areas(tab)[14] == rect(9, 6, 3, 3)
  expect loads(tab) == ["298", "247", "225", "230"]
}

test "a lone aisle is lined in reading order, leaving out an exit's approach" {
  set_time_limit(120s)
  var plan = open_hall()
  plan.add_zone(:aisle, rect(18, 6, 12, 3))
  plan.limits.clear_at_exits = 0
  expect fit_into(plan).0.map(it => (it.x, it.y))
    == [(18, 3), (21, 3), (24, 3), (27, 3), (15, 6), (30, 6), (18, 9), (24, 9)]
  plan.limits.clear_at_exits = 6
  expect fit_into(plan).0.map(it => (it.x, it.y))
    == [(18, 3), (27, 3), (15, 6), (30, 6), (18, 9), (21, 9), (24, 9)]
}

test "floor to keep clear is nothing to start from" {
  var plan = empty_show()
  plan.add_zone(:keep_clear, rect(0, 0, 12, 3))
  expect open_with(plan).is_disabled("Fit more booths")
}

test "lining the aisles can be stopped, which keeps what has been added" {
  tab = open_with(hall_with_aisles())
  tab.click("Fit more booths")
  while saved_areas(tab).size < 5 { wait(1ms) }
  so_far = saved_areas(tab)
  tab.click("Stop fitting")
  wait(1s)
  expect saved_areas(tab) == so_far and so_far.size < 76
}

// Tries every place in the hall, round after round. It also returns how many rounds added a booth.
fn model_lining(take plan: Plan) -> (Plan, Int) {
  var rounds = 0
  loop {
    count_before = plan.pieces.size
    for corner in whole_hall(plan) {
      place = rect(corner.x, corner.y, 2, 2)
      if not faces_an_aisle(plan, place) { continue }
      plan = with_harmless_booth(Review(plan), place) else continue
    }

    if plan.pieces.size == count_before { return (plan, rounds) }
    rounds += 1
  }
}

// Most of a drawn plan's pieces are taken away, to leave room for several booths.
fn roomy_plan(seed: u32) -> Plan {
  var plan = lenient_plan(seed)
  plan.remove(plan.pieces[min(2, plan.pieces.size)..].map(piece => piece.tag))
  with_drawn_zones(plan, seed)
}

test "drawn aisles get the booths that whole rounds would give them, in the same order" {
  set_time_limit(120s)
  var with_second_round = 0

  // A second round seldom adds a booth, but it does for the last two of these.
  for seed in List.filled_by(80, i => u32(i)) + [331, 821] {
    plan = roomy_plan(seed)
    (expected, rounds) = model_lining(plan)
    if rounds == 0 { continue }
    if rounds > 1 { with_second_round += 1 }
    tab = open_with(plan)
    tab.type("Booth size", "2 × 2 m")
    fit(tab)
    expect saved_plan(tab) == expected and harms_that_bar_a_booth(plan, expected) == []
    tab.close()
  }

  expect with_second_round == 2
}
