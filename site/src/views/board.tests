import test_tabs { BrowserTab, css, open_tab, wait }
import ../pages {
  click_square, drag, empty_show, open_with, point, saved_areas, saved_plan, start_drag,
}
import ../rules/hall { Exit, Hall, Wall }
import ../rules/handmade { hall_with, rect }

with test_tabs

fn open_to_lay_booths() -> BrowserTab {
  tab = open_with(empty_show())
  tab.click("Booths")
  tab
}

test "a block is previewed while it's dragged, and kept when it's let go" {
  tab = open_to_lay_booths()
  start_drag(tab, (2, 2), (6, 3))
  expect tab.count(css(".piece")) == 2 and saved_areas(tab) == []
  tab.pointer_up()
  expect saved_areas(tab) == [rect(2, 2, 3, 3), rect(5, 2, 3, 3)]
  tab.reload()
  expect tab.texts(css(".piece")) == ["1", "2"]
}

test "in a large hall the outline follows at once, and the checks when the pointer rests" {
  tab = open_with(empty_show().resized(Hall { width: 100, depth: 80 }))
  tab.click("Booths")
  tab.press_in(css("#plan"), "left")
  expect tab.count(css(".proposed rect")) == 1 and tab.count(css(".impact.preview")) == 0
  wait(250ms)
  expect tab.count(css(".impact.preview")) == 1
}

test "exits, obstacles and other sizes of booth are drawn, undone and redone" {
  tab = open_to_lay_booths()
  tab.click("Exit")
  drag(tab, (7, 6), (5, 6))
  expect saved_plan(tab).exits[2] == Exit { letter: :c, wall: :south, start: 5, doors: 3 }
  tab.press("o")
  drag(tab, (0, 4), (1, 5))
  tab.type("Booth size", "6 × 3 m")
  click_square(tab, 3, 1)
  expect saved_areas(tab) == [rect(0, 4, 2, 2), rect(3, 1, 6, 3)]
  for _ in 0..3 { tab.click("Undo") }
  expect saved_plan(tab) == empty_show() and tab.is_disabled("Undo")
  tab.click("Redo")
  expect saved_plan(tab).exits.size == 3
}

fn open_to_draw_exits() -> BrowserTab {
  tab = open_with(hall_with(54, 36, []))
  tab.click("Exit")
  tab
}

fn outline(tab: BrowserTab) -> List<Text?> {
  ["x", "y", "width", "height"].map(name => tab.attribute(css(".proposed rect"), name))
}

// Each has its start and its end, and then the exit's wall, start and doors.
fn expect_exits_drawn(drags: [((Int, Int), (Int, Int), Wall, Int, Int)]) {
  tab = open_to_draw_exits()
  for (from, to, wall, start, doors) in drags {
    exit = Exit { letter: :a, wall, start, doors }
    area = saved_plan(tab).hall.doorway(exit)
    start_drag(tab, from, to)
    expect outline(tab) == [area.x, area.y, area.width, area.depth].map(it => some("{it}"))
    tab.pointer_up()
    expect saved_plan(tab).exits == [exit]
    tab.click("Undo")
  }
}

test "an exit that's dragged from a corner is outlined and drawn in the wall that it runs along" {
  set_time_limit(120s)
  expect_exits_drawn([
    ((0, 0), (0, 5), :west, 0, 6),
    ((53, 0), (53, 5), :east, 0, 6),
    ((53, 35), (48, 35), :south, 48, 6),
    ((0, 35), (0, 30), :west, 30, 6),
    ((1, 1), (1, 6), :west, 1, 6),
    ((0, 0), (5, 0), :north, 0, 6),
  ])
}

test "a click in a corner, a slanting drag from one, and a drag away from a wall take the nearest" {
  set_time_limit(120s)
  expect_exits_drawn([
    ((0, 0), (4, 4), :north, 0, 5),
    ((0, 0), (0, 0), :north, 0, 1),
    ((53, 35), (53, 35), :east, 35, 1),
    ((10, 0), (10, 5), :north, 10, 1),
  ])
}

test "an exit is dragged from a corner by keyboard too" {
  tab = open_with(hall_with(6, 6, []))
  tab.click("Exit")
  tab.focus(css("#plan"))
  for key in ["left", "left", "left", "up", "up", "up", "enter", "down", "down"] { tab.press(key) }
  expect outline(tab) == ["0", "0", "1", "3"]
  tab.press("enter")
  expect saved_plan(tab).exits == [Exit { letter: :a, wall: :west, start: 0, doors: 3 }]
}

test "zones are drawn by pointer or keyboard, saved, undone and redone" {
  tab = open_with(empty_show())
  tab.click("Aisle")
  start_drag(tab, (9, 1), (-2, 0))
  expect tab.count(css(".proposed rect[width='10'][height='2']")) == 1
  tab.pointer_up()
  tab.press("k")
  tab.focus(css("#plan"))
  for key in ["down", "enter", "right", "down", "enter"] { tab.press(key) }
  zones = saved_plan(tab).zones
  expect zones.map(zone => (zone.kind, zone.area))
    == [(:aisle, rect(0, 0, 10, 2)), (:keep_clear, rect(0, 1, 2, 2))]
  for _ in 0..2 { tab.click("Undo") }
  expect saved_plan(tab) == empty_show() and tab.count(css(".zone")) == 0
  for _ in 0..2 { tab.click("Redo") }
  tab.reload()
  expect saved_plan(tab).zones == zones and tab.count(css(".zone")) == 2
}

test "a booth on a zone, or a zone on a booth, is refused with the reason" {
  var plan = empty_show()
  plan.add(:booth, rect(2, 3, 3, 3))
  plan.add_zone(:keep_clear, rect(8, 3, 1, 1))
  (tool, x, reason) =
    each(("Booths", 6, "That floor is kept clear."), ("Aisle", 4, "A booth stands there."))
  tab = open_with(plan)
  tab.click(tool)
  click_square(tab, x, 3)
  expect tab.has_text(css(".toast"), reason) and saved_plan(tab) == plan
}

test "a booth in a doorway is refused, with the reason" {
  tab = open_to_lay_booths()
  click_square(tab, 0, 0)
  expect tab.has_text(css(".toast"), "Nothing may stand in an exit's doorway.")
  expect saved_areas(tab) == [] and tab.is_disabled("Undo")
}

test "pointing at a place that's taken says why above the plan, and previews nothing" {
  set_time_limit(120s)
  tab = open_tab("/")
  tab.click("Booths")
  point(tab, 19, 16)
  expect tab.texts(css(".caption .muted")) == ["Something already stands there."]
  expect tab.count(css(".proposed.refused rect")) == 1 and tab.count(css(".toast")) == 0
  expect tab.texts(css(".impact h2")) == ["What would one more booth do?"]
}

test "a drag that's interrupted by a key draws nothing" {
  tab = open_to_lay_booths()
  for key in ["escape", "ctrl+z", "o"] {
    start_drag(tab, (2, 2), (6, 3))
    tab.press(key)
    tab.pointer_up()
    expect saved_areas(tab) == []
  }
}

test "a finger draws too, but not if its touch is canceled or a second finger joins it" {
  tab = open_to_lay_booths()
  tab.finger_down(css("#plan"), 2.5, 2.5)
  tab.cancel_touch()
  expect saved_areas(tab) == [] and tab.count(css(".piece")) == 0
  tab.finger_down(css("#plan"), 2.5, 2.5)
  tab.finger_down(css("#plan"), 9.5, 2.5, finger: 2)
  tab.finger_up(finger: 2)
  tab.finger_up()
  expect saved_areas(tab) == []
  tab.finger_down(css("#plan"), 2.5, 2.5)
  tab.finger_up()
  expect saved_areas(tab) == [rect(2, 2, 3, 3)]
}

test "a booth lands under the pointer when the plan is zoomed in" {
  tab = open_to_lay_booths()
  tab.set_reduced_motion(true)
  tab.click("Zoom in")
  click_square(tab, 5, 2)
  expect saved_areas(tab) == [rect(5, 2, 3, 3)]
}

test "in a large hall, whose margin is wider, a booth lands under the pointer" {
  set_time_limit(120s)
  tab = open_with(empty_show().resized(Hall { width: 120, depth: 20 }))
  tab.click("Booths")
  click_square(tab, 110, 15)
  expect saved_areas(tab) == [rect(110, 15, 3, 3)]
}

test "two tabs share the plan, and neither can undo the other's work" {
  first = open_to_lay_booths()
  click_square(first, 2, 2)
  second = open_tab("/")
  second.click("Booths")
  click_square(second, 5, 2)
  expect first.count(css(".piece")) == 2 and first.is_disabled("Undo")
}

test "a double click lays one booth, and doesn't zoom" {
  tab = open_to_lay_booths()
  tab.double_click(css("#plan"))
  wait(1s)
  expect saved_areas(tab).size == 1 and tab.is_disabled("Zoom out")
}

test "the keyboard's cursor goes on from the pointer, and starts afresh with the screen" {
  tab = open_to_lay_booths()
  point(tab, 2, 1)
  tab.press_in(css("#plan"), "right")
  expect outline(tab) == ["3", "1", "3", "3"]
  for screen in ["Report", "Plan"] { tab.click(screen) }
  tab.press_in(css("#plan"), "right")
  expect outline(tab) == ["7", "3", "3", "3"]
}

test "a drag by keyboard ends when the focus leaves the plan" {
  tab = open_to_lay_booths()
  tab.press_in(css("#plan"), "enter")
  expect tab.count(css(".piece")) == 1
  tab.focus("Booth size")
  expect tab.count(css(".piece")) == 0
}

test "a new exit isn't shown closed because it has the letter of one that was" {
  tab = open_with(empty_show())
  tab.click(css(".checks b", text: "Exit B closed"))
  click_square(tab, 14, 0)
  tab.click("Delete")
  tab.click("Exit")
  click_square(tab, 5, 6)
  expect tab.texts(css(".checks [aria-pressed=true] b")) == ["All exits open"]
}
