// Fingers on the plan, on a phone.
import test_tabs { BrowserTab, css, wait }
import ../pages { open_with, saved_areas, saved_plan }
import ../rules/plan { Plan }
import ../rules/sample { sample_plan }
import ../rules/sketches { hall_with, rect }
import ../state/editor { Tool }

with test_tabs

fn open_on_phone(plan: Plan, tool: Tool) -> BrowserTab {
  tab = open_with(plan)
  tab.resize(390, 800)
  tab.click(tool.label)
  tab
}

fn put(tab: BrowserTab, finger: Int, x: Int, y: Int) {
  tab.finger_down(css("#plan"), F64(x) + 0.5, F64(y) + 0.5, finger: finger)
}

fn slide(tab: BrowserTab, finger: Int, x: Int, y: Int) {
  tab.finger_move(css("#plan"), F64(x) + 0.5, F64(y) + 0.5, finger: finger)
}

fn lift(tab: BrowserTab, fingers: [Int]) {
  for finger in fingers { tab.finger_up(finger: finger) }
}

test "a pinch on a booth zooms in, and doesn't move it" {
  set_time_limit(120s)
  tab = open_on_phone(sample_plan(), :select)
  put(tab, 1, 20, 17)
  put(tab, 2, 20, 22)
  slide(tab, 1, 20, 14)
  slide(tab, 2, 20, 25)
  lift(tab, [1, 2])
  expect saved_plan(tab) == sample_plan() and tab.is_disabled("Undo")
  expect tab.is_enabled("Zoom out")
}

test "with each tool a pinch zooms in, and the hall stays empty" {
  set_time_limit(120s)
  plan = hall_with(54, 36, [])
  tab = open_on_phone(plan, Tool.all[each(0..7)])
  put(tab, 1, 20, 17)
  put(tab, 2, 26, 17)
  slide(tab, 1, 14, 17)
  slide(tab, 2, 32, 17)
  lift(tab, [1, 2])
  expect saved_plan(tab) == plan and tab.is_enabled("Zoom out")
}

test "a finger that slides before a pinch, or after it, lays nothing, but the next touch does" {
  set_time_limit(120s)
  (first_up, last_up) = each((1, 2), (2, 1))
  tab = open_on_phone(hall_with(54, 36, []), :booths)
  put(tab, 1, 20, 17)
  slide(tab, 1, 17, 17)
  expect tab.count(css(".piece")) == 2
  put(tab, 2, 26, 17)
  slide(tab, 2, 32, 17)
  lift(tab, [first_up])
  slide(tab, last_up, 24, 20)
  expect tab.count(css(".piece")) == 0
  lift(tab, [last_up])
  expect saved_areas(tab) == []
  wait(1s)
  put(tab, 1, 25, 18)
  lift(tab, [1])
  expect saved_areas(tab) == [rect(25, 18, 3, 3)]
}
