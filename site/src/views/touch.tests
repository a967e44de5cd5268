// Fingers on the plan, on a phone.
import random
import test_tabs { BoundingBox, BrowserTab, css, wait }
import ../pages { click_square, empty_show, open_with, saved_areas, saved_plan }
import ../rules/handmade { hall_with, rect }
import ../rules/plan { Plan }
import ../rules/sample { sample_plan }
import ../state/editor { Tool }

with test_tabs

fn open_on_phone(plan: Plan, tool: Tool) -> BrowserTab {
  tab = open_with(plan)
  tab.resize(390, 800)
  tab.click(tool.label)
  tab
}

fn put(tab: BrowserTab, finger: Int, x: Int, y: Int) {
  tab.finger_down(css("#plan"), F64(x) + 0.5, F64(y) + 0.5, finger: finger)
}

fn slide(tab: BrowserTab, finger: Int, x: Int, y: Int) {
  tab.finger_move(css("#plan"), F64(x) + 0.5, F64(y) + 0.5, finger: finger)
}

fn lift(tab: BrowserTab, fingers: [Int]) {
  for finger in fingers { tab.finger_up(finger: finger) }
}

test "a pinch on a booth zooms in, and doesn't move it" {
  set_time_limit(120s)
  tab = open_on_phone(sample_plan(), :select)
  put(tab, 1, 20, 17)
  put(tab, 2, 20, 22)
  slide(tab, 1, 20, 14)
  slide(tab, 2, 20, 25)
  lift(tab, [1, 2])
  expect saved_plan(tab) == sample_plan() and tab.is_disabled("Undo")
  expect tab.is_enabled("Zoom out")
}

test "a second finger gives back the selection that the first one took" {
  set_time_limit(120s)
  tab = open_on_phone(sample_plan(), :select)
  click_square(tab, 26, 0)
  put(tab, 1, 20, 17)
  expect tab.texts(css(".inspector h2")) == ["Booth 45 6 × 6 m"]
  put(tab, 2, 20, 22)
  lift(tab, [1, 2])
  expect tab.texts(css(".inspector h2")) == ["Exit A north wall"]
}

test "with each tool a pinch zooms in, and the hall stays empty" {
  set_time_limit(120s)
  plan = hall_with(54, 36, [])
  tab = open_on_phone(plan, Tool.all[each(0..7)])
  put(tab, 1, 20, 17)
  put(tab, 2, 26, 17)
  slide(tab, 1, 14, 17)
  slide(tab, 2, 32, 17)
  lift(tab, [1, 2])
  expect saved_plan(tab) == plan and tab.is_enabled("Zoom out")
}

test "a finger that slides before a pinch, or after it, lays nothing, but the next touch does" {
  set_time_limit(120s)
  (first_up, last_up) = each((1, 2), (2, 1))
  tab = open_on_phone(hall_with(54, 36, []), :booths)
  put(tab, 1, 20, 17)
  slide(tab, 1, 17, 17)
  expect tab.count(css(".piece")) == 2
  put(tab, 2, 26, 17)
  slide(tab, 2, 32, 17)
  lift(tab, [first_up])
  slide(tab, last_up, 24, 20)
  expect tab.count(css(".piece")) == 0
  lift(tab, [last_up])
  expect saved_areas(tab) == []
  wait(1s)
  put(tab, 1, 25, 18)
  lift(tab, [1])
  expect saved_areas(tab) == [rect(25, 18, 3, 3)]
}

// There's a booth, a zone or an exit under most of the plan.
fn busy_show() -> Plan {
  var plan = empty_show()
  plan.add(:booth, rect(1, 1, 4, 4))
  plan.add_zone(:aisle, rect(6, 0, 4, 6))
  plan
}

// Up to three fingers come, slide and go in a drawn order. The first may slide alone, but stays
// until there's a second. `check` is called after each step from then on.
fn play_touch(tab: BrowserTab, seed: u32, check: fn()) {
  var rng = random.new(seed), down = List<Int>(), has_had_two = false, steps = 0
  loop {
    finger = 1 + rng.below(3)
    (x, y) = (F64(60 + rng.below(240)), F64(70 + rng.below(150)))
    steps += 1
    if not down.has(finger) {
      if has_had_two and steps > 8 { continue }
      tab.finger_down(css(".board"), x, y, finger: finger)
      down.push(finger)
    } else if has_had_two and (steps > 8 or rng.below(3) == 0) {
      tab.finger_up(finger: finger)
      down.retain(it => it != finger)
    } else {
      tab.finger_move(css(".board"), x, y, finger: finger)
    }

    if down.size > 1 { has_had_two = true }
    if has_had_two { check() }
    if down.is_empty() { return }
  }
}

test "no touch that has had two fingers draws, moves or selects anything, with any tool" {
  set_time_limit(120s)
  position = each(0..7)
  tab = open_on_phone(busy_show(), :select)
  tab.set_reduced_motion(true)
  click_square(tab, 7, 3)
  tab.click(Tool.all[position].label)

  // Picking a tool that draws lets go of the zone.
  selected = if Tool.all[position] is :select | :pan { 1 } else { 0 }
  for seed in 0..5 {
    play_touch(tab, u32(position * 5 + seed), () => {
      expect saved_plan(tab) == busy_show() and tab.count(css(".proposed rect")) == 0
      expect tab.count(css(".selected rect")) == selected
      expect tab.count(css(".selected rect[x='6']")) == selected
    })

    tab.press_in(css("#plan"), "0")
  }

  expect tab.is_disabled("Undo")
}

test "a second finger that's off the plan abandons a drag too, and so does one that came first" {
  (on_plan, beside) = each((1, 2), (2, 1))
  tab = open_on_phone(empty_show(), :booths)
  for finger in [1, 2] {
    if finger == on_plan {
      put(tab, finger, 2, 2)
    } else {
      tab.finger_down(css(".caption"), 20.0, 20.0, finger: finger)
    }
  }

  lift(tab, [beside])
  slide(tab, on_plan, 6, 2)
  lift(tab, [on_plan])
  expect saved_areas(tab) == []
}

// The hall is so shallow that its frame has room above and below it. A finger that's 20 pixels down
// is there, and one that's 145 down is on the plan.
fn box_after_pinch(tool: Tool, first_y: F64, second_y: F64) -> BoundingBox {
  tab = open_on_phone(hall_with(54, 12, []), tool)
  tab.finger_down(css(".board"), 120.0, first_y)
  tab.finger_down(css(".board"), 180.0, second_y, finger: 2)
  tab.finger_move(css(".board"), 300.0, second_y, finger: 2)
  tab.finger_move(css(".board"), 40.0, first_y)
  wait(1s)
  lift(tab, [1, 2])
  expect tab.is_enabled("Zoom out") and saved_areas(tab) == []
  box = tab.bounding_box(css("#plan"))
  tab.close()
  box
}

test "a pinch zooms just as it does with Pan, even if one finger is beside the hall" {
  set_time_limit(120s)
  (first_y, second_y) = each((145.0, 145.0), (145.0, 20.0), (20.0, 145.0))
  expect box_after_pinch(:booths, first_y, second_y) == box_after_pinch(:pan, first_y, second_y)
}

// The finger goes past the frame's edge on its way.
test "a finger that draws doesn't pan the zoomed plan, and two quick taps don't zoom it" {
  set_time_limit(120s)
  tab = open_on_phone(hall_with(54, 36, []), :obstacle)
  tab.set_reduced_motion(true)
  tab.click("Zoom in")
  box = tab.bounding_box(css("#plan"))
  put(tab, 1, 25, 17)
  slide(tab, 1, 28, 34)
  expect tab.bounding_box(css("#plan")) == box
  slide(tab, 1, 30, 20)
  lift(tab, [1])
  for _ in 0..2 {
    put(tab, 1, 22, 15)
    lift(tab, [1])
  }

  wait(1s)
  expect saved_areas(tab) == [rect(25, 17, 6, 4), rect(22, 15, 1, 1)]
  expect tab.bounding_box(css("#plan")) == box
}

test "a pinch starts from where the first finger has slid to, and not from where it landed" {
  set_time_limit(120s)
  [slid, unslid] = [(Tool.booths, 60.0), (Tool.pan, 150.0)].map(((tool, first_x)) => {
    tab = open_on_phone(hall_with(54, 36, []), tool)
    tab.set_reduced_motion(true)
    tab.click("Zoom in")
    tab.finger_down(css(".board"), first_x, 145.0)
    tab.finger_move(css(".board"), 150.0, 145.0)
    tab.finger_down(css(".board"), 230.0, 145.0, finger: 2)
    tab.finger_move(css(".board"), 110.0, 145.0)
    wait(1s)
    lift(tab, [1, 2])
    box = tab.bounding_box(css("#plan"))
    tab.close()
    box
  }) else panic("there are two")

  expect slid == unslid
}
