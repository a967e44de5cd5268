import test_tabs { BrowserTab, css }
import ../pages { click_square, drag, empty_show, open_with, saved_areas, saved_plan, start_drag }
import ../rules/sketches { rect }

with test_tabs

fn open_with_two_booths() -> BrowserTab {
  var plan = empty_show()
  plan.add(:booth, rect(2, 2, 3, 2))
  plan.add(:booth, rect(5, 2, 3, 2))
  open_with(plan)
}

test "a booth is dragged to a new place, but not onto another" {
  tab = open_with_two_booths()
  drag(tab, (6, 2), (4, 2))
  expect saved_areas(tab) == [rect(2, 2, 3, 2), rect(5, 2, 3, 2)]
  drag(tab, (6, 2), (8, 3))
  tab.press("r")
  expect saved_areas(tab) == [rect(2, 2, 3, 2), rect(7, 3, 2, 3)]
}

test "a lasso selects a block, which moves and is deleted as one" {
  tab = open_with_two_booths()
  drag(tab, (1, 1), (5, 2))
  drag(tab, (3, 3), (4, 3))
  tab.press("down")
  expect saved_areas(tab) == [rect(3, 3, 3, 2), rect(6, 3, 3, 2)]
  tab.press("delete")
  tab.press("delete")
  expect saved_areas(tab) == []
  tab.click("Undo")
  expect saved_areas(tab).size == 2
}

test "Shift adds a booth to the selection, and takes one out" {
  tab = open_with_two_booths()
  click_square(tab, 3, 2)
  tab.key_down("shift")
  click_square(tab, 6, 2)
  expect tab.count(css(".selected rect")) == 2
  click_square(tab, 3, 2)
  expect tab.attribute(css(".selected rect"), "x") == "5" and tab.is_disabled("Undo")
}

test "an exit is carried to another wall, and stays deleted if that's done in mid-drag" {
  tab = open_with_two_booths()
  drag(tab, (14, 0), (9, 7))
  expect saved_plan(tab).exits[1] == Exit { letter: :b, wall: :south, start: 9, doors: 1 }
  start_drag(tab, (9, 7), (7, 7))
  tab.press("delete")
  tab.pointer_up()
  expect saved_plan(tab).exits.size == 1
}

test "a block can be laid with the keyboard alone" {
  tab = open_with(empty_show())
  tab.press("b")
  tab.focus(css("#plan"))
  for key in ["up", "enter", "left", "enter"] { tab.press(key) }
  expect saved_areas(tab) == [rect(3, 2, 3, 3), rect(6, 2, 3, 3)]
}

test "Shift adds a second booth to the selection with the keyboard alone" {
  tab = open_with_two_booths()
  tab.focus(css("#plan"))
  for key in ["enter", "enter", "shift+left", "shift+left", "shift+enter", "enter"] {
    tab.press(key)
  }

  expect tab.count(css(".selected rect")) == 2
  expect saved_areas(tab) == [rect(2, 2, 3, 2), rect(5, 2, 3, 2)] and tab.count(css(".toast")) == 0
}

type Place = Int where 0 <= it < 4

// The cursor starts in the middle of the hall, on the third of four booths in a row.
test "the keyboard can pick any booths in or out, in any order, and moves none of them" (
  picks: [Place; 4],
) {
  set_time_limit(120s)
  var plan = empty_show()
  for place in 0..4 { plan.add(:booth, rect(2 + 2 * place, 3, 1, 1)) }
  tab = open_with(plan)
  tab.focus(css("#plan"))
  var cursor = 2, picked = List.filled(4, false)
  for place in picks {
    for _ in 0..2 * (place - cursor).abs() {
      tab.press(if place < cursor { "shift+left" } else { "shift+right" })
    }

    tab.press("shift+enter")
    (cursor, picked[place]) = (place, not picked[place])

    // Picking a booth also takes hold of it, until Enter lets go.
    if picked[place] { tab.press("enter") }
    for other, is_picked in picked {
      expect (tab.count(css(".selected rect[x='{2 + 2 * other}']")) == 1) == is_picked
    }
  }

  expect saved_plan(tab) == plan
}

test "turning a square booth changes nothing, so there's still a step to redo" {
  var plan = empty_show()
  for x in [2, 5] { plan.add(:booth, rect(x, 2, 2, 2)) }
  tab = open_with(plan)
  click_square(tab, 2, 2)
  for key in ["down", "ctrl+z", "r"] { tab.press(key) }
  expect tab.is_enabled("Redo") and tab.is_disabled("Undo")
}

test "the Pan tool moves the view, and not the booths" {
  tab = open_with_two_booths()
  tab.set_reduced_motion(true)
  tab.click("Zoom in")
  tab.click("Pan")
  left = tab.bounding_box(css("#plan")).x
  drag(tab, (6, 2), (7, 2))
  expect tab.bounding_box(css("#plan")).x > left and tab.is_disabled("Undo")
}
