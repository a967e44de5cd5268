import test_tabs { BrowserTab, becomes_true, css, wait }
import ../pages { empty_show, open_with, saved_areas }
import ../rules/sketches { rect }

with test_tabs

// There's room for a row of four along the south wall. A second row would block the aisle.
fn start_filling() -> BrowserTab {
  var plan = empty_show()
  plan.add(:booth, rect(0, 3, 3, 3))
  tab = open_with(plan)
  tab.click("Fit more booths")
  tab
}

test "a block grows as far as it safely can, and is undone in one step" {
  tab = start_filling()
  wait(1s)
  expect saved_areas(tab)
    == [rect(0, 3, 3, 3), rect(3, 3, 3, 3), rect(6, 3, 3, 3), rect(9, 3, 3, 3)]
  expect tab.is_visible("Added 3 booths, with no new trouble.")
  expect tab.texts(css(".impact .badge")) == ["+3 booths"]
  tab.click("Fit more booths")
  wait(1s)
  expect tab.is_visible("No block has room for another booth of 3 × 3 m without more trouble.")
  tab.click("Undo")
  expect saved_areas(tab).size == 1
}

test "Stop keeps what has been added, and Undo ends the filling too" {
  (button, left) = each(("Stop fitting", 2), ("Undo", 1))
  tab = start_filling()
  while saved_areas(tab).size < 2 { wait(1ms) }
  tab.click(button)
  wait(1s)
  expect saved_areas(tab).size == left
}
