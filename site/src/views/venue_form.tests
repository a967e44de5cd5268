import test_tabs { css }
import ../pages { enter, open_with, saved_plan }
import ../rules/handmade { small_show }

with test_tabs

test "each field sets its own figure, and the checks follow" {
  tab = open_with(small_show())
  tab.click("Hall and limits")
  enter(tab, "Title", "Seed Swap")
  enter(tab, "Visitors at once", "600")
  enter(tab, "Longest walk (m)", "7")
  enter(tab, "Longest dead end (m)", "4")
  enter(tab, "People per 1 m door", "200")
  enter(tab, "Narrowest aisle (m)", "2")
  enter(tab, "Widest dead end (m)", "5")
  expect saved_plan(tab).title == "Seed Swap"
  expect saved_plan(tab).limits
    == Limits { walk: 7, dead_end: 4, people_per_door: 200, narrowest_aisle: 2, widest_mouth: 5 }
  tab.click("Results")
  expect tab.texts(css(".exit-load .count")) == ["240 of 200", "120 of 200"]
  expect tab.texts(css(".trouble b"))[2..]
    == ["Exit A is overloaded", "Walk of 8.5 m", "Aisle of only 1 m"]
}

test "a blank or impossible entry changes nothing" {
  tab = open_with(small_show())
  tab.click("Hall and limits")
  for text in ["", "0", "-3", "2.5"] { enter(tab, "People per 1 m door", text) }
  enter(tab, "Hall width (m)", "121")
  expect saved_plan(tab) == small_show()
}

test "the hall can grow, but can't shrink past its booths" {
  tab = open_with(small_show())
  tab.click("Hall and limits")
  enter(tab, "Hall width (m)", "11")
  expect tab.value("Hall width (m)") == "12" and tab.count(css(".toast")) == 1
  enter(tab, "Hall width (m)", "14")
  enter(tab, "Hall depth (m)", "9")
  expect saved_plan(tab).hall == Hall { width: 14, depth: 9 }
}

test "the floor that's clear in front of exits is 0 to 20 m, and is outlined and reported" {
  tab = open_with(small_show())
  tab.click("Hall and limits")
  for text in ["20", "21", "-1"] { enter(tab, "Clear in front of exits (m)", text) }
  expect saved_plan(tab).limits.clear_at_exits == 20
  enter(tab, "Clear in front of exits (m)", "0")
  expect tab.count(css("rect.approach")) == 0
  enter(tab, "Clear in front of exits (m)", "4")
  outline = css("rect.approach[data-exit=b]")
  expect ["x", "y", "width", "height"].map(it => tab.attribute(outline, it) else "")
    == ["8", "0", "4", "1"]
  tab.click("Report")
  expect tab.texts(css(".facts dd")).last() == "4 m"
}
