import test_tabs { css }
import ../pages { click_square, empty_show, enter, open_with, point, saved_plan }
import ../rules/handmade { small_show }

with test_tabs

test "the route that's drawn is the longest, or that of the square or booth pointed at" {
  tab = open_with(small_show())
  expect tab.texts(css(".route")) == ["8.5 m"]
  point(tab, 9, 0)
  expect tab.texts(css(".route")) == ["3 m"]
  expect tab.attribute(css(".route path"), "d") == "M9 0L10 0L11 0l1 0"
  point(tab, 1, 4)
  expect tab.attribute(css(".route path"), "d") == "M4 3L4 2L4 1L4 0L3 0L2 0L1 0L0 0l-1 0"
  point(tab, 1, 5)
  expect tab.count(css(".route")) == 0
}

test "a selected booth tells its walk in the check that's shown" {
  tab = open_with(small_show())
  click_square(tab, 1, 4)
  expect tab.is_visible("Its walk is 8 m, to Exit A.")
  tab.click(css(".checks b", text: "Exit A closed"))
  expect tab.is_visible("Its walk is 10 m, to Exit B.") and tab.texts(css(".route")) == ["10 m"]
  click_square(tab, 7, 4)
  expect tab.is_visible("It has no way out.")
}

test "a name goes to the booth that it was typed for, and is undone in one step" {
  tab = open_with(small_show())
  click_square(tab, 1, 2)
  for key in ["b", "o", "x", "backspace", "b"] { tab.press_in("Exhibitor", key) }
  click_square(tab, 7, 2)
  expect tab.value("Exhibitor") == ""
  tab.type("Exhibitor", "Eve")
  expect saved_plan(tab).pieces.map(piece => piece.name) == ["bob", "Eve", "", "", ""]
  tab.click("Undo")
  tab.click("Undo")
  expect saved_plan(tab) == small_show()
}

test "a name that's typed over on a later visit comes back with Undo" {
  tab = open_with(small_show())
  click_square(tab, 1, 2)
  tab.type("Exhibitor", "Eve")
  click_square(tab, 7, 2)
  click_square(tab, 1, 2)
  tab.type("Exhibitor", "x")
  tab.click("Undo")
  expect saved_plan(tab).pieces[0].name == "Eve"
}

test "a name that's retyped from its first letter comes back with Undo" {
  var plan = small_show()
  plan.rename(plan.pieces[0].tag, "E")
  tab = open_with(plan)
  click_square(tab, 1, 2)
  for name in ["E", "Eve"] { tab.type("Exhibitor", name) }
  expect tab.is_enabled("Undo")
  tab.click("Undo")
  expect saved_plan(tab) == plan
}

test "more doors let an exit take more people, but only as many as fit in its wall" {
  tab = open_with(empty_show())
  click_square(tab, -3, 0)
  for doors in ["3", "7"] { enter(tab, "Doors, each 1 m wide", doors) }
  expect tab.value("Doors, each 1 m wide") == "3"
  expect tab.texts(css(".exit-load .count"))[0].ends_with(" of 360")
}
