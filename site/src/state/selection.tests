import test_tabs { BrowserTab, css }
import ../pages {
  click_square, drag, empty_show, enter, open_with, saved_areas, saved_plan, start_drag,
}
import ../rules/handmade { rect }
import ../rules/sample { sample_plan }

with test_tabs

fn open_with_two_booths() -> BrowserTab {
  var plan = empty_show()
  plan.add(:booth, rect(2, 2, 3, 2))
  plan.add(:booth, rect(5, 2, 3, 2))
  open_with(plan)
}

test "a booth is dragged to a new place, but not onto another" {
  tab = open_with_two_booths()
  drag(tab, (6, 2), (4, 2))
  expect saved_areas(tab) == [rect(2, 2, 3, 2), rect(5, 2, 3, 2)]
  drag(tab, (6, 2), (8, 3))
  tab.press("r")
  expect saved_areas(tab) == [rect(2, 2, 3, 2), rect(7, 3, 2, 3)]
}

test "a lasso selects a block, which moves and is deleted as one" {
  tab = open_with_two_booths()
  drag(tab, (1, 1), (5, 2))
  drag(tab, (3, 3), (4, 3))
  tab.press("down")
  expect saved_areas(tab) == [rect(3, 3, 3, 2), rect(6, 3, 3, 2)]
  tab.press("delete")
  tab.press("delete")
  expect saved_areas(tab) == []
  tab.click("Undo")
  expect saved_areas(tab).size == 2
}

test "Shift adds a booth to the selection, and takes one out" {
  tab = open_with_two_booths()
  click_square(tab, 3, 2)
  tab.key_down("shift")
  click_square(tab, 6, 2)
  expect tab.count(css(".selected rect")) == 2
  click_square(tab, 3, 2)
  expect tab.attribute(css(".selected rect"), "x") == "5" and tab.is_disabled("Undo")
}

test "an exit is carried to another wall, and stays deleted if that's done in mid-drag" {
  tab = open_with_two_booths()
  drag(tab, (14, 0), (9, 7))
  expect saved_plan(tab).exits[1] == Exit { letter: :b, wall: :south, start: 9, doors: 1 }
  start_drag(tab, (9, 7), (7, 7))
  tab.press("delete")
  tab.pointer_up()
  expect saved_plan(tab).exits.size == 1
}

test "a block can be laid with the keyboard alone" {
  tab = open_with(empty_show())
  tab.press("b")
  tab.focus(css("#plan"))
  for key in ["up", "enter", "left", "enter"] { tab.press(key) }
  expect saved_areas(tab) == [rect(3, 2, 3, 3), rect(6, 2, 3, 3)]
}

test "Shift adds a second booth to the selection with the keyboard alone" {
  tab = open_with_two_booths()
  tab.focus(css("#plan"))
  for key in ["enter", "enter", "shift+left", "shift+left", "shift+enter", "enter"] {
    tab.press(key)
  }

  expect tab.count(css(".selected rect")) == 2
  expect saved_areas(tab) == [rect(2, 2, 3, 2), rect(5, 2, 3, 2)] and tab.count(css(".toast")) == 0
}

type Place = Int where 0 <= it < 4

// The cursor starts in the middle of the hall, on the third of four booths in a row.
test "the keyboard can pick any booths in or out, in any order, and moves none of them" (
  picks: [Place; 4],
) {
  set_time_limit(120s)
  var plan = empty_show()
  for place in 0..4 { plan.add(:booth, rect(2 + 2 * place, 3, 1, 1)) }
  tab = open_with(plan)
  tab.focus(css("#plan"))
  var cursor = 2, picked = List.filled(4, false)
  for place in picks {
    for _ in 0..2 * (place - cursor).abs() {
      tab.press(if place < cursor { "shift+left" } else { "shift+right" })
    }

    tab.press("shift+enter")
    (cursor, picked[place]) = (place, not picked[place])

    // Picking a booth also takes hold of it, until Enter lets go.
    if picked[place] { tab.press("enter") }
    for other, is_picked in picked {
      expect (tab.count(css(".selected rect[x='{2 + 2 * other}']")) == 1) == is_picked
    }
  }

  expect saved_plan(tab) == plan
}

test "turning a square booth changes nothing, so there's still a step to redo" {
  var plan = empty_show()
  for x in [2, 5] { plan.add(:booth, rect(x, 2, 2, 2)) }
  tab = open_with(plan)
  click_square(tab, 2, 2)
  for key in ["down", "ctrl+z", "r"] { tab.press(key) }
  expect tab.is_enabled("Redo") and tab.is_disabled("Undo")
}

test "the Pan tool moves the view, and not the booths" {
  tab = open_with_two_booths()
  tab.set_reduced_motion(true)
  tab.click("Zoom in")
  tab.click("Pan")
  left = tab.bounding_box(css("#plan")).x
  drag(tab, (6, 2), (7, 2))
  expect tab.bounding_box(css("#plan")).x > left and tab.is_disabled("Undo")
}

fn heading(tab: BrowserTab) -> List<Text> { tab.texts(css(".inspector h2")) }

test "the arrows move an exit only along its wall, and it stays selected if a move is refused" {
  set_time_limit(120s)
  tab = open_with(sample_plan())
  click_square(tab, 26, 0)
  tab.press("down")
  expect saved_plan(tab) == sample_plan() and tab.is_disabled("Undo")
  tab.press("right")
  expect saved_plan(tab).exits[0].start == 26 and tab.count(css(".toast")) == 0
  tab.press("right")
  expect tab.has_text(css(".toast"), "Nothing may stand in an exit's doorway.")
  expect heading(tab) == ["Exit A north wall"] and saved_plan(tab).exits[0].start == 26
}

test "an exit or a zone stays selected when a renumbering is undone" {
  tab = open_with_zones()
  click_square(tab, 0, 4)
  enter(tab, "First number", "7")
  (x, y, title) = each((0, 0, "Exit A west wall"), (2, 1, "Aisle 12 × 2 m"))
  click_square(tab, x, y)
  tab.click("Undo")
  expect saved_plan(tab).pieces[0].tag.number == 1 and heading(tab) == [title]
}

fn zone_areas(tab: BrowserTab) -> List<Rect> { saved_plan(tab).zones.map(zone => zone.area) }

test "a drag from a zone selects a block without it, and a click selects the zone alone" {
  set_time_limit(120s)
  var plan = sample_plan()
  for area in [rect(0, 24, 15, 6), rect(42, 27, 3, 9)] { plan.add_zone(:keep_clear, area) }
  tab = open_with(plan)
  drag(tab, (7, 26), (16, 26))
  expect heading(tab) == ["Booth 57 3 × 3 m"] and tab.count(css(".selected rect")) == 1
  click_square(tab, 7, 26)
  expect heading(tab) == ["Keep clear 15 × 6 m"] and tab.count(css(".selected rect")) == 1
  expect saved_plan(tab) == plan
}

// An aisle runs along the north wall, over both doorways. A newer zone crosses it, round a pillar.
fn open_with_zones() -> BrowserTab {
  var plan = empty_show()
  plan.add(:booth, rect(0, 4, 2, 2))
  plan.add(:obstacle, rect(6, 2, 1, 1))
  plan.add_zone(:aisle, rect(0, 0, 12, 2))
  plan.add_zone(:keep_clear, rect(5, 0, 3, 4))
  open_with(plan)
}

test "a click selects the newest zone, even over one that's selected or has been moved since" {
  tab = open_with_zones()
  click_square(tab, 2, 1)
  drag(tab, (6, 0), (6, 1))
  expect heading(tab) == ["Aisle 12 × 2 m"]
  expect zone_areas(tab) == [rect(0, 1, 12, 2), rect(5, 0, 3, 4)]
  click_square(tab, 6, 1)
  expect heading(tab) == ["Keep clear 3 × 4 m"]
}

test "a click on an obstacle, a doorway or bare floor lets go of a zone" {
  tab = open_with_zones()
  picks: List<(Int, Int, List<Text>)> = [
    (6, 2, ["Obstacle 1 1 × 1 m"]),
    (0, 0, ["Exit A west wall"]),
    (10, 4, []),
  ]
  for (x, y, expected) in picks {
    click_square(tab, 6, 1)
    click_square(tab, x, y)
    expect heading(tab) == expected and tab.count(css(".selected rect")) == expected.size
  }
}

test "Shift never puts a zone and a booth in one selection" {
  tab = open_with_zones()
  click_square(tab, 6, 1)
  tab.key_down("shift")
  for (x, y) in [(0, 4), (6, 1)] {
    click_square(tab, x, y)
    expect heading(tab) == ["Booth 1 2 × 2 m"] and tab.count(css(".selected rect")) == 1
  }
}

test "the keyboard selects a zone, moves it as far as a booth, and deletes it" {
  tab = open_with_zones()
  tab.focus(css("#plan"))
  for key in ["enter", "enter", "down", "left", "left", "left", "left"] { tab.press(key) }
  expect zone_areas(tab)[1] == rect(2, 1, 3, 4)
  expect tab.has_text(css(".toast"), "A booth stands there.")
  tab.press("delete")
  expect zone_areas(tab) == [rect(0, 0, 12, 2)] and saved_areas(tab).size == 2
  tab.click("Undo")
  expect zone_areas(tab)[1] == rect(2, 1, 3, 4)
}

test "a zone's name goes to that zone, and is undone in one step" {
  tab = open_with_zones()
  click_square(tab, 2, 1)
  for key in ["a", "k", "backspace", "b"] { tab.press_in("Name", key) }
  click_square(tab, 6, 1)
  expect tab.value("Name") == ""
  for name in ["Q", "Queue"] { tab.type("Name", name) }
  expect tab.texts(css(".zone-name")) == ["ab", "Queue"]
  tab.click("Undo")
  expect saved_plan(tab).zones.map(zone => zone.name) == ["ab", ""]
  tab.click("Undo")
  expect tab.count(css(".zone-name")) == 0 and tab.is_disabled("Undo")
}
