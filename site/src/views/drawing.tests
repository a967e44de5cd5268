import json
import test_tabs { BrowserTab, css }
import ../pages { open_with }
import ../rules/drawn { drawn_plan }
import ../rules/hall { Hall, Wall }
import ../rules/handmade { hall_with, hall_with_aisles, large_show, rect, small_show }
import ../rules/plan { Plan }
import ../rules/renumbering { renumber }
import ../rules/sample { sample_plan }

with test_tabs

test "the drawing shows who goes where, the dead end and the sealed floor" {
  tab = open_with(small_show())
  expect tab.attribute(css(".piece", text: "2"), "transform") == "translate(6 1)"
  expect tab.count(css(".piece rect[width='6'][height='3']")) == 1
  expect tab.texts(css(".sign .load")) == ["120", "60"]
  expect tab.attribute(css(".band[data-exit=b][fill-opacity='0.52']"), "d") == "M7 0h5v1h-5z"
  expect tab.attribute(css(".dead-end"), "d") == "M4 1h2v1h-2zM4 2h2v1h-2zM4 3h2v1h-2z"
  expect tab.count(css(".trouble-area[d='M0 5h12v1h-12z']")) == 1
  expect tab.attribute(css(".pin", text: "1"), "transform") == "translate(5.5 5.5) scale(0.5)"
  expect tab.attribute(css("[data-exit=b] .sign"), "transform") == "translate(14.5 0.5)"
}

test "the plan and every map show both kinds of zone, with their names, under the findings" {
  var plan = small_show()
  plan.add_zone(:aisle, rect(0, 0, 12, 1), name: "Main")
  plan.add_zone(:keep_clear, rect(4, 1, 2, 3), name: "Queue")
  tab = open_with(plan)
  expect tab.attribute(css(".zone[data-kind=keep_clear]"), "transform") == "translate(4 1)"
  expect tab.count(css(".zone[data-kind=aisle] rect[width='11.6'][height='0.6']")) == 1
  for finding in [".dead-end", ".trouble-area", ".route", ".pin"] {
    expect tab.count(css(".zone ~ {finding}")) > 0 and tab.count(css("{finding} ~ .zone")) == 0
  }

  for (screen, maps) in [("Plan", 1), ("Report", 3)] {
    tab.click(screen)
    expect tab.count(css(".zone")) == 2 * maps
    expect tab.texts(css(".zone-name")).join(" ") == List.filled(maps, "Main Queue").join(" ")
    expect ["Aisle", "Keep clear"].all(it => tab.texts(css(".legend li")).has(it))
  }
}

test "names keep off each other and off an obstacle, where aisles cross or lie on one another" {
  var plan = hall_with_aisles()
  plan.add_zone(:keep_clear, rect(0, 12, 48, 6))
  plan.add(:obstacle, rect(22, 3, 4, 3))
  for zone in copy plan.zones { plan.rename_zone(zone.id, "Avenue {zone.id}") }
  tab = open_with(plan)
  tab.resize(1400, 900)
  boxes = tab.bounding_boxes(css(".zone-name, .piece rect"))
  expect boxes.size == 8
  for i, box in boxes { expect not boxes[..i].any(other => other.overlaps(box)) }
}

test "a name is shown however long it is, and however small its zone" {
  var plan = hall_with(each(6, 120), 6, [])
  name = each("A", "Keep free ".repeat(40).trim())
  for _ in 0..2 { plan.add_zone(:keep_clear, rect(5, 5, 1, 1), name: name) }
  expect open_with(plan).texts(css(".zone-name")) == [name, name]
}

fn expect_number_inside(tab: BrowserTab, drawing: Str, x: Int, y: Int) {
  booth = "{drawing} .piece[transform='translate({x} {y})']"
  outline = tab.bounding_box(css("{booth} rect"))
  number = tab.bounding_box(css("{booth} text", text: "8888"))
  expect outline.x < number.x and number.x + number.width < outline.x + outline.width
  expect outline.y < number.y and number.y + number.height < outline.y + outline.height
  expect number.width > outline.width / 2.0
}

// The page lays none under 2 m, but a file may have one.
test "four digits fit inside the smallest booths, on the plan and in the report" {
  set_time_limit(120s)
  var plan = sample_plan()
  (width, depth) = each((2, 2), (2, 3), (3, 2), (3, 3), (1, 1))
  plan.add(:booth, rect(24, 9, width, depth), name: "Kiln")
  renumber(edit plan, [plan.pieces[72].tag], 8888, 1)
  tab = open_with(plan)
  tab.resize(1400, 900)
  expect_number_inside(tab, "#plan", 24, 9)
  tab.click("Report")
  for map in [1, 2] { expect_number_inside(tab, ".map:nth-child({map})", 24, 9) }
}

// Every sign is whole, is at least 20 pixels tall, and has no pin or other sign on it.
fn expect_legible_signs(tab: BrowserTab, drawing: Str, plan: Plan) {
  frame = tab.bounding_box(css(drawing))
  var others = tab.texts(css("{drawing} .pin"))
    .map(number => tab.bounding_box(css("{drawing} .pin", text: number)))
  expect not others.is_empty()
  for exit in plan.exits {
    sign = tab.bounding_box(css("{drawing} [data-exit={exit.letter.name}] .sign rect"))
    expect not others.any(other => other.overlaps(sign))
    expect sign.height >= 20.0
    expect frame.x <= sign.x <= frame.x + frame.width - sign.width
    expect frame.y <= sign.y <= frame.y + frame.height - sign.height
    others.push(sign)
  }
}

// The report's first map is large, and the rest are all like its second.
fn expect_legible_everywhere(plan: Plan) {
  tab = open_with(plan)
  tab.resize(1400, 900)
  expect_legible_signs(tab, "#plan", plan)
  tab.click("Report")
  for map in [1, 2] {
    expect_legible_signs(tab, ".map:nth-child({map}) .drawing", plan)
  }
}

test "in the largest hall, all twelve signs can be read, and no pin covers one" {
  set_time_limit(120s)
  expect_legible_everywhere(large_show())
}

test "signs can be read in a hall of any shape, even with its exits crowded at one corner" {
  set_time_limit(120s)
  (width, depth) = each((6, 6), (120, 6), (6, 120), (54, 36))
  exits = [Wall.north, Wall.west].flat_map(wall => [1, 2, 3].map(start => (wall, start, 1)))
  expect_legible_everywhere(hall_with(width, depth, exits, visitors: 12_000))
}

// No pin's circle reaches into another's.
fn expect_clear_pins(tab: BrowserTab) {
  expect tab.count(css(".pin")) == tab.count(css(".trouble li"))
  if tab.count(css(".pin")) == 0 { return }
  circles = tab.bounding_boxes(css(".pin circle"))
  for i, circle in circles {
    for other in circles[..i] {
      expect (circle.x - other.x).hypot(circle.y - other.y) >= circle.width
    }
  }
}

test "an aisle that's both a dead end and too narrow shows both its numbers" {
  var plan = hall_with(12, 11, [(:west, 0, 3), (:east, 0, 3)])
  for x in [0, 7] { plan.add(:obstacle, rect(x, 3, 5, 8)) }
  tab = open_with(plan)
  expect tab.texts(css(".trouble b")) == ["Dead end of 8 m", "Aisle of only 2 m"]
  expect_clear_pins(tab)
}

test "a pin that has no room on its own spot is tied to it by a line" {
  tab = open_with(hall_with(60, 8, [(:north, 30, 1), (:north, 31, 1)], visitors: 1000))
  expect tab.texts(css(".trouble b")) == ["Exit A is overloaded", "Exit B is overloaded"]
  expect ["x1", "y1", "x2", "y2"].map(name => tab.attribute(css(".leaders line"), name) else "")
    == ["31", "0", "32", "1"]
  expect_clear_pins(tab)
}

// Pins grow with the hall, so a wider one crowds them.
test "no pin covers another on drawn plans, in a hall of any width" {
  set_time_limit(120s)
  tab = open_with(small_show())
  for seed in u32(0)..12 {
    plan = drawn_plan(seed)
    for width in [plan.hall.width, 60, 120] {
      tab.store(:local, "plan", json.encode(plan.resized(Hall { ..plan.hall, width })))
      expect_clear_pins(tab)
    }
  }
}
