import test_tabs { css }
import ../pages { click_square, open_with, saved_plan, table_lines, table_rows }
import ../rules/hall { Wall }
import ../rules/handmade { hall_with, rect, room_with_opening, small_show }
import ../rules/sample { sample_plan }

with test_tabs

test "the report has the limits, every check with its trouble, and the booths" {
  tab = open_with(small_show())
  tab.click("Report")
  expect tab.texts(css(".facts dd"))
    == ["12 × 6 m", "300", "120", "A 120 · B 120", "9 m", "3 m", "1 m", "2 m", "0 m"]
  expect table_lines(tab, table: ".check-table") == [
    "All exits open|8.5 m|3 m|A 120 · B 60|120|2",
    "Exit A closed|▲ 12 m|▲ 11 m|▲ B 180|120|6",
    "Exit B closed|▲ 12 m|▲ 11 m|▲ A 180|120|5",
  ]
  expect tab.texts(css(".sign .load")) == ["120", "60", "closed", "180", "180", "closed"]
  expect tab.count(css(".pin")) == 13 and tab.count(css(".trouble li")) == 13
  tab.set_printing(true)
  expect tab.texts(css(".booth-table td b")) == ["1", "2", "3", "4", "5"]
}

test "the report has a dead end with a pillar in its mouth, and says what would hide one" {
  var plan = room_with_opening(5)
  plan.add(:obstacle, rect(12, 9, 1, 1))
  tab = open_with(plan)
  tab.click("Report")
  expect table_rows(tab, table: ".check-table").map(row => (row[2], row[5]))
    == List.filled<(Text, Text)>(3, ("▲ 15.4 m", "1"))
  expect tab.has_text(css(".report"), "Anything else that splits an opening makes two ways out")
}

test "exits that touch are closed one at a time, and the report says that spacing isn't checked" {
  tab = open_with(hall_with(8, 6, [(:west, 0, 3), (:west, 3, 3)], visitors: 48))
  tab.click("Report")
  expect table_rows(tab, table: ".check-table").map(row => row[3])
    == ["A 24 · B 24", "B 48", "A 48"]
  expect tab.has_text(css(".report"), "The page doesn't check how far apart exits are.")
}

test "an exit behind a narrow opening counts all its doors, and the report says so" {
  var plan = hall_with(12, 8, [(:north, 1, 10)])
  for x in [0, 7] { plan.add(:obstacle, rect(x, 3, 5, 1)) }
  tab = open_with(plan)
  tab.click("Report")
  expect tab.texts(css(".facts dd"))[3] == "A 1600"
  expect tab.has_text(
    css(".report"),
    "An exit counts all its doors, however narrow the way to them.",
  )
}

test "the sample's dead ends and its one long walk are marked, but not a walk at the limit" {
  set_time_limit(120s)
  var plan = sample_plan()
  plan.limits.clear_at_exits = 4
  tab = open_with(plan)
  tab.click("Report")
  tab.set_printing(true)
  rows = table_rows(tab, table: ".check-table").map(row => (row[1], row[2]))
  expect rows.map(row => row.0) == ["32.9 m", "36 m", "36 m", "▲ 38 m", "36 m"]
  expect rows.map(row => row.1) == List.filled<Text>(5, "▲ 12 m")
  expect tab.count(css(".check-table .over")) == 6
}

test "no line breaks between an exit's letter and its load, however narrow the table" {
  set_time_limit(120s)
  exits = Wall.all.flat_map(wall => [1, 4, 7].map(start => (wall, start, 2)))
  tab = open_with(hall_with(10, 10, exits, visitors: 3900))
  tab.click("Report")
  for width in [360, 700, 1000] {
    tab.resize(width, 800)
    heights = tab.bounding_boxes(css(".check-table td:nth-child(4) .figure")).map(box => box.height)
    expect heights.size == 12 + 12 * 11 and heights.all(height => height < 25.0)
  }
}

test "keys don't change the plan while the report is open" {
  tab = open_with(small_show())
  click_square(tab, 1, 2)
  tab.click("Report")
  tab.press("delete")
  expect saved_plan(tab) == small_show()
}
