import test_tabs { css }
import ../pages { click_square, open_with, saved_plan }
import ../rules/sketches { hall_with, rect, room_with_opening, small_show }

with test_tabs

test "the report has the limits, every check with its trouble, and the booths" {
  tab = open_with(small_show())
  tab.click("Report")
  expect tab.texts(css(".facts dd"))
    == ["12 × 6 m", "300", "120", "A 120 · B 120", "9 m", "3 m", "1 m", "2 m", "0 m"]
  expect tab.texts(css(".check-table td")).chunks(6).map(row => row.join("|")) == [
    "All exits open|8.5 m|3 m|A 120 · B 60|120|2",
    "Exit A closed|12 m|11 m|B 180|120|6",
    "Exit B closed|12 m|11 m|A 180|120|5",
  ]
  expect tab.texts(css(".sign .load")) == ["120", "60", "closed", "180", "180", "closed"]
  expect tab.count(css(".pin")) == 13 and tab.count(css(".trouble li")) == 13
  tab.set_printing(true)
  expect tab.texts(css(".booth-table td b")) == ["1", "2", "3", "4", "5"]
}

test "the report has a dead end with a pillar in its mouth, and says what would hide one" {
  var plan = room_with_opening(5)
  plan.add(:obstacle, rect(12, 9, 1, 1))
  tab = open_with(plan)
  tab.click("Report")
  expect tab.texts(css(".check-table td")).chunks(6).map(row => (row[2], row[5]))
    == List.filled<(Text, Text)>(3, ("15.4 m", "1"))
  expect tab.has_text(css(".report"), "Anything else that splits an opening makes two ways out")
}

test "exits that touch are closed one at a time, and the report says that spacing isn't checked" {
  tab = open_with(hall_with(8, 6, [(:west, 0, 3), (:west, 3, 3)], visitors: 48))
  tab.click("Report")
  expect tab.texts(css(".check-table td")).chunks(6).map(row => row[3])
    == ["A 24 · B 24", "B 48", "A 48"]
  expect tab.has_text(css(".report"), "The page doesn't check how far apart exits are.")
}

test "keys don't change the plan while the report is open" {
  tab = open_with(small_show())
  click_square(tab, 1, 2)
  tab.click("Report")
  tab.press("delete")
  expect saved_plan(tab) == small_show()
}
