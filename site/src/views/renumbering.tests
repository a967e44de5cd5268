// Renumbering on the page. Each test starts from the sample, unless it says otherwise.
import test_tabs { BrowserTab, css, wait }
import ../pages {
  choose, click_square, csv_rows, drag, empty_show, enter, last_download, open_file, open_with,
  saved_plan, table_lines,
}
import ../rules/handmade { booth, rect }
import ../rules/plan { Piece }
import ../rules/review { Review }
import ../rules/sample { sample_plan }

with test_tabs

const block = [(3, 6), (6, 6), (9, 6), (3, 9), (6, 9), (9, 9)]

fn open_with_block_selected() -> BrowserTab {
  tab = open_with(sample_plan())
  drag(tab, (2, 5), (11, 11))
  tab
}

fn renumber(tab: BrowserTab, first: Str, stride: Str = "1") {
  tab.type("First number", first)
  tab.type("Count by", stride)
  tab.click("Renumber")
}

// What the plan shows on the booths whose corners are there.
fn numbers_at(tab: BrowserTab, corners: [(Int, Int)]) -> Text {
  corners
    .map(((x, y)) => tab.texts(css("#plan .piece[transform='translate({x} {y})'] text"))[0])
    .join(" ")
}

fn is_just_selected(tab: BrowserTab, corners: [(Int, Int)]) -> Bool {
  tab.count(css(".selected rect")) == corners.size
    and corners.all(((x, y)) => tab.count(css(".selected rect[x='{x}'][y='{y}']")) == 1)
}

// The booths' numbers in the order of the CSV, which has to be that of the report too.
fn listed(tab: BrowserTab) -> Text {
  numbers = csv_rows(tab).map(row => row[0])
  tab.click("Report")
  expect tab.texts(css(".booth-table td b")) == numbers
  tab.click("Plan")
  numbers.join(" ")
}

test "a block is renumbered row by row, stays selected, and gets its numbers back with one Undo" {
  set_time_limit(120s)
  tab = open_with_block_selected()
  expect tab.value("First number") == "13" and tab.value("Count by") == "1"
  renumber(tab, "201")
  expect numbers_at(tab, block) == "201 202 203 204 205 206" and is_just_selected(tab, block)
  numbers = listed(tab)
  expect numbers.contains(" 11 12 19 20 ") and numbers.ends_with(" 70 201 202 203 204 205 206")
  tab.click("Undo")
  expect numbers_at(tab, block) == "13 14 15 16 17 18" and is_just_selected(tab, block)
  expect saved_plan(tab) == sample_plan() and tab.is_disabled("Undo")
  expect tab.value("First number") == "13"
}

fn on_long_dead_ends(rows: [List<Text>]) -> List<Text> {
  rows.filter(row => row[8] == "On a long dead end").map(row => row[0])
}

test "the whole hall is renumbered with no new trouble, and a second time makes no step to undo" {
  set_time_limit(120s)
  tab = open_with(sample_plan())
  expect on_long_dead_ends(csv_rows(tab)) == ["54", "55", "56", "70"]
  tab.click("Plan")
  drag(tab, (0, 0), (53, 35))
  expect tab.has_text(css(".inspector h2"), "72 selected")
  renumber(tab, "1")
  (sample, plan) = (sample_plan(), saved_plan(tab))
  expect plan.pieces[..15] == sample.pieces[..15] and plan.pieces[70..] == sample.pieces[70..]
  expect numbers_at(tab, [(15, 6), (3, 9)]) == "16 25"
  expect Review(plan).checks == Review(sample).checks
  tab.click("Renumber")
  expect saved_plan(tab) == plan
  for (button, expected) in [("Undo", sample), ("Redo", plan)] {
    expect tab.texts(css(".impact li"))[0] == "No new or worse trouble in any check"
    tab.click(button)
    expect saved_plan(tab) == expected and tab.is_disabled(button)
  }

  expect tab.texts(css(".impact li"))[0] == "No new or worse trouble in any check"
  rows = csv_rows(tab)
  expect rows.filter(row => row[1] != "").map(row => "{row[0]} {row[1]}")
    == ["41 Alder Looms", "42 Kiln & Co.", "63 Paper Mill", "64 Tin Fox"]
  expect on_long_dead_ends(rows) == ["54", "55", "56", "64"]
}

test "an aisle gets odd numbers on one side and even on the other, in whatever order it's picked" {
  set_time_limit(120s)
  tab = open_with(sample_plan())
  drag(tab, (4, 1), (49, 1))
  renumber(tab, "101", stride: "2")
  expect numbers_at(tab, [6, 9, 12, 15, 18, 21, 30, 33, 36, 39, 42, 45].map(x => (x, 0)))
    == "101 103 105 107 109 111 113 115 117 119 121 123"
  expect tab.value("Count by") == "2"
  click_square(tab, 9, 6)
  tab.key_down("shift")
  for x in [6, 3] { click_square(tab, x, 6) }
  tab.key_up("shift")
  expect tab.value("First number") == "13" and tab.value("Count by") == "1"
  renumber(tab, "102", stride: "2")
  expect numbers_at(tab, block) == "102 104 106 16 17 18"
  expect listed(tab).ends_with(" 70 101 102 103 104 105 106 107 109 111 113 115 117 119 121 123")
}

test "a booth takes its exhibitor to a number of four digits, and leaves its old one free" {
  set_time_limit(120s)
  tab = open_with(sample_plan())
  click_square(tab, 20, 17)
  expect tab.value("First number") == "45"
  renumber(tab, "1200")
  expect tab.texts(css(".inspector h2")) == ["Booth 1200 6 × 6 m"]
  expect csv_rows(tab).last()?.join("|") == "1200|Alder Looms|6 × 6 m|36|C|15.5|A|15.9|OK"
  tab.scroll_by(css("table"), 0.0, 9000.0)
  expect table_lines(tab).last() == "1200|Alder Looms|6 × 6 m|C|15.5 m|A|15.9 m|OK"
  tab.type(css("input[type=search]"), "1200")
  wait(1s)
  expect tab.texts(css("tbody td b")) == ["1200"]

  for item in ["Save to a file", "Open the sample"] { choose(tab, item) }
  tab.click("Replace")
  open_file(tab, last_download(tab))
  tab.click("Booths")
  click_square(tab, 24, 9)
  expect numbers_at(tab, [(18, 15), (24, 9)]) == "1200 45"
}

test "a first number that's out of range, isn't whole or is missing isn't accepted" {
  set_time_limit(120s)
  tab = open_with_block_selected()
  for first in ["0", "10000", "2.5", "201.5", ""] {
    tab.type("First number", "201")
    renumber(tab, first)
    expect tab.count(css("input:invalid")) == 1 and tab.is_disabled("Undo")
  }

  renumber(tab, "9994")
  expect numbers_at(tab, block) == "9994 9995 9996 9997 9998 9999"
}

test "a count past 9999, or onto a booth that isn't selected, is refused with the reason" {
  set_time_limit(120s)
  (first, stride, reason) = each(
    ("9995", "1", "Booth numbers go up to 9999."),
    ("9990", "2", "Booth numbers go up to 9999."),
    ("15", "1", "There's already a booth 19, and it isn't selected."),
  )
  tab = open_with_block_selected()
  renumber(tab, first, stride: stride)
  expect tab.has_text(css(".toast"), reason) and is_just_selected(tab, block)
  expect saved_plan(tab) == sample_plan() and tab.is_disabled("Undo")
}

test "there's no Renumber with only the stage, an exit or a zone selected" {
  set_time_limit(120s)
  var plan = sample_plan()
  plan.add_zone(:aisle, rect(24, 6, 6, 6))
  tab = open_with(plan)
  for (x, y, title) in [(3, 6, "Booth"), (3, 32, "Obstacle"), (26, 0, "Exit"), (26, 8, "Aisle")] {
    click_square(tab, x, y)
    expect tab.has_text(css(".inspector h2"), title)
    expect tab.is_visible("Renumber") == (title == "Booth")
  }
}

test "a booth that's selected after a renumbering stays selected through Undo and Redo" {
  set_time_limit(120s)
  tab = open_with_block_selected()
  drag(tab, (2, 5), (23, 11))
  renumber(tab, "13")
  tab.press_in(css("#plan"), "escape")
  click_square(tab, 15, 6)
  for (button, number) in [("Undo", "19"), ("Redo", "16")] {
    tab.click(button)
    expect is_just_selected(tab, [(15, 6)]) and tab.value("First number") == number
  }
}

// In an empty hall, with one booth under the cursor.
test "the keyboard alone renumbers a booth, keeps its focus, and deletes nothing from a field" {
  var plan = empty_show()
  plan.add(:booth, rect(5, 2, 3, 3))
  tab = open_with(plan)
  tab.focus(css("#plan"))
  for key in ["enter", "enter"] { tab.press(key) }
  enter(tab, "First number", "7")
  expect numbers_at(tab, [(5, 2)]) == "7" and tab.is_focused("First number")
  tab.type("First number", "8")
  for key in ["tab", "backspace", "tab", "enter"] { tab.press(key) }
  expect numbers_at(tab, [(5, 2)]) == "8" and tab.is_focused("Renumber")
  tab.press("ctrl+z")
  expect numbers_at(tab, [(5, 2)]) == "7"
}

test "a booth to which a file gave a number out of range still opens, and can be renumbered" {
  var plan = empty_show()
  plan.place(Piece { tag: booth(each(0, 12_345)), area: rect(5, 2, 3, 3) })
  tab = open_with(plan)
  click_square(tab, 5, 2)
  expect tab.value("First number") == ""
  renumber(tab, "1")
  expect numbers_at(tab, [(5, 2)]) == "1"
}
