import test_tabs { BrowserTab, css, wait }
import ../pages { csv_rows, empty_show, open_with, point, table_lines, table_rows }
import ../rules/handmade { hall_with, lone_booth, rect, small_show }
import ../rules/plan { Plan }
import ../rules/sample { sample_plan }

with test_tabs

fn open_list(plan: Plan) -> BrowserTab {
  tab = open_with(plan)
  tab.click("Booth list")
  tab
}

test "each booth is listed with both its walks, and what's wrong with them" {
  tab = open_list(small_show())
  expect tab.is_visible("5 booths on 42 m², 58% of the hall")
  expect table_lines(tab) == [
    "1||4 × 3 m|A|1 m|B|8.5 m|OK",
    "2||6 × 3 m|B|1 m|A|6.5 m|OK",
    "3||6 × 1 m|A|8 m|B|10 m|Second exit too far",
    "4||4 × 1 m||none||none|No way out",
    "5||2 × 1 m||none||none|No way out",
  ]
}

test "a booth is flagged for a long dead end, a long walk, or having only one exit" {
  set_time_limit(120s)
  var plan = small_show()
  plan.limits.dead_end = 2
  expect table_lines(open_list(plan))[2].ends_with("|On a long dead end")
  plan.limits.walk = 7
  expect table_lines(open_list(plan))[2].ends_with("|Too far")
  plan.remove_exit(:a)
  expect table_lines(open_list(plan))[1] == "2||6 × 3 m|B|1 m||none|No second exit"
}

test "the download has the same figures, and no name can run as a formula" {
  var plan = small_show()
  plan.rename(plan.pieces[0].tag, "=Bolt, Inc")
  rows = csv_rows(open_with(plan))
  expect rows.size == 5
  expect rows[0] == ["1", "'=Bolt, Inc", "4 × 3 m", "12", "A", "1", "B", "8.5", "OK"]
}

test "the CSV has a byte-order mark, a heading, CR LF, and blanks where there's no way out" {
  tab = open_list(lone_booth())
  tab.click("Download CSV")
  expect tab.downloads()[0].body == concat([
    "\u{feff}Booth,Exhibitor,Size,Area (m²),Nearest exit,Walk (m),Second exit,Second walk (m),Way out\r\n",
    "1,Kiln,3 × 3 m,9,,,,,No way out\r\n",
  ])
}

test "verdicts are sorted, searched and filtered by their words" {
  tab = open_list(small_show())
  tab.click(css("th button", text: "Way out"))
  expect table_rows(tab).map(row => row[0]) == ["4", "5", "1", "2", "3"]
  tab.type(css("input[type=search]"), "second exit too")
  wait(1s)
  expect table_rows(tab).map(row => row[0]) == ["3"]
  tab.type(css("input[type=search]"), "")
  wait(1s)
  for step in ["Filter by Way out", "No way out"] { tab.click(step) }
  expect table_rows(tab).map(row => row[0]) == ["4", "5"]
}

test "a booth in front of an exit is flagged on the plan, in the list and in the CSV" {
  set_time_limit(120s)
  var plan = sample_plan()
  plan.limits.clear_at_exits = 4
  tab = open_with(plan)
  expect tab.texts(css(".trouble b")) == ["1 booth in front of exit B", "Dead end of 12 m"]
  expect tab.count(css(".trouble-area[d='M50 11h1v1h-1z']")) == 1
  flagged = csv_rows(tab).filter(row => row[8] == "In front of an exit")
  expect flagged.map(row => row[0]) == ["36"]
  tab.type(css("input[type=search]"), "in front")
  wait(1s)
  expect table_lines(tab).size == 1 and table_lines(tab)[0].starts_with("36|")
  expect table_lines(tab)[0].ends_with("|In front of an exit")
}

test "an empty list says what to do" {
  expect open_list(empty_show()).is_visible("There are no booths yet. Lay some on the plan.")
}

test "a booth's tie goes to the earliest letter in the list, the CSV, the report and the plan" {
  set_time_limit(120s)
  var plan = hall_with(9, 9, [(:east, 3, 3), (:south, 3, 3), (:north, 3, 3)])
  plan.add(:booth, rect(3, 3, 3, 3))
  tab = open_list(plan)
  expect table_lines(tab) == ["1||3 × 3 m|A|3 m|B|3 m|OK"]
  expect csv_rows(tab)[0][4..8] == ["A", "3", "B", "3"]
  tab.click("Report")
  expect table_rows(tab, table: ".booth-table")[0][3..7] == ["A", "3 m", "B", "3 m"]
  tab.click("Plan")
  point(tab, 4, 4)
  expect tab.attribute(css(".route path"), "d") == "M6 3L7 3L8 3l1 0"
}
