// The example in README.md. If a figure changes here, change it there too.
import test_tabs { BrowserTab, becomes_true, css, open_tab }
import ./pages { choose, csv_rows, drag, enter, point, table_lines }

with test_tabs

fn loads(tab: BrowserTab) -> List<Text> { tab.texts(css(".exit-load .count")) }

// The longest walk, the longest dead end and the people cut off.
fn figures(tab: BrowserTab) -> List<Text> { tab.texts(css(".figures dd")) }

fn totals(tab: BrowserTab) -> List<Text> { tab.texts(css(".caption b")) }

fn has_no_trouble(tab: BrowserTab) -> Bool {
  tab.texts(css(".checks small")) == ["No trouble", "No trouble", "No trouble"]
}

test "the example in README.md runs as shown" {
  set_time_limit(120s)

  // 1. Enter the hall.
  tab = open_tab("/")
  choose(tab, "New empty hall")
  tab.click("Hall and limits")
  enter(tab, "Visitors at once", "400")
  enter(tab, "Hall width (m)", "30")
  enter(tab, "Hall depth (m)", "21")
  enter(tab, "Longest walk (m)", "40")
  tab.click("Results")

  // 2. Draw the exits.
  tab.click("Exit")
  drag(tab, (0, 9), (0, 11))
  drag(tab, (29, 9), (29, 11))
  expect loads(tab) == ["200 of 480", "200 of 480"] and figures(tab)[0] == "18.8 m"

  // 3. Lay a block.
  tab.click("Booths")
  drag(tab, (3, 3), (26, 8))
  expect totals(tab) == ["16 booths on 144 m², 22% of the hall"]
  expect figures(tab)[0] == "21.7 m" and has_no_trouble(tab)

  // 4. Try one more booth.
  point(tab, 9, 0)
  expect tab.texts(css(".impact h2")) == ["If you do this +1 booth"]
  expect tab.texts(css(".impact .danger"))[..3] == [
    "Breaks a limit: 1 booth with no way out",
    "Breaks a limit: Dead end of 13.9 m",
    "Breaks a limit: Dead end of 22.9 m",
  ]
  expect loads(tab) == ["189 of 480", "211 of 480"]

  // 5. Let the planner fit more.
  tab.click("Aisle")
  drag(tab, (0, 9), (29, 11))
  tab.click("Fit more booths")
  expect becomes_true(60s, () => tab.is_visible("Added 8 booths, with no new trouble."))
  expect totals(tab) == ["24 booths on 216 m², 34% of the hall"]

  // 6. Close an exit.
  tab.click(css(".checks b", text: "Exit A closed"))
  expect loads(tab) == ["closed", "400 of 480"] and figures(tab)[0] == "36.7 m"
  expect has_no_trouble(tab)

  // 7. Hand it to the venue.
  rows = csv_rows(tab)
  expect rows.size == 24 and rows.all(row => row[8] == "OK")
  expect rows[0].join(",") == "1,,3 × 3 m,9,A,5.9,B,30.9,OK"
  tab.click("Report")
  expect table_lines(tab, table: ".check-table") == [
    "All exits open|21.7 m|6 m|A 200 · B 200|0|0",
    "Exit A closed|36.7 m|6 m|B 400|0|0",
    "Exit B closed|36.7 m|6 m|A 400|0|0",
  ]
}
