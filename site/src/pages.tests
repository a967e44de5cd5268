// Helpers for the tests that open the page.
import csv
import json
import test_tabs { BrowserTab, css, open_blank_tab }
import ./rules/handmade { small_show }
import ./rules/plan { Plan }
import ./rules/rect { Rect }

pub fn open_with(plan: Plan) -> BrowserTab {
  tab = open_blank_tab()
  tab.store(:local, "plan", json.encode(plan))
  tab.visit("/")
  tab
}

// An empty hall with a door at each end of its top row, and one visitor to a square.
pub fn empty_show() -> Plan {
  var plan = small_show()
  plan.remove(plan.pieces.map(piece => piece.tag))
  plan.visitors = 72
  plan.limits.walk = 30
  plan
}

pub fn point(tab: BrowserTab, x: Int, y: Int) {
  tab.point_at(css("#plan"), F64(x) + 0.5, F64(y) + 0.5)
}

pub fn start_drag(tab: BrowserTab, from: (Int, Int), to: (Int, Int)) {
  point(tab, from.0, from.1)
  tab.pointer_down()
  point(tab, to.0, to.1)
}

pub fn drag(tab: BrowserTab, from: (Int, Int), to: (Int, Int)) {
  start_drag(tab, from, to)
  tab.pointer_up()
}

pub fn click_square(tab: BrowserTab, x: Int, y: Int) { drag(tab, (x, y), (x, y)) }

pub fn saved_plan(tab: BrowserTab) -> Plan {
  json.try_decode<Plan>(tab.stored(:local, "plan") else "") else panic("no plan is saved")
}

pub fn saved_areas(tab: BrowserTab) -> List<Rect> {
  saved_plan(tab).pieces.map(piece => piece.area)
}

// A field's entry takes effect at Enter.
pub fn enter(tab: BrowserTab, label: Str, text: Str) {
  tab.type(label, text)
  tab.press("enter")
}

// Picks an item from the File menu.
pub fn choose(tab: BrowserTab, item: Str) {
  tab.click("File")
  tab.click(item)
}

pub fn open_file(tab: BrowserTab, text: Str) {
  choose(tab, "Open a file…")
  tab.add_file("plan.json", "application/json", text.bytes)
  tab.drop_files(css(".drop-zone"), ["plan.json"])
}

pub fn last_download(tab: BrowserTab) -> Text {
  (tab.downloads().last() else panic("nothing was downloaded")).text()
}

// Downloads the booth list, and returns the rows under its heading.
pub fn csv_rows(tab: BrowserTab) -> List<List<Text>> {
  tab.click("Booth list")
  tab.click("Download CSV")
  csv.rows(last_download(tab), ',')[1..]
}

// The cells of a table, row by row. The booth list draws only the rows that are in view.
pub fn table_rows(tab: BrowserTab, table: Str = "table") -> List<List<Text>> {
  tab.texts(css("{table} td")).chunks(tab.count(css("{table} th"))).map(row => row.list())
}

// The same, with a | between cells.
pub fn table_lines(tab: BrowserTab, table: Str = "table") -> List<Text> {
  table_rows(tab, table: table).map(row => row.join("|"))
}
