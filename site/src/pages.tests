// Helpers for the tests that open the page.
import json
import test_tabs { BrowserTab, css, open_blank_tab }
import ./rules/handmade { small_show }
import ./rules/plan { Plan }
import ./rules/rect { Rect }

pub fn open_with(plan: Plan) -> BrowserTab {
  tab = open_blank_tab()
  tab.store(:local, "plan", json.encode(plan))
  tab.visit("/")
  tab
}

// An empty hall with a door at each end of its top row, and one visitor to a square.
pub fn empty_show() -> Plan {
  var plan = small_show()
  plan.remove(plan.pieces.map(piece => piece.tag))
  plan.visitors = 72
  plan.limits.walk = 30
  plan
}

pub fn point(tab: BrowserTab, x: Int, y: Int) {
  tab.point_at(css("#plan"), F64(x) + 0.5, F64(y) + 0.5)
}

pub fn start_drag(tab: BrowserTab, from: (Int, Int), to: (Int, Int)) {
  point(tab, from.0, from.1)
  tab.pointer_down()
  point(tab, to.0, to.1)
}

pub fn drag(tab: BrowserTab, from: (Int, Int), to: (Int, Int)) {
  start_drag(tab, from, to)
  tab.pointer_up()
}

pub fn click_square(tab: BrowserTab, x: Int, y: Int) { drag(tab, (x, y), (x, y)) }

pub fn saved_plan(tab: BrowserTab) -> Plan {
  json.try_decode<Plan>(tab.stored(:local, "plan") else "") else panic("no plan is saved")
}

pub fn saved_areas(tab: BrowserTab) -> List<Rect> {
  saved_plan(tab).pieces.map(piece => piece.area)
}
