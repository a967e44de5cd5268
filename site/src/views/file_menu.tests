import test_tabs { BrowserTab, css, open_blank_tab, open_tab }
import ../pages {
  choose, click_square, drag, enter, last_download, open_file, open_with, saved_plan, table_rows,
}
import ../rules/changes { Change, changed }
import ../rules/handmade {
  booth, hall_with, hall_with_aisles, rect, room_with_opening, saved_backward, small_show,
}
import ../rules/sample { sample_plan }

with test_tabs

fn is_asking(tab: BrowserTab) -> Bool { tab.is_visible("Replace") }

fn booths_shown(tab: BrowserTab) -> Int { tab.count(css(".piece[data-kind=booth]")) }

test "a plan that's saved to a file opens again" {
  tab = open_with(small_show())
  choose(tab, "Save to a file")
  choose(tab, "Open the sample")
  tab.click("Replace")
  expect saved_plan(tab) == sample_plan()
  open_file(tab, last_download(tab))
  expect saved_plan(tab) == small_show()
}

test "zones come back from a file with their kinds and names, unless a booth was put on one" {
  set_time_limit(120s)
  var plan = hall_with_aisles()
  plan.rename_zone(2, "Main aisle")
  plan.add_zone(:keep_clear, rect(3, 6, 6, 6), name: "Café seats")
  plan.add(:booth, rect(9, 6, 3, 3))
  tab = open_with(plan)
  choose(tab, "Save to a file")
  saved = last_download(tab)
  choose(tab, "New empty hall")
  tab.click("Replace")
  open_file(tab, saved.replace(`"x":9,"y":6`, `"x":3,"y":6`))
  expect tab.has_text(css(".toast"), "it's damaged") and saved_plan(tab).zones == []
  tab.click("Cancel")
  open_file(tab, saved)
  expect saved_plan(tab) == plan and plan.zones.size == 7
}

test "a tie goes to the earlier letter in a file, or in storage, that lists the exits backward" {
  set_time_limit(120s)
  saved = saved_backward(hall_with(7, 6, [(:west, 0, 6), (:east, 0, 6)], visitors: 42))
  tab = open_with(small_show())
  open_file(tab, saved)
  tab.click("Replace")
  expect tab.texts(css("[data-exit=a] .load")) == ["24"]
  expect tab.texts(css("[data-exit=b] .load")) == ["18"]
  tab.store(:local, "plan", saved)
  tab.reload()
  tab.click("Report")
  expect table_rows(tab, table: ".check-table")[0][3] == "A 24 · B 18"
}

test "a file that isn't a plan changes nothing" {
  tab = open_with(small_show())
  open_file(tab, `{"hall": 3}`)
  expect tab.has_text(css(".toast"), "isn't a floor plan") and saved_plan(tab) == small_show()
}

test "a new hall starts with the Exit tool, and can be undone" {
  tab = open_with(small_show())
  tab.click("Booth list")
  choose(tab, "New empty hall")
  tab.click("Replace")
  expect tab.count(css(".piece")) == 0 and tab.attribute("Exit", "aria-pressed") == "true"
  tab.click("Undo")
  expect saved_plan(tab) == small_show()
}

test "a new hall is checked with the crowd that she entered, also after a reload" {
  set_time_limit(120s)
  tab = open_tab("/")
  tab.click("Hall and limits")
  enter(tab, "Visitors at once", "5000")
  enter(tab, "Hall width (m)", "60")
  enter(tab, "Longest walk (m)", "70")
  choose(tab, "New empty hall")
  tab.click("Replace")
  for y in [0, 35] { drag(tab, (26, y), (33, y)) }
  expect tab.value("Visitors at once") == "5000" and tab.value("Title") == "Untitled show"
  tab.reload()
  expect tab.texts(css(".exit-load .count")) == ["2,500 of 1,280", "2,500 of 1,280"]
  expect tab.texts(css(".checks small")) == ["2 trouble spots", "1 trouble spot", "1 trouble spot"]
  tab.click(css(".checks b", text: "Exit A closed"))
  expect tab.texts(css(".exit-load .count")) == ["closed", "5,000 of 1,280"]
}

test "a saved plan that can't be read is reported" {
  tab = open_blank_tab()
  tab.store(:local, "plan", "scribbles")
  tab.visit("/")
  expect tab.is_visible("The plan that was saved here couldn't be read, so this is the sample.")
}

test "a changed sample can be saved or kept, and is emptied only on Replace" {
  set_time_limit(120s)
  tab = open_tab("/")
  click_square(tab, 7, 1)
  tab.press("delete")
  mine = saved_plan(tab)
  choose(tab, "New empty hall")
  expect booths_shown(tab) == 69
  expect tab.texts(css("dialog b")) == ["Spring Makers Fair", "69 booths"]
  expect tab.texts(css("dialog button")) == ["Save to a file", "Replace", "Cancel"]
  tab.click("Save to a file")
  expect tab.downloads().map(file => json.try_decode<Plan>(file.text())) == [mine]
  expect is_asking(tab)
  tab.click("Cancel")
  tab.reload()
  expect booths_shown(tab) == 69
  choose(tab, "New empty hall")
  tab.click("Replace")
  expect booths_shown(tab) == 0 and not is_asking(tab)
  tab.click("Undo")
  expect booths_shown(tab) == 69 and saved_plan(tab) == mine
}

test "the unchanged sample and an empty hall are replaced with no question" {
  tab = open_tab("/")
  choose(tab, "New empty hall")
  expect booths_shown(tab) == 0 and not is_asking(tab) and saved_plan(tab).visitors == 1500
  choose(tab, "Open the sample")
  expect booths_shown(tab) == 70 and not is_asking(tab)
}

test "a good file asks first, and a damaged one is only refused" {
  tab = open_with(room_with_opening(5))
  open_file(tab, "scribbles")
  expect tab.has_text(css(".toast"), "isn't a floor plan") and not is_asking(tab)
  tab.click("Cancel")
  open_file(tab, json.encode(small_show()))
  expect saved_plan(tab) == room_with_opening(5)
  expect tab.texts(css("dialog b")) == ["Untitled show", "0 booths"]
  tab.click("Replace")
  expect saved_plan(tab) == small_show() and tab.count(css("dialog")) == 0
}

type Item = new_hall | sample | file

fn ask_for(tab: BrowserTab, item: Item) {
  match item {
    :new_hall => choose(tab, "New empty hall")
    :sample => choose(tab, "Open the sample")
    :file => open_file(tab, json.encode(small_show()))
  }
}

fn expect_opened(tab: BrowserTab, item: Item, old_plan: Plan) {
  var empty = Plan(old_plan.hall)
  (empty.visitors, empty.limits) = (old_plan.visitors, old_plan.limits)
  expect tab.count(css("dialog")) == 0
  expect saved_plan(tab) == match item {
    :new_hall => empty
    :sample => sample_plan()
    :file => small_show()
  }
}

// The least that makes a plan her own: one thing in a bare hall, or one change to the sample.
fn laid_out_plans() -> List<Plan> {
  area = rect(3, 3, 1, 1)
  additions: List<Change> = [
    :add_exit(:north, 0, 1),
    :lay_booths([area]),
    :add_obstacle(area),
    :add_zone(:keep_clear, area),
  ]
  edits: List<Change> = [
    :set_title("Mine"),
    :set_visitors(1501),
    :rename(booth(1), "Eve"),
  ]
  additions.map(it => changed(hall_with(8, 6, []), it))
    + edits.map(it => changed(sample_plan(), it))
}

test "no item replaces a plan that's been laid out until she agrees, and then Undo brings it back" {
  set_time_limit(120s)
  (mine, item) = (laid_out_plans()[each(0..7)], each(Item.new_hall, Item.sample, Item.file))
  tab = open_with(mine)
  for is_escaped in [false, true] {
    ask_for(tab, item)
    expect saved_plan(tab) == mine and is_asking(tab)
    if is_escaped { tab.press("escape") } else { tab.click("Cancel") }
    expect saved_plan(tab) == mine and tab.count(css("dialog")) == 0 and tab.is_disabled("Undo")
  }

  ask_for(tab, item)
  tab.click("Replace")
  expect_opened(tab, item, mine)
  tab.click("Undo")
  expect saved_plan(tab) == mine
}

test "no item asks about the unchanged sample, or a hall with nothing in it" {
  set_time_limit(120s)
  plan = each(sample_plan(), changed(hall_with(8, 6, [], visitors: 9), :set_title("Mine")))
  (tab, item) = (open_with(plan), each(Item.new_hall, Item.sample, Item.file))
  ask_for(tab, item)
  expect_opened(tab, item, plan)
}

test "the question keeps keys from the plan, and leaves Undo, Redo and the selection as they were" {
  set_time_limit(120s)
  tab = open_with(small_show())
  for (x, y) in [(1, 2), (8, 2)] {
    click_square(tab, x, y)
    tab.press("delete")
  }

  tab.click("Undo")
  click_square(tab, 1, 4)
  mine = saved_plan(tab)
  ask_for(tab, each(Item.new_hall, Item.sample, Item.file))
  expect tab.is_focused("Cancel")
  for key in ["delete", "ctrl+z"] { tab.press(key) }
  if each(false, true) { tab.press("escape") } else { tab.click("Cancel") }
  expect saved_plan(tab) == mine and tab.is_visible("Exhibitor")
  tab.click("Redo")
  expect booths_shown(tab) == 3
  for _ in 0..2 { tab.click("Undo") }
  expect saved_plan(tab) == small_show() and tab.is_disabled("Undo")
}

test "the question follows a change from another tab, and that's the plan that's replaced" {
  tab = open_with(small_show())
  choose(tab, "New empty hall")
  expect tab.texts(css("dialog b")) == ["Untitled show", "5 booths"]
  newer = changed(changed(room_with_opening(5), :set_title("")), :lay_booths([rect(0, 0, 3, 3)]))
  tab.store(:local, "plan", json.encode(newer))
  expect tab.texts(css("dialog b")) == ["This plan", "1 booth"]
  tab.click("Replace")
  expect_opened(tab, :new_hall, newer)
  tab.click("Undo")
  expect saved_plan(tab) == newer
}

test "the question fits a phone, however long the title" {
  tab = open_with(changed(small_show(), :set_title("Fair".repeat(30))))
  tab.resize(360, 740)
  choose(tab, "Open the sample")
  expect is_asking(tab) and not tab.overflows_horizontally(css("dialog"))
}
