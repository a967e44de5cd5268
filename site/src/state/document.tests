import test_tabs { BrowserTab, css }
import ../pages { empty_show, open_with, saved_areas, saved_plan }
import ../rules/handmade { lone_booth, rect }
import ../rules/plan { Piece }

with test_tabs

type Booth = square | long

// A name may be retyped as it stands before the new one is.
type Step = name(booth: Booth, is_retyped: Bool) | turn(Booth) | undo | redo

// The square booth is under the cursor's first place, and the long one is two squares to its west.
fn select(tab: BrowserTab, booth: Booth, edit cursor: Booth) {
  tab.press_in(css("#plan"), "escape")
  if booth != cursor {
    for _ in 0..2 {
      tab.press(if booth == :long { "left" } else { "right" })
    }
  }

  cursor = booth
  for _ in 0..2 { tab.press("enter") }
}

fn as_seen(tab: BrowserTab) -> List<Piece> { saved_plan(tab).pieces.sorted_by(it => it.tag.number) }

test "Undo and Redo go through just the plans that each visit or turn left" (steps: [Step; 6]) {
  set_time_limit(120s)
  var start = empty_show()
  start.add(:booth, rect(6, 3, 1, 1), name: "Tin Fox")
  start.add(:booth, rect(4, 3, 1, 2), name: "Kiln")
  tab = open_with(start)
  var seen: List<List<Piece>> = [start.pieces], at = 0, cursor = Booth.square
  for i, step in steps {
    match step {
      :undo => at = max(at - 1, 0)
      :redo => at = min(at + 1, seen.size - 1)
      :name(booth, _) | :turn(booth) => select(tab, booth, edit cursor)
    }

    match step {
      :undo => tab.press_in(css("#plan"), "ctrl+z")
      :redo => tab.press_in(css("#plan"), "ctrl+shift+z")
      :turn(_) => tab.press("r")
      :name(_, is_retyped) => {
        if is_retyped { tab.type("Exhibitor", tab.value("Exhibitor")) }
        for name in ["Eve", "Eve {i}"] { tab.type("Exhibitor", name) }
      }
    }

    if step is not :undo | :redo and as_seen(tab) != seen[at] {
      at += 1
      seen.truncate(at)
      seen.push(as_seen(tab))
    }

    expect as_seen(tab) == seen[at]
    expect tab.is_enabled("Undo") == (at > 0) and tab.is_enabled("Redo") == (at < seen.size - 1)
  }
}

test "only the last 200 changes can be undone" {
  set_time_limit(120s)
  tab = open_with(lone_booth())
  tab.focus(css("#plan"))
  for key in ["left", "up", "enter", "enter", "down"] { tab.press(key) }
  for _ in 0..100 {
    for key in ["right", "left"] { tab.press(key) }
  }

  for _ in 0..199 { tab.press("ctrl+z") }
  expect saved_areas(tab) == [rect(1, 1, 3, 3)]
  tab.click("Undo")
  expect saved_areas(tab) == [rect(0, 1, 3, 3)] and tab.is_disabled("Undo")
}
