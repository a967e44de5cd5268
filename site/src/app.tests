import test_tabs { css, open_tab }
import ./pages { open_with }
import ./rules/handmade { small_show }

with test_tabs

test "a first visit shows the sample, with one trouble spot to mend" {
  tab = open_tab("/")
  expect tab.count(css(".piece[data-kind=booth]")) == 70
  expect tab.texts(css(".pin")) == ["1"]
}

test "the help lists the keys" {
  tab = open_tab("/")
  tab.click("Help")
  expect tab.is_visible("Lay booths")
  tab.click("Close")
  expect not tab.is_visible("Lay booths")
}

test "random clicks and keys break nothing" {
  set_time_limit(120s)
  open_with(small_show()).run_random_steps(120)
}

test "every screen fits a phone" {
  tab = open_with(small_show())
  tab.resize(360, 740)
  for screen in ["Booth list", "Report", "Plan"] {
    tab.click(screen)
    expect not tab.overflows_horizontally(css("html"))
  }

  expect not tab.bounding_box("Zoom in").overlaps(tab.bounding_box(css("#plan")))
}

test "every tool is beside the side panel, and not under it, in the narrowest window that has one" {
  tab = open_with(small_show())
  tab.resize(900, 700)
  expect not tab.overflows_horizontally(css(".toolbar"))
  expect not tab.overflows_horizontally(css(".segmented"))
  expect not tab.bounding_box("Pan").overlaps(tab.bounding_box(css("aside")))
}
