import test_tabs { css, open_tab }

with test_tabs

test "a first visit shows the sample, with one trouble spot to mend" {
  tab = open_tab("/")
  expect tab.count(css(".piece[data-kind=booth]")) == 70
  expect tab.texts(css(".pin")) == ["1"]
}

test "the help lists the keys" {
  tab = open_tab("/")
  tab.click("Help")
  expect tab.is_visible("Lay booths")
  tab.click("Close")
  expect not tab.is_visible("Lay booths")
}
