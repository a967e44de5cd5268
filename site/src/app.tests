import test_tabs { css, open_tab }

with test_tabs

test "a first visit shows the sample, with one trouble spot to mend" {
  tab = open_tab("/")
  expect tab.count(css(".piece[data-kind=booth]")) == 70
  expect tab.texts(css(".pin")) == ["1"]
}
