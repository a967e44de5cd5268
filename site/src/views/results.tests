import test_tabs { css }
import ../pages { open_with }
import ../rules/hall { Hall }
import ../rules/handmade { small_show }
import ../rules/plan { Plan }

with test_tabs

test "the results give the figures, the loads and the trouble" {
  tab = open_with(small_show())
  expect tab.texts(css(".figures dd")) == ["8.5 m", "3 m", "120"]
  expect tab.texts(css(".figures .danger")) == ["120"]
  expect tab.texts(css(".exit-load .count")) == ["120 of 120", "60 of 120"]
  expect tab.count(css(".exit-load.over")) == 0
  expect tab.attribute(css("[data-exit=b] .bar div"), "style") == "width: 50%;"
  expect tab.texts(css(".trouble b")) == ["Floor with no way out", "2 booths with no way out"]
  expect tab.texts(css(".checks small"))
    == ["2 trouble spots", "6 trouble spots", "5 trouble spots"]
}

test "choosing a closed exit shows that check, on the plan and beside it" {
  tab = open_with(small_show())
  tab.click(css(".checks b", text: "Exit B closed"))
  expect tab.texts(css(".figures dd")) == ["12 m", "11 m", "120"]
  expect tab.count(css(".figures .danger")) == 3
  expect tab.texts(css(".exit-load .count")) == ["180 of 120", "closed"]
  expect tab.texts(css(".exit-load.over .letter")) == ["A"]
  expect tab.texts(css(".sign .load")) == ["180", "closed"]
  expect tab.texts(css(".trouble b"))[2..]
    == ["Exit A is overloaded", "Dead end of 11 m", "Walk of 12 m"]
  expect tab.texts(css(".trouble small"))[2..]
    == ["180 people come here, and it may take 120.", "The limit is 3 m.", "The limit is 9 m."]
  expect tab.count(css(".pin")) == 5 and tab.count(css(".band[data-exit=b]")) == 0
}

test "a hall with no exits says so" {
  tab = open_with(Plan(Hall { width: 10, depth: 10 }))
  expect tab.texts(css(".figures dd")) == ["none", "none", "1,000"]
  expect tab.is_visible("There are no exits yet. Draw one along a wall.")
}
