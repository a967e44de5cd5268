import test_tabs { css }
import ../pages { open_with }
import ../rules/sketches { small_show }

with test_tabs

test "the drawing shows who goes where, the dead end and the sealed floor" {
  tab = open_with(small_show())
  expect tab.attribute(css(".piece", text: "2"), "transform") == "translate(6 1)"
  expect tab.count(css(".piece rect[width='6'][height='3']")) == 1
  expect tab.texts(css(".sign .load")) == ["120", "60"]
  expect tab.attribute(css(".band[data-exit=b][fill-opacity='0.52']"), "d") == "M7 0h5v1h-5z"
  expect tab.attribute(css(".dead-end"), "d") == "M4 1h2v1h-2zM4 2h2v1h-2zM4 3h2v1h-2z"
  expect tab.count(css(".trouble-area[d='M0 5h12v1h-12z']")) == 1
  expect tab.attribute(css(".pin", text: "1"), "transform") == "translate(5.5 5.5) scale(0.5)"
  expect tab.attribute(css("[data-exit=b] .sign"), "transform") == "translate(14.5 0.5)"
}
