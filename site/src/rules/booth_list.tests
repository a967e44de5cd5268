import ./sketches { full_show }

test "a booth that's as near to two exits has the earlier letter first, and the other second" {
  rows = booth_rows(Review(full_show())).filter(row => [8, 29, 88, 100].has(row.number))
  expect rows.all(row => row.walk == row.next_walk)
  expect rows.map(row => row.exit) == ["A", "A", "B", "C"]
  expect rows.map(row => row.next_exit) == ["D", "B", "C", "D"]
}
