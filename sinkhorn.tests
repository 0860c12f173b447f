test "a table of costs has a row for each source" {
  expect costs_between([0, 10], [1, 2, 4], (a, b) => (a - b).abs()) == [[1, 2, 4], [9, 8, 6]]
}
