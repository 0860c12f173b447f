// Squared distances between five bins, with an offset and a rebate for staying in any bin.
fn table_with(offset: Int, rebate: Int) -> List<List<Int>> {
  List.filled_by(5, from => {
    List.filled_by(5, to => offset + if from == to { -rebate } else { (from - to) * (from - to) })
  })
}

// The guesses for the grid, beside a rebate of 10^9, and for the groups.
fn guesses(offset: Int, rebate: Int) -> (F64, F64, Int?) {
  costs = table_with(offset, rebate)
  floats = costs.map(row => row.map(cost => F64(cost)))
  (
    offset_for_grid(floats),
    offset_beside_rebate(floats, 1e9),
    offset_for_groups(costs, costs[0][0], costs[0][3]).map(found => found.0),
  )
}

test "the guesses agree on a plain offset, and differ on a negative one or beside rebates" {
  expect guesses(500, 0) == (500.0, 500.0, 500)
  expect guesses(-500, 0) == (0.0, -500.0, -500)
  expect guesses(500, 400) == (100.0, 100.0, 501)
  expect guesses(500, 1_000_000_500) == (501.0, 0.0, 501)
}
