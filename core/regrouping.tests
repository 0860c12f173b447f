const bins = [(8, 5), (3, 5), (0, 8), (6, 9)]

// Regroups a blend of [1, 1, 0, 0]. Each route has a weight, and the origins of those two units.
fn regrouped(routes: [(F64, Size, Size)], offset: Int = 0) -> List<Int> {
  costs = bins.map(a => bins.map(b => offset + (a.0 - b.0).pow(2) + (a.1 - b.1).pow(2)))
  senders = routes.map(((weight, first, second)) => Sender {
    weight,
    histogram: List.filled_by(4, bin => [first, second].count(origin => origin == bin)),
    moves: [Move { from: first, to: 0, amount: 1 }, Move { from: second, to: 1, amount: 1 }],
  })

  var masses: List<Int> = [1, 1, 0, 0]
  regroup(edit masses, senders, costs)
  masses
}

test "units change partners to meet in an empty bin, whatever is added to every cost" {
  offset = each(0, -(10.pow(18)), 10.pow(18) - 100)
  expect regrouped([(0.49, 3, 1), (0.51, 0, 3)], offset) == [1, 0, 0, 1]
  expect regrouped([(0.51, 3, 1), (0.49, 0, 3)], offset) == [0, 1, 0, 1]
}

test "any one of three histograms can be the one that changes partners" {
  var routes = List<(F64, Size, Size)>.filled(3, (0.3, 0, 3))
  routes[each(0..3)] = (0.4, 3, 1)
  expect regrouped(routes) == [1, 0, 0, 1]
}

test "a blend that ties with the cheapest is left alone" {
  expect regrouped([(0.5, 0, 0), (0.5, 1, 1)]) == [1, 1, 0, 0]
  expect regrouped([(1.0, 0, 1)]) == [1, 1, 0, 0]
}
