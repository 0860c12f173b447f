const bins = [(8, 5), (3, 5), (0, 8), (6, 9)]

// A weight, and the origins of the two units in a blend of [1, 1, 0, 0].
type Route = (F64, Size, Size)

fn sender(route: Route) -> Sender {
  (weight, first, second) = route
  Sender {
    weight,
    histogram: List.filled_by(4, bin => [first, second].count(origin => origin == bin)),
    moves: [Move { from: first, to: 0, amount: 1 }, Move { from: second, to: 1, amount: 1 }],
  }
}

fn regrouped(routes: [Route], offset: Int = 0) -> List<Int> {
  costs = bins.map(a => bins.map(b => offset + (a.0 - b.0).pow(2) + (a.1 - b.1).pow(2)))
  var masses: List<Int> = [1, 1, 0, 0]
  regroup(edit masses, routes.map(sender), costs)
  masses
}

test "units change partners to meet in an empty bin, whatever is added to every cost" {
  offset = each(0, -(10.pow(18)), 10.pow(18) - 100)
  expect regrouped([(0.49, 3, 1), (0.51, 0, 3)], offset) == [1, 0, 0, 1]
  expect regrouped([(0.51, 3, 1), (0.49, 0, 3)], offset) == [0, 1, 0, 1]
}

test "any one of three histograms can be the one that changes partners" {
  var routes = List<(F64, Size, Size)>.filled(3, (0.3, 0, 3))
  routes[each(0..3)] = (0.4, 3, 1)
  expect regrouped(routes) == [1, 0, 0, 1]
}

test "a blend that ties with the cheapest is left alone" {
  expect regrouped([(0.5, 0, 0), (0.5, 1, 1)]) == [1, 1, 0, 0]
  expect regrouped([(1.0, 0, 1)]) == [1, 1, 0, 0]
}

test "when there are too many meetings, the dearest take part" {
  places = List.filled_by(4 + max_meetings, at => bins.get(at) else (100 + at, 0))
  costs = places.map(a => places.map(b => (a.0 - b.0).pow(2) + (a.1 - b.1).pow(2)))
  unmoved = List.filled(max_meetings, 1)
  stays = List.filled_by(max_meetings, at => Move { from: 4 + at, to: 4 + at, amount: 1 })
  senders = [sender((0.49, 3, 1)), sender((0.51, 0, 3))].map(few => Sender {
    weight: few.weight,
    histogram: few.histogram + unmoved,
    moves: few.moves + stays,
  })

  var masses = [1, 1, 0, 0] + unmoved
  regroup(edit masses, senders, costs)
  expect masses == [1, 0, 0, 1] + unmoved
}

test "when there are too many histograms, the heaviest change partners" {
  light = List<Route>.filled(max_dealt, (1e-6, 0, 1))
  expect regrouped(light + [(0.49, 3, 1), (0.51, 0, 3)]) == [1, 0, 0, 1]
}

test "the dearest meetings are listed, wherever they are among the rest" {
  bin = each(0..4)
  stays = List.filled(max_listed, Move { from: bin, to: bin, amount: 1 })
  senders = [sender((0.49, 3, 1)), sender((0.51, 0, 3))].map(few => Sender {
    ..few,
    moves: few.moves + stays,
  })

  costs = bins.map(a => bins.map(b => (a.0 - b.0).pow(2) + (a.1 - b.1).pow(2)))
  meetings = meetings_of(senders, Fares(senders, costs))
  expect meetings.size == max_listed
  expect meetings.filter(meeting => meeting.cost > 0.0).map(meeting => meeting.origins)
    == [[1, 3], [3, 0]]
}
