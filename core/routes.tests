fn route(from: Int, to: Int, limit: Int? = none) -> Route<Int> {
  Route { from, to, cost: 1, limit }
}

test "routes may be closed, in any order, repeated or missing" {
  expect check_routes([route(0, 0, 0), route(0, 0, 4), route(0, 0, 4)], 2, 3) succeeds
  expect check_routes([route(1, 2, 0), route(0, 1, 7), route(1, 0)], 2, 3) succeeds
  expect check_routes([], 2, 3) succeeds
}

test "a route needs real items and a limit that isn't negative" {
  bad = each(route(2, 0), route(-1, 0), route(0, 3), route(0, -1), route(1, 1, -1), route(0, 0, -4))
  expect check_routes([route(0, 0, 0), route(1, 2), bad, route(0, 1)], 2, 3) fails :bad_route(2)
}

test "the first bad route is named, whatever is wrong with the later ones" {
  routes = [route(1, 1), route(0, 0), route(1, 1), route(0, 0), route(9, 9), route(0, 1, -1)]
  expect check_routes(routes, 2, 3) fails :bad_route(4)
  expect "{Refusal.bad_route(4)}" == "route 4 has an unknown item or a negative limit"
}
