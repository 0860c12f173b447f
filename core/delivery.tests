fn route(from: Int, to: Int, limit: Int? = none) -> Route<Int> {
  Route { from, to, cost: 1, limit }
}

test "a load is undone to make room for a source that has no other route" {
  routes = [route(1, 0), route(0, 0), route(0, 1)]
  delivery = Delivery.fullest([3, 2], [3, 2], routes, each([0, 0, 0], [0, 3, 0]))
  expect delivery.route_loads() == [2, 1, 2] and delivery.left_behind() == 0
}

test "a limit holds mass back" {
  delivery = Delivery.fullest([5], [5], [route(0, 0, 3)], [0])
  expect delivery.route_loads() == [3] and delivery.left_behind() == 2
}

test "either of two sources may be the one that keeps a unit" {
  routes = [route(0, 0), route(1, 0), route(2, 2)]
  delivery = Delivery.fullest([1, 1, 1], [1, 1, 1], routes, [0, 0, 0])
  expect delivery.could_have_surplus()[..3] == [true, true, false]
  expect delivery.could_be_short()[3..] == [false, true, false]
}
