import ./plan { settle }
import ./problem { Prices }

fn crossing() -> Problem { Problem([2, 3], [4, 1], [[1, 5], [4, 2]]) }

test "the upper bound is what the plan costs" {
  expect upper_bound(crossing(), settle(crossing(), [])) == 2 * 1 + 2 * 4 + 1 * 2
}

test "the best potentials give the cheapest cost, and poor ones give less" {
  expect lower_bound(crossing(), [2, 0]) == 12
  expect lower_bound(crossing(), [0, 0]) == 8
}

test "both bounds count unmatched mass" {
  problem = Problem([5], [3], [[1]], Prices { unsent: 10, unreceived: 100 })
  plan = settle(problem, [Move { from: 0, to: 0, amount: 2 }])
  expect upper_bound(problem, plan) == 2 + 3 * 10 + 100
  expect lower_bound(problem, [-9]) == 3 + 2 * 10
}

test "the largest masses, costs and potentials don't overflow" {
  mass = Int.max_value() / 2
  cost = each(-max_cost, max_cost)
  problem = Problem([mass], [mass], [[cost]])
  expect upper_bound(problem, settle(problem, [])) == i128(mass) * cost
  expect lower_bound(problem, [each(-max_potential, max_potential)]) <= i128(mass) * cost
}

test "a route that costs less than its charges is refunded on all that it could carry" {
  (limit, refunded) = each((3, 3), (9, 5))
  routes = [Route { from: 0, to: 0, cost: 1, limit }]
  expect net_charge([5], [6], routes, [10], [0]) == i128(5 * 10 - 9 * refunded)
  expect cost_along([3], routes) == 3
}

test "huge charges may cancel, and give no bound if they don't" {
  (mass, huge) = (1 << 60, i128(1) << 100)
  routes = [Route { from: 0, to: 0, cost: 1 }]
  expect net_charge([mass], [mass], routes, [huge + 1], [-huge]) == i128(mass)
  expect net_charge([mass], [mass], routes, [0], [-huge]) is none
}
