// Why a lower bound for the rounded costs is one for the floats.

part of float_costs

pub proof fn lower_bound_carries_over(
  costs: Costs,
  rounded: Problem,
  step: Int,
  steps: Int,
  bound: F64,
) {
  require step > 0, costs.are_no_less_than(rounded, step)
  require is_lower_bound(steps, rounded), is_at_most(bound, steps * step)
  claim costs.have_lower_bound(bound, rounded)

  prove every plan: Plan {
    if plan.is_plan_for(rounded) { steps * step <= costs.exact_total(plan) }
  } by {
    no_plan_got_dearer(costs, rounded, step, plan)
  }
}

// Rounding the costs to another grid doesn't change which plans there are.
pub proof fn grids_share_plans(
  costs: Costs,
  first: Problem,
  first_grid: Grid,
  second: Problem,
  second_grid: Grid,
) {
  require costs.are_no_less_than(first, first_grid.step()),
    costs.are_no_less_than(second, second_grid.step())
  require first.supply == second.supply, first.demand == second.demand
  claim every plan: Plan { plan.is_plan_for(first) == plan.is_plan_for(second) } by {
    if costs.routes is some(routes)
        and first.routes is some(coarse)
        and second.routes is some(fine) {
      // Both lists have the pairs and limits of the user's.
      alike_routes_share_plans(coarse, routes, plan)
      alike_routes_share_plans(fine, routes, plan)
    }
  }
}

proof fn alike_routes_share_plans(whole: [Route<Int>], floats: [Route<F64>], plan: Plan) {
  require are_alike(whole, floats)
  claim plan.keeps_to(whole) == plan.keeps_to(floats)
}

proof fn no_plan_got_dearer(costs: Costs, rounded: Problem, step: Int, plan: Plan) {
  require costs.are_no_less_than(rounded, step), plan.is_plan_for(rounded)
  claim exact_cost(plan, rounded) * step <= costs.exact_total(plan)

  if costs.routes is some(routes) and rounded.routes is some(whole) {
    no_routes_got_dearer(routes, whole, step, plan.loads)
  } else {
    no_moves_got_dearer(costs.moves, rounded.costs, step, plan.moves)
  }

  if costs.unmatched is some(prices) and rounded.unmatched is some(steps) {
    // Each price was rounded down too.
    mul_monotonic(steps.unsent * step, specks(prices.unsent), plan.unsent.sum())
    mul_monotonic(steps.unreceived * step, specks(prices.unreceived), plan.unreceived.sum())
  }
}

proof fn no_moves_got_dearer(costs: [List<F64>], rounded: [List<Int>], step: Int, moves: [Move]) {
  require every move in moves {
    move.amount >= 0 and bounds.unit_cost(rounded, move) * step <= unit_cost(costs, move)
  }

  claim moves.sum(move => move.amount * bounds.unit_cost(rounded, move)) * step
    <= moves.sum(move => move.amount * unit_cost(costs, move))

  if moves.last() is some(move) {
    no_moves_got_dearer(costs, rounded, step, moves[..moves.size - 1])
  }
}

proof fn no_routes_got_dearer(
  routes: [Route<F64>],
  rounded: [Route<Int>],
  step: Int,
  loads: [Int],
) {
  require are_rounded_from(rounded, routes, step), are_within_limits(loads, rounded)
  claim routing_cost(loads, rounded) * step <= routing_total(loads, routes)

  if routes.last() is some(route) {
    last = routes.size - 1
    no_routes_got_dearer(routes[..last], rounded[..last], step, loads[..last])
    prove loads[last] * rounded[last].cost * step <= loads[last] * specks(route.cost)
  }
}
