// Why a lower bound for the rounded costs is one for the floats.

part of float_costs

pub proof fn lower_bound_carries_over(
  costs: Costs,
  rounded: Problem,
  step: Int,
  steps: Int,
  bound: F64,
) {
  require step > 0, costs.are_no_less_than(rounded, step)
  require is_lower_bound(steps, rounded), is_at_most(bound, steps * step)
  claim costs.have_lower_bound(bound, rounded)

  prove every plan: Plan {
    if plan.is_plan_for(rounded) { steps * step <= costs.exact_total(plan) }
  } by {
    no_plan_got_dearer(costs, rounded, step, plan)
  }
}

proof fn no_plan_got_dearer(costs: Costs, rounded: Problem, step: Int, plan: Plan) {
  require costs.are_no_less_than(rounded, step), plan.is_plan_for(rounded)
  claim exact_cost(plan, rounded) * step <= costs.exact_total(plan)

  no_moves_got_dearer(costs.moves, rounded.costs, step, plan.moves)
  if costs.unmatched is some(prices) and rounded.unmatched is some(steps) {
    // Each price was rounded down too.
    mul_monotonic(steps.unsent * step, specks(prices.unsent), plan.unsent.sum())
    mul_monotonic(steps.unreceived * step, specks(prices.unreceived), plan.unreceived.sum())
  }
}

proof fn no_moves_got_dearer(costs: [List<F64>], rounded: [List<Int>], step: Int, moves: [Move]) {
  require every move in moves {
    move.amount >= 0 and bounds.unit_cost(rounded, move) * step <= unit_cost(costs, move)
  }

  claim moves.sum(move => move.amount * bounds.unit_cost(rounded, move)) * step
    <= moves.sum(move => move.amount * unit_cost(costs, move))

  if moves.last() is some(move) {
    no_moves_got_dearer(costs, rounded, step, moves[..moves.size - 1])
  }
}
