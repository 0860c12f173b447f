// Blends beside a rebate, which is a negative cost.

import sinkhorn { BlendOptions, costs_between }
import sinkhorn/real

const positions = [0.0, 1.0, 2.0, 1000.0, 1001.0, 1002.0, 5000.0, 5001.0]

// Squared distances, except for the move from 5000 to 5001.
fn costs_with(rebate: F64) -> List<List<F64>> {
  var costs = costs_between(positions, positions, (a, b) => (a - b) * (a - b))
  costs[6][7] = -rebate
  costs
}

// Only the spare units, which are at 5000, can earn the rebate.
fn two_groups(spare: Int) -> List<List<Int>> {
  [[4, 0, 0, 6, 0, 0, spare, 0], [0, 0, 4, 0, 0, 6, spare, 0]]
}

test "a blend beside a huge rebate is right, or isn't settled" {
  (costs, spare) = (costs_with(each(1e20, 1e30, 1e300)), each(0, 1))
  options = each(BlendOptions {}, BlendOptions { smoothing: 0.1 })
  blended = real.blend(two_groups(spare), [1.0, 1.0], costs, options)
  expect blended.masses == [0, 4, 0, 0, 6, 0, 0, spare] or not blended.is_settled
  expect blended.masses.sum() == 10 + spare
}

test "a blend beside an ordinary rebate is right, and settled" {
  options = each(BlendOptions {}, BlendOptions { smoothing: 0.1 })
  spare = each(0, 1)
  blended = real.blend(two_groups(spare), [1.0, 1.0], costs_with(1e6), options)
  expect blended.masses == [0, 4, 0, 0, 6, 0, 0, spare] and blended.is_settled
}
