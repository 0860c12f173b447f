import ./blend_input { BlendOptions }

const peaks: List<List<Int>> = [[2, 0, 0], [1, 1, 0], [0, 0, 2]]
const steps: List<List<Int>> = [[0, 1, 4], [1, 0, 1], [4, 1, 0]]

fn greedy_with(weights: [F64]) -> List<(Int, Int, Int)> {
  input = BlendInput(peaks, weights, steps, BlendOptions {}, _ => true)
  greedy_moves(input).map(move => (move.from, move.to, move.amount))
}

// The last row's light weight is too small to have a fraction.
test greedy_with {
  [1.0, 1.0, 0.0]      => [(0, 0, 2), (0, 0, 1), (1, 0, 1)]
  [0.0, 1.0, 2.0]      => [(0, 2, 1), (1, 2, 1), (2, 2, 2)]
  [1e300, 0.0, 1e-300] => [(0, 0, 2)]
}

test "a histogram has to be able to meet the heaviest if it has any weight at all" {
  costs = steps.map(row => row.map(cost => F64(cost)))
  weights = [1e300, 0.0, each(0.0, 1e-300, 1.0)]
  input = BlendInput(peaks, weights, costs, BlendOptions {}, _ => true)
  expect can_meet(input, 0.0, 1.0)
  expect can_meet(input, 0.0, 0.5) == (weights[2] == 0.0)
}
