// Smoothed blends in which a huge cost forbids some moves.

import random { Rng }
import sinkhorn { BlendOptions, blend }
import sinkhorn/real
import ./helpers { as_floats, largest_difference, row_costs }

test "forbidding the move between the end bins gives the same blend at any cost" {
  var costs = row_costs(4)
  huge = 10.pow(each(4, 9, 17, 18))
  (costs[0][3], costs[3][0]) = (huge, huge)
  histograms: List<List<Int>> = [[3000, 0, 0, 0], [0, 0, 2000, 1000]]
  options = BlendOptions { smoothing: 1.0 }
  whole = blend(histograms, [1.0, 1.0], costs, options)
  expect whole.is_settled and largest_difference(whole.masses, [508, 1577, 915, 0]) <= 1

  float = real.blend(histograms, [1.0, 1.0], as_floats(costs), options)
  expect float.is_settled and largest_difference(float.masses, [508, 1577, 915, 0]) <= 1
}

// A forbidden move has no cost here.
data Input { histograms: List<List<Int>>, weights: List<F64>, costs: List<List<Int?>> }

// Each parcel is put within reach of one bin in every histogram, so no forbidden move is needed.
fn draw_input(edit rng: Rng) -> Input {
  (bins, tenths) = (3 + rng.below(8), rng.below(10))
  costs = List<List<Int?>>.filled_by(bins, from => {
    List<Int?>.filled_by(bins, to => {
      if from != to and rng.below(10) < tenths { none } else { (from - to) * (from - to) }
    })
  })

  var histograms = List.filled(2 + rng.below(3), List.filled(bins, 0))
  for _ in 0..1 + rng.below(8) {
    (to, amount) = (rng.below(bins), 10_000 * (1 + rng.below(10)))
    origins = List.filled_by(bins, from => from).filter(from => costs[from][to] is not none)
    for edit histogram in histograms { histogram[origins[rng.below(origins.size)]] += amount }
  }

  Input { weights: histograms.map(_ => F64(1 + rng.below(3))), histograms, costs }
}

fn Input.forbidding_by(self, huge: Int) -> List<List<Int>> {
  @costs.map(row => row.map(cost => cost else huge))
}

// Each of the two may be out by one part in 10,000, and be rounded the other way.
fn are_alike(masses: [Int], others: [Int]) -> Bool {
  largest_difference(masses, others) <= 1 + masses.sum() / 5000
}

test "a blend that needs no forbidden move is the same and settled, whatever they cost" (
  seed: u32,
) {
  var rng = random.new(seed)
  input = draw_input(edit rng)
  options = BlendOptions { smoothing: each(0.3, 5.0) }
  modest = blend(input.histograms, input.weights, input.forbidding_by(100_000), options)
  expect modest.is_settled

  mixed = input.costs.map(row => row.map(cost => cost else 10.pow(6 + rng.below(13))))
  for costs in [
    input.forbidding_by(10.pow(18)),
    input.forbidding_by(10.pow(6 + rng.below(12))),
    mixed,
  ] {
    blended = blend(input.histograms, input.weights, costs, options)
    expect blended.is_settled and are_alike(blended.masses, modest.masses)
  }
}

test "a settled blend that has to make forbidden moves doesn't change with their cost" (seed: u32) {
  var rng = random.new(seed)
  var input = draw_input(edit rng)
  rng.shuffle(edit input.histograms[0])
  options = BlendOptions { smoothing: 1.0, max_sweeps: 20_000 }
  modest = blend(input.histograms, input.weights, input.forbidding_by(1_000_000), options)
  huge = blend(input.histograms, input.weights, input.forbidding_by(10.pow(18)), options)
  if modest.is_settled and huge.is_settled { expect are_alike(huge.masses, modest.masses) }
}

test "a smoothed blend doesn't change if a huge amount is added to every cost" (seed: u32) {
  var rng = random.new(seed)
  input = draw_input(edit rng)
  (costs, options) = (input.forbidding_by(100_000), BlendOptions { smoothing: 1.0 })
  offset = rng.below(10.pow(18) - 100_000)
  raised = costs.map(row => row.map(cost => cost + offset))
  blended = blend(input.histograms, input.weights, raised, options)
  expect blended.is_settled
  expect are_alike(blended.masses, blend(input.histograms, input.weights, costs, options).masses)
}

test "a tiny parcel beside huge ones doesn't keep a blend with forbidden moves from settling" {
  huge = 10.pow(each(7, 9, 13, 18))
  costs: List<List<Int>> = [
    [0, 8, 8, 10, huge, huge, huge, huge, huge, huge],
    [8, 0, huge, huge, huge, 1, huge, 2, huge, huge],
    [8, huge, 0, 2, 2, huge, huge, huge, huge, huge],
    [huge, huge, huge, 0, 0, huge, huge, huge, huge, 5],
    [huge, 2, huge, huge, 0, 1, huge, 4, huge, 5],
    [huge, huge, huge, huge, huge, 0, huge, huge, 5, huge],
    [1, huge, huge, huge, huge, 10, 0, 13, 5, huge],
    [huge, huge, huge, 4, 4, huge, huge, 0, 4, huge],
    [huge, 2, huge, huge, huge, huge, huge, huge, 0, 1],
    [5, huge, 1, 5, huge, 4, huge, huge, 1, 0],
  ]

  histograms: List<List<Int>> = [
    [0, 6, 0, 0, 0, 49, 42037207, 79, 9812238, 6978073],
    [6, 0, 6969778, 0, 237, 0, 0, 0, 49, 51857582],
    [6969778, 0, 0, 79, 9812086, 8295, 42037207, 0, 158, 49],
    [42037213, 0, 6969857, 0, 0, 0, 0, 8295, 9812238, 49],
  ]
  expect blend(histograms, [2.0, 2.0, 3.0, 1.0], costs, BlendOptions { smoothing: 1.0 }).is_settled
}

// The middle bins almost tie, so the costs' last digits decide how the mass is shared between them.
test "a huge float cost doesn't blur a smoothing that's far below the other costs" (seed: u32) {
  var rng = random.new(seed)
  scale = 10.0.powi(2 + rng.below(4))
  var costs = row_costs(4).map(row => row.map(cost => scale * F64(cost) + rng.float()))
  huge = 1.0.ldexp(30 + rng.below(990))
  (costs[0][3], costs[3][0]) = (huge, huge)

  peaks: List<List<Int>> = [[1_000_000, 0, 0, 0], [0, 0, 0, 1_000_000]]
  blended = real.blend(peaks, [1.0, 1.0], costs, BlendOptions { smoothing: 1.0 })
  extra = (costs[0][1] + costs[3][1] - costs[0][2] - costs[3][2]) / 2.0
  expect blended.is_settled and (F64(blended.masses[1]) - 1e6 / (1.0 + extra.exp())).abs() <= 100.0
}
