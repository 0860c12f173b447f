import random

// The simplex method would hide a fault in the iteration or the rounding from every other test.
test "the iteration and its rounding meet an ordinary tolerance by themselves" {
  var rng = random.new(3)
  largest_mass = each(1, 1000)
  supply = List.filled_by(80, _ => 1 + rng.below(largest_mass))
  points = List.filled_by(160, _ => (rng.below(1000), rng.below(1000)))
  costs = points[..80].map(a => points[80..].map(b => (a.0 - b.0).pow(2) + (a.1 - b.1).pow(2)))
  problem = Problem(supply, supply.reversed(), costs)
  balanced = Balanced.of(problem) else panic("it has mass")

  var best = Best(problem)
  outcome = iterate(edit best, problem, balanced, :one_part_in(1000), 100_000)
  expect outcome.handed_over is none and outcome.sweeps < 1500
  expect is_within(:one_part_in(1000), best.lower, best.upper)
}
