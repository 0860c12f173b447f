import random

// Rounds hundredths of a unit, in bins at these places on a line.
fn rounded(hundredths: [Int], places: [Int]) -> List<Int> {
  total = hundredths.sum() / 100
  shares = in_parts(hundredths.map(amount => F64(amount) / 100.0), total, parts_per_unit)
  apportion(shares, total, places.map(a => places.map(b => (a - b) * (a - b))))
}

test rounded {
  [120, 270, 10], [0, 1, 2]                => [1, 3, 0]
  [30, 40, 30], [0, 1, 2]                  => [0, 1, 0]
  [40, 20, 40], [0, 1, 2]                  => [0, 1, 0]
  [40, 20, 40], [0, 2, 1]                  => [0, 0, 1]
  [50, 50], [0, 1]                         => [1, 0]
  [299, 0, 701], [0, 1, 2]                 => [3, 0, 7]
  [55, 45, 30, 40, 30], [0, 1, 10, 11, 12] => [1, 0, 0, 1, 0]
  [0], [0]                                 => [0]
}

test "a total that a float can't count is kept" {
  total = 1_000_000_000_000_000_007
  expect apportion(in_parts([0.0, 1e18], total, parts_per_unit), total, [[0, 1], [1, 0]])
    == [0, total]
}

test "each bin is rounded up or down, whatever the costs" (seed: u32) {
  var rng = random.new(seed)
  var shares = List<i128>.filled_by(1 + rng.below(20), _ => rng.below(20) * (parts_per_unit / 8))
  shares[0] += parts_per_unit - fraction(shares.sum())
  costs = shares.map(_ => shares.map(_ => rng.below(9) - 4))
  for bin, mass in apportion(shares, whole_units(shares.sum()), costs) {
    expect (shares[bin] - mass * parts_per_unit).abs() < parts_per_unit
  }
}
