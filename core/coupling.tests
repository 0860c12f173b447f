const costs: List<List<Int>> = [[0, 1, 4], [1, 0, 1], [4, 1, 0]]

// The definition, with no cache.
fn plain_received(supply: [Int], potentials: [F64], smoothing: F64) -> List<F64> {
  var received = List.filled(3, 0.0)
  for from, mass in supply {
    shares = List.filled_by(3, to => ((potentials[to] - F64(costs[from][to])) / smoothing).exp())
    for to, share in shares { received[to] += F64(mass) * share / math.sum(shares) }
  }

  received
}

test "a coupling follows the definition, before and after the cache is rebuilt" {
  supply = [5, 0, 2]
  smoothing = each(0.1, 1.0, 10.0)
  var coupling = Coupling(costs, supply, Potentials([0.0, 0.0, 0.0]), smoothing)
  var received = [0.0; 3]
  for sweep in 0..20 {
    expect coupling.rescale_rows(0.0, edit received) < 1e-9
    potentials = [-smoothing * F64(sweep), smoothing * F64(sweep), 0.0]
    for to, mass in plain_received(supply, potentials, smoothing) {
      expect (received[to] - mass).abs() < 1e-4
    }

    coupling.rescale_columns([-1.0, 1.0, 0.0])
  }
}

test "a tiny smoothing leaves each source its cheapest target, and nothing overflows" {
  dear: List<List<Int>> = [[1_000_000_000, 2_000_000_000], [-5_000_000_000, -6_000_000_000]]
  supply = [3, 4]
  coupling = Coupling(dear, supply, Potentials([0.0, 0.0]), 1e-9)
  var pairs = List<(Size, Size, F64)>()
  coupling.each_pair((from, to, mass) => pairs.push((from, to, mass)))
  expect pairs == [(0, 0, 3.0), (1, 1, 4.0)] and coupling.pair_count() == 2
}

// How much the dual objective loses when a scale's logarithm is off by this much.
fn loss(error: F64) -> F64 { error.expm1() - error }

test "an overshot step still does good" {
  step = each(-30.0, -5.0, -0.1, 0.001, 0.1, 1.0, 5.0, 30.0)
  expect loss(step * overshoot(step, boost_after(each(0, 10, 10_000))) - step) < loss(-step)
}
