const huge = 1_000_000_000_000_000_000

fn has_bases(cheapest: Int, supply: Int, first_smoothing: F64) -> Bool {
  Potentials.zero_for([[cheapest, huge]], [supply], first_smoothing, 1.0).bases is not none
}

test has_bases {
  5, 1, 1e8     => false
  5, 1, 1e9     => true
  -huge, 1, 1.0 => true
  -huge, 0, 1.0 => false
}

test "two floats keep a small difference between huge costs" {
  var potentials = Potentials.zero_for([[0, huge]], [1], 1e17, 1.0).raised_by(to => 1e18 * F64(to))
  potentials.rebase()
  potentials = potentials.raised_by(to => 0.5 * F64(to))

  var net_costs = [0.0; 2]
  potentials.fill_net_costs(edit net_costs, [0, huge + 3])
  expect net_costs[1] - net_costs[0] == 2.5 and potentials.rounded() == [0.0, 1e18]
}

test "centering sees that huge bases cancel, though the fractions are rounded" {
  var plans = [1e18, 1e18, -1e18].map(base => Potentials { bases: [base], remainders: [6.0] })
  center(edit plans, [1.0, 2.0, 3.0], [1.0 / 6.0, 2.0 / 6.0, 3.0 / 6.0])
  expect plans.all(plan => plan.remainders[0].abs() < 1e-9)
}
