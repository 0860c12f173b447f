import ./problem { Problem }

fn crossing() -> Balanced {
  Balanced.of(Problem([20, 30], [40, 10], [[100, 500], [400, 200]])) else panic("it has mass")
}

test "the stages close in on the cheapest plan, and on its potentials" {
  problem = crossing()
  var iteration = Iteration(problem)
  for _ in 0..6 {
    _ = iteration.run_stage(10_000)
    iteration.halve_smoothing()
  }

  fits = iteration.run_stage(10_000)
  cheapest = [[20.0, 0.0], [20.0, 10.0]]
  var error = 0.0
  iteration.coupling.each_pair((from, to, mass) => { error += (mass - cheapest[from][to]).abs() })
  expect fits and iteration.coupling.pair_count() == 3 and error < 0.05

  potentials = iteration.predicted_potentials(0.0)
  expect (potentials[0] - potentials[1] - 200.0).abs() < 0.01
}

test "the limit on sweeps covers all the stages" {
  problem = crossing()
  var iteration = Iteration(problem)
  for _ in 0..3 {
    _ = iteration.run_stage(2)
    iteration.halve_smoothing()
  }

  expect iteration.sweeps == 2
}

// The second target is one unit short, and only a potential of a million would bring it that unit.
test "a stage gives up on potentials that have too far to drift" {
  far_apart = Problem([2, 1], [1, 2], [[0, 1_000_000], [1_000_000, 0]])
  problem = Balanced.of(far_apart) else panic("it has mass")
  var iteration = Iteration(problem)
  iteration.coupling.restart(Potentials([0.0, 0.0]), 1.0)
  fits = iteration.run_stage(10_000)
  expect not fits and iteration.coupling.rebuilds == max_rebuilds
}
