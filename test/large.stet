// Solves and blends at a realistic size, checks the answers, and prints how long they took.

import random
import sinkhorn { Blend, Options, Prices, Problem, Solution, costs_between }
import sinkhorn/real
import ./checks { Stopwatch, check, check_time }

// Returns the solution, and how long it took.
fn check_solution(name: Str, problem: Problem, options: Options = Options {}) -> ignorable (
  Solution,
  Duration,
) {
  stopwatch = Stopwatch(name)
  solution = sinkhorn.solve(problem, options)
  taken = stopwatch.report(solution.sweeps)

  var sent = copy solution.plan.unsent, received = copy solution.plan.unreceived
  for move in solution.plan.moves {
    sent[move.from] += move.amount
    received[move.to] += move.amount
  }

  check(sent == problem.supply and received == problem.demand and solution.is_tolerance_met, name)
  (solution, taken)
}

fn check_float_solution(name: Str, problem: real.Problem) {
  stopwatch = Stopwatch(name)
  solution = real.solve(problem)
  stopwatch.report(solution.sweeps)
  check(solution.is_tolerance_met, name)
}

fn check_blend(name: Str, histograms: [List<Int>], weights: [F64], costs: [List<Int>]) -> Blend {
  stopwatch = Stopwatch(name)
  blend = sinkhorn.blend(histograms, weights, costs)
  stopwatch.report(blend.sweeps)
  check(blend.is_settled and blend.masses.sum() == histograms[0].sum(), name)
  are_close = blend.bounds.all(bounds => 1000 * (bounds.upper - bounds.lower) <= bounds.lower)
  check(are_close, "the bounds of {name}")
  blend
}

// Each picture has a unit beside each of the same 300 pixels, so they could all meet there. The
// blend needn't find that, but its bounds have to say what solving would.
fn check_sparse_pictures() {
  var rng = random.new(1)
  pixels = List.filled_by(24 * 24, at => (at / 24, at % 24))
  costs = costs_between(pixels, pixels, (a, b) => {
    if squared_distance(a, b) > 1 { 1_000_000_000 } else { squared_distance(a, b) }
  })

  centers = List.filled_by(300, _ => 24 * (1 + rng.below(22)) + 1 + rng.below(22))
  pictures = List.filled_by(3, _ => {
    var picture = pixels.map(_ => 0)
    for center in centers { picture[center + [-24, -1, 1, 24][rng.below(4)]] += 1 }
    picture
  })

  blend = check_blend("a blend of three sparse pictures", pictures, [1.0; 3], costs)
  for at, bounds in blend.bounds {
    solution = sinkhorn.solve(Problem(pictures[at], copy blend.masses, copy costs))
    are_same = (bounds.lower, bounds.upper) == (solution.lower, solution.upper)
    check(are_same, "the cost of sparse picture {at}")
  }
}

fn squared_distance(a: (Int, Int), b: (Int, Int)) -> Int { (a.0 - b.0).pow(2) + (a.1 - b.1).pow(2) }

// How long it takes to match points, which are scattered or in order along a line. The smaller
// count has to divide the larger. With prices, its items have a little room to spare.
fn time_shape(
  sources: Size,
  targets: Size,
  prices: Prices<Int>? = none,
  is_in_line: Bool = false,
) -> Duration {
  var rng = random.new(1)
  var points = List.filled_by(sources + targets, _ => (rng.below(30_000), rng.below(30_000)))
  if is_in_line {
    for edit point in points { point.1 = 0 }
    points[..sources].sort()
    points[sources..].sort()
  }

  units = max(sources, targets) * (if prices is none { 1000 } else { 1001 }) / 1000
  problem = Problem(
    List.filled(sources, units / sources),
    List.filled(targets, units / targets),
    costs_between(points[..sources], points[sources..], squared_distance),
    prices,
  )

  (_, taken) = check_solution("{sources} to {targets} points", problem)
  taken
}

// Time should grow with the number of pairs, whatever the shape, order and prices. These have a
// fifth of the square's pairs, so the limit leaves a busy machine plenty of room.
fn check_lopsided_shapes() {
  limit = time_shape(1000, 1000) * 20
  high = 10.pow(12)
  kinds: List<(Prices<Int>?, Bool)> = [
    (none, false),
    (Prices { unsent: high, unreceived: 0 }, false),
    (Prices { unsent: 0, unreceived: high }, true),
    (Prices { unsent: high, unreceived: high }, true),
  ]

  for few in [100, 20, 4, 2, 1] {
    many = 200_000 / few
    for (sources, targets) in [(many, few), (few, many)] {
      for (prices, is_in_line) in kinds {
        // Prices can double the pairs, and the simplex method then has to finish.
        allowed = if prices is none { limit } else { limit * 3 }
        taken = time_shape(sources, targets, prices, is_in_line)
        check_time("{sources} to {targets} points", taken, allowed)
      }
    }
  }
}

// The targets have a little room to spare. The aim is ten seconds, and the limit leaves a busy
// machine room.
fn check_spare_room() {
  sources = List<(Int, Int)>.filled_by(80_000, i => (7919 * i % 1009, (31 * i * i + i) % 1013))
  targets = List<(Int, Int)>.filled_by(10, j => (383 * j % 1009, (211 * j * j + 97) % 1013))
  (supply, demand) = (List<Int>.filled_by(80_000, i => 1 + i % 100), List.filled(10, 405_000))
  for (unsent, unreceived) in [(10.pow(7), 0), (10.pow(9), 10.pow(9)), (10.pow(18), 0)] {
    long = Problem(supply, demand, costs_between(sources, targets, squared_distance), Prices {
      unsent,
      unreceived,
    })

    wide = Problem(demand, supply, costs_between(targets, sources, squared_distance), Prices {
      unsent: unreceived,
      unreceived: unsent,
    })

    cheapest = 147_026_968_028 + 10_000 * unreceived
    for problem in [long, wide] {
      name = "{problem.supply.size} sources with prices of {unsent} and {unreceived}"
      (solution, taken) = check_solution(name, problem)
      check(solution.lower <= cheapest <= solution.upper, name)
      check_time(name, taken, 30s)
    }
  }
}

fn main() {
  var rng = random.new(1)
  points = List.filled_by(2000, _ => (rng.below(30_000), rng.below(30_000)))
  costs = costs_between(points[..1000], points[1000..], squared_distance)
  ones = List.filled(1000, 1)
  masses = List.filled_by(1000, _ => rng.below(1000))
  check_solution("1,000 single points", Problem(ones, ones, costs))
  check_lopsided_shapes()
  check_spare_room()

  exact = Options { tolerance: :absolute(0) }
  check_solution("1,000 weighted points, exactly", Problem(masses, masses.reversed(), costs), exact)

  prices = Prices { unsent: 1_000_000, unreceived: 1_000_000 }
  check_solution("unequal totals", Problem(masses, masses.map(mass => mass / 2), costs, prices))

  distances =
    costs.map(row => row.map(cost => if cost > 10_000.pow(2) { 1e300 } else { F64(cost).sqrt() }))
  check_float_solution(
    "float costs that forbid long moves",
    real.Problem(masses, masses.reversed(), distances),
  )

  pixels = List.filled_by(32 * 32, at => (at / 32, at % 32))
  pixel_costs = costs_between(pixels, pixels, squared_distance)
  picture = pixels.map(((row, _)) => 1_000_000 + 10_000 * row)
  var retouched = copy picture
  retouched[0] -= 1
  retouched[1023] += 1
  check_solution("two pictures that differ by one unit", Problem(picture, retouched, pixel_costs))

  _ = check_blend("a blend of two pictures", [picture, picture.reversed()], [1.0, 2.0], pixel_costs)

  var noise = pixels.map(_ => rng.below(256))
  noisy = List.filled_by(3, _ => {
    rng.shuffle(edit noise)
    copy noise
  })

  _ = check_blend("a blend of three noisy pictures", noisy, [1.0; 3], pixel_costs)
  check_sparse_pictures()

  scattered = costs_between(points[..1000], points[..1000], squared_distance)
  _ = check_blend(
    "a blend on 1,000 scattered points",
    [masses, masses.reversed()],
    [1.0; 2],
    scattered,
  )
}
