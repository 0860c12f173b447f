// Blends large inputs that are hard for the iteration, checks the answers, and prints how long they
// took.

import sinkhorn { Blend, BlendOptions, Options, Problem, costs_between }
import ./checks { Stopwatch, check, check_time }

// The weights are equal.
fn timed_blend(
  name: Str,
  histograms: [List<Int>],
  costs: [List<Int>],
  options: BlendOptions = BlendOptions {},
) -> (Blend, Duration) {
  stopwatch = Stopwatch(name)
  blend = sinkhorn.blend(histograms, histograms.map(_ => 1.0), costs, options)
  taken = stopwatch.report(blend.sweeps)
  check(blend.is_settled, name)
  (blend, taken)
}

// A unit may only stay or go one pixel, and that's just enough for the two pictures to meet.
fn check_forbidding_costs() {
  pixels = List.filled_by(32 * 32, at => (at / 32, at % 32))
  steps = [-32, -1, 1, 32]
  var pictures = List.filled(2, pixels.map(_ => 0))
  for i in 0..256 {
    center = 32 * (1 + (31 * i * i + i) % 1013 % 30) + 1 + 7919 * i % 1009 % 30
    pictures[0][center + steps[i % 4]] += 1000
    pictures[1][center + steps[i / 4 % 4]] += 1000
  }

  var blends = List<Blend>()
  for digits in [9, 17, 18] {
    costs = costs_between(pixels, pixels, (a, b) => {
      distance = (a.0 - b.0).abs() + (a.1 - b.1).abs()
      if distance > 1 { 10.pow(digits) } else { distance }
    })

    name = "a picture whose long moves cost 10^{digits}"
    options = BlendOptions { smoothing: 1.0, max_sweeps: 10_000 }
    (blend, _) = timed_blend(name, pictures, costs, options)
    for other in blends {
      for bin, mass in other.masses {
        check((blend.masses[bin] - mass).abs() <= 52, "bin {bin} of {name}")
      }
    }

    blends.push(blend)
  }
}

const line = List<Int>.filled_by(20, bin => bin)

// Each bin but the last has fewer than `most` units.
fn data_set(count: Size, most: Int, total: Int, stride: Int = 1) -> List<List<Int>> {
  List.filled_by(count, a => {
    masses = line[..19].map(j => (31 * a * a + a * (j + 1).pow(3) + 7 * j) * stride % most)
    masses + [total - masses.sum()]
  })
}

fn line_costs() -> List<List<Int>> { costs_between(line, line, (a, b) => (a - b) * (a - b)) }

// The aim is well under a minute, and the limit leaves a busy machine room.
fn check_data_set() {
  histograms = data_set(5000, 1013, 20_000)
  (blend, taken) = timed_blend("5,000 histograms", histograms, line_costs())
  check_time("5,000 histograms", taken, 80s)

  var cost: i128 = 0
  for histogram in histograms {
    problem = Problem(histogram, copy blend.masses, line_costs())
    cost += sinkhorn.solve(problem, Options { tolerance: :absolute(0) }).upper
  }

  check(cost == 155_636_360, "the cost of 5,000 histograms")
}

// With a huge total, no two histograms divide their units alike, which is the hardest to sharpen.
// Time should grow in step with their number, and the limit allows half as much again.
fn check_growth() {
  (most, total) = (100_000_007, 2_000_000_000)
  (_, few) = timed_blend("200 huge histograms", data_set(200, most, total, 7919), line_costs())
  (_, many) = timed_blend("4,000 huge histograms", data_set(4000, most, total, 7919), line_costs())
  check_time("20 times as many histograms", many, few * 30)
}

fn main() {
  check_forbidding_costs()
  check_growth()
  check_data_set()
}
