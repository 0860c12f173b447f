// Blends large inputs that are hard for the iteration, checks the answers, and prints how long they
// took.

import sinkhorn { Blend, BlendOptions, costs_between }

data Wrong { what: Text }

// The weights are equal.
fn timed_blend(
  name: Str,
  histograms: [List<Int>],
  costs: [List<Int>],
  options: BlendOptions = BlendOptions {},
) -> (Blend, Duration) {
  start = Clock.monotonic()
  blend = sinkhorn.blend(histograms, histograms.map(_ => 1.0), costs, options)
  taken = Clock.monotonic() - start
  Console.print("{name}: {blend.sweeps} sweeps in {taken.ms()} ms")
  if not blend.is_settled { fail Wrong { what: name } }
  (blend, taken)
}

// A unit may only stay or go one pixel, and that's just enough for the two pictures to meet.
fn check_forbidding_costs() {
  pixels = List.filled_by(32 * 32, at => (at / 32, at % 32))
  steps = [-32, -1, 1, 32]
  var pictures = List.filled(2, pixels.map(_ => 0))
  for i in 0..256 {
    center = 32 * (1 + (31 * i * i + i) % 1013 % 30) + 1 + 7919 * i % 1009 % 30
    pictures[0][center + steps[i % 4]] += 1000
    pictures[1][center + steps[i / 4 % 4]] += 1000
  }

  var blends = List<Blend>()
  for digits in [9, 17, 18] {
    costs = costs_between(pixels, pixels, (a, b) => {
      distance = (a.0 - b.0).abs() + (a.1 - b.1).abs()
      if distance > 1 { 10.pow(digits) } else { distance }
    })

    name = "a picture whose long moves cost 10^{digits}"
    options = BlendOptions { smoothing: 1.0, max_sweeps: 10_000 }
    (blend, _) = timed_blend(name, pictures, costs, options)
    for other in blends {
      for bin, mass in other.masses {
        if (blend.masses[bin] - mass).abs() > 52 { fail Wrong { what: "bin {bin} of {name}" } }
      }
    }

    blends.push(blend)
  }
}

fn main() { check_forbidding_costs() }
