// Plans bread deliveries, compares two point clouds, and blends two histograms.

import sinkhorn { BlendOptions, Prices, Problem, costs_between }
import sinkhorn/real

data Place { name: Str, street: Int, crates: Int }

// There are three more crates than the shops want, so unmatched mass needs a price.
fn deliver_bread() {
  bakeries = [
    Place { name: "North", street: 2, crates: 30 },
    Place { name: "South", street: 9, crates: 23 },
  ]
  shops = [
    Place { name: "the deli", street: 1, crates: 20 },
    Place { name: "the cafe", street: 5, crates: 18 },
    Place { name: "the school", street: 10, crates: 12 },
  ]

  costs = costs_between(bakeries, shops, (from, to) => (from.street - to.street).abs())
  prices = Prices { unsent: 2, unreceived: 50 }
  problem = Problem(bakeries.map(it => it.crates), shops.map(it => it.crates), costs, prices)
  solution = sinkhorn.solve(problem)
  for move in solution.plan.moves {
    Console.print("{bakeries[move.from].name} sends {move.amount} crates to {shops[move.to].name}")
  }

  for at, left in solution.plan.unsent {
    if left > 0 { Console.print("{bakeries[at].name} keeps {left}") }
  }

  Console.print("That costs {solution.upper}, and no plan costs less than {solution.lower}.")
}

fn compare_clouds() {
  ring =
    List.filled_by(24, at => (F64(15 * at).to_radians().cos(), F64(15 * at).to_radians().sin()))
  corners = [(1.0, 1.0), (-1.0, 1.0), (-1.0, -1.0), (1.0, -1.0)]
  costs = costs_between(ring, corners, (a, b) => (a.0 - b.0).hypot(a.1 - b.1))
  solution = real.solve(real.Problem(List.filled(24, 1), List.filled(4, 6), costs))
  verdict = if solution.is_tolerance_met { "within" } else { "not within" }
  Console.print(
    "Pulling a ring to four corners takes {solution.upper.to_fixed(2)}, {verdict} 0.1% of the best."
  )
}

fn blend_bumps() {
  bins = List.filled_by(48, bin => bin)
  narrow = bins.map(bin => 900 * max(0, 4 - (bin - 5).abs()))
  wide = bins.map(bin => 225 * max(0, 8 - (bin - 38).abs()))
  costs = costs_between(bins, bins, (a, b) => (a - b) * (a - b))
  histograms = [narrow, wide]
  for quarters in 0..=4 {
    weights = [F64(4 - quarters), F64(quarters)]
    blend = sinkhorn.blend(histograms, weights, costs, BlendOptions { smoothing: 0.7 })
    if not blend.is_settled { Log.line("this blend is only rough") }
    Console.print("{"{25 * quarters}%".pad_start(4)} |{blend.masses.map(bar).join("")}|")
  }
}

fn bar(mass: Int) -> Str {
  [" ", "▁", "▂", "▃", "▄", "▅", "▆", "▇", "█"][(mass + 225) / 450]
}

fn main() {
  deliver_bread()
  Console.print("")
  compare_clouds()
  Console.print("")
  blend_bumps()
}
