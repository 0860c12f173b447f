// Finds the histogram that's cheapest to reach from several others, by Sinkhorn's iteration with
// one coupling for each (iterative Bregman projections). Rows are rescaled to their histograms as
// usual, and columns to the weighted geometric mean of what all the couplings put in that bin.
//
// This does the sweeps. schedules.stet decides how many, and at which smoothings.

import math
import ./apportion { in_parts, parts_per_unit }
import ./blend_input { BlendInput }
import ./coupling { Coupling, boost_after, max_drift, overshoot }
import ./float_potentials { Potentials, center }
import ./iteration { cost_range }
import ./plan { Move }
import ./sharpening { Sender }

// The share of the mass that the couplings may still disagree about, on average by weight.
const allowed_error = 1e-4

// The same for any one of them, in a smoothed blend. The average hides a light histogram, which may
// have so far to come that it pulls the whole blend.
const allowed_own_error = 2e-4

// This much of a unit is added to each bin, so that an empty one has a logarithm.
const trace_mass = 1e-6

// One histogram's part in the blend, and what it puts in each bin.
type Member {
  // The user's weight, and the fraction of all the weight that it is.
  weight: F64,
  fraction: F64,
  histogram: List<Int>,
  coupling: Coupling,
  received: List<F64>,
  // Whether its own error has to be small too.
  must_agree: Bool,
}

pub type Barycenter {
  members: List<Member>,
  costs: [List<Int>],
  pub readonly bins: Size,
  total: F64,
  pub readonly sweeps: Int = 0,
}

// The histograms have to have some mass.
pub fn Barycenter.new(input: BlendInput<Int>, smoothing: F64) -> Barycenter {
  claim result.bins == input.costs.size

  costs = input.costs
  zeros = List.filled(costs.size, 0.0)
  too_light = negligible_fraction(input)
  var members = List<Member>()
  for at, fraction in input.fractions {
    if fraction == 0.0 { continue }
    histogram = input.histograms[at]
    potentials = if input.options.smoothing is some(last_smoothing) {
      Potentials.zero_for(costs, histogram, smoothing, last_smoothing)
    } else {
      Potentials(zeros)
    }

    members.push(Member {
      weight: input.weights[at],
      fraction,
      histogram,
      coupling: Coupling(costs, histogram, potentials, smoothing),
      received: zeros,
      must_agree: too_light is some(limit) and fraction > limit,
    })
  }

  Barycenter { members, costs, bins: costs.size, total: F64(input.total) }
}

// All the histograms that are lighter than this couldn't together change a smoothed blend
// noticeably. Returns none for a sharp blend, where only the average error counts.
fn negligible_fraction(input: BlendInput<Int>) -> F64? {
  last_smoothing = try input.options.smoothing
  allowed_error * last_smoothing / cost_range(input.costs) / F64(input.member_count())
}

pub fn Barycenter.smoothing(self) -> F64 { @members[0].coupling.smoothing }

// The most that a move which carries any mass costs beyond its bin's cheapest.
pub fn Barycenter.dearest_in_use(self) -> Int {
  @members.map(member => member.coupling.dearest_in_use()).max() else panic("there is a member")
}

// With less smoothing than this, the potentials' rounding errors would decide where mass goes.
pub fn Barycenter.least_useful_smoothing(self) -> F64 {
  var size = 0.0
  for member in @members {
    for bin, potential in member.coupling.potentials().rounded() {
      size += member.fraction * member.received[bin] * potential.abs()
    }
  }

  256.0 * F64.epsilon() * size / @total
}

// A bin's potentials should have a weighted sum of 0. This restores that, since an error that was
// nothing beside an early smoothing would draw mass to the bin at a later one.
pub fn Barycenter.set_smoothing(edit self, smoothing: F64) {
  for edit member in @members { member.coupling.rebase() }

  var potentials = @members.map(member => member.coupling.potentials())
  weights = @members.map(member => member.weight)
  center(edit potentials, weights, @members.map(member => member.fraction))
  for at, edit member in @members { member.coupling.restart(potentials[at], smoothing) }
}

// Goes back to potentials of 0, to work down from one smoothing to the other.
pub fn Barycenter.start_over(edit self, smoothing: F64, last_smoothing: F64) {
  for edit member in @members {
    potentials = Potentials.zero_for(@costs, member.histogram, smoothing, last_smoothing)
    member.coupling.restart(potentials, smoothing)
  }
}

// Sweeps until the couplings agree. Returns false if `max_sweeps` have been done in all stages
// first.
pub fn Barycenter.run_stage(edit self, max_sweeps: Int) -> Bool {
  for sweep in 0..max_sweeps - @sweeps {
    boost = boost_after(sweep)
    @sweeps += 1
    if @rescale_rows(boost) { return true }
    @rescale_columns(boost)
  }

  false
}

// Returns whether the couplings agree. A coupling's error is the mass that's in the wrong place,
// either at its histogram's bins or at the blend's.
fn Barycenter.rescale_rows(edit self, boost: F64) -> Bool {
  var row_errors = List<F64>()
  for edit member in @members {
    row_errors.push(member.coupling.rescale_rows(boost, edit member.received))
  }

  mean = @mean_received()
  var mean_error = 0.0
  for at, member in @members {
    error = row_errors[at] + math.sum_of_pairs(member.received, mean, (a, b) => (a - b).abs())
    if member.must_agree and error > allowed_own_error * @total { return false }
    mean_error += member.fraction * error
  }

  mean_error <= allowed_error * @total
}

fn Barycenter.rescale_columns(edit self, boost: F64) {
  var steps = @members.map(member => member.received.map(mass => -(mass + trace_mass).ln()))
  for bin in 0..@bins {
    mean = math.sum_of_pairs(@members, steps, (member, row) => member.fraction * row[bin])
    var longest = 0.0
    for row in steps { longest = max(longest, (row[bin] - mean).abs()) }

    // A bin's steps have to keep a weighted sum of 0, so they're all stretched alike.
    stretch = overshoot(longest, boost) * max_drift / max(longest, max_drift)
    for edit row in steps { row[bin] = stretch * (row[bin] - mean) }
  }

  for at, edit member in @members { member.coupling.rescale_columns(steps[at]) }
}

// The blend, as the couplings now have it, in parts of a unit. Every bin of every histogram is
// shared out exactly, so that rounding errors can't carry mass from one place to another.
pub fn Barycenter.shares(edit self) -> List<i128> {
  claim result.size == old @bins

  // With no boost, each coupling carries exactly its histogram's mass.
  _ = @rescale_rows(0.0)
  fractions = in_parts(@members.map(member => member.fraction), 1, parts_per_unit)
  var shares = List<i128>.filled(@bins, 0)
  for index, member in @members {
    member.coupling.each_row((from, targets, masses) => {
      amounts = in_parts(masses, member.histogram[from], Int(fractions[index]))
      for at, to in targets { shares[to] += amounts[at] }
    })
  }

  shares
}

// The histograms that have any weight, with their couplings roughly rounded to whole units.
pub fn Barycenter.senders(self) -> List<Sender> {
  @members.map(member => {
    var moves = List<Move>()
    member.coupling.each_pair((from, to, mass) => {
      if mass >= 0.5 {
        moves.push(Move { from, to, amount: mass.round().to_int_clamped() })
      }
    })

    Sender { weight: member.fraction, histogram: member.histogram, moves }
  })
}

pub fn Barycenter.uses_dearest_cost(self) -> Bool {
  dearest = @costs.filter_map(row => row.max()).max() else panic("there is a cost")
  var is_used = false
  for member in @members {
    member.coupling.each_pair((from, to, _) => {
      if @costs[from][to] == dearest { is_used = true }
    })
  }

  is_used
}

fn Barycenter.mean_received(self) -> List<F64> {
  claim result.size == @bins

  var mean = List.filled(@bins, 0.0)
  for member in @members {
    for bin, mass in member.received { mean[bin] += member.fraction * mass }
  }

  mean
}
