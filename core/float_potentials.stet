// The targets' potentials in a smoothed plan.
//
// Potentials grow to many times the smoothing, and don't shrink with it. Where one float's rounding
// errors would show, each is kept as the sum of two: a base with its leading digits, and a
// remainder.

import math
import ./floats { split }

// One float is enough for a potential if the first smoothing, and what a source has to pay, are
// within this many times the last smoothing.
const plain_range = 1e8

pub type Potentials { bases: List<F64>? = none, remainders: List<F64> }

// Potentials of one float each.
pub fn Potentials.new(take values: List<F64>) -> Potentials { Potentials { remainders: values } }

// Potentials of 0, with enough digits to work down from the first smoothing to the last.
pub fn Potentials.zero_for(
  costs: [List<Int>],
  supply: [Int],
  first_smoothing: F64,
  last_smoothing: F64,
) -> Potentials {
  most = plain_range * last_smoothing
  zeros = List.filled(costs[0].size, 0.0)
  if first_smoothing > most or dearest_payment(costs, supply) > most {
    Potentials { bases: zeros, remainders: zeros }
  } else {
    Potentials(zeros)
  }
}

// How far from 0 the cheapest move of any source that has mass is.
fn dearest_payment(costs: [List<Int>], supply: [Int]) -> F64 {
  var dearest = 0
  for source, mass in supply {
    if mass == 0 { continue }
    cheapest = costs[source].min() else panic("there is a target")
    dearest = max(dearest, cheapest.abs())
  }

  F64(dearest)
}

pub fn Potentials.size(self) -> Size { @remainders.size }

// Each potential as one float.
pub fn Potentials.rounded(take self) -> List<F64> {
  if @bases is some(bases) {
    for to, base in bases { @remainders[to] += base }
  }

  @remainders
}

// These potentials, each raised by an amount that's small beside any base.
pub fn Potentials.raised_by(self, amount: fn(Size) -> F64) -> Potentials {
  Potentials {
    bases: @bases,
    remainders: List.filled_by(@size(), to => @remainders[to] + amount(to)),
  }
}

// Moves as much of each remainder into any base as that can hold, which changes no potential.
pub fn Potentials.rebase(edit self) {
  edit bases = @bases else return
  for to, edit remainder in @remainders {
    (bases[to], remainder) = sum_and_error(bases[to], remainder)
  }
}

// Shifts several plans' potentials alike, so that each target's have a weighted sum of 0. The
// fractions are the weights scaled to add up to 1.
pub fn center(edit plans: [Potentials], weights: [F64], fractions: [F64]) {
  // Unlike the fractions, the weights times a power of 2 keep ties such as 1 + 2 against 3.
  exponent = split(weights.max() else panic("there is a weight")).exponent
  exact_weights = weights.map(weight => weight.ldexp(-exponent))
  for to in 0..plans[0].size() {
    mean = mean_base(plans, exact_weights, to)
      + math.sum_of_pairs(fractions, plans, (fraction, plan) => fraction * plan.remainders[to])
    for edit plan in plans { plan.remainders[to] -= mean }
  }
}

// The sum is exact, since the bases are huge and almost cancel.
fn mean_base(plans: [Potentials], weights: [F64], to: Size) -> F64 {
  if plans.all(plan => plan.bases is none) { return 0.0 }

  var sum = math.ExactSum()
  for at, plan in plans {
    if plan.bases is some(bases) { sum.add_product(weights[at], bases[to]) }
  }

  sum.value() / math.sum(weights)
}

// What a source's moves cost once their targets' potentials are taken off, give or take an amount
// that's the same for all of them.
pub fn Potentials.fill_net_costs(self, edit net_costs: [F64], costs: [Int]) {
  require net_costs.size == costs.size, @remainders.size == costs.size

  remainders = @remainders[..]
  bases = @bases else {
    for to, cost in costs { net_costs[to] = F64(cost) - remainders[to] }
    return
  }

  // The large parts have to cancel before the small ones are added. A float holds a cost exactly
  // once its last byte is split off.
  least = least_net_cost(costs, bases)
  for to, cost in costs {
    (large, error) = sum_and_error(F64(cost & ~255), -bases[to])
    net_costs[to] = (large - least) + (error + F64(cost & 255) - remainders[to])
  }
}

// The least that one of a source's moves costs, once its target's potential is taken off.
pub fn least_net_cost(costs: [Int], potentials: [F64]) -> F64 {
  require costs.size == potentials.size

  var least = F64.infinity()
  for to, cost in costs {
    net = F64(cost) - potentials[to]
    if net < least { least = net }
  }

  least
}

// The rounded sum, and exactly what the rounding lost (Knuth's two-sum).
inline fn sum_and_error(a: F64, b: F64) -> (F64, F64) {
  sum = a + b
  added = sum - a
  (sum, (a - (sum - added)) + (b - added))
}
