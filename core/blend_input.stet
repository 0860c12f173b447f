// What the user asks of a blend, checked once so that no other module has to.

import math
import ./problem { Refusal, are_masses, is_table, total_of }

pub type Smoothing = F64 where it > 0.0 and it.is_finite()

pub data BlendOptions {
  // The smoothing to end with, in units of cost. More gives a softer blend, and gives it sooner.
  // Without one, the blend is sharp however its bins are spaced.
  smoothing: Smoothing? = none,
  max_sweeps: Size = 100_000,
}

pub type BlendInput<Amount: Copy> {
  pub readonly histograms: [List<Int>],
  // The weights as the user gave them.
  pub readonly weights: [F64],
  // The weights scaled to add up to 1. Rounding can make two of them equal, or a tiny one 0.
  pub readonly fractions: List<F64>,
  // What each histogram's masses add up to.
  pub readonly total: Int,
  pub readonly costs: [List<Amount>],
  pub readonly options: BlendOptions,
}
  claim can_blend(@histograms, @weights, @costs)
  claim every histogram in @histograms { histogram.sum() == @total }

pub fn BlendInput.new(
  histograms: [List<Int>],
  weights: [F64],
  costs: [List<Amount>],
  options: BlendOptions,
  is_in_range: pure fn(Amount) -> Bool,
) -> BlendInput<Amount> fails Refusal {
  claim succeeds
    == (can_blend(histograms, weights, costs) and every row in costs {
      every cost in row { is_in_range(cost) }
    })

  claim if succeeds {
    result.histograms == histograms
      and identical(result.weights, weights)
      and identical(result.costs, costs)
      and identical(result.options, options)
  }

  fractions = fractions_of(weights, histograms.size)
  if costs.any(row => row.size != costs.size) { fail :wrong_shape }
  if costs.any(row => row.any(cost => not is_in_range(cost))) { fail :cost_out_of_range }
  total = common_total(histograms, costs.size)
  BlendInput { histograms, weights, fractions, total, costs, options }
}

// The same blend, with its costs and its smoothing as another kind of number.
pub fn BlendInput.restated<Amount: Copy, Other: Copy>(
  self,
  costs: [List<Other>],
  smoothing: Smoothing?,
) -> BlendInput<Other> {
  proved require is_table(costs, @costs.size, @costs.size)

  BlendInput {
    histograms: @histograms,
    weights: @weights,
    fractions: @fractions,
    total: @total,
    costs,
    options: BlendOptions { ..@options, smoothing },
  }
}

// The smoothing, which is 0 in a sharp blend.
pub fn BlendInput.smoothing(self) -> F64 { @options.smoothing else 0.0 }

// How many histograms take part in the iteration.
pub fn BlendInput.member_count(self) -> Int { @fractions.count(fraction => fraction > 0.0) }

// A move gets exp(-cost / smoothing) of a bin's mass. That's far below one unit if it costs this
// many times the smoothing.
pub fn BlendInput.negligible_tail(self) -> F64 { F64(@total).ln() + 8.0 }

// All that a blend asks of its input, apart from each cost's being in range.
pub spec fn can_blend<Amount: Exact>(
  histograms: [List<Int>],
  weights: [F64],
  costs: [List<Amount>],
) -> Bool {
  are_weights(weights, histograms.size)
    and is_table(costs, costs.size, costs.size)
    and are_alike(histograms, costs.size)
}

spec fn are_weights(weights: [F64], count: Int) -> Bool {
  weights.size == count
    and (every weight in weights { 0.0 <= weight <= F64.max_value() })
    and any weight in weights { weight > 0.0 }
}

spec fn are_alike(histograms: [List<Int>], bins: Int) -> Bool {
  every histogram in histograms {
    histogram.size == bins
      and are_masses(histogram)
      and histogram.sum() == histograms[0].sum()
      and histogram.sum() <= Int.max_value()
  }
}

fn common_total(histograms: [List<Int>], bins: Size) -> Int fails Refusal {
  require histograms.size > 0
  claim succeeds == are_alike(histograms, bins)
  claim if succeeds {
    every histogram in histograms { histogram.size == bins and histogram.sum() == result }
  }

  total = total_of(histograms[0])
  for histogram in histograms {
    if histogram.size != bins { fail :wrong_shape }
    other = total_of(histogram)
    if other != total { fail :unequal_totals(total, other) }
  }

  total
}

// Scales the weights so that they add up to 1.
fn fractions_of(weights: [F64], count: Size) -> List<F64> fails Refusal {
  claim succeeds == are_weights(weights, count)

  largest = weights.max() else 0.0
  are_valid = weights.all(weight => weight >= 0.0 and weight.is_finite())
  if weights.size != count or not are_valid or largest == 0.0 { fail :bad_weights }

  // They're divided by the largest first, since their plain sum could overflow.
  scaled = weights.map(weight => weight / largest)
  sum = math.sum(scaled)
  scaled.map(weight => weight / sum)
}
