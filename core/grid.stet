// Converts between floats and whole numbers of a small step, always rounding in a known direction.

import ./floats {
  Binary, is_at_least, is_at_most, round_down, speck_exponent, specks, specks_keep_order, split,
  two_to_the,
}
import ./problem { is_cost }

// A float's 53 digits make a valid cost even with this many zeros after them.
const spare_digits = 6

// The step is 2 to the power of `exponent`, so that multiplying by it is exact.
pub type Grid { exponent: Int }
  claim @exponent >= speck_exponent

// The step, in specks.
pub spec fn Grid.step(self) -> Int {
  claim result > 0

  two_to_the(@exponent)
}

// A fine grid on which every number as near to 0 as `reach` is a valid cost.
pub fn Grid.reaching(reach: F64) -> Grid {
  claim every number: F64 {
    if -reach <= number <= reach { result.reaches(number) }
  }

  Grid { exponent: split(reach).exponent - spare_digits }
}

pub spec fn Grid.reaches(self, number: F64) -> Bool {
  split(number).exponent <= @exponent + spare_digits
}

// How many steps a number is, give or take an underflow or an overflow.
pub fn Grid.steps(self, number: F64) -> F64 { number.ldexp(-@exponent) }

// The most whole steps that don't exceed a number, which has to be within the grid's reach.
pub fn Grid.steps_below(self, number: F64) -> Int {
  claim result * @step() <= specks(number) < (result + 1) * @step()
  claim result == @whole_steps(number)
  claim if @reaches(number) { is_cost(result) }

  Binary { digits, exponent } = split(number)
  if exponent >= @exponent {
    proof pow2_of_sum(exponent - @exponent, @exponent - speck_exponent)
    proof pow2_is_shift(exponent - @exponent)
    return digits * (1 << (exponent - @exponent))
  }

  // No digit is left after 53 are dropped.
  dropped = min(@exponent - exponent, 53)
  steps = digits >> dropped
  proof dropping_rounds_down(digits, exponent, dropped, steps, @exponent)
  steps
}

pub fn Grid.steps_above(self, number: F64) -> Int {
  require number.is_finite()
  claim result * @step() >= specks(number)

  -@steps_below(-number)
}

// The largest float that doesn't exceed this many steps.
pub fn Grid.float_below(self, steps: i128) -> F64 {
  claim is_at_most(result, steps * @step())

  round_down(steps, @exponent)
}

pub fn Grid.float_above(self, steps: i128) -> F64 {
  claim is_at_least(result, steps * @step())

  opposite = @float_below(-steps)

  // Negating 0 would give -0.
  if opposite == 0.0 { 0.0 } else { -opposite }
}

pub spec fn Grid.whole_steps(self, number: F64) -> Int { specks(number).floor_div(@step()) }

pub proof fn Grid.keeps_order(self, low: F64, high: F64) {
  claim if low <= high { @whole_steps(low) <= @whole_steps(high) }

  specks_keep_order(low, high)
}

proof fn dropping_rounds_down(digits: Int, low: Int, dropped: Int, kept: Int, high: Int) {
  require speck_exponent <= low < high,
    -(1 << 53) < digits < 1 << 53,
    dropped == min(high - low, 53)
  require kept * (1 << dropped) <= digits < (kept + 1) * (1 << dropped)
  claim kept * two_to_the(high) <= digits * two_to_the(low) < (kept + 1) * two_to_the(high)

  ratio = pow2(high - low)
  pow2_is_shift(dropped)
  pow2_grows(dropped, high - low)
  prove kept * ratio <= digits < (kept + 1) * ratio
  pow2_of_sum(high - low, low - speck_exponent)
}
