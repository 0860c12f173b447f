// Converts between floats and whole numbers of a small step, always rounding in a known direction.

// The step is 2 to the power of `exponent`, so that multiplying by it is exact.
pub type Grid { exponent: Int }

// The finest grid on which every number as near to 0 as `reach` is a valid cost.
pub fn Grid.reaching(reach: F64) -> Grid { Grid { exponent: reach.frexp().1 - 59 } }

// How many steps a number is, give or take an underflow or an overflow.
pub fn Grid.steps(self, number: F64) -> F64 { number.ldexp(-@exponent) }

// The most whole steps that don't exceed a number, which has to be within the grid's reach.
pub fn Grid.steps_below(self, number: F64) -> Int {
  steps = @steps(number).floor().to_int() else panic("the number is within reach")

  // A tiny negative number may have underflowed to 0.
  if number < 0.0 { min(steps, -1) } else { steps }
}

pub fn Grid.steps_above(self, number: F64) -> Int { -@steps_below(-number) }

// The largest float that doesn't exceed this many steps.
pub fn Grid.float_below(self, steps: i128) -> F64 {
  var digits = steps, exponent = @exponent
  while digits.abs() > 1 << 53 {
    digits = digits.floor_div(2)
    exponent += 1
  }

  // This is exact unless it overflows or underflows.
  number = F64(digits).ldexp(exponent)
  if number.ldexp(-exponent) > F64(digits) { number.nextafter(-F64.infinity()) } else { number }
}

// Subtracting from 0, unlike negating, never gives -0.
pub fn Grid.float_above(self, steps: i128) -> F64 { 0.0 - @float_below(-steps) }
