// How close the two bounds have to be.

// `:absolute(5)` asks for a gap of at most 5 in the total cost. `:one_part_in(1000)` asks for at
// most a thousandth of whichever bound is nearer to 0.
pub type Tolerance<Amount> = absolute(Amount) | one_part_in(Parts)

pub type Parts = Int where it >= 1

pub fn is_within(tolerance: Tolerance<Int>, lower: i128, upper: i128) -> Bool {
  claim result == are_that_close(tolerance, lower, upper)

  upper - lower <= allowed_gap(tolerance, lower, upper)
}

pub fn allowed_gap(tolerance: Tolerance<Int>, lower: i128, upper: i128) -> i128 {
  match tolerance {
    :absolute(gap) => gap
    :one_part_in(parts) => min(lower.abs(), upper.abs()) / parts
  }
}

pub spec fn are_that_close(tolerance: Tolerance<Int>, lower: Int, upper: Int) -> Bool {
  match tolerance {
    :absolute(gap) => upper - lower <= gap
    :one_part_in(parts) => (upper - lower) * parts <= max(lower, -lower)
      and (upper - lower) * parts <= max(upper, -upper)
  }
}
