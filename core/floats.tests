test "a float's digits and exponent multiply back to it" (bits: u64, other: F64) {
  number = each(F64.from_bits(bits), other)
  if not number.is_finite() { return }
  Binary { digits, exponent } = split(number)
  expect F64(digits).ldexp(exponent) == number and round_down(digits, exponent) == number
}

test "digits that don't fit are rounded down, and not toward 0" {
  expect round_down((1 << 54) - 1, 0) == 18014398509481982.0
  expect round_down(1 - (1 << 54), 0) == -18014398509481984.0
  expect round_down(3, -1075) == 5e-324 and round_down(-3, -1075) == -1e-323
}

test "a number that's too large is rounded down too" {
  expect round_down(1, 1024) == F64.max_value() and round_down(-1, 1024) == -F64.infinity()
  expect round_down(0, 1024) == 0.0
}
