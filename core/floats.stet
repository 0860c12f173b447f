// The exact values of floats, so that claims can speak of them with no rounding.
//
// Every finite float, and every grid's step, is a whole number of specks. A speck is 2 to the power
// of `speck_exponent`.

part proofs/floats

import big

pub const speck_exponent = -1080

// The powers of 2 that a finite float's last digit can stand for.
pub const min_exponent = -1074
const max_exponent = 971

// A float has 53 binary digits. The first is 1, unless the exponent is the least.
const first_digit = 1 << 52

// The number `digits` times 2 to the power of `exponent`.
pub data Binary { digits: Int, exponent: Int }

// A finite float's value in specks, as IEEE 754 defines it.
pub spec fn specks(number: F64) -> Int {
  opaque
  (field, fraction) = (Int((number.bits() >> 52) & 2047), Int(number.bits() & 0xf_ffff_ffff_ffff))
  digits = if field == 0 { fraction } else { (1 << 52) + fraction }
  (if number.bits() >> 63 == 1 { -digits } else { digits }) * two_to_the(max(field, 1) - 1075)
}

pub spec fn two_to_the(exponent: Int) -> Int { pow2(exponent - speck_exponent) }

// These compare a float with a number of specks. A bound that overflows is infinite.
pub spec fn is_at_most(number: F64, amount: Int) -> Bool {
  number == -F64.infinity() or number.is_finite() and specks(number) <= amount
}

pub spec fn is_at_least(number: F64, amount: Int) -> Bool {
  number == F64.infinity() or number.is_finite() and specks(number) >= amount
}

pub fn split(number: F64) -> Binary {
  claim result.digits * two_to_the(result.exponent) == specks(number)
  claim -2 * first_digit < result.digits < 2 * first_digit
  claim min_exponent <= result.exponent <= max_exponent + 1

  bits = number.bits()
  (field, fraction) = (Int((bits >> 52) & 2047), Int(bits & (first_digit - 1)))
  size = if field == 0 { fraction } else { first_digit + fraction }
  Binary {
    digits: if bits >> 63 == 1 { -size } else { size },
    exponent: max(field - 1, 0) + min_exponent,
  }
}

// The same as `specks`, for code.
pub fn to_specks(number: F64) -> big.Integer {
  claim result.value() == specks(number)

  Binary { digits, exponent } = split(number)
  proof powers_agree(exponent - speck_exponent)
  big.Integer.from_int(digits).shl(exponent - speck_exponent)
}

fn join(digits: Int, exponent: Int) -> F64 {
  proved require min_exponent <= exponent <= max_exponent,
    -2 * first_digit < digits < 2 * first_digit
  proved require exponent == min_exponent or digits.abs() >= first_digit
  claim result.is_finite() and split(result) == Binary { digits, exponent }

  // The first digit carries into the exponent's field.
  size = F64.from_bits(u64((exponent - min_exponent) * first_digit + digits.abs()))
  if digits < 0 { -size } else { size }
}

// The largest float that doesn't exceed `count` times 2 to the power of `unit`.
pub fn round_down(count: i128, unit: Int) -> F64 {
  require unit >= speck_exponent
  claim is_at_most(result, count * two_to_the(unit))

  var digits = count, exponent = unit
  while digits.abs() >= 2 * first_digit or exponent < min_exponent {
    // The number never rises above the one that was asked for.
    invariant digits * two_to_the(exponent) <= count * two_to_the(unit)

    proof halving_rounds_down(digits.floor_div(2), digits, exponent)
    digits = digits.floor_div(2)
    exponent += 1
  }

  while digits.abs() < first_digit and exponent > min_exponent {
    invariant digits * two_to_the(exponent) <= count * two_to_the(unit)

    digits *= 2
    exponent -= 1
  }

  if exponent <= max_exponent { return join(Int(digits), exponent) }
  if digits < 0 { return -F64.infinity() }
  proof higher_exponent_wins(2 * first_digit - 1, max_exponent, digits, exponent)
  F64.max_value()
}
