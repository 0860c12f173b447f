// Counting in specks agrees with how floats are compared and negated.

part of floats

pub proof fn specks_keep_order(low: F64, high: F64) {
  claim if low <= high { specks(low) <= specks(high) }

  sizes_keep_order(low.abs(), high.abs())
  sizes_keep_order(high.abs(), low.abs())
  specks_keep_sign(low)
  specks_keep_sign(high)
}

pub proof fn specks_keep_sign(number: F64) {
  claim if number >= 0.0 {
    specks(number) == specks(number.abs()) and specks(number) >= 0
  }

  claim if number <= 0.0 {
    specks(number) == -specks(number.abs()) and specks(number) <= 0
  }

  claim if number < 0.0 { specks(number) < 0 }
  claim if not number.is_nan() { specks(-number) == -specks(number) }
}

proof fn sizes_keep_order(low: F64, high: F64) {
  claim if 0.0 <= low <= high { specks(low) <= specks(high) }

  if 0.0 <= low <= high {
    (a, b) = (split(low), split(high))
    prove a.digits >= 0 and b.digits >= 0
    prove a.exponent == b.exponent and a.digits <= b.digits
      or a.exponent < b.exponent and b.digits >= first_digit
    if a.exponent < b.exponent {
      higher_exponent_wins(a.digits, a.exponent, b.digits, b.exponent)
    } else {
      mul_monotonic(a.digits, b.digits, two_to_the(a.exponent))
    }
  }
}

proof fn higher_exponent_wins(digits: Int, low: Int, full_digits: Int, high: Int) {
  require speck_exponent <= low < high, digits < 2 * first_digit, full_digits >= first_digit
  claim digits * two_to_the(low) <= full_digits * two_to_the(high)

  prove 2 * two_to_the(low) <= two_to_the(high) by {
    pow2_grows(low + 1 - speck_exponent, high - speck_exponent)
  }

  mul_monotonic(digits, 2 * first_digit, two_to_the(low))
  mul_monotonic(first_digit, full_digits, two_to_the(high))
}

proof fn doubling(half: Int, digits: Int, exponent: Int) {
  require exponent >= speck_exponent
  claim if 2 * half <= digits {
    half * two_to_the(exponent + 1) <= digits * two_to_the(exponent)
  }

  claim if 2 * half == digits {
    half * two_to_the(exponent + 1) == digits * two_to_the(exponent)
  }
}

proof fn powers_agree(exponent: Int) {
  require exponent >= 0
  claim big.power(2, exponent) == pow2(exponent)

  if exponent > 0 { powers_agree(exponent - 1) }
}
