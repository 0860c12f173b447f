// Counting in specks agrees with how floats are compared.

part of floats

pub proof fn specks_keep_order(low: F64, high: F64) {
  claim if low <= high { specks(low) <= specks(high) }

  // One of these covers two positive numbers, and the other two negative ones.
  sizes_keep_order(low.abs(), high.abs())
  sizes_keep_order(high.abs(), low.abs())
}

proof fn sizes_keep_order(low: F64, high: F64) {
  claim if 0.0 <= low <= high { specks(low) <= specks(high) }

  if 0.0 <= low <= high {
    (a, b) = (split(low), split(high))
    if a.exponent < b.exponent {
      higher_exponent_wins(a.digits, a.exponent, b.digits, b.exponent)
    }
  }
}

proof fn higher_exponent_wins(digits: Int, low: Int, full_digits: Int, high: Int) {
  require speck_exponent <= low < high, digits < 2 * first_digit, full_digits >= first_digit
  claim digits * two_to_the(low) <= full_digits * two_to_the(high)

  prove 2 * two_to_the(low) <= two_to_the(high) by {
    pow2_grows(low + 1 - speck_exponent, high - speck_exponent)
  }
}

proof fn halving_rounds_down(half: Int, digits: Int, exponent: Int) {
  require exponent >= speck_exponent
  claim if 2 * half <= digits {
    half * two_to_the(exponent + 1) <= digits * two_to_the(exponent)
  }
}

proof fn powers_agree(exponent: Int) {
  require exponent >= 0
  claim big.power(2, exponent) == pow2(exponent)

  if exponent > 0 { powers_agree(exponent - 1) }
}
