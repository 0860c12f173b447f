import ./problem { Cost }

test "a number lies between its two roundings, which are valid costs" (number: F64, other: F64) {
  if not number.is_finite() or not other.is_finite() { return }
  grid = Grid.reaching(max(number.abs(), other.abs()))
  (below, above) = (grid.steps_below(number), grid.steps_above(number))
  expect grid.float_below(below) <= number <= grid.float_above(above)
  expect 0 <= above - below <= 1 and Cost.of(below) is not none and Cost.of(above) is not none
}

test "short binary fractions are exact" {
  grid = Grid.reaching(100.0)
  number = each(0.0, 3.0, -0.375, 100.0)
  expect grid.float_below(grid.steps_below(number)) == number
  expect grid.float_above(grid.steps_above(number)) == number
}

test "steps that no float equals are rounded outward" {
  units = Grid { exponent: 0 }
  expect units.float_below((1 << 53) + 3) == 9007199254740994.0
  expect units.float_above((1 << 53) + 1) == 9007199254740994.0
  expect units.float_below(-(1 << 53) - 1) == -9007199254740994.0
}

test "overflow and underflow round outward too" {
  (huge, tiny) = (Grid.reaching(1e308), Grid.reaching(5e-324))
  expect huge.steps_below(-1e-300) == -1 and huge.steps_above(1e-300) == 1
  expect huge.float_below(1 << 62) == F64.max_value()
    and huge.float_above(1 << 62) == F64.infinity()
  expect tiny.float_below(1) == 0.0 and tiny.float_above(1) == 5e-324
  expect tiny.float_below(-1) == -5e-324
}
