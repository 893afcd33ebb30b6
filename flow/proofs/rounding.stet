// Why multiplying by an inverse rounds as dividing does.

part of rounding

proof fn fewer_units_fit(steps: Int, units: Int, step: Int) {
  require 1 <= units <= step, -2 * max_flow <= steps * step <= 2 * max_flow
  claim -2 * max_flow <= steps * units <= 2 * max_flow
}

proof fn both_are_near(a: Int, b: Int) {
  require Int.min_value() <= a <= Int.max_value(), Int.min_value() <= b <= Int.max_value()
  claim if is_near(a | b) { is_near(a) and is_near(b) }

  prove if 0 <= (a | b) < quick_limit { 0 <= a < quick_limit and 0 <= b < quick_limit } by bits
}

proof fn inverse_divides(number: Int, inverse: Int, step: Int, one: Int) {
  require is_near(number), step >= 1, is_inverse(inverse, step, one)
  claim one > 0 and number * inverse / one == number / step

  unfold is_inverse(inverse, step, one)
  unfold is_near(number)
  quotient = number / step
  error = inverse * step - one
  prove 0 <= number * error < one
  prove number * inverse * step == number * one + number * error
  prove quotient * step * one <= number * one
  prove (number + 1) * one <= (quotient + 1) * step * one
  prove quotient * one <= number * inverse
  prove number * inverse < (quotient + 1) * one
}

proof fn multiplying_rounds(scale: Scale, level: Int, first_steps: Int, above: Int, steps: u32) {
  spec step = scale.step

  require step < quick_limit,
    above == level - (first_steps * step - step / 2),
    0 <= above < quick_limit
  require steps == u32.wrap((u64(u32.wrap(above)) * u64(scale.inverse)) >> scale.shift)

  claim scale.count_of(level) == first_steps * scale.units + steps * scale.units

  inverse_divides(above, scale.inverse, step, 1 << scale.shift)
  prove steps == above / step
  stream.only_one_is_nearest(level, step, first_steps + steps)
}
