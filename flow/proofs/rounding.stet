// Why multiplying by an inverse rounds as dividing does.

part of rounding

proof fn both_are_near(a: Int, b: Int) {
  require Int.min_value() <= a <= Int.max_value(), Int.min_value() <= b <= Int.max_value()
  claim if is_near(a | b) { is_near(a) and is_near(b) }
}

proof fn inverse_divides(number: Int, inverse: Int, step: Int, one: Int) {
  require is_near(number), step >= 1, is_inverse(inverse, step, one)
  claim one > 0 and number * inverse / one == number / step

  quotient = number / step
  error = inverse * step - one

  // Rounding the inverse up adds less than 1 to the number, which can't take it to the next step.
  prove 0 <= number * error < one and number * inverse * step == number * one + number * error
  prove quotient * step * one <= number * one
}

proof fn multiplying_rounds(scale: Scale, level: Int, first_steps: Int, above: Int, steps: u32) {
  spec step = scale.step

  require step < quick_limit,
    above == level - (first_steps * step - step / 2),
    0 <= above < quick_limit
  require steps == u32.wrap((u64(u32.wrap(above)) * u64(scale.inverse)) >> scale.shift)

  claim scale.count_of(level) == first_steps * scale.units + steps * scale.units

  inverse_divides(above, scale.inverse, step, 1 << scale.shift)
  prove steps == above / step
}
