// Rounds the levels of a tile's corners, and counts them in one unit.

import ./grid { Marks, has_bit, tile_side }
import ./stream { Level, Levels, Step, Steps, in_steps }

// Floats round exactly while levels and steps are under this.
const float_limit = 1 << 49

// How to round a tile. `unit` divides each of the steps that it uses.
pub data Rounding { steps: Steps, unit: Step }

// The Rounding for a tile that has only water, only habitat, or both.
pub type Roundings { water: Rounding, habitat: Rounding, mixed: Rounding }

pub fn Roundings.of(steps: Steps) -> Roundings {
  Steps { water, habitat } = steps
  Roundings {
    water: Rounding { steps: Steps { water, habitat: water }, unit: water },
    habitat: Rounding { steps: Steps { water: habitat, habitat }, unit: habitat },
    mixed: Rounding { steps, unit: water.gcd(habitat) },
  }
}

pub inline fn Roundings.choose(self, has_water: Bool, has_habitat: Bool) -> Rounding {
  if not has_habitat { @water } else if not has_water { @habitat } else { @mixed }
}

// Rounds the marked corners to the habitat's step, and the others to the water's.
pub inline fn Rounding.count_units(self, exact: Levels, on_habitat: Marks, edit counts: Levels) {
  var largest: Int = @steps.water
  for y in 0..tile_side {
    for x in 0..tile_side { largest = max(largest, exact[y][x].abs()) }
  }

  if largest >= float_limit { return @count_by_dividing(exact, on_habitat, edit counts) }
  (water, habitat) = (Scale.of(@steps.water, @unit), Scale.of(@steps.habitat, @unit))
  for y in 0..tile_side {
    bits = on_habitat[y]
    for x in 0..tile_side {
      is_fine = has_bit(bits, x)
      bias = if is_fine { habitat.bias } else { water.bias }
      inverse = if is_fine { habitat.inverse } else { water.inverse }
      units = if is_fine { habitat.units } else { water.units }
      count = ((F64(exact[y][x]) + bias) * inverse).floor() * units
      counts[y][x] = count.to_int_clamped(-2 * float_limit, 2 * float_limit)
    }
  }
}

// Divides by a step by multiplying. The bias has an extra half, which keeps each quotient at least
// 0.5 / step from a whole number. Two roundings move it by less than 0.25 / step.
data Scale { bias: F64, inverse: F64, units: F64 }

inline fn Scale.of(step: Step, unit: Step) -> Scale {
  Scale { bias: F64(step / 2) + 0.5, inverse: 1.0 / F64(step), units: F64(step) / F64(unit) }
}

fn Rounding.count_by_dividing(self, exact: Levels, on_habitat: Marks, edit counts: Levels) {
  for y in 0..tile_side {
    for x in 0..tile_side {
      step = if has_bit(on_habitat[y], x) { @steps.habitat } else { @steps.water }
      count = in_steps(exact[y][x], step) * step / @unit
      counts[y][x] = Level.of(count) else panic("an exact level is at most max_flow")
    }
  }
}
