// Rounds the levels of a tile's corners, and counts them in one unit.

import ./model { is_in_range }
import ./grid { Marks, Offset, Span, has_bit, tile_side }
import ./stream { Level, Levels, Step, Steps, in_steps }

// A step that's `units` of a tile's unit. For any n under 2^31, n / step is n * inverse >> shift
// (Granlund and Montgomery, "Division by invariant integers using multiplication").
data Scale { step: Step, units: Step, inverse: u32, shift: Int where 0 <= it <= 62 }

const quick_limit = 1 << 31

// A larger step would leave less room under quick_limit for the levels.
const quick_step_limit = 1 << 24

fn Scale.of(step: Step, unit: Step) -> Scale {
  units = Step.of(step / unit) else panic("a unit divides its steps")
  if step >= quick_limit { return Scale { step, units, inverse: 0, shift: 0 } }
  shift = 31 + u64(step - 1).bit_width()
  Scale { step, units, inverse: u32((1 << shift).ceil_div(step)), shift }
}

// How to round a tile. `unit` divides both steps, which are the same if the tile needs only one.
pub type Rounding { pub readonly unit: Step, water: Scale, habitat: Scale }

fn Rounding.of(water: Step, habitat: Step) -> Rounding {
  unit = water.gcd(habitat)
  Rounding { unit, water: Scale.of(water, unit), habitat: Scale.of(habitat, unit) }
}

// The Rounding for a tile that has only water, only habitat, or both.
pub type Roundings { water: Rounding, habitat: Rounding, mixed: Rounding }

pub fn Roundings.of(steps: Steps) -> Roundings {
  Steps { water, habitat } = steps
  Roundings {
    water: Rounding.of(water, water),
    habitat: Rounding.of(habitat, habitat),
    mixed: Rounding.of(water, habitat),
  }
}

pub inline fn Roundings.choose(self, has_water: Bool, has_habitat: Bool) -> read Rounding {
  if not has_habitat { @water } else if not has_water { @habitat } else { @mixed }
}

// Rounds the marked corners to the habitat's step, and the others to the water's.
pub inline fn Rounding.count_units(
  self,
  exact: Levels,
  rows: Span,
  on_habitat: Marks,
  edit counts: Levels,
) {
  is_done = @water.count_quickly(exact, rows, _ => 0xffff, edit counts)
    and (@habitat.step == @water.step
      or @habitat.count_quickly(exact, rows, y => on_habitat[y], edit counts))
  if not is_done { @count_by_dividing(exact, rows, on_habitat, edit counts) }
}

// Counts the marked corners from a whole step that's well under the first. Returns false, and
// leaves wrong counts, if the levels are too far apart for that, as they are if anything wraps.
inline fn Scale.count_quickly(
  self,
  exact: Levels,
  rows: Span,
  marked: fn(Offset) -> u16,
  edit counts: Levels,
) -> Bool {
  Scale { step, units, inverse, shift } = self
  if step >= quick_step_limit or units >= quick_step_limit or not is_in_range(exact[0][0]) {
    return false
  }

  first_steps = (exact[0][0] - quick_limit / 2) / step
  origin = first_steps * step - step / 2
  first_count = first_steps.checked_mul(units) else return false
  if not is_in_range(first_count) { return false }
  var spread = [0; tile_side]
  for y in 0..rows {
    bits = marked(y)
    for x in 0..tile_side {
      above = exact[y][x] - origin
      spread[x] |= above
      steps = u32.wrap((u64(u32.wrap(above)) * u64(inverse)) >> shift)
      count = first_count + Int(u64(steps) * u64(u32(units)))
      counts[y][x] = if has_bit(bits, x) { count } else { counts[y][x] }
    }
  }

  var all_bits = 0
  for x in 0..tile_side { all_bits |= spread[x] }
  0 <= all_bits < quick_limit
}

fn Rounding.count_by_dividing(
  self,
  exact: Levels,
  rows: Span,
  on_habitat: Marks,
  edit counts: Levels,
) {
  for y, row in exact[..rows] {
    for x, level in row {
      scale = if has_bit(on_habitat[y], x) { @habitat } else { @water }
      count = i128(in_steps(level, scale.step)) * scale.units
      counts[y][x] = Level.of(count) else panic("an exact level is at most max_flow")
    }
  }
}
