// Rounds the levels of a tile's corners, and counts them in one unit.

part proofs/rounding

import ./model { is_in_range }
import ./grid { Marks, Offset, Span, has_bit, tile_side }
import ./stream { Raised, RaisedLevels, Level, Levels, Step, Steps, in_steps, nearest_steps }

// A step that's `units` of a tile's unit. For any n under 2^31, n / step is n * inverse >> shift
// (Granlund and Montgomery, "Division by invariant integers using multiplication").
type Scale { step: Step, units: Step, inverse: u32, shift: Int where 0 <= it <= 62 }
  claim @step >= quick_limit or is_inverse(@inverse, @step, 1 << @shift)

// Whether `inverse` is `one / step` rounded up, where `one` is large enough to hide the error.
spec fn is_inverse(inverse: Int, step: Int, one: Int) -> Bool {
  opaque

  quick_limit * step <= one <= inverse * step < one + step
}

spec fn Scale.count_of(self, level: Int) -> Int {
  opaque

  nearest_steps(level, @step) * @units
}

const quick_limit = 1 << 31

// A larger step would leave less room under quick_limit for the levels.
const quick_step_limit = 1 << 24

fn Scale.of(step: Step, unit: Step) -> Scale {
  proved require step % unit == 0
  claim result.step == step and result.units * unit == step

  units = step / unit
  if step >= quick_limit { return Scale { step, units, inverse: 0, shift: 0 } }
  shift = 31 + u64(step - 1).bit_width()
  Scale { step, units, inverse: u32((1 << shift).ceil_div(step)), shift }
}

// How to round a tile. `unit` divides both steps, which are the same if the tile needs only one.
pub type Rounding { pub readonly unit: Step, water: Scale, habitat: Scale }
  claim @water.units * @unit == @water.step and @habitat.units * @unit == @habitat.step

pub spec fn Rounding.step(self, is_habitat: Bool) -> Step {
  if is_habitat { @habitat.step } else { @water.step }
}

// A level's nearest whole step, counted in units.
pub spec fn Rounding.count_of(self, level: Int, is_habitat: Bool) -> Int {
  claim result * @unit == nearest_steps(level, @step(is_habitat)) * @step(is_habitat)

  if is_habitat { @habitat.count_of(level) } else { @water.count_of(level) }
}

pub spec fn Rounding.gives(
  self,
  exact: RaisedLevels,
  rows: Span,
  on_habitat: Marks,
  counts: Levels,
) -> Bool {
  every y in 0..rows {
    every x in 0..tile_side {
      counts[y][x] == @count_of(exact[y][x], has_bit(on_habitat[y], x))
    }
  }
}

spec fn Rounding.has_steps(self, water: Step, habitat: Step) -> Bool {
  @water.step == water and @habitat.step == habitat
}

fn Rounding.of(water: Step, habitat: Step) -> Rounding {
  claim result.has_steps(water, habitat)

  unit = water.gcd(habitat)
  Rounding { unit, water: Scale.of(water, unit), habitat: Scale.of(habitat, unit) }
}

// The Rounding for a tile that has only water, only habitat, or both.
pub type Roundings { water: Rounding, habitat: Rounding, mixed: Rounding }
  claim @water.step(false) == @mixed.step(false) and @habitat.step(true) == @mixed.step(true)

pub spec fn Roundings.are_for(self, steps: Steps) -> Bool {
  @mixed.has_steps(steps.water, steps.habitat)
}

pub fn Roundings.of(steps: Steps) -> Roundings {
  claim result.are_for(steps)

  Steps { water, habitat } = steps
  Roundings {
    water: Rounding.of(water, water),
    habitat: Rounding.of(habitat, habitat),
    mixed: Rounding.of(water, habitat),
  }
}

pub inline fn Roundings.choose(self, has_water: Bool, has_habitat: Bool) -> read Rounding {
  claim every steps: Steps {
    if @are_for(steps) {
      (not has_water or result.step(false) == steps.water)
        and (not has_habitat or result.step(true) == steps.habitat)
    }
  }

  if not has_habitat { @water } else if not has_water { @habitat } else { @mixed }
}

// Rounds the marked corners to the habitat's step, and the others to the water's.
pub inline fn Rounding.count_units(
  self,
  exact: RaisedLevels,
  rows: Span,
  on_habitat: Marks,
  edit counts: Levels,
) {
  claim @gives(exact, rows, on_habitat, counts)

  prove if @habitat.step == @water.step {
    every level: Level { @habitat.count_of(level) == @water.count_of(level) }
  }

  is_done = @water.count_quickly(exact, rows, _ => 0xffff, edit counts)
    and (@habitat.step == @water.step
      or @habitat.count_quickly(exact, rows, y => on_habitat[y], edit counts))
  if not is_done { @count_by_dividing(exact, rows, on_habitat, edit counts) }
}

// Counts the marked corners from a whole step that's well under the first. Returns false, and
// leaves wrong counts, if the levels are too far apart for that, as they are if anything wraps.
inline fn Scale.count_quickly(
  self,
  exact: RaisedLevels,
  rows: Span,
  marked: fn(Offset) -> u16,
  edit counts: Levels,
) -> Bool {
  claim if result {
    every y in 0..rows {
      every x in 0..tile_side {
        counts[y][x]
          == if has_bit(marked(y), x) { @count_of(exact[y][x]) } else { (old counts)[y][x] }
      }
    }
  }

  Scale { step, units, inverse, shift } = self
  if step >= quick_step_limit or units >= quick_step_limit { return false }

  first_steps = (exact[0][0] - quick_limit / 2) / step
  origin = first_steps * step - step / 2
  first_count = first_steps.checked_mul(units) else return false
  if not is_in_range(first_count) { return false }
  var spread = [0; tile_side]
  for y in 0..rows {
    invariant every row in y..tile_side { counts[row] == (old counts)[row] }
    invariant every row in 0..y {
      every x in 0..tile_side {
        not is_near(spread[x])
          or counts[row][x]
            == if has_bit(marked(row), x) { @count_of(exact[row][x]) } else { (old counts)[row][x] }
      }
    }

    bits = marked(y)
    spec spread_before = spread
    spec before = counts
    for x in 0..tile_side {
      invariant every at in x..tile_side { counts[y][at] == before[y][at] }
      invariant every at in 0..tile_side { not is_near(spread[at]) or is_near(spread_before[at]) }
      invariant every at in 0..x {
        not is_near(spread[at])
          or counts[y][at]
            == if has_bit(bits, at) { @count_of(exact[y][at]) } else { before[y][at] }
      }

      above = exact[y][x] - origin
      proof both_are_near(spread[x], above)
      spread[x] |= above
      steps = u32.wrap((u64(u32.wrap(above)) * u64(inverse)) >> shift)
      count = first_count + Int(u64(steps) * u64(u32(units)))
      prove if is_near(above) { count == @count_of(exact[y][x]) } by {
        multiplying_rounds(self, exact[y][x], first_steps, above, steps)
      }

      counts[y][x] = if has_bit(bits, x) { count } else { counts[y][x] }
    }
  }

  var all_bits = 0
  for x in 0..tile_side {
    invariant if is_near(all_bits) {
      every at in 0..x { is_near(spread[at]) }
    }

    all_bits |= spread[x]
  }

  0 <= all_bits < quick_limit
}

spec fn is_near(distance: Int) -> Bool {
  opaque

  0 <= distance < quick_limit
}

fn Rounding.count_by_dividing(
  self,
  exact: RaisedLevels,
  rows: Span,
  on_habitat: Marks,
  edit counts: Levels,
) {
  claim @gives(exact, rows, on_habitat, counts)

  for y in 0..rows {
    for x in 0..tile_side {
      counts[y][x] = @divide(exact[y][x], has_bit(on_habitat[y], x))
    }
  }
}

inline fn Rounding.divide(self, level: Raised, is_habitat: Bool) -> Level {
  claim result == @count_of(level, is_habitat)

  scale = if is_habitat { @habitat } else { @water }
  steps = in_steps(level, scale.step)
  steps * scale.units
}
