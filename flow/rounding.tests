import random

test "multiplying rounds as dividing does, on both sides of each tie" (seed: u64) {
  var rng = random.new(seed)
  water = 1 + rng.below(1 << rng.below(each(25, 52)))
  steps = Steps { water, habitat: 1 + rng.below(water) }
  (middle, reach) = (rng.below(1 << rng.below(56)) * (2 * rng.below(2) - 1), 1 << rng.below(33))
  var exact: RaisedLevels = [[0; tile_side]; tile_side], on_habitat: Marks = [0; tile_side]
  for y in 0..tile_side {
    on_habitat[y] = u16(rng.below(1 << 16))
    for x in 0..tile_side {
      step = if has_bit(on_habitat[y], x) { steps.habitat } else { water }
      exact[y][x] =
        (middle + rng.below(2 * reach) - reach) / step * step + step / 2 + rng.below(3) - 1
    }
  }

  rounding = Roundings.of(steps).choose(true, true)
  var quick: Levels = [[0; tile_side]; tile_side]
  rounding.count_units(exact, tile_side, on_habitat, edit quick)
  for y in 0..tile_side {
    for x in 0..tile_side {
      step = if has_bit(on_habitat[y], x) { steps.habitat } else { water }
      expect quick[y][x] * rounding.unit == in_steps(exact[y][x], step) * step
    }
  }
}

test "a tile is counted in the largest unit that its steps allow" {
  roundings = Roundings.of(Steps { water: 100, habitat: 15 })
  expect roundings.choose(true, false).unit == 100
  expect roundings.choose(false, true).unit == 15
  expect roundings.choose(true, true).unit == 5

  var counts: Levels = [[0; tile_side]; tile_side]
  roundings.choose(true, true)
    .count_units([[-150; tile_side]; tile_side], tile_side, [1; tile_side], edit counts)
  expect counts[0][..2] == [-30, -20]
}

test "the inverse divides exactly, up to the largest number that it's used on" (seed: u64) {
  var rng = random.new(seed)
  step = 1 + rng.below(1 << rng.below(31))
  scale = Scale.of(step, 1)
  last_multiple = (quick_limit - 1) / step * step
  for n in [0, step - 1, step, last_multiple - 1, last_multiple, quick_limit - 1] {
    expect (n * scale.inverse) >> scale.shift == n / step
  }
}
