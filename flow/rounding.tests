import random

test "floats round as dividing does, on both sides of each tie" (seed: u64) {
  var rng = random.new(seed)
  water = 1 + rng.below(1 << rng.below(52))
  steps = Steps { water, habitat: 1 + rng.below(water) }
  reach = 1 << rng.below(54)
  var exact: Levels = [[0; tile_side]; tile_side], on_habitat: Marks = [0; tile_side]
  for y in 0..tile_side {
    on_habitat[y] = u16(rng.below(1 << 16))
    for x in 0..tile_side {
      step = if has_bit(on_habitat[y], x) { steps.habitat } else { water }
      exact[y][x] = (rng.below(2 * reach) - reach) / step * step + step / 2 + rng.below(3) - 1
    }
  }

  rounding = Roundings.of(steps).choose(true, true)
  var quick = copy exact, slow = copy exact
  rounding.count_units(exact, on_habitat, edit quick)
  rounding.count_by_dividing(exact, on_habitat, edit slow)
  expect quick == slow
}

test "a tile is counted in the largest unit that its steps allow" {
  roundings = Roundings.of(Steps { water: 100, habitat: 15 })
  expect roundings.choose(true, false).unit == 100
  expect roundings.choose(false, true).unit == 15
  expect roundings.choose(true, true).unit == 5

  var counts: Levels = [[0; tile_side]; tile_side]
  roundings.choose(true, true)
    .count_units([[-150; tile_side]; tile_side], [1; tile_side], edit counts)
  expect counts[0][..2] == [-30, -20]
}
