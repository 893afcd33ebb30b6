fn levels_of(level_at: fn(Int, Int) -> Int) -> Levels {
  var levels: Levels = [[0; tile_side]; tile_side]
  for y in 0..tile_side {
    for x in 0..tile_side { levels[y][x] = level_at(x, y) }
  }

  levels
}

// Returns how far the fitted surface is from the marked level that it misses most.
fn worst_miss(levels: Levels, marked: Marks, origin: Level) -> Int {
  surface = fit(levels, tile_side, marked, origin)
  var worst = 0
  for y in 0..tile_side {
    for x in 0..tile_side {
      if has_bit(marked[y], x) {
        worst = max(worst, (levels[y][x] - origin - surface.at(x, y)).abs())
      }
    }
  }

  worst
}

test "a quadratic is found exactly" {
  levels = levels_of((x, y) => 1_000_007 + 30 * x - 900 * y + x * x - 2 * x * y + 3 * y * y)
  expect fit(levels, tile_side, [0xffff; tile_side], 1_000_000)
    == Surface { one: 7 * 256, x: 30 * 256, y: -900 * 256, xx: 256, xy: -2 * 256, yy: 3 * 256 }
}

test "corners that aren't marked don't pull the surface" {
  levels = levels_of((x, y) => if x < y { -77_777_777 } else { 500 * y + 4 * x * y })
  var marked: Marks = [0; tile_side]
  for y in 0..tile_side { marked[y] = u16(0xffff) <<% y }
  expect worst_miss(levels, marked, 0) <= 1
}

test "an even current is followed through any scattering of corners" (some_marks: Marks) {
  var marked = some_marks
  marked[3] |= 1 << 5
  levels = levels_of((x, y) => 123_456_789 + 700 * y - 300 * x)
  expect worst_miss(levels, marked, levels[3][5]) <= 1
}

test "a cell's four predictions are those of its corners" (terms: Surface, x: Offset, y: Offset) {
  if x == 15 or y == 15 { return }
  expect terms.around(x, y)
    == [terms.at(x, y), terms.at(x + 1, y), terms.at(x, y + 1), terms.at(x + 1, y + 1)]
}
