import ../flow/grid { Grid }
import ../tests/plain

const size = Grid { width: 20, height: 18 }

// Water flows east at 10 an edge, past a rock in cell (15, 3). Row 0 is habitat.
fn channel() -> Model {
  var terrain =
    List.filled_by(18, y => List.filled(20, if y == 0 { Terrain.habitat } else { :water }))
  var levels = List.filled_by(19, y => List.filled(21, 10 * y))
  terrain[3][15] = :land
  for y in 3..5 { levels[y][15..17].fill(35) }
  plain.model_of(terrain, levels)
}

fn sketched(model: Model, x: Size, y: Size) -> Sketch {
  var sketches = [Sketch.blank(); 2]
  _ = survey(model, Tile { grid: size, x: 0, y }, 10 * y, edit sketches)
  sketches[x / tile_side]
}

test "a sketch has the levels, and holds the rim and a rock's corners" {
  sketch = sketched(channel(), 0, 0)
  expect sketch.held[..6] == [0xffff, 1, 1, 0x8001, 0x8001, 1]
  expect sketch.on_habitat[..3] == [0xffff, 0xffff, 0]
  expect sketch.cover.land[2..5] == [0, 0x8000, 0]
  expect sketch.levels[4][13..] == [40, 40, 35] and sketch.levels[15][0] == 150
}

test "a rock in the last tile holds a corner of this one, and the east rim's level is repeated" {
  sketch = sketched(channel(), 16, 0)
  expect sketch.held[2..6] == [0xfff0, 0xfff1, 0xfff1, 0xfff0]
  expect sketch.levels[3][..2] == [35, 30] and sketch.levels[3][15] == 30
}

test "the north rim ends a tile" {
  sketch = sketched(channel(), 0, 16)
  expect sketch.rows == 3 and sketch.held[..3] == [1, 1, 0xffff] and sketch.levels[2][9] == 180
}

test "a cell that doesn't balance, or is flooded, is noticed" {
  (x, y) = (each(0, 14, 16, 19), each(1, 15, 17))
  var model = channel()
  match each(0..3) {
    0 => model.eastward[y][x + 1] += 1
    1 => model.northward[y + 1][x] = Int.min_value()
    else => model.terrain[y][x] = :land
  }

  expect sketched(model, x / 16 * 16, y / 16 * 16) fails Unsound {}
}

test "only a full tile of land is dry" {
  var terrain = List.filled(3, List.filled(103, Terrain.land))
  x = each(16, 31, 63, 64, 95, 96)
  terrain[2][x] = :habitat
  expect find_dry_tiles(terrain, 103) == List.filled_by(6, column => column != x / 16)
}

test "water across any edge of a dry tile is noticed" {
  tile = Tile { grid: Grid { width: 16, height: 2 }, x: 0, y: 0 }
  terrain = List.filled(2, List.filled(16, Terrain.land))
  var model = plain.model_of(terrain, List.filled(3, List.filled(17, 0)))
  expect check_still(model, tile, 1) succeeds
  if each(false, true) {
    model.eastward[each(0..2)][each(0..17)] = 1
  } else {
    model.northward[each(0..3)][each(0..16)] = 1
  }

  expect check_still(model, tile, 1) fails Unsound {}
}
