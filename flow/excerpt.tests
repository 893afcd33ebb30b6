import ./grid { Tile }

// A tile of habitat, in which the level at (x, y) is x * y.
fn twisted(tile: Tile) -> Square {
  var found = Square { ..Square.blank(tile), terrain: [[:habitat; tile_side]; tile_side] }
  for y in 0..tile_side {
    for x in 0..tile_side { found.levels[y][x] = (tile.x + x) * (tile.y + y) }
  }

  found
}

test "a cell where four tiles meet has a corner from each, and still land around it" {
  size = Grid { width: 50, height: 50 }
  var found = Excerpt.new(Region { grid: size, west: 15, south: 31, east: 16, north: 32 })
  for y in 0..50 by tile_side {
    for x in 0..50 by tile_side { found.add(twisted(Tile { grid: size, x, y })) }
  }

  expect [14, 15, 16].map(x => found.terrain_at(x, 31)) == [:land, :habitat, :land]
  expect [14, 15, 16, 17].map(x => found.eastward_at(x, 31)) == [0, 15, 16, 0]
  expect [30, 31, 32, 33].map(y => found.northward_at(15, y)) == [0, -31, -32, 0]
  expect found.eastward_at(15, 32) == 0 and found.northward_at(16, 31) == 0
}
