import cursor/low_bits { Writer }
import ../../flow/grid { Grid }
import ../../tests/samples
import ./writer { ground_around, write_ground }

fn ground_of(tile: Tile, terrain_at: fn(Int, Int) -> Terrain) -> Ground {
  terrain =
    List.filled_by(tile.grid.height, y => List.filled_by(tile.grid.width, x => terrain_at(x, y)))
  ground_around(terrain, tile)
}

const inner = Tile { grid: Grid { width: 40, height: 40 }, x: 16, y: 16 }

test "any terrain reads back" (first: Terrain, rest: List<Terrain>) {
  pattern = rest + [first]
  ground = ground_of(inner, (x, y) => pattern[(y * 40 + x) % pattern.size])
  var writer = Writer.new()
  write_ground(ground, edit writer)
  bytes = writer.finish()
  var reader = Reader.new(bytes)
  expect Ground.read(edit reader) == ground
  for y in 0..tile_side {
    for x in 0..tile_side {
      expect ground.terrain(x, y) == pattern[((y + 15) * 40 + x + 16) % pattern.size]
    }
  }
}

test "each tile's ground is found and written as it was in version 1" (seed: u64) {
  (model, _) = samples.random_river(seed)
  grid = Grid { width: model.width(), height: model.height() }
  for y in 0..=grid.height by tile_side {
    for x in 0..=grid.width by tile_side {
      ground = Ground.of(model, Tile { grid, x, y })
      expect ground == ground_around(model.terrain, Tile { grid, x, y })

      var found = Writer.new(), expected = Writer.new()
      ground.write(edit found)
      write_ground(ground, edit expected)
      expect found.finish() == expected.finish()
    }
  }
}

test "a rock holds its four corners, and ties them together" {
  ground = ground_of(inner, (x, y) => if x == 18 and y == 17 { :land } else { :water })
  rows = List.filled_by(4, y => ground.corner_row(inner, y))
  expect rows.map(row => row.held) == [0, 0b1100, 0b1100, 0]
  expect rows.map(row => row.tied_west) == [0, 0b1000, 0b1000, 0]
  expect rows.map(row => row.tied_south) == [0, 0, 0b1100, 0]
}

test "a cell in the next tile counts for the corner that it touches" {
  ground = ground_of(inner, (x, y) => if x == 15 and y == 15 { :habitat } else { :water })
  expect ground.uniform is none
  expect ground.corner_row(inner, 0).on_habitat == 1
}

test "the rim is held" {
  tile = Tile { grid: Grid { width: 3, height: 2 }, x: 0, y: 0 }
  ground = ground_of(tile, (_, _) => :water)
  expect List.filled_by(3, y => ground.corner_row(tile, y).held & 0b1111)
    == [0b1111, 0b1001, 0b1111]
}

test "a run that leaves its row is refused" {
  // This is a mix that has land, in a run of 1 that starts at 17.
  bytes = [u8(0b0001_1_1_11), 0b1_1, 0, 0, 0]
  var reader = Reader.new(bytes)
  expect Ground.read(edit reader) fails :malformed
}
