// A tile once it's decoded, which is the same whichever format it came from.

import ./grid { Offset, Tile, tile_side }
import ./model { Model, Terrain }
import ./stream { Levels, level_of }

// Each corner's level and the terrain to its northeast, as [y][x]. Past the grid's rim, they mean
// nothing.
pub data Square { tile: Tile, levels: Levels, terrain: [[Terrain; tile_side]; tile_side] }

// Whether it's part of the model that a file with that datum decodes to.
pub spec fn Square.is_from(self, whole: Model, datum: Int) -> Bool {
  opaque

  every y in 0..@tile.rows() {
    every x in 0..@tile.columns() { @has_corner(whole, datum, x, y) }
  }
}

pub spec fn Square.has_corner(self, whole: Model, datum: Int, x: Offset, y: Offset) -> Bool {
  @levels[y][x] == datum + level_of(whole, @tile.x + x, @tile.y + y)
    and (@tile.x + x == @tile.grid.width
      or @tile.y + y == @tile.grid.height
      or @terrain[y][x] == whole.ground_at(@tile.x + x, @tile.y + y))
}

pub inline fn Square.blank(tile: Tile) -> Square {
  Square { tile, levels: [[0; tile_side]; tile_side], terrain: [[:land; tile_side]; tile_side] }
}
