// A tile once it's decoded, which is the same whichever format it came from.

import ./grid { Offset, Tile, tile_side }
import ./model { Model, Terrain }
import ./stream { Levels, level_of }

// Each corner's level and the terrain to its northeast, as [y][x]. Past the grid's rim, they mean
// nothing.
pub data Square { tile: Tile, levels: Levels, terrain: [[Terrain; tile_side]; tile_side] }

// Whether it's part of a model whose first corner has the level `base`. That's the file's
// datum.
pub spec fn Square.is_from(self, whole: Model, base: Int) -> Bool {
  opaque

  every y in 0..@tile.rows() {
    every x in 0..@tile.columns() { @has_corner(whole, base, x, y) }
  }
}

pub spec fn Square.has_corner(self, whole: Model, base: Int, x: Offset, y: Offset) -> Bool {
  @levels[y][x] == base + level_of(whole, @tile.x + x, @tile.y + y)
    and (@tile.x + x == @tile.grid.width
      or @tile.y + y == @tile.grid.height
      or @terrain[y][x] == whole.ground_at(@tile.x + x, @tile.y + y))
}

pub inline fn Square.blank(tile: Tile) -> Square {
  Square { tile, levels: [[0; tile_side]; tile_side], terrain: [[:land; tile_side]; tile_side] }
}
