// A tile once it's decoded, which is the same whichever format it came from.

import ./grid { Tile, tile_side }
import ./model { Terrain }
import ./stream { Levels }

// Each corner's level and the terrain to its northeast, as [y][x]. Past the grid's rim, they mean
// nothing.
pub data Square { tile: Tile, levels: Levels, terrain: [[Terrain; tile_side]; tile_side] }

pub inline fn Square.blank(tile: Tile) -> Square {
  Square { tile, levels: [[0; tile_side]; tile_side], terrain: [[:land; tile_side]; tile_side] }
}
