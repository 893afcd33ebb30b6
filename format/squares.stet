// Decodes one tile by itself, from a file in either format.

import ../flow/grid { Tile, tile_side }
import ../flow/model { Model, Terrain }
import ../flow/square { Square }
import ../flow/rounded_model { rounded_level }
import ./codes { Damaged }
import ./index { Index }
import ./version_1/ground
import ./version_1/reading as version_1

pub fn read_first(source: version_1.Index, tile: Tile) -> Square fails Damaged {
  proved require tile.grid == source.grid and tile.is_aligned()
  claim if succeeds { result.tile == tile }
  claim every model: Model {
    if source.is_rounding(model) {
      succeeds and every y in 0..tile.rows() {
        every x in 0..tile.columns() {
          result.levels[y][x] == rounded_level(model, source.steps, tile.x + x, tile.y + y)
            and (not model.has(tile.x + x, tile.y + y)
              or result.terrain[y][x] == model.ground_at(tile.x + x, tile.y + y))
        }
      }
    }
  }

  var found = Square.blank(tile)
  own = version_1.read_tile(source, tile, tile.rows(), edit found.levels)
  around = source.decoded_ground(tile, own)
  for y in 0..min(tile.grid.height - tile.y, tile_side) {
    invariant every model: Model {
      if source.is_rounding(model) {
        every row in 0..y { is_terrain(found.terrain[row], model, tile.x, tile.y + row) }
      }
    }

    around.copy_row(y + 1, edit found.terrain[y])
    prove every model: Model {
      if source.is_rounding(model) { is_terrain(found.terrain[y], model, tile.x, tile.y + y) }
    } by {
      prove every x in 0..tile_side {
        found.terrain[y][x] == ground.nearest_cell(model, tile.x + x, tile.y + y)
      } by {
        ground.cell_is_shown(around, model, tile, x + 1, y + 1)
      }
    }
  }

  found
}

spec fn is_terrain(cells: [Terrain], model: Model, first_x: Int, y: Int) -> Bool {
  opaque

  every x, cell in cells {
    not model.has(first_x + x, y) or cell == model.ground_at(first_x + x, y)
  }
}

pub simd fn read_second(source: Index, tile: Tile) -> Square fails Damaged {
  proved require tile.grid == source.grid and tile.is_aligned()
  claim if succeeds { result.tile == tile }
  claim if succeeds {
    every y in 0..tile.rows() {
      every x in 0..tile.columns() {
        source.level_at(tile.x + x, tile.y + y) == result.levels[y][x]
          and source.terrain_at(tile.x + x, tile.y + y) == result.terrain[y][x]
      }
    }
  }

  claim if source.is_readable() { succeeds }

  var found = Square.blank(tile)
  cover = source.cover(tile)
  for y in 0..tile.rows() {
    source.read_row(tile.x, tile.y + y, edit found.levels[y])
    cover.copy_row(y, edit found.terrain[y])
  }

  found
}
