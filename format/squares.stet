// Decodes one tile by itself, from a file in either format.

import ../flow/grid { Tile, tile_side }
import ../flow/square { Square }
import ./codes { Damaged }
import ./index { Index }
import ./version_1/reading as version_1

// A cell's terrain comes from the tile that has its northwest corner, as it does in `decompress`.
// This tile has the last row's too, but in a forged file the two may differ.
pub fn read_first(source: version_1.Index, tile: Tile) -> Square fails Damaged {
  proved require tile.grid == source.grid and tile.is_aligned()

  var found = Square.blank(tile)
  rows = min(tile.grid.height - tile.y, tile_side)
  grounds = [
    version_1.read_tile(source, tile, tile.rows(), edit found.levels),
    source.ground(Tile { ..tile, y: tile.y + rows }),
  ]

  for y in 0..rows {
    grounds[(y + 1) / tile_side].copy_row((y + 1) % tile_side, edit found.terrain[y])
  }

  found
}

pub simd fn read_second(source: Index, tile: Tile) -> Square fails Damaged {
  proved require tile.grid == source.grid and tile.is_aligned()

  var found = Square.blank(tile)
  cover = source.cover(tile)
  for y in 0..tile.rows() {
    source.read_row(tile.x, tile.y + y, edit found.levels[y])
    cover.copy_row(y, edit found.terrain[y])
  }

  found
}
