// An open file's tiles, in either format, and how a sheet's cells are pieced together from them.

part proofs/contents

import ../flow/excerpt { Excerpt, Region }
import ../flow/grid { Grid, Tile, tile_side }
import ../flow/model { Corner, Model }
import ../flow/rounded_model { is_rounded, level_is_rounded, rounded_level }
import ../flow/square { Square }
import ../flow/stream
import ./codes { Damaged }
import ./decoding
import ./index { Index }
import ./squares
import ./version_1/reading as version_1

pub type Contents = first(version_1.Index) | second(Index)

pub spec fn Contents.grid(self) -> Grid {
  match self {
    :first(tiles) => tiles.grid
    :second(tiles) => tiles.grid
  }
}

// Whether that's the model which the file stands for, so that a sheet can be compared with it.
pub spec fn Contents.decodes_to(self, whole: Model) -> Bool {
  opaque

  claim if result { stream.has_levels(whole) and @grid().fits(whole) }

  stream.has_levels(whole) and @grid().fits(whole) and match self {
    :first(tiles) => any river: Model {
      tiles.is_rounding(river) and is_rounded(whole, river, tiles.steps)
    }
    :second(tiles) => decoding.is_decoding(tiles, whole)
  }
}

// The level that the file gives corner (0, 0).
pub spec fn Contents.datum(self) -> Int {
  match self {
    :first(tiles) => if version_1.level(tiles, Corner { x: 0, y: 0 }) returns level {
      level
    } else {
      0
    }
    :second(tiles) => tiles.level_at(0, 0) else 0
  }
}

// Whether none of its tiles is too damaged to read.
pub spec fn Contents.is_readable(self) -> Bool {
  match self {
    :first(tiles) => tiles.is_any_rounding()
    :second(tiles) => tiles.is_readable()
  }
}

// Reads each tile that a region touches.
pub fn Contents.excerpt(self, region: Region) -> Excerpt fails Damaged {
  proved require region.grid == @grid()
  claim if succeeds { result.region == region }
  claim every whole: Model {
    if succeeds and @decodes_to(whole) { result.is_from(whole, @datum()) }
  }

  claim if @is_readable() { succeeds }

  var found = Excerpt.new(region)
  for band in region.south / tile_side..region.north / tile_side + 1 {
    for column in region.west / tile_side..region.east / tile_side + 1 {
      invariant every whole: Model {
        if @decodes_to(whole) { found.has_tiles(whole, @datum(), column, band) }
      }

      found.add(@square(Tile { grid: region.grid, x: column * tile_side, y: band * tile_side }))
    }
  }

  found
}

fn Contents.square(self, tile: Tile) -> Square fails Damaged {
  proved require tile.grid == @grid() and tile.is_aligned()
  claim if succeeds { result.tile == tile }
  claim every whole: Model {
    if succeeds and @decodes_to(whole) { result.is_from(whole, @datum()) }
  } by {
    prove every y in 0..tile.rows() {
      every x in 0..tile.columns() { result.has_corner(whole, @datum(), x, y) }
    } by {
      corner_is_decoded(self, whole, tile.x + x, tile.y + y)
    }
  }

  claim if @is_readable() { succeeds }

  match self {
    :first(tiles) => squares.read_first(tiles, tile)
    :second(tiles) => squares.read_second(tiles, tile)
  }
}
