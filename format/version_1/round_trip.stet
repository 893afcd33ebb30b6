// Says when a file in the first format is a model's.

part proofs/round_trip

import ../../flow/grid { Grid, Offset, Tile, tile_side }
import ../../flow/model { Model }
import ../../flow/rounded_model { land_stays_level, rounded_level }
import ../../flow/stream { Levels, Steps, has_levels }
import ../container { Container }
import ./ground { Ground, cell_is_shown, corner_is_shown }
import ./tiles { stores, suits, suits_at }

pub spec fn is_packing(bytes: [u8], model: Model, steps: Steps) -> Bool {
  opaque

  Container.open(bytes) returns file and is_container_of(file, model, steps)
}

pub spec fn is_container_of(file: Container, model: Model, steps: Steps) -> Bool {
  has_levels(model)
    and file.version == :first
    and file.grid.fits(model)
    and file.steps == steps
    and are_tiles(file.tile_list(), model, steps, file.grid, 0)
}

// Whether those are the model's tiles, from the one whose number is `first`.
pub spec fn are_tiles(list: [[u8]], model: Model, steps: Steps, grid: Grid, first: Int) -> Bool {
  every at, packed in list { is_tile(packed, model, steps, grid, first + at) }
}

// A tile has to read the same whatever follows it.
pub spec fn is_tile(packed: [u8], model: Model, steps: Steps, grid: Grid, number: Int) -> Bool {
  opaque

  every tile: Tile {
    every bytes: List<u8> {
      not (tile.grid == grid
          and tile.is_aligned()
          and tile.number() == number
          and packed.is_prefix_of(bytes))
        or starts_with_tile(bytes, model, steps, tile)
    }
  }
}

pub spec fn starts_with_tile(bytes: [u8], model: Model, steps: Steps, tile: Tile) -> Bool {
  opaque

  any around: Ground {
    any levels: Levels {
      around.shows(model, tile)
        and are_rounded(levels, model, steps, tile, tile.rows())
        and stores(bytes, tile, around, steps, levels)
    }
  }
}

// Whether a tile's first `rows` rows have the model's rounded levels.
pub spec fn are_rounded(levels: Levels, model: Model, steps: Steps, tile: Tile, rows: Int) -> Bool {
  opaque

  every y in 0..min(rows, tile_side) {
    every x in 0..tile.columns() {
      levels[y][x] == rounded_level(model, steps, tile.x + x, tile.y + y)
    }
  }
}
