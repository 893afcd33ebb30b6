// Says when a file in the second format is a model's, and what a reader then finds in it.

part proofs/round_trip

import ../flow/grid { Position, tile_side }
import ../flow/model { Model }
import ../flow/rounded_model { rounded_level }
import ../flow/stream { Steps, has_levels }
import ./container { Container }
import ./cover
import ./index { Index }
import ./packing { reads_as, stores }
import ./draft { Draft }

pub spec fn is_packing(bytes: [u8], model: Model, steps: Steps) -> Bool {
  opaque

  Container.open(bytes) returns file and is_container_of(file, model, steps)
}

pub spec fn is_container_of(file: Container, model: Model, steps: Steps) -> Bool {
  has_levels(model)
    and file.version == :second
    and file.grid.fits(model)
    and file.steps == steps
    and are_tiles(file.tile_list(), model, steps, file.grid.tile_count())
}

// Whether those are the model's tiles, up to the one whose number is `end`.
pub spec fn are_tiles(tiles: [[u8]], model: Model, steps: Steps, end: Int) -> Bool {
  every at, tile in tiles { is_tile(tile, model, steps, end - tiles.size + at) }
}

pub spec fn is_tile(tile: [u8], model: Model, steps: Steps, number: Int) -> Bool {
  opaque

  across = model.width() / tile_side + 1
  any draft: Draft {
    draft.shows(model, steps, number % across * tile_side, number / across * tile_side)
      and stores(tile, draft, steps)
  }
}

// The number of a band's first tile.
pub spec fn band_start(model: Model, band: Int) -> Int { band * (model.width() / tile_side + 1) }

// Whether an open file has a model's terrain and its rounded levels.
pub spec fn is_rounding(source: Index, model: Model, steps: Steps) -> Bool {
  opaque

  claim if result { has_levels(model) and source.grid.fits(model) }

  has_levels(model) and source.grid.fits(model) and every y in 0..model.height() + 1 {
    every x in 0..model.width() + 1 { has_corner(source, model, steps, x, y) }
  }
}

pub spec fn has_corner(source: Index, model: Model, steps: Steps, x: Int, y: Int) -> Bool {
  source.level_at(x, y) == rounded_level(model, steps, x, y)
    and source.cover_at(x, y) is not none
    and source.terrain_at(x, y) == model.ground_at(x, y)
}
