// Why a file that has a model's tiles gives each corner its rounded level.

part of round_trip

pub proof fn stored_draft_is_tile(
  tile: [u8],
  draft: Draft,
  model: Model,
  steps: Steps,
  column: Int,
  band: Int,
) {
  require 0 <= column <= model.width() / tile_side, band >= 0
  require draft.shows(model, steps, column * tile_side, band * tile_side),
    stores(tile, draft, steps)
  claim is_tile(tile, model, steps, band_start(model, band) + column)
}

pub proof fn tiles_give_the_rounding(source: Index, tiles: [[u8]], model: Model, steps: Steps) {
  require has_levels(model), source.grid.fits(model), source.has_tiles(tiles)
  require are_tiles(tiles, model, steps, source.grid.tile_count())
  claim is_rounding(source, model, steps)

  prove every y in 0..model.height() + 1 {
    every x in 0..model.width() + 1 { has_corner(source, model, steps, x, y) }
  } by {
    tile_gives_corner(source, tiles[source.grid.tile_number(x, y)], model, steps, x, y)
  }
}

proof fn tile_gives_corner(
  source: Index,
  tile: [u8],
  model: Model,
  steps: Steps,
  x: Position,
  y: Position,
) {
  require has_levels(model), source.grid.fits(model), x <= model.width(), y <= model.height()

  spec number = source.grid.tile_number(x, y)

  require appears_at(source.bytes(), tile, source.head(number).origin()),
    is_tile(tile, model, steps, number)

  claim has_corner(source, model, steps, x, y)

  prove every draft: Draft {
    if draft.shows(model, steps, x / tile_side * tile_side, y / tile_side * tile_side)
        and stores(tile, draft, steps) {
      has_corner(source, model, steps, x, y)
    }
  } by {
    draft_gives_corner(source, draft, model, steps, x, y)
  }
}

proof fn draft_gives_corner(
  source: Index,
  draft: Draft,
  model: Model,
  steps: Steps,
  x: Position,
  y: Position,
) {
  require has_levels(model), source.grid.fits(model), x <= model.width(), y <= model.height()

  spec head = source.head(source.grid.tile_number(x, y))
  spec window = head.window_in(source.bytes())
  spec first_x = x / tile_side * tile_side
  spec first_y = y / tile_side * tile_side

  require draft.shows(model, steps, first_x, first_y), reads_as(head, window, draft, steps)

  claim has_corner(source, model, steps, x, y)

  unfold draft.shows(model, steps, first_x, first_y)

  if source.cover_at(x, y) is some(found) {
    cover.like_covers_agree(found, draft.cover, x % tile_side, y % tile_side)
  }
}

pub proof fn corner_is_rounded(source: Index, model: Model, steps: Steps, x: Int, y: Int) {
  require is_rounding(source, model, steps), 0 <= x <= model.width(), 0 <= y <= model.height()
  claim has_corner(source, model, steps, x, y)
}

// The corners of a land cell aren't rounded, so they still have one level.
pub proof fn rounding_holds_banks(source: Index, model: Model, steps: Steps) {
  require is_rounding(source, model, steps)
  claim source.is_readable() and source.holds_banks()

  prove every y in 0..model.height() {
    every x in 0..model.width() { not source.leaks_at(x, y) }
  } by {
    cell_is_rounded(source, model, steps, x, y)
    stream.flows_are_differences(model, x, y)
  }
}

pub proof fn cell_is_rounded(source: Index, model: Model, steps: Steps, x: Int, y: Int) {
  require is_rounding(source, model, steps), model.has(x, y)
  claim has_corner(source, model, steps, x, y) and has_corner(source, model, steps, x + 1, y)
  claim has_corner(source, model, steps, x, y + 1)
    and has_corner(source, model, steps, x + 1, y + 1)
}

pub proof fn any_model_is_found(file: Container, source: Index) {
  require source.grid == file.grid, source.has_tiles(file.tile_list())
  claim every model: Model {
    every steps: Steps {
      if is_container_of(file, model, steps) {
        is_rounding(source, model, steps) and source.is_readable() and source.holds_banks()
      }
    }
  } by {
    tiles_give_the_rounding(source, file.tile_list(), model, steps)
    rounding_holds_banks(source, model, steps)
  }
}
