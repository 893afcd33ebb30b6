// Why the first format can store a watertight model's rounded levels.

part of round_trip

pub proof fn rounded_levels_suit(
  model: Model,
  steps: Steps,
  tile: Tile,
  around: Ground,
  levels: Levels,
) {
  require has_levels(model),
    around.shows(model, tile),
    are_rounded(levels, model, steps, tile, tile.rows())
  claim suits(tile, around, steps, levels)

  prove every y in 0..tile.rows() {
    every x in 0..tile.columns() { suits_at(tile, around, steps, levels, x, y) }
  } by {
    rounded_level_suits(model, steps, tile, around, levels, x, y)
  }
}

proof fn rounded_level_suits(
  model: Model,
  steps: Steps,
  tile: Tile,
  around: Ground,
  levels: Levels,
  x: Offset,
  y: Offset,
) {
  require has_levels(model),
    around.shows(model, tile),
    are_rounded(levels, model, steps, tile, tile.rows())
  require x < tile.columns(), y < tile.rows()
  claim suits_at(tile, around, steps, levels, x, y)

  corner_is_shown(around, model, tile, x, y)

  // A corner can only be tied by one of these cells.
  land_stays_level(model, steps, tile.x + x - 1, tile.y + y - 1)
  land_stays_level(model, steps, tile.x + x - 1, tile.y + y)
  land_stays_level(model, steps, tile.x + x, tile.y + y - 1)
}

pub proof fn dry_tile_is_level(
  model: Model,
  steps: Steps,
  tile: Tile,
  around: Ground,
  x: Offset,
  y: Offset,
) {
  require has_levels(model), around.shows(model, tile), around.uniform == :land
  require x < tile.columns(), y < tile.rows()
  decreases x + y
  claim rounded_level(model, steps, tile.x + x, tile.y + y)
    == rounded_level(model, steps, tile.x, tile.y)

  cell_is_shown(around, model, tile, x, y)
  land_stays_level(model, steps, max(tile.x + x - 1, 0), max(tile.y + y - 1, 0))
  if x + y > 0 {
    dry_tile_is_level(model, steps, tile, around, max(x - 1, 0), max(y - 1, 0))
  }
}

pub proof fn stored_levels_are_the_tile(
  packed: [u8],
  model: Model,
  steps: Steps,
  tile: Tile,
  around: Ground,
  levels: Levels,
) {
  require tile.is_aligned(),
    around.shows(model, tile),
    are_rounded(levels, model, steps, tile, tile.rows())
  require every bytes: List<u8> {
    not packed.is_prefix_of(bytes) or stores(bytes, tile, around, steps, levels)
  }

  claim is_tile(packed, model, steps, tile.grid, tile.number())
}
