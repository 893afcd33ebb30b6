// Why the tiles, and the checks of them, add up to the whole model.

part of writing

proof fn sketches_are_checked(model: Model, first: Tile, sketches: [Sketch]) {
  spec east = first.x + sketches.size * tile_side

  require first.grid.fits(model),
    have_climbed(sketches, model, first, 0, sketches.size, cell_rows(model, first.y))

  claim is_checked_between(model, first.y, first.x, east)

  prove every y in first.y..min(first.y + tile_side, model.height() + 1) {
    every x in first.x..min(east, model.width() + 1) { is_checked(model, x, y) }
  } by {
    number = (x - first.x) / tile_side
    tile_x = first.x + number * tile_side
    prove is_level(model, x, y, sketches[number].levels[y - first.y][x - tile_x])
  }
}

proof fn still_land_is_level(
  model: Model,
  west: Int,
  east: Int,
  south: Int,
  north: Int,
  x: Int,
  y: Int,
) {
  require is_still(model, west, east, south, north), west <= x <= east, south <= y <= north
  decreases x + y
  claim if has_levels(model) { level_of(model, x, y) == level_of(model, west, south) }

  if x > west {
    still_land_is_level(model, west, east, south, north, x - 1, y)
  } else {
    if y > south {
      still_land_is_level(model, west, east, south, north, x, y - 1)
      stream.level_to_the_north(model, x, y - 1)
    }
  }
}

proof fn still_land_is_checked(model: Model, first: Tile, count: Int, level: Int) {
  spec east = first.x + count * tile_side
  spec north = first.y + cell_rows(model, first.y)

  require is_still(model, first.x, east, first.y, north), is_level(model, first.x, first.y, level)

  claim is_checked_between(model, first.y, first.x, east) and is_level(model, east, first.y, level)

  still_land_is_level(model, first.x, east, first.y, north, east, first.y)
  prove every y in first.y..min(first.y + tile_side, model.height() + 1) {
    every x in first.x..east { is_checked(model, x, y) }
  } by {
    still_land_is_level(model, first.x, east, first.y, north, x, y)
  }
}

proof fn checks_cover_the_grid(model: Model, grid: Grid) {
  require grid.fits(model)
  require every job in 0..grid.job_count() {
    are_checked(model, grid.first_band(job), grid.first_band(job + 1))
  }

  claim is_acceptable(model)

  prove every y in 0..model.height() + 1 {
    every x in 0..model.width() + 1 { is_checked(model, x, y) }
  } by {
    job = grid.job_of(y)
    prove are_checked(model, grid.first_band(job), grid.first_band(job + 1))
    unfold are_checked(model, grid.first_band(job), grid.first_band(job + 1))
    prove is_checked_between(model, y / tile_side * tile_side, 0, grid.tiles_across() * tile_side)
    unfold is_checked_between(model, y / tile_side * tile_side, 0, grid.tiles_across() * tile_side)
  }

  prove every y in 0..model.height() {
    every x in 0..model.width() { is_sound(model.terrain[y][x], model.current_at(x, y)) }
  } by {
    prove is_checked(model, x, y) and is_checked(model, x + 1, y)
    unfold is_sound_at(model, x, y)
    unfold is_sound_at(model, x + 1, y)
  }

  prove has_levels(model)

  unfold is_acceptable(model)
}

proof fn dry_tile_is_right(
  model: Model,
  steps: Steps,
  first: Tile,
  count: Int,
  at: Int,
  level: Amount,
  raised: Raised,
  tile: [u8],
) {
  spec east = first.x + count * tile_side
  spec north = first.y + cell_rows(model, first.y)

  require first.is_aligned(), 0 <= at < count, is_all_land(model, first, count)
  require is_still(model, first.x, east, first.y, north), is_level(model, first.x, first.y, level)
  require raised == level + datum_of(model, steps)
  require every draft: Draft { not draft.is_dry(raised) or stores(tile, draft, steps) }

  claim is_tile(tile, model, steps, number_of(model, first) + at)

  levels: RaisedLevels = [[raised; tile_side]; tile_side]
  dry = Draft {
    rows: first.rows(),
    levels,
    held: all_land.land,
    on_habitat: all_land.habitat,
    cover: all_land,
  }

  west = first.x + at * tile_side
  prove every y in 0..dry.rows {
    every x in 0..tile_side { dry.shows_corner(model, steps, west, first.y, x, y) }
  } by {
    still_land_is_level(model, first.x, east, first.y, north, west + x, first.y + y)
  }

  round_trip.stored_draft_is_tile(
    tile,
    dry,
    model,
    steps,
    first.x / tile_side + at,
    first.y / tile_side,
  )
}

proof fn wet_tile_is_right(
  model: Model,
  steps: Steps,
  place: Tile,
  sketch: Sketch,
  draft: Draft,
  tile: [u8],
) {
  require place.grid.fits(model), place.is_aligned()
  require sketch.is_of(model, place.x, place.y, cell_rows(model, place.y))
  require draft.is_raised_from(sketch, datum_of(model, steps)), stores(tile, draft, steps)
  claim is_tile(tile, model, steps, number_of(model, place))

  survey_shows_the_tile(sketch, draft, model, steps, place.x, place.y)

  // The draft shows this part of the model, and the bytes store the draft.
  round_trip.stored_draft_is_tile(
    tile,
    draft,
    model,
    steps,
    place.x / tile_side,
    place.y / tile_side,
  )
}

proof fn batches_have_the_tiles(
  model: Model,
  grid: Grid,
  steps: Steps,
  batches: [Batch],
  count: Int,
) {
  spec end = band_start(model, grid.first_band(count))

  require 0 <= count <= batches.size
  require every job in 0..batches.size {
    has_bands(batches[job], model, steps, grid.first_band(job), grid.first_band(job + 1))
  }

  decreases count

  claim all_tiles(batches[..count]).size == end
    and are_tiles(all_tiles(batches[..count]), model, steps, end)

  if count > 0 {
    batches_have_the_tiles(model, grid, steps, batches, count - 1)
  }
}
