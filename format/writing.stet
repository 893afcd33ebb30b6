// Writes a file in the second format. Each band, or row of tiles, is checked and packed by itself,
// so the bands are shared among the cores.

part tile_writer, proofs/writing

import ../flow/datum as datums { can_be_raised, datum_of }
import ../flow/grid { Grid, Position, Tile, tile_side }
import ../flow/model { Model, is_small, is_sound }
import ../flow/stream {
  Amount, Raised, RaisedLevels, Steps, are_west_levels, has_levels, is_acceptable, level_of,
}
import ./container { Batch, all_tiles }
import ./cover { all_land }
import ./draft { Draft, land_leaves_a_spare_corner, raised_levels, survey_shows_the_tile }
import ./packing { Packer, stores }
import ./round_trip { are_tiles, band_start, is_packing, is_tile }
import ./sketch { Sketch, cell_rows, is_level, is_sound_at }
import ./survey { Unsound, check_still, find_dry_tiles, have_climbed, is_still }
import ./tiles { window_size }

// How many wet tiles are surveyed together. Their sketches have to fit in the cache.
const sketch_count = 64

pub fn write(model: Model, grid: Grid, steps: Steps) -> List<u8> fails Unsound {
  proved require grid.fits(model)
  claim succeeds == is_acceptable(model)
  claim if succeeds { is_packing(result, model, steps) }

  west_levels = stream.west_levels_of(model) else fail Unsound {}
  datum = datums.choose(model, steps, west_levels)
  batches = grid.map_jobs((first_band, end_band) => {
    write_bands(model, grid, TileWriter.new(steps, datum), west_levels, first_band, end_band)
  })

  proof checks_cover_the_grid(model, grid)
  proof batches_have_the_tiles(model, grid, steps, batches, batches.size)
  container.join(:second, grid, steps, batches)
}

// Whether nothing is wrong with a corner's level, or with the cell to its northeast.
spec fn is_checked(model: Model, x: Int, y: Int) -> Bool {
  (y == model.height() or is_sound_at(model, x, y))
    and (not has_levels(model) or is_small(level_of(model, x, y)))
}

// Whether a band is checked from `west` to `east`.
spec fn is_checked_between(model: Model, first_y: Int, west: Int, east: Int) -> Bool {
  opaque

  every y in first_y..min(first_y + tile_side, model.height() + 1) {
    every x in west..min(east, model.width() + 1) { is_checked(model, x, y) }
  }
}

spec fn are_checked(model: Model, first_band: Int, end_band: Int) -> Bool {
  opaque

  every band in first_band..end_band {
    is_checked_between(model, band * tile_side, 0, (model.width() / tile_side + 1) * tile_side)
  }
}

spec fn has_bands(batch: Batch, model: Model, steps: Steps, first: Int, end: Int) -> Bool {
  opaque

  batch.tile_list().size == band_start(model, end) - band_start(model, first)
    and ends_at(batch, model, steps, band_start(model, end))
}

spec fn ends_at(batch: Batch, model: Model, steps: Steps, end: Int) -> Bool {
  opaque

  are_tiles(batch.tile_list(), model, steps, end)
}

// Whether a batch has gained `count` tiles, from the one whose number is `start`.
spec fn has_gained(
  before: Batch,
  after: Batch,
  model: Model,
  steps: Steps,
  start: Int,
  count: Int,
) -> Bool {
  after.tile_list().size == before.tile_list().size + count
    and ends_at(after, model, steps, start + count)
}

spec fn number_of(model: Model, tile: Tile) -> Int {
  band_start(model, tile.y / tile_side) + tile.x / tile_side
}

fn write_bands(
  model: Model,
  grid: Grid,
  take writer: TileWriter,
  west_levels: [Amount],
  first: Size,
  end: Size,
) -> Batch fails Unsound {
  spec steps = old writer.steps()
  proved require first <= end <= grid.band_count()
  proved require grid.fits(model) and are_west_levels(model, west_levels)
  proved require writer.is_for(model)
  claim if succeeds {
    are_checked(model, first, end) and has_bands(result, model, steps, first, end)
  }

  claim if is_acceptable(model) { succeeds }

  var batch = Batch.new()
  var sketches = List.filled(min(grid.tiles_across(), sketch_count), Sketch.blank())
  for band in first..end {
    // Each band that's been written was checked across its whole width.
    invariant every done in first..band {
      is_checked_between(model, done * tile_side, 0, grid.tiles_across() * tile_side)
    }

    write_band(
      model,
      grid,
      band * tile_side,
      west_levels[band * tile_side],
      edit writer,
      edit sketches,
      edit batch,
    )
  }

  batch
}

fn write_band(
  model: Model,
  grid: Grid,
  y: Position,
  first_level: Amount,
  edit writer: TileWriter,
  edit sketches: [Sketch],
  edit batch: Batch,
) fails Unsound {
  proved require grid.fits(model) and y <= grid.height and sketches.size > 0
  spec steps = old writer.steps()
  spec start = band_start(model, y / tile_side)
  proved require y % tile_side == 0 and is_level(model, 0, y, first_level)
  proved require ends_at(batch, model, steps, start) and writer.is_for(model)
  claim writer.steps() == steps and writer.is_for(model)
  claim if succeeds {
    has_gained(old batch, batch, model, steps, start, grid.tiles_across())
  }

  claim if succeeds {
    is_checked_between(model, y, 0, grid.tiles_across() * tile_side)
  }

  claim if is_acceptable(model) { succeeds }

  north = min(y + tile_side, grid.height)
  is_dry = find_dry_tiles(model.terrain[y..north], grid.width)
  var column = 0, level = first_level
  while column < grid.tiles_across() {
    first = Tile { grid, x: column * tile_side, y }
    dry_count = is_dry[column..].find(false) else (is_dry.size - column)
    if dry_count > 0 {
      prove every x in first.x..first.x + dry_count * tile_side {
        survey.is_land_at(model.terrain[y..north], north - y, x)
      }

      write_dry_tiles(model, first, dry_count, level, writer, edit batch)
      column += dry_count
    } else {
      most = min(grid.tiles_across() - column, sketches.size)
      count = is_dry[column..].first_items(most).find(true) else most
      level = write_wet_tiles(model, first, level, edit writer, edit sketches[..count], edit batch)
      column += count
    }
  }
}

spec fn is_all_land(model: Model, first: Tile, count: Int) -> Bool {
  first.grid.fits(model)
    and count > 0
    and first.x + count * tile_side <= model.width()
    and first.y < model.height()
    and every y in first.y..first.y + cell_rows(model, first.y) {
      every x in first.x..first.x + count * tile_side { model.terrain[y][x] is :land }
    }
}

inline fn write_dry_tiles(
  model: Model,
  first: Tile,
  count: Size,
  level: Amount,
  writer: TileWriter,
  edit batch: Batch,
) fails Unsound {
  spec east = first.x + count * tile_side
  spec steps = writer.steps()
  proved require is_all_land(model, first, count) and is_level(model, first.x, first.y, level)
  proved require first.is_aligned() and ends_at(batch, model, steps, number_of(model, first))
  proved require writer.is_for(model)
  claim if succeeds {
    is_checked_between(model, first.y, first.x, east) and is_level(model, east, first.y, level)
  }

  claim if succeeds {
    has_gained(old batch, batch, model, steps, number_of(model, first), count)
  }

  claim if is_acceptable(model) { succeeds }

  check_still(model, first, count)
  proof still_land_is_checked(model, first, count, level)
  var tile = List<u8>()
  writer.write_dry(level, edit tile)
  spec start = number_of(model, first)
  prove every number in start..start + count { is_tile(tile, model, steps, number) } by {
    dry_tile_is_right(
      model,
      steps,
      first,
      count,
      number - start,
      level,
      Raised(level + datum_of(model, steps)),
      tile,
    )
  }

  batch.add(count, tile)
}

// Writes a tile for each of the sketches, and returns the level of the corner after the last.
inline fn write_wet_tiles(
  model: Model,
  first: Tile,
  first_level: Amount,
  edit writer: TileWriter,
  edit sketches: [Sketch],
  edit batch: Batch,
) -> Amount fails Unsound {
  spec east = first.x + (old sketches).size * tile_side
  spec steps = old writer.steps()
  spec start = number_of(model, first)
  proved require first.grid.fits(model) and first.is_aligned() and east - tile_side <= model.width()
  proved require is_level(model, first.x, first.y, first_level)
    and ends_at(batch, model, steps, start)
  proved require writer.is_for(model)
  claim if succeeds {
    is_checked_between(model, first.y, first.x, east) and is_level(model, east, first.y, result)
  }

  claim if succeeds {
    has_gained(old batch, batch, model, steps, start, sketches.size)
  }

  claim writer.steps() == steps and writer.is_for(model)
  claim if is_acceptable(model) { succeeds }

  level = survey.survey(model, first, first_level, edit sketches)
  proof sketches_are_checked(model, first, sketches)
  var tile = List<u8>()
  tile.reserve(window_size)
  for at, sketch in sketches {
    invariant writer.steps() == steps
      and writer.is_for(model)
      and has_gained(old batch, batch, model, steps, start, at)

    writer.write_wet(
      proof_only(model),
      proof_only(Tile { ..first, x: first.x + at * tile_side }),
      sketch,
      edit tile,
    )
    batch.add(1, tile)
  }

  level
}
