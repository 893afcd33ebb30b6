// Lemmas about the still land that decompressing passes over.

part of unpacking

proof fn still_land_joins(source: Index, y: Int, start: Int, middle: Int, end: Int) {
  require is_still(source, y, start, middle), is_still(source, y, middle, end)
  claim is_still(source, y, start, end)
}

proof fn still_land_is_filled(
  source: Index,
  terrain: [Terrain],
  y: Position,
  start: Int,
  end: Int,
) {
  require y <= source.grid.height,
    is_filled(source, terrain, y, start),
    is_still(source, band_start(y), start, end)
  claim is_filled(source, terrain, y, end)

  unfold is_still(source, band_start(y), start, end)
}

proof fn cover_is_filled(
  source: Index,
  cover: Cover,
  before: [Terrain],
  after: [Terrain],
  x: Size,
  y: Position,
) {
  require y <= source.grid.height,
    is_filled(source, before, y, x),
    source.has_cover(x, band_start(y), cover)
  require after.size == before.size,
    every at, cell in after {
      cell
        == if x <= at < x + tile_side { cover.terrain(at - x, y % tile_side) } else { before[at] }
    }

  claim is_filled(source, after, y, x + tile_side)

  unfold source.has_cover(x, band_start(y), cover)
}

proof fn dry_block_is_still(
  source: Index,
  column: Size,
  east: Size,
  first_y: Position,
  next_y: Int,
  level: Int,
) {
  require east == min(column + 1, source.grid.tiles_across() - 1)
  require next_y == first_y + tile_side or first_y + tile_side > source.grid.height
  require source.is_dry(column, first_y, level), source.is_dry(east, first_y, level)
  require source.is_dry(column, next_y, level)
  claim is_still(source, first_y, column * tile_side, (column + 1) * tile_side)

  unfold source.is_dry(column, first_y, level)
  unfold source.is_dry(east, first_y, level)
  unfold source.is_dry(column, next_y, level)
  prove every y in first_y..min(first_y + tile_side, source.grid.height + 1) {
    every x in column * tile_side..min((column + 1) * tile_side, source.grid.width + 1) {
      is_still_at(source, x, y)
    }
  } by {
    prove source.level_at(x, y) == level
    prove source.level_at(x, min(y + 1, source.grid.height)) == level
    prove x == source.grid.width or source.level_at(x + 1, y) == level
  }
}
