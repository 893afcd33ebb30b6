// Lemmas about the still land that decompressing passes over.

part of unpacking

proof fn still_land_is_filled(
  source: Index,
  terrain: [Terrain],
  y: Position,
  start: Int,
  end: Int,
) {
  require y <= source.grid.height,
    is_filled(source, terrain, y, start),
    is_still(source, band_start(y), start, end)
  claim is_filled(source, terrain, y, end)
}

proof fn cover_is_filled(
  source: Index,
  cover: Cover,
  before: [Terrain],
  after: [Terrain],
  x: Size,
  y: Position,
) {
  require y <= source.grid.height,
    is_filled(source, before, y, x),
    source.has_cover(x, band_start(y), cover)
  require after.size == before.size,
    every at, cell in after {
      cell
        == if x <= at < x + tile_side { cover.terrain(at - x, y % tile_side) } else { before[at] }
    }

  claim is_filled(source, after, y, x + tile_side)
}

proof fn dry_block_is_still(
  source: Index,
  column: Size,
  east: Size,
  first_y: Position,
  next_y: Int,
  level: Int,
) {
  require east == min(column + 1, source.grid.tiles_across() - 1)
  require next_y == first_y + tile_side or first_y + tile_side > source.grid.height
  require source.is_dry(column, first_y, level), source.is_dry(east, first_y, level)
  require source.is_dry(column, next_y, level)
  claim is_still(source, first_y, column * tile_side, (column + 1) * tile_side)
}
