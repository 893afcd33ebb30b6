// Lemmas that carry facts about one tile over to the grid.

part of index

proof fn leaks_alike(source: Index, tile: Tile, x: Int, y: Int, west: Size, south: Size) {
  require tile.grid == source.grid, tile.is_aligned(), west % tile_side == 0, south % tile_side == 0
  require tile.x <= x < tile.x + tile_side, tile.y <= y < tile.y + tile_side

  spec is_copied = west <= tile.x
    and south <= tile.y
    and (south == 0 or tile.rows() == tile_side)
    and source.leaks_at(x, y)
    and tile.matches(source.heads, west, south)
  claim if is_copied { source.leaks_at(x - west, y - south) }

  if is_copied {
    reads_alike(source, tile, x, y, west, south)
    reads_alike(source, tile, x + 1, y, west, south)
    reads_alike(source, tile, x, y + 1, west, south)
    reads_alike(source, tile, x + 1, y + 1, west, south)
  }
}

proof fn reads_alike(source: Index, tile: Tile, x: Position, y: Position, west: Size, south: Size) {
  require tile.grid == source.grid, tile.is_aligned(), west % tile_side == 0, south % tile_side == 0
  require west <= tile.x <= x <= min(tile.x + tile_side, tile.grid.width)
  require south <= tile.y <= y <= min(tile.y + tile_side, tile.grid.height)
  require tile.matches(source.heads, west, south), south == 0 or tile.rows() == tile_side
  claim source.level_at(x, y) == source.level_at(x - west, y - south)
  claim if y < tile.y + tile_side {
    source.terrain_at(x, y) == source.terrain_at(x - west, y - south)
  }

  prove source.heads[tile.grid.tile_number(x, y)]
    == source.heads[tile.grid.tile_number(x - west, y - south)]

  prove if y < tile.y + tile_side {
    source.cover_at(x, y) == source.cover_at(x - west, y - south)
  }
}

proof fn dry_in_the_grid(source: Index, column: Size, first_y: Position, level: Int) {
  require column < source.grid.tiles_across(),
    first_y <= source.grid.height,
    first_y % tile_side == 0

  spec head = source.heads[source.grid.tile_number(column * tile_side, first_y)]
  spec rows = min(source.grid.height + 1 - first_y, tile_side)

  require head.is_dry(source.window(head), rows, level)

  claim source.is_dry(column, first_y, level)
}
