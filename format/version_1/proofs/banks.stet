// Why the check passes a file that has a watertight model's terrain and rounded levels.

part of banks

proof fn shown_land_is_land(around: Ground, model: Model, tile: Tile, y: Row, cells: u16) {
  spec in_grid = u16((1 << min(tile.grid.width - tile.x, tile_side)) - 1)

  require around.shows(model, tile), 0 < tile.y + y <= tile.grid.height
  require cells == u16.wrap(around.land[y] >> 1) & in_grid

  claim is_land(cells, model, tile.x, tile.y + y - 1)

  prove every x in 0..tile_side {
    if has_bit(cells, x) {
      tile.x + x < tile.grid.width and model.ground_at(tile.x + x, tile.y + y - 1) == :land
    }
  } by {
    cell_is_shown(around, model, tile, x + 1, y)
  }
}

proof fn rounded_block_is_tight(model: Model, steps: Steps, tile: Tile, land: Marks, block: Block) {
  require has_levels(model), tile.grid.fits(model), tile.is_aligned(), are_land(land, model, tile)
  require has_tiles(block, model, steps, tile, reaches_east(land), (2, 0))
  claim is_tight(land, block)

  prove every y in 0..tile_side {
    every x in 0..tile_side {
      if has_bit(land[y], x) { is_flat(block, x, y) }
    }
  } by {
    land_stays_level(model, steps, tile.x + x, tile.y + y)
    block_has_the_corner(model, steps, tile, reaches_east(land), block, x, y)
    block_has_the_corner(model, steps, tile, reaches_east(land), block, x + 1, y)
    block_has_the_corner(model, steps, tile, reaches_east(land), block, x, y + 1)
    block_has_the_corner(model, steps, tile, reaches_east(land), block, x + 1, y + 1)
  }
}

proof fn block_has_the_corner(
  model: Model,
  steps: Steps,
  tile: Tile,
  with_east: Bool,
  block: Block,
  x: Size,
  y: Size,
) {
  require tile.is_aligned(), has_tiles(block, model, steps, tile, with_east, (2, 0))
  require x < tile_side + Int(with_east), y <= tile_side
  require tile.x + x <= tile.grid.width, tile.y + y <= tile.grid.height
  claim level_in(block, x, y) == rounded_level(model, steps, tile.x + x, tile.y + y)
}
