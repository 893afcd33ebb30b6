// What a ground's bits say about the model that it shows.

part of ground

pub proof fn cell_is_shown(ground: Ground, model: Model, tile: Tile, x: Size, y: Size) {
  require ground.shows(model, tile), x < ground_side, y < ground_side

  spec cell = nearest_cell(model, tile.x + x - 1, tile.y + y - 1)
  claim has_cell(ground.land[y], x) == (cell == :land)
  claim has_cell(ground.habitat[y], x) == (cell == :habitat)
  claim ground.uniform is none or ground.uniform == cell
  claim if x > 0 { ground.terrain(x - 1, y) == cell }

  prove marks(ground.land[y], model, tile, y, :land)
    and marks(ground.habitat[y], model, tile, y, :habitat)
}

spec fn is_around(plane: Plane, x: Offset, y: Offset) -> Bool {
  has_cell(plane[y], x)
    or has_cell(plane[y], x + 1)
    or has_cell(plane[y + 1], x)
    or has_cell(plane[y + 1], x + 1)
}

proof fn corner_has_its_bits(ground: Ground, tile: Tile, x: Offset, y: Offset) {
  spec row = ground.corner_row(tile, y)
  spec is_rim = tile.x + x == 0
    or tile.x + x == tile.grid.width
    or tile.y + y == 0
    or tile.y + y == tile.grid.height
  claim has_bit(row.held, x) == (is_rim or is_around(ground.land, x, y))
  claim has_bit(row.on_habitat, x) == is_around(ground.habitat, x, y)
  claim if has_bit(row.tied_west, x) {
    has_cell(ground.land[y], x) or has_cell(ground.land[y + 1], x)
  }

  claim if has_bit(row.tied_south, x) {
    has_cell(ground.land[y], x) or has_cell(ground.land[y], x + 1)
  }
}

pub proof fn corner_is_shown(
  ground: Ground,
  model: Model,
  tile: Tile,
  column: Offset,
  row: Offset,
) {
  require ground.shows(model, tile), column < tile.columns(), row < tile.rows()

  spec corners = ground.corner_row(tile, row)
  spec x = tile.x + column
  spec y = tile.y + row
  claim has_bit(corners.held, column) == model.touches(x, y, :land)
  claim model.touches(x, y, :land)
    or has_bit(corners.on_habitat, column) == model.touches(x, y, :habitat)
  claim if has_bit(corners.tied_west, column) {
    nearest_cell(model, x - 1, y - 1) == :land or nearest_cell(model, x - 1, y) == :land
  }

  claim if has_bit(corners.tied_south, column) {
    nearest_cell(model, x - 1, y - 1) == :land or nearest_cell(model, x, y - 1) == :land
  }

  corner_has_its_bits(ground, tile, column, row)
  cell_is_shown(ground, model, tile, column, row)
  cell_is_shown(ground, model, tile, column + 1, row)
  cell_is_shown(ground, model, tile, column, row + 1)
  cell_is_shown(ground, model, tile, column + 1, row + 1)
}
