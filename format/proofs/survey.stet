// Lemmas that tie a sketch's bits and rows to the model.

part of survey

proof fn cells_give_marks(model: Model, x: Int, y: Int, terrain: Terrain, south: u32, north: u32) {
  require are_cells(model, x, y - 1, terrain, south), are_cells(model, x, y, terrain, north)
  claim marks_row(model, x, y, terrain, u16.wrap(north >> 1), corners_of(south | north))

  unfold are_cells(model, x, y - 1, terrain, south)
  unfold are_cells(model, x, y, terrain, north)
  prove every at in 0..tile_side {
    has_bit(u16.wrap(north >> 1), at) == (model.ground_at(x + at, y) == terrain)
      and has_bit(corners_of(south | north), at) == model.touches(x + at, y, terrain)
  } by {
    bits_of_corners(south, north, at)
  }
}

proof fn bits_of_corners(south: u32, north: u32, at: Offset) {
  claim has_bit(u16.wrap(north >> 1), at) == has_bit32(north, at + 1)
  claim has_bit(corners_of(south | north), at)
    == (has_bit32(south, at)
      or has_bit32(south, at + 1)
      or has_bit32(north, at)
      or has_bit32(north, at + 1))
}

proof fn one_more_row(
  model: Model,
  x: Int,
  first_y: Int,
  y: Offset,
  before: Sketch,
  next: LevelRow,
  after: Sketch,
) {
  require before.is_of(model, x, first_y, y), identical(after, with_row(before, y + 1, next))
  require is_sound_row(model, x, first_y + y), are_levels(model, x, first_y + y + 1, next)
  claim after.is_of(model, x, first_y, y + 1)

  unfold before.is_of(model, x, first_y, y)
  unfold after.is_of(model, x, first_y, y + 1)
}

proof fn crossing_climbs(
  model: Model,
  x: Size,
  first_y: Size,
  y: Offset,
  edges: Edges,
  before: Sketch,
  next: LevelRow,
  after: Sketch,
) {
  spec row = first_y + y
  spec land = before.cover.land[y]

  require model.has_right_shape(), x + tile_side <= model.width(), row < model.height()
  require edges.across == model.eastward[row][x..x + tile_side + 1]
  require edges.below == model.northward[row][x..x + tile_side]
  require edges.above == model.northward[row + 1][x..x + tile_side]
  require before.is_of(model, x, first_y, y), identical(after, with_row(before, y + 1, next))
  require every at in 0..tile_side {
    not edges.pass(land, before.levels[y], at)
      or next[at] == before.levels[y][at] + edges.across[at]
  }

  claim if edges.all_pass(land, before.levels[y]) { after.is_of(model, x, first_y, y + 1) }
  claim if is_acceptable(model) { edges.all_pass(land, before.levels[y]) }

  unfold before.is_of(model, x, first_y, y)
  unfold are_marks(model, x, first_y, before.cover, before.held, before.on_habitat)
  prove marks_row(model, x, row, :land, land, before.held[y])
    and are_levels(model, x, row, before.levels[y])
  unfold marks_row(model, x, row, :land, land, before.held[y])
  prove every at in 0..tile_side {
    if edges.pass(land, before.levels[y], at) {
      is_sound_at(model, x + at, row) and is_level(model, x + at, row + 1, next[at])
    } else {
      not is_acceptable(model)
    }
  } by {
    stream.level_to_the_north(model, x + at, row)
    stream.cell_is_sound(model, x + at, row)
    prove has_bit(land, at) == (model.terrain[row][x + at] is :land)
    unfold edges.pass(land, before.levels[y], at)
    unfold is_sound_at(model, x + at, row)
  }

  if edges.all_pass(land, before.levels[y]) {
    prove every column in x..x + tile_side { is_sound_at(model, column, row) } by {
      prove edges.pass(land, before.levels[y], column - x)
    }

    one_more_row(model, x, first_y, y, before, next, after)
  }
}
