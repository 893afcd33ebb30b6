// Lemmas that tie a sketch's bits and rows to the model.

part of survey

proof fn cells_give_marks(model: Model, x: Int, y: Int, terrain: Terrain, south: u32, north: u32) {
  require are_cells(model, x, y - 1, terrain, south), are_cells(model, x, y, terrain, north)
  claim marks_row(model, x, y, terrain, u16.wrap(north >> 1), corners_of(south | north))
}

proof fn crossing_climbs(
  model: Model,
  x: Size,
  first_y: Size,
  y: Offset,
  edges: Edges,
  before: Sketch,
  next: LevelRow,
  after: Sketch,
) {
  spec row = first_y + y
  spec land = before.cover.land[y]

  require model.has_right_shape(), x + tile_side <= model.width(), row < model.height()
  require edges.across == model.eastward[row][x..x + tile_side + 1]
  require edges.below == model.northward[row][x..x + tile_side]
  require edges.above == model.northward[row + 1][x..x + tile_side]
  require before.is_of(model, x, first_y, y), identical(after, with_row(before, y + 1, next))
  require every at in 0..tile_side {
    not edges.pass(land, before.levels[y], at)
      or next[at] == before.levels[y][at] + edges.across[at]
  }

  claim if edges.all_pass(land, before.levels[y]) { after.is_of(model, x, first_y, y + 1) }
  claim if is_acceptable(model) { edges.all_pass(land, before.levels[y]) }

  unfold are_marks(model, x, first_y, before.cover, before.held, before.on_habitat)
  prove every at in 0..tile_side {
    if edges.pass(land, before.levels[y], at) {
      is_sound_at(model, x + at, row) and is_level(model, x + at, row + 1, next[at])
    } else {
      not is_acceptable(model)
    }
  } by {
    stream.level_to_the_north(model, x + at, row)
    stream.cell_is_sound(model, x + at, row)
  }
}

spec fn with_row(sketch: Sketch, y: Int, row: LevelRow) -> Sketch {
  var changed = sketch
  if 0 <= y < tile_side { changed.levels[y] = row }
  changed
}
