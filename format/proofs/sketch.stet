// Why a finished sketch rounds each corner as the model's terrain says.

part of sketch

pub proof fn survey_shows_the_tile(
  sketch: Sketch,
  model: Model,
  steps: Steps,
  first_x: Int,
  first_y: Int,
) {
  require sketch.is_of(model, first_x, first_y, cell_rows(model, first_y))
  claim sketch.shows(model, steps, first_x, first_y)

  unfold sketch.is_of(model, first_x, first_y, cell_rows(model, first_y))
  unfold are_marks(model, first_x, first_y, sketch.cover, sketch.held, sketch.on_habitat)
  prove every y in 0..sketch.rows {
    every x in 0..min(model.width() + 1 - first_x, tile_side) {
      sketch.shows_corner(model, steps, first_x, first_y, x, y)
    }
  } by {
    unfold marks_row(model, first_x, first_y + y, :land, sketch.cover.land[y], sketch.held[y])
    unfold marks_row(
      model,
      first_x,
      first_y + y,
      :habitat,
      sketch.cover.habitat[y],
      sketch.on_habitat[y],
    )
    prove is_level(model, first_x + x, first_y + y, sketch.levels[y][x])
    unfold sketch.rounded(steps, x, y)
    unfold rounded_level(model, steps, first_x + x, first_y + y)
  }
}

pub proof fn land_leaves_a_spare_corner(sketch: Sketch, model: Model, x: Size, y: Size) {
  require sketch.is_of(model, x, y, cell_rows(model, y))
  claim if has_levels(model) { sketch.has_spare_corner() }

  unfold sketch.is_of(model, x, y, cell_rows(model, y))
  if has_levels(model) and sketch.rows == tile_side {
    unfold are_marks(model, x, y, sketch.cover, sketch.held, sketch.on_habitat)
    unfold marks_row(model, x, y + 1, :land, sketch.cover.land[1], sketch.held[1])
    prove every at in 0..3 {
      sketch.levels[1][at] == level_of(model, min(x + at, model.width()), y + 1)
        and has_bit(sketch.held[1], at) == model.touches(x + at, y + 1, :land)
    }

    bank_has_one_level(model, x, y + 1)
    bank_has_one_level(model, x + 1, y + 1)
  }
}

proof fn bank_has_one_level(model: Model, x: Int, y: Int) {
  require has_levels(model), x >= 0, 0 < y < model.height()
  claim if model.ground_at(x, y - 1) == :land or model.ground_at(x, y) == :land {
    level_of(model, min(x, model.width()), y) == level_of(model, min(x + 1, model.width()), y)
  }

  if x < model.width() {
    stream.level_to_the_east(model, x, y)
    stream.cell_is_sound(model, x, y - 1)
    stream.cell_is_sound(model, x, y)
  }
}
