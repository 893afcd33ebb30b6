// Why a draft rounds each corner as the model's terrain says.

part of draft

pub proof fn survey_shows_the_tile(
  sketch: Sketch,
  draft: Draft,
  model: Model,
  steps: Steps,
  first_x: Int,
  first_y: Int,
) {
  require sketch.is_of(model, first_x, first_y, cell_rows(model, first_y))
  require draft.is_raised_from(sketch, datum_of(model, steps))
  claim draft.shows(model, steps, first_x, first_y)
}

pub proof fn land_leaves_a_spare_corner(
  sketch: Sketch,
  draft: Draft,
  datum: Int,
  model: Model,
  x: Size,
  y: Size,
) {
  require sketch.is_of(model, x, y, cell_rows(model, y)), draft.is_raised_from(sketch, datum)
  claim if has_levels(model) { draft.has_spare_corner() }

  unfold sketch.is_of(model, x, y, cell_rows(model, y))
  if has_levels(model) and sketch.rows == tile_side {
    bank_has_one_level(model, x, y + 1)
    bank_has_one_level(model, x + 1, y + 1)
  }
}

proof fn bank_has_one_level(model: Model, x: Int, y: Int) {
  require has_levels(model), x >= 0, 0 < y < model.height()
  claim if model.ground_at(x, y - 1) == :land or model.ground_at(x, y) == :land {
    level_of(model, min(x, model.width()), y) == level_of(model, min(x + 1, model.width()), y)
  }
}
