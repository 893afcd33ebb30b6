// Why a finished sketch rounds each corner as the model's terrain says.

part of sketch

pub proof fn survey_shows_the_tile(
  sketch: Sketch,
  model: Model,
  steps: Steps,
  first_x: Int,
  first_y: Int,
) {
  require sketch.is_of(model, first_x, first_y, cell_rows(model, first_y))
  claim sketch.shows(model, steps, first_x, first_y)

  unfold sketch.is_of(model, first_x, first_y, cell_rows(model, first_y))
  unfold are_marks(model, first_x, first_y, sketch.cover, sketch.held, sketch.on_habitat)
  prove every y in 0..sketch.rows {
    every x in 0..min(model.width() + 1 - first_x, tile_side) {
      sketch.shows_corner(model, steps, first_x, first_y, x, y)
    }
  } by {
    unfold marks_row(model, first_x, first_y + y, :land, sketch.cover.land[y], sketch.held[y])
    unfold marks_row(
      model,
      first_x,
      first_y + y,
      :habitat,
      sketch.cover.habitat[y],
      sketch.on_habitat[y],
    )
    prove is_level(model, first_x + x, first_y + y, sketch.levels[y][x])
    unfold sketch.rounded(steps, x, y)
    unfold rounded_level(model, steps, first_x + x, first_y + y)
  }
}
