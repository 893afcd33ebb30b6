// Lemmas that relate a corner's level to its neighbors', and to its rounding.

part of stream

pub proof fn level_to_the_east(model: Model, x: Int, y: Int) {
  require model.has_right_shape(), 0 <= x < model.width(), 0 <= y <= model.height()
  claim level_of(model, x + 1, y) == level_of(model, x, y) - model.northward[y][x]
  claim if is_acceptable(model) {
    is_small(model.northward[y][x]) and is_small(level_of(model, x + 1, y))
  }

  unfold level_of(model, x + 1, y)
  unfold is_acceptable(model)
  cell_is_sound(model, x, min(y, model.height() - 1))
}

pub proof fn level_to_the_north(model: Model, x: Int, y: Int) {
  require model.has_right_shape(), 0 <= x <= model.width(), 0 <= y < model.height()
  decreases x
  claim if x == 0 or has_levels(model) {
    level_of(model, x, y + 1) == level_of(model, x, y) + model.eastward[y][x]
  }

  claim if is_acceptable(model) {
    is_small(model.eastward[y][x]) and is_small(level_of(model, x, y + 1))
  } by {
    unfold is_acceptable(model)
    cell_is_sound(model, min(x, model.width() - 1), y)
  }

  unfold level_of(model, x, y + 1)
  if x > 0 {
    level_to_the_north(model, x - 1, y)
    level_to_the_east(model, x - 1, y)
    cell_is_sound(model, x - 1, y)
  }
}

pub proof fn cell_is_sound(model: Model, x: Int, y: Int) {
  require model.has_right_shape(), model.has(x, y)
  claim if has_levels(model) { model.is_tight_at(x, y) }
  claim if is_acceptable(model) { is_sound(model.terrain[y][x], model.current_at(x, y)) }

  unfold has_levels(model)
  unfold is_acceptable(model)
}

pub proof fn only_one_is_nearest(level: Int, step: Int, count: Int) {
  require step >= 1, -step < 2 * (count * step - level) <= step
  claim count == nearest_steps(level, step)
}

pub proof fn flows_are_differences(model: Model, x: Int, y: Int) {
  require has_levels(model), model.has(x, y)
  claim is_between(
    model.current_at(x, y),
    level_of(model, x, y),
    level_of(model, x + 1, y),
    level_of(model, x, y + 1),
    level_of(model, x + 1, y + 1),
  )

  level_to_the_east(model, x, y)
  level_to_the_east(model, x, y + 1)
  level_to_the_north(model, x, y)
  level_to_the_north(model, x + 1, y)
}
