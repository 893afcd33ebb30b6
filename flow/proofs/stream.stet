// Lemmas that relate a corner's level to its neighbors'.

part of stream

pub proof fn level_to_the_east(model: Model, x: Int, y: Int) {
  require model.has_right_shape(), 0 <= x < model.width(), 0 <= y <= model.height()
  claim level_of(model, x + 1, y) == level_of(model, x, y) - model.northward[y][x]
  claim if is_acceptable(model) {
    is_small(model.northward[y][x]) and is_small(level_of(model, x + 1, y))
  }
}

pub proof fn level_to_the_north(model: Model, x: Int, y: Int) {
  require model.has_right_shape(), 0 <= x <= model.width(), 0 <= y < model.height()
  decreases x
  claim if x == 0 or has_levels(model) {
    level_of(model, x, y + 1) == level_of(model, x, y) + model.eastward[y][x]
  }

  claim if is_acceptable(model) {
    is_small(model.eastward[y][x]) and is_small(level_of(model, x, y + 1))
  }

  if x > 0 { level_to_the_north(model, x - 1, y) }
}

pub proof fn cell_is_sound(model: Model, x: Int, y: Int) {
  require model.has_right_shape(), model.has(x, y)
  claim if has_levels(model) { model.is_tight_at(x, y) }
  claim if is_acceptable(model) { is_sound(model.terrain[y][x], model.current_at(x, y)) }
}

pub proof fn flows_are_differences(model: Model, x: Int, y: Int) {
  require has_levels(model), model.has(x, y)
  claim is_between(
    model.current_at(x, y),
    level_of(model, x, y),
    level_of(model, x + 1, y),
    level_of(model, x, y + 1),
    level_of(model, x + 1, y + 1),
  )
}
