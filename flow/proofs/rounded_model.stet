// Lemmas about the levels of a rounded model.

part of rounded_model

// The corners of a land cell aren't rounded, so they still have one level.
pub proof fn land_stays_level(model: Model, steps: Steps, x: Int, y: Int) {
  require has_levels(model)

  spec level = rounded_level(model, steps, x, y)
  claim if model.has(x, y) and model.ground_at(x, y) == :land {
    rounded_level(model, steps, x + 1, y) == level
      and rounded_level(model, steps, x, y + 1) == level
      and rounded_level(model, steps, x + 1, y + 1) == level
  }

  if model.has(x, y) { flows_are_differences(model, x, y) }
}

pub proof fn only_one_is_rounded(first: Model, second: Model, river: Model, steps: Steps) {
  require is_rounded(first, river, steps), is_rounded(second, river, steps)
  claim first == second
}

pub proof fn level_is_rounded(decoded: Model, river: Model, steps: Steps, x: Int, y: Int) {
  require is_rounded(decoded, river, steps), 0 <= x <= river.width(), 0 <= y <= river.height()
  decreases x + y
  claim level_of(decoded, x, y)
    == rounded_level(river, steps, x, y) - rounded_level(river, steps, 0, 0)

  if x > 0 { level_is_rounded(decoded, river, steps, x - 1, y) }
  if x == 0 and y > 0 { level_is_rounded(decoded, river, steps, 0, y - 1) }
}
