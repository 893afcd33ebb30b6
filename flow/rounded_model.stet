// Says what a model's file has to give, in either format: each level plus the datum, rounded to its
// corner's step. Nothing here runs.

part proofs/rounded_model

import ./datum { datum_of }
import ./model { Current, Model }
import ./stream {
  Step, Steps, flows_are_differences, has_levels, is_between, level_of, nearest_steps,
}

// A corner that touches land or the rim has a step of 1, and so is kept exactly.
pub spec fn step_at(model: Model, steps: Steps, x: Int, y: Int) -> Step {
  if model.touches(x, y, :land) { return 1 }
  if model.touches(x, y, :habitat) { steps.habitat } else { steps.water }
}

pub spec fn rounded_level(model: Model, steps: Steps, x: Int, y: Int) -> Int {
  opaque
  spec step = step_at(model, steps, x, y)
  claim -step < 2 * (result - datum_of(model, steps) - level_of(model, x, y)) <= step

  nearest_steps(datum_of(model, steps) + level_of(model, x, y), step_at(model, steps, x, y))
    * step_at(model, steps, x, y)
}

// Whether `decoded` has a model's terrain, and its flows are the differences of the rounded levels.
pub spec fn is_rounded(decoded: Model, model: Model, steps: Steps) -> Bool {
  decoded.has_right_shape()
    and (decoded.width(), decoded.height()) == (model.width(), model.height())
    and has_rounded_rows(decoded, model, steps)
}

// The same, for as many rows as `part` has.
pub spec fn has_rounded_rows(part: Model, model: Model, steps: Steps) -> Bool {
  opaque

  (every y, row in part.terrain {
    every x, cell in row { cell == model.ground_at(x, y) }
  })
    and (every y, row in part.eastward { is_rounded_eastward(row, model, steps, y) })
    and (every y, row in part.northward { is_rounded_northward(row, model, steps, y) })
}

pub spec fn is_rounded_eastward(row: [Int], model: Model, steps: Steps, y: Int) -> Bool {
  opaque

  every x, flow in row {
    flow == rounded_level(model, steps, x, y + 1) - rounded_level(model, steps, x, y)
  }
}

pub spec fn is_rounded_northward(row: [Int], model: Model, steps: Steps, y: Int) -> Bool {
  opaque

  every x, flow in row {
    flow == rounded_level(model, steps, x, y) - rounded_level(model, steps, x + 1, y)
  }
}

pub spec fn is_rounded_current(
  current: Current,
  model: Model,
  steps: Steps,
  x: Int,
  y: Int,
) -> Bool {
  is_between(
    current,
    rounded_level(model, steps, x, y),
    rounded_level(model, steps, x + 1, y),
    rounded_level(model, steps, x, y + 1),
    rounded_level(model, steps, x + 1, y + 1),
  )
}
