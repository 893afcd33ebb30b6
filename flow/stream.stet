// The stream function, which has one value for each corner, called its level. The flow across an
// edge is the level at its left end minus the level at its right end, looking downstream. Corner
// (0, 0) has the level 0.

part proofs/stream

import ./grid { tile_side }
import ./model { Cell, Current, Model, Refusal, is_small, is_sound, max_flow }

// Rounding can take a level past max_flow.
pub type Level = Int where -2 * max_flow <= it <= 2 * max_flow
pub type Step = Int where 1 <= it <= max_flow

// The levels of one tile, as [y][x].
pub type Levels = [[Level; tile_side]; tile_side]

// A flow or a level in a sound model, and a tile of such levels.
pub type Amount = Int where -max_flow <= it <= max_flow
pub type Amounts = [[Amount; tile_side]; tile_side]

// How coarsely to round, in the model's own units. A step of 1 loses nothing.
pub data Steps { water: Step, habitat: Step } where habitat <= water

// Whether all four of a cell's corners have levels, and its flows are their differences.
pub spec fn is_between(
  current: Current,
  southwest: Int?,
  southeast: Int?,
  northwest: Int?,
  northeast: Int?,
) -> Bool {
  (southwest, southeast, northwest, northeast) is (some(sw), some(se), some(nw), some(ne))
    and current.west == nw - sw
    and current.east == ne - se
    and current.south == sw - se
    and current.north == nw - ne
}

// Each level is added once and subtracted once on the way around, so any four of them balance.
pub fn current_between(
  southwest: Level,
  southeast: Level,
  northwest: Level,
  northeast: Level,
) -> Current {
  claim result.balances()

  Current {
    west: northwest - southwest,
    east: northeast - southeast,
    south: southwest - southeast,
    north: northwest - northeast,
  }
}

// The whole number of steps that's nearest to a level. A tie goes up.
pub spec fn nearest_steps(level: Int, step: Int) -> Int {
  opaque

  require step >= 1
  claim -step < 2 * (result * step - level) <= step

  (2 * level + step).floor_div(2 * step)
}

// Returns the whole number of steps that's nearest to a level, or to a prediction of one.
pub inline fn in_steps(value: Int, step: Step) -> Int {
  require -16 * max_flow <= value <= 16 * max_flow
  claim -step < 2 * (result * step - value) <= step
  claim result == nearest_steps(value, step)

  (value + step / 2).floor_div(step)
}

// A corner's level, found by going up the west rim and then east.
pub spec fn level_of(model: Model, x: Int, y: Int) -> Int {
  opaque

  decreases max(x, 0) + max(y, 0)

  if not model.has_right_shape() or not (0 <= x <= model.width() and 0 <= y <= model.height()) {
    return 0
  }

  if x > 0 { return level_of(model, x - 1, y) - model.northward[y][x - 1] }
  if y > 0 { level_of(model, 0, y - 1) + model.eastward[y - 1][0] } else { 0 }
}

// A corner that touches land or the rim has a step of 1, and so is kept exactly.
pub spec fn step_at(model: Model, steps: Steps, x: Int, y: Int) -> Step {
  if model.touches(x, y, :land) { return 1 }
  if model.touches(x, y, :habitat) { steps.habitat } else { steps.water }
}

pub spec fn rounded_level(model: Model, steps: Steps, x: Int, y: Int) -> Int {
  opaque
  spec step = step_at(model, steps, x, y)
  claim -step < 2 * (result - level_of(model, x, y)) <= step

  nearest_steps(level_of(model, x, y), step_at(model, steps, x, y)) * step_at(model, steps, x, y)
}

// In a watertight model, every path to a corner gives the same level.
pub spec fn has_levels(model: Model) -> Bool {
  opaque

  claim if result { model.has_right_shape() }

  model.is_watertight()
}

// Whether a model is watertight, and no flow or level is over max_flow.
pub spec fn is_acceptable(model: Model) -> Bool {
  opaque

  claim if result { has_levels(model) }

  model.has_sound_cells() and has_small_levels(model)
}

pub spec fn has_small_levels(model: Model) -> Bool {
  every y in 0..model.height() + 1 {
    every x in 0..model.width() + 1 { is_small(level_of(model, x, y)) }
  }
}

spec fn has_small_corners(model: Model, x: Int, y: Int) -> Bool {
  is_small(level_of(model, x, y))
    and is_small(level_of(model, x + 1, y))
    and is_small(level_of(model, x, y + 1))
    and is_small(level_of(model, x + 1, y + 1))
}

// Whether a cell has a corner whose level is over max_flow, and none does in the rows to its south,
// or to its west in its own row.
pub spec fn is_first_with_large_level(model: Model, cell: Cell) -> Bool {
  model.has(cell.x, cell.y)
    and not has_small_corners(model, cell.x, cell.y)
    and every y in 0..cell.y + 1 {
      every x in 0..(if y < cell.y { model.width() } else { cell.x }) {
        has_small_corners(model, x, y)
      }
    }
}

// Refuses a model that has a level over max_flow. It goes up the west rim, and then tile by tile.
pub fn validate_levels(model: Model) fails Refusal {
  proved require has_levels(model)
  claim if succeeds { has_small_levels(model) } else { fails :too_large(_) }
  claim if fails :too_large(cell) { is_first_with_large_level(model, cell) }

  west_rim = west_rim_levels(model)
  for band in 0..model.height() / tile_side + 1 {
    validate_band(model, band * tile_side, west_rim[band * tile_side])
  }
}

// Whether the levels are in range in those rows, as far east as `end_x`.
spec fn are_small(model: Model, end_x: Int, first_y: Int, end_y: Int) -> Bool {
  every y in first_y..min(end_y, model.height() + 1) {
    every x in 0..min(end_x, model.width() + 1) { is_small(level_of(model, x, y)) }
  }
}

fn validate_band(model: Model, first_y: Size, first_level: Level) fails Refusal {
  proved require has_levels(model) and first_y <= model.height()
  proved require first_level == level_of(model, 0, first_y) and is_small(first_level)
  claim if succeeds {
    are_small(model, model.width() + 1, first_y, first_y + tile_side)
  } else {
    fails :too_large(_)
  }

  var levels = row_levels(model, first_y, first_level)
  for column in 0..model.width() / tile_side + 1 {
    invariant are_small(model, column * tile_side, first_y, first_y + tile_side)

    (first_x, end_x) = (column * tile_side, min((column + 1) * tile_side, levels.size))
    for y in first_y..min(first_y + tile_side - 1, model.height()) {
      invariant every row in first_y..y + 1 {
        every x in first_x..end_x { is_small(level_of(model, x, row)) }
      }

      invariant every x in first_x..levels.size {
        levels[x] == level_of(model, x, if x < end_x { y } else { first_y })
      }

      for x in first_x..end_x {
        invariant every at in first_x..x {
          levels[at] == level_of(model, at, y + 1) and is_small(levels[at])
        }

        levels[x] = north_of(model, x, y, levels[x])
      }
    }
  }
}

// Returns the level one row to the north of `level`, which is that of corner (x, y).
inline fn north_of(model: Model, x: Size, y: Size, level: Level) -> Level fails Refusal {
  proved require has_levels(model) and x <= model.width() and y < model.height()
  proved require level == level_of(model, x, y)
  claim if succeeds {
    result == level_of(model, x, y + 1) and is_small(result)
  } else {
    fails :too_large(_)
  }

  proof level_to_the_north(model, x, y)
  checked_level(level.checked_add(model.eastward[y][x]), Cell { x: max(x - 1, 0), y })
}

// Returns the level of the westernmost corner in each row.
fn west_rim_levels(model: Model) -> List<Level> fails Refusal {
  proved require has_levels(model)
  claim if succeeds { result.size == model.height() + 1 } else { fails :too_large(_) }
  claim if succeeds {
    every y, level in result { level == level_of(model, 0, y) and is_small(level) }
  }

  var levels: List<Level> = [0]
  for y in 0..model.height() { levels.push(north_of(model, 0, y, levels[y])) }

  levels
}

// Returns the levels of the corners in row y, given the westernmost.
fn row_levels(model: Model, y: Size, first: Level) -> List<Level> fails Refusal {
  proved require model.has_right_shape() and y <= model.height()
  proved require first == level_of(model, 0, y) and is_small(first)
  claim if succeeds { result.size == model.width() + 1 } else { fails :too_large(_) }
  claim if succeeds {
    every x, level in result { level == level_of(model, x, y) and is_small(level) }
  }

  var levels: List<Level> = [first]
  for x, flow in model.northward[y] {
    levels.push(checked_level(levels[x].checked_sub(flow), Cell { x, y: max(y - 1, 0) }))
  }

  levels
}

inline fn checked_level(sum: Int?, beside: Cell) -> Level fails Refusal {
  level = sum else fail :too_large(beside)
  if not (-max_flow <= level <= max_flow) { fail :too_large(beside) }
  level
}
