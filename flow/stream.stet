// The stream function, which has one value for each corner, called its level. The flow across an
// edge is the level at its left end minus the level at its right end, looking downstream. Corner
// (0, 0) has the level 0. A file adds its datum to every level before it rounds them, which
// datum.stet and rounded_model.stet describe.

part proofs/stream

import ./grid { tile_side }
import ./model { Cell, Current, Model, Refusal, is_small, is_sound, max_flow }

// Rounding can take a level past max_flow.
pub type Level = Int where -2 * max_flow <= it <= 2 * max_flow
pub type Step = Int where 1 <= it <= max_flow

// The levels of one tile, as [y][x].
pub type Levels = [[Level; tile_side]; tile_side]

// A flow or a level in a sound model.
pub type Amount = Int where -max_flow <= it <= max_flow

// Such a level once the datum is added, and a tile of those. A sheet's may have been rounded past
// max_flow, by up to half a step.
pub type Raised = Int where -max_raised <= it <= max_raised
pub type RaisedLevels = [[Raised; tile_side]; tile_side]

const max_raised = max_flow + max_flow / 2

pub spec fn is_raised(level: Int) -> Bool { -max_raised <= level <= max_raised }

// How coarsely to round, in the model's own units. A step of 1 loses nothing.
pub data Steps { water: Step, habitat: Step } where habitat <= water

// Whether all four of a cell's corners have levels, and its flows are their differences.
pub spec fn is_between(
  current: Current,
  southwest: Int?,
  southeast: Int?,
  northwest: Int?,
  northeast: Int?,
) -> Bool {
  (southwest, southeast, northwest, northeast) is (some(sw), some(se), some(nw), some(ne))
    and current.west == nw - sw
    and current.east == ne - se
    and current.south == sw - se
    and current.north == nw - ne
}

// Each level is added once and subtracted once on the way around, so any four of them balance.
pub fn current_between(
  southwest: Level,
  southeast: Level,
  northwest: Level,
  northeast: Level,
) -> Current {
  claim result.balances()

  Current {
    west: northwest - southwest,
    east: northeast - southeast,
    south: southwest - southeast,
    north: northwest - northeast,
  }
}

// The whole number of steps that's nearest to a level. A tie goes up.
pub spec fn nearest_steps(level: Int, step: Int) -> Int {
  opaque

  require step >= 1
  claim -step < 2 * (result * step - level) <= step

  (2 * level + step).floor_div(2 * step)
}

// Returns the whole number of steps that's nearest to a level, or to a prediction of one.
pub inline fn in_steps(value: Int, step: Step) -> Int {
  require -16 * max_flow <= value <= 16 * max_flow
  claim -step < 2 * (result * step - value) <= step
  claim result == nearest_steps(value, step)

  (value + step / 2).floor_div(step)
}

// A corner's level, found by going up the west rim and then east.
pub spec fn level_of(model: Model, x: Int, y: Int) -> Int {
  opaque

  decreases max(x, 0) + max(y, 0)

  if not model.has_right_shape() or not (0 <= x <= model.width() and 0 <= y <= model.height()) {
    return 0
  }

  if x > 0 { return level_of(model, x - 1, y) - model.northward[y][x - 1] }
  if y > 0 { level_of(model, 0, y - 1) + model.eastward[y - 1][0] } else { 0 }
}

pub spec fn are_west_levels(model: Model, levels: [Amount]) -> Bool {
  model.has_right_shape()
    and levels.size == model.height() + 1
    and every y, level in levels { level == level_of(model, 0, y) }
}

// Returns the level of each corner on the west rim, or none if one is over max_flow.
pub fn west_levels_of(model: Model) -> List<Amount>? {
  proved require model.has_right_shape()
  claim if result is some(levels) {
    are_west_levels(model, levels)
  } else {
    not is_acceptable(model)
  }

  claim never panics
  claim terminates

  var levels: List<Amount> = [0]
  levels.reserve_exact(model.height())
  for y, flows in model.eastward {
    invariant levels.size == y + 1
      and every row, level in levels { level == level_of(model, 0, row) }

    proof level_to_the_north(model, 0, y)
    levels.push(try Amount.of(i128(levels[y]) + flows[0]))
  }

  levels
}

// In a watertight model, every path to a corner gives the same level.
pub spec fn has_levels(model: Model) -> Bool {
  opaque

  claim if result { model.has_right_shape() }

  model.is_watertight()
}

// Whether a model is watertight, and no flow or level is over max_flow.
pub spec fn is_acceptable(model: Model) -> Bool {
  opaque

  claim if result { has_levels(model) }

  model.has_sound_cells() and has_small_levels(model)
}

pub spec fn has_small_levels(model: Model) -> Bool {
  every y in 0..model.height() + 1 {
    every x in 0..model.width() + 1 { is_small(level_of(model, x, y)) }
  }
}

spec fn has_small_corners(model: Model, x: Int, y: Int) -> Bool {
  is_small(level_of(model, x, y))
    and is_small(level_of(model, x + 1, y))
    and is_small(level_of(model, x, y + 1))
    and is_small(level_of(model, x + 1, y + 1))
}

// Whether a cell has a corner whose level is over max_flow, and none does in the rows to its south,
// or to its west in its own row.
pub spec fn is_first_with_large_level(model: Model, cell: Cell) -> Bool {
  model.has(cell.x, cell.y)
    and not has_small_corners(model, cell.x, cell.y)
    and every y in 0..cell.y + 1 {
      every x in 0..(if y < cell.y { model.width() } else { cell.x }) {
        has_small_corners(model, x, y)
      }
    }
}

// Refuses a model at the first cell that has a corner whose level is over max_flow.
pub fn validate_levels(model: Model) fails Refusal {
  proved require has_levels(model)
  claim if succeeds { has_small_levels(model) } else { fails :too_large(_) }
  claim if fails :too_large(cell) { is_first_with_large_level(model, cell) }

  var west_rim: Amount = 0
  for y in 0..model.height() {
    invariant west_rim == level_of(model, 0, y)
    invariant y == 0 or every row in 0..y + 1 {
      every x in 0..model.width() + 1 { is_small(level_of(model, x, row)) }
    }

    var south = west_rim
    west_rim = checked_level(i128(south) + model.eastward[y][0], Cell { x: 0, y })
    var north = west_rim
    for x in 0..model.width() {
      invariant south == level_of(model, x, y) and north == level_of(model, x, y + 1)
      invariant every at in 0..x + 1 {
        is_small(level_of(model, at, y)) and is_small(level_of(model, at, y + 1))
      }

      south = checked_level(i128(south) - model.northward[y][x], Cell { x, y })
      north = checked_level(i128(north) - model.northward[y + 1][x], Cell { x, y })
    }
  }
}

inline fn checked_level(level: i128, beside: Cell) -> Amount fails Refusal {
  Amount.of(level) else fail :too_large(beside)
}
