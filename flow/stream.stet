// The stream function, which has one value for each corner, called its level. The flow across an
// edge is the level at its left end minus the level at its right end, looking downstream. Corner
// (0, 0) has the level 0.

import ./grid { tile_side }
import ./model { Cell, Current, Model, Refusal, max_flow }

// Rounding can take a level past max_flow.
pub type Level = Int where -2 * max_flow <= it <= 2 * max_flow
pub type Step = Int where 1 <= it <= max_flow

// The levels of one tile, as [y][x].
pub type Levels = [[Level; tile_side]; tile_side]

// How coarsely to round, in the model's own units. A step of 1 loses nothing.
pub data Steps { water: Step, habitat: Step } where habitat <= water

// Whether all four of a cell's corners have levels, and its flows are their differences.
pub spec fn is_between(
  current: Current,
  southwest: Int?,
  southeast: Int?,
  northwest: Int?,
  northeast: Int?,
) -> Bool {
  (southwest, southeast, northwest, northeast) is (some(sw), some(se), some(nw), some(ne))
    and current.west == nw - sw
    and current.east == ne - se
    and current.south == sw - se
    and current.north == nw - ne
}

// Each level is added once and subtracted once on the way around, so any four of them balance.
pub fn current_between(
  southwest: Level,
  southeast: Level,
  northwest: Level,
  northeast: Level,
) -> Current {
  claim result.balances()

  Current {
    west: northwest - southwest,
    east: northeast - southeast,
    south: southwest - southeast,
    north: northwest - northeast,
  }
}

// Returns the whole number of steps that's nearest to a level, or to a prediction of one.
pub inline fn in_steps(value: Int, step: Step) -> Int {
  require -16 * max_flow <= value <= 16 * max_flow
  claim -step < 2 * (result * step - value) <= step

  (value + step / 2).floor_div(step)
}

// Refuses a model that has a level over max_flow. It goes up the west rim, and then tile by tile.
pub fn validate_levels(model: Model) fails Refusal {
  proved require model.has_right_shape()

  west_rim = west_rim_levels(model)
  for first_y in 0..=model.height() by tile_side {
    var levels = row_levels(model, first_y, west_rim[first_y])
    for first_x in 0..levels.size by tile_side {
      for y in first_y..min(first_y + tile_side - 1, model.height()) {
        for x in first_x..min(first_x + tile_side, levels.size) {
          levels[x] = north_of(model, x, y, levels[x])
        }
      }
    }
  }
}

// Returns the level one row to the north of `level`, which is that of corner (x, y).
inline fn north_of(model: Model, x: Size, y: Size, level: Level) -> Level fails Refusal {
  checked_level(level.checked_add(model.eastward[y][x]), Cell { x: max(x - 1, 0), y })
}

// Returns the level of the westernmost corner in each row.
fn west_rim_levels(model: Model) -> List<Level> fails Refusal {
  proved require model.has_right_shape()
  claim if succeeds { result.size == model.height() + 1 }

  var levels: List<Level> = [0]
  for y in 0..model.height() { levels.push(north_of(model, 0, y, levels[y])) }
  levels
}

// Returns the levels of the corners in row y, given the westernmost.
fn row_levels(model: Model, y: Size, first: Level) -> List<Level> fails Refusal {
  proved require model.has_right_shape() and y <= model.height()
  claim if succeeds { result.size == model.width() + 1 }

  var levels: List<Level> = [first]
  for x, flow in model.northward[y] {
    levels.push(checked_level(levels[x].checked_sub(flow), Cell { x, y: max(y - 1, 0) }))
  }

  levels
}

inline fn checked_level(sum: Int?, beside: Cell) -> Level fails Refusal {
  level = sum else fail :too_large(beside)
  if not (-max_flow <= level <= max_flow) { fail :too_large(beside) }
  level
}
