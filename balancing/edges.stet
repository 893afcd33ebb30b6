// The edges of a cell, and the water that crosses them.

import ../flow/model { Cell, Model, max_flow }
import ../flow/stream { Amount }

// Each side of a cell, and the step to the neighbor that's there.
pub table Side | x: i8 | y: i8 {
  west         | -1    | 0
  east         | 1     | 0
  south        | 0     | -1
  north        | 0     | 1
}

// A cell's inflow minus its outflow.
pub type Surplus = Int where -4 * max_flow <= it <= 4 * max_flow

pub spec fn has_small_flows(river: Model) -> Bool {
  river.has_right_shape() and every y in 0..river.height() {
    every x in 0..river.width() { not river.has_large_flow(Cell { x, y }) }
  }
}

// A place outside the grid isn't land, since water may cross the rim.
pub inline fn is_land(river: Model, x: Int, y: Int) -> Bool {
  0 <= y < river.terrain.size and 0 <= x < river.terrain[y].size and river.terrain[y][x] is :land
}

pub inline fn is_wet(river: Model, x: Int, y: Int) -> Bool {
  0 <= y < river.terrain.size
    and 0 <= x < river.terrain[y].size
    and river.terrain[y][x] is not :land
}

// The flow into a cell across one of its sides.
pub inline fn inflow(river: Model, x: Size, y: Size, side: Side) -> Amount {
  proved require has_small_flows(river), river.has(x, y)

  match side {
    :west => river.eastward[y][x]
    :east => -river.eastward[y][x + 1]
    :south => river.northward[y][x]
    :north => -river.northward[y + 1][x]
  }
}

// A wet cell's inflow minus its outflow, leaving out any flow across a bank.
pub fn own_surplus(river: Model, x: Size, y: Size) -> Surplus {
  proved require has_small_flows(river), river.has(x, y)

  var surplus = 0
  for side in Side.all {
    if not is_land(river, x + side.x, y + side.y) { surplus += inflow(river, x, y, side) }
  }

  surplus
}
