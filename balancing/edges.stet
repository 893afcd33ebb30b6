// The edges of a cell, and the water that crosses them.

import ../flow/model { Cell, Model, max_flow }

// Each side of a cell, and the step to the neighbor that's there.
pub table Side | x: i8 | y: i8 {
  west         | -1    | 0
  east         | 1     | 0
  south        | 0     | -1
  north        | 0     | 1
}

pub fn Side.opposite(self) -> Side {
  match self {
    :west => :east
    :east => :west
    :south => :north
    :north => :south
  }
}

// The most that balancing may change a flow by.
pub type Tolerance = Int where 0 <= it <= max_flow

// A cell's inflow minus its outflow.
pub type Surplus = Int where -4 * max_flow <= it <= 4 * max_flow

pub spec fn has_small_flows(river: Model) -> Bool {
  river.has_right_shape() and every y in 0..river.height() {
    every x in 0..river.width() { not river.has_large_flow(Cell { x, y }) }
  }
}

// A place outside the grid isn't land, since water may cross the rim.
pub inline fn is_land(river: Model, x: Int, y: Int) -> Bool {
  0 <= y < river.terrain.size and 0 <= x < river.terrain[y].size and river.terrain[y][x] is :land
}

pub inline fn is_wet(river: Model, x: Int, y: Int) -> Bool {
  0 <= y < river.terrain.size
    and 0 <= x < river.terrain[y].size
    and river.terrain[y][x] is not :land
}

// The flow into a cell across one of its sides.
pub spec fn flow_into(river: Model, cell: Cell, side: Side) -> Int {
  if not (river.has_right_shape() and river.has(cell.x, cell.y)) { return 0 }
  current = river.current_at(cell.x, cell.y)
  match side {
    :west => current.west
    :east => -current.east
    :south => current.south
    :north => -current.north
  }
}

pub spec fn includes(patch: [Cell], x: Int, y: Int) -> Bool {
  any cell in patch { cell.x == x and cell.y == y }
}

// Whether a side of a cell leads out of a patch, to a wet cell or across the rim.
pub spec fn is_open(river: Model, patch: [Cell], cell: Cell, side: Side) -> Bool {
  (x, y) = (cell.x + side.x, cell.y + side.y)
  not includes(patch, x, y) and (not river.has(x, y) or river.ground_at(x, y) != :land)
}

pub spec fn open_flow(river: Model, patch: [Cell], cell: Cell, side: Side) -> Int {
  if is_open(river, patch, cell, side) { flow_into(river, cell, side) } else { 0 }
}

// What one of a patch's cells adds to its surplus.
pub spec fn open_inflow(river: Model, patch: [Cell], cell: Cell) -> Int {
  opaque

  open_flow(river, patch, cell, :west)
    + open_flow(river, patch, cell, :east)
    + open_flow(river, patch, cell, :south)
    + open_flow(river, patch, cell, :north)
}

pub spec fn open_sides(river: Model, patch: [Cell], cell: Cell) -> Int {
  opaque

  Int(is_open(river, patch, cell, :west))
    + Int(is_open(river, patch, cell, :east))
    + Int(is_open(river, patch, cell, :south))
    + Int(is_open(river, patch, cell, :north))
}

pub inline fn inflow(river: Model, x: Size, y: Size, side: Side) -> i128 {
  proved require river.has_right_shape(), river.has(x, y)
  claim result == flow_into(river, Cell { x, y }, side)

  match side {
    :west => river.eastward[y][x]
    :east => -i128(river.eastward[y][x + 1])
    :south => river.northward[y][x]
    :north => -i128(river.northward[y + 1][x])
  }
}

// A wet cell's inflow minus its outflow, leaving out any flow across a bank.
pub fn own_surplus(river: Model, x: Size, y: Size) -> Surplus {
  proved require has_small_flows(river), river.has(x, y)
  claim result == open_inflow(river, [Cell { x, y }], Cell { x, y })

  var surplus = 0
  for side in Side.all {
    if not is_land(river, x + side.x, y + side.y) { surplus += Int(inflow(river, x, y, side)) }
  }

  surplus
}
