// A flow model as its users see it, and the reasons for refusing one.

// The most water that may pass between two corners. It leaves room in 64 bits for the sums that
// round and predict the stream function.
pub const max_flow = 100_000_000_000_000_000

// Habitat is water whose flows are kept more closely.
pub type Terrain = land | water | habitat

// x counts eastward and y northward, from 0.
pub data Cell { x: Int, y: Int }

// A corner has the same x and y as the cell to its northeast.
pub data Corner { x: Int, y: Int }

// The flows across the four edges of a cell. Eastward and northward flows are positive.
pub data Current { west: Int, east: Int, south: Int, north: Int }

// Each grid is a list of rows, from south to north, so it's indexed as [y][x].
pub data Model {
  terrain: List<List<Terrain>>,
  // The flow across each cell's west edge. A row has one more for the east rim.
  eastward: List<List<Int>>,
  // The flow across each cell's south edge. There's one more row for the north rim.
  northward: List<List<Int>>,
}

// `unbalanced` has the cell's inflow minus its outflow.
pub type Refusal = wrong_shape | unbalanced(Cell, Int) | crosses_bank(Cell) | too_large(Cell)

pub Cell is Shown {
  fn text(self) -> Text { "cell ({@x}, {@y})" }
}

pub Refusal is Shown {
  fn text(self) -> Text {
    match self {
      :wrong_shape => "a model needs 1 to 2^32 - 1 cells each way, and one flow for each edge"
      :unbalanced(cell, surplus) => "{cell} doesn't balance: inflow minus outflow is {surplus}"
      :crosses_bank(cell) => "{cell} is land, but water crosses one of its edges"
      :too_large(cell) => "a flow or a discharge at {cell} is over {max_flow}"
    }
  }
}

pub spec fn Current.balances(self) -> Bool { @west + @south == @east + @north }

pub fn Current.is_still(self) -> Bool { @west == 0 and @east == 0 and @south == 0 and @north == 0 }

pub fn is_in_range(flow: Int) -> Bool { -max_flow <= flow <= max_flow }

pub fn Model.width(self) -> Size {
  if @terrain.is_empty() { 0 } else { @terrain[0].size }
}

pub fn Model.height(self) -> Size { @terrain.size }

// Whether there's at least one cell, and the three grids have the sizes that go together.
pub fn Model.has_right_shape(self) -> Bool {
  width = @width()
  width > 0
    and @eastward.size == @height()
    and @northward.size == @height() + 1
    and @terrain.all(row => row.size == width)
    and @eastward.all(row => row.size == width + 1)
    and @northward.all(row => row.size == width)
}

pub spec fn Model.has(self, x: Int, y: Int) -> Bool { 0 <= x < @width() and 0 <= y < @height() }

pub spec fn Model.has_corner(self, corner: Corner) -> Bool {
  0 <= corner.x <= @width() and 0 <= corner.y <= @height()
}

// Cells outside the grid count as land, so the rim is held as a bank is.
pub spec fn Model.ground_at(self, x: Int, y: Int) -> Terrain {
  opaque

  if 0 <= y < @terrain.size and 0 <= x < @terrain[y].size { @terrain[y][x] } else { :land }
}

// Whether any of the four cells around a corner has that terrain.
pub spec fn Model.touches(self, x: Int, y: Int, terrain: Terrain) -> Bool {
  @ground_at(x - 1, y - 1) == terrain
    or @ground_at(x, y - 1) == terrain
    or @ground_at(x - 1, y) == terrain
    or @ground_at(x, y) == terrain
}

pub spec fn Model.current_at(self, x: Int, y: Int) -> Current {
  require @has_right_shape() and @has(x, y)

  Current {
    west: @eastward[y][x],
    east: @eastward[y][x + 1],
    south: @northward[y][x],
    north: @northward[y + 1][x],
  }
}

pub spec fn Model.is_tight_at(self, x: Int, y: Int) -> Bool {
  require @has_right_shape() and @has(x, y)

  @current_at(x, y).balances() and (@terrain[y][x] is not :land or @current_at(x, y).is_still())
}

// Whether every cell balances, and no water crosses an edge of any land cell.
pub spec fn Model.is_watertight(self) -> Bool {
  @has_right_shape() and every y in 0..@height() {
    every x in 0..@width() { @is_tight_at(x, y) }
  }
}

pub spec fn Model.is_unbalanced_at(self, cell: Cell) -> Bool {
  @has_right_shape() and @has(cell.x, cell.y) and not @current_at(cell.x, cell.y).balances()
}

pub spec fn Model.floods(self, cell: Cell) -> Bool {
  @has_right_shape()
    and @has(cell.x, cell.y)
    and @terrain[cell.y][cell.x] is :land
    and not @current_at(cell.x, cell.y).is_still()
}

pub spec fn is_small(number: Int) -> Bool { -max_flow <= number <= max_flow }

// Whether nothing is wrong with a cell.
pub spec fn is_sound(terrain: Terrain, current: Current) -> Bool {
  current.balances()
    and (terrain is not :land or current.is_still())
    and is_small(current.west)
    and is_small(current.east)
    and is_small(current.south)
    and is_small(current.north)
}

pub spec fn Model.has_sound_cells(self) -> Bool {
  @has_right_shape() and every y in 0..@height() {
    every x in 0..@width() { is_sound(@terrain[y][x], @current_at(x, y)) }
  }
}

// Whether a cell's inflow is that much more than its outflow.
pub spec fn Model.has_surplus(self, cell: Cell, surplus: Int) -> Bool {
  if not (@has_right_shape() and @has(cell.x, cell.y)) { return false }
  current = @current_at(cell.x, cell.y)
  current.west + current.south == current.east + current.north + surplus
}

pub spec fn Model.has_large_flow(self, cell: Cell) -> Bool {
  if not (@has_right_shape() and @has(cell.x, cell.y)) { return false }
  current = @current_at(cell.x, cell.y)
  not (is_small(current.west)
    and is_small(current.east)
    and is_small(current.south)
    and is_small(current.north))
}

// Whether nothing is wrong in the rows to a cell's south, or to its west in its own row.
pub spec fn Model.is_sound_before(self, cell: Cell) -> Bool {
  opaque

  @has_right_shape() and @has(cell.x, cell.y) and every y in 0..cell.y + 1 {
    every x in 0..(if y < cell.y { @width() } else { cell.x }) {
      is_sound(@terrain[y][x], @current_at(x, y))
    }
  }
}

// Refuses the model at the first cell that's at fault.
pub fn Model.validate(self) fails Refusal {
  claim succeeds == @has_sound_cells()
  claim if fails :unbalanced(cell, surplus) {
    @is_unbalanced_at(cell) and @has_surplus(cell, surplus) and @is_sound_before(cell)
  }

  claim if fails :crosses_bank(cell) { @floods(cell) and @is_sound_before(cell) }
  claim if fails :too_large(cell) { @has_large_flow(cell) and @is_sound_before(cell) }
  claim if fails :wrong_shape { not @has_right_shape() }

  if not @has_right_shape() { fail :wrong_shape }
  for y, row in @terrain {
    across = @eastward[y]
    below = @northward[y]
    above = @northward[y + 1]
    for x, terrain in row {
      current = Current { west: across[x], east: across[x + 1], south: below[x], north: above[x] }
      validate_cell(Cell { x, y }, terrain, current)
    }
  }
}

inline fn validate_cell(cell: Cell, terrain: Terrain, current: Current) fails Refusal {
  Current { west, east, south, north } = current
  if not (is_in_range(west) and is_in_range(east) and is_in_range(south) and is_in_range(north)) {
    fail :too_large(cell)
  }

  if terrain is :land and not current.is_still() { fail :crosses_bank(cell) }
  surplus = west + south - east - north
  if surplus != 0 { fail :unbalanced(cell, surplus) }
}
