// Lemmas about patches.

part of leak

proof fn spreads_further(cells: [Cell], from: Int, next: Cell) {
  require spreads(cells), 0 <= from < cells.size, share_an_edge(cells[from], next)
  claim spreads(cells + [next])
}

// If a watertight model is within the tolerance, then no patch has too large a surplus. That
// model's flows across the patch's open edges add up to 0, since those across its inner edges
// cancel.
pub proof fn is_covered(leak: Leak, river: Model, other: Model, tolerance: Int) {
  require describes(leak, river), other.is_watertight(), is_within(other, river, tolerance)
  claim not exceeds(leak, tolerance)

  inner_flows_cancel(other, leak.cells)
  cells_are_covered(river, other, tolerance, leak.cells, leak.cells)
}

proof fn cells_are_covered(
  river: Model,
  other: Model,
  tolerance: Int,
  patch: [Cell],
  cells: [Cell],
) {
  require are_wet(river, cells), other.is_watertight(), is_within(other, river, tolerance)
  decreases cells.size

  spec most = tolerance * cells.sum(cell => open_sides(river, patch, cell))
  claim -most
    <= cells.sum(cell => open_inflow(river, patch, cell))
      + cells.sum(cell => inner_inflow(other, patch, cell))
    <= most

  if cells.last() is some(last) {
    cells_are_covered(river, other, tolerance, patch, cells[..cells.size - 1])
    cell_is_covered(river, other, tolerance, patch, last)
  }
}

proof fn cell_is_covered(river: Model, other: Model, tolerance: Int, patch: [Cell], cell: Cell) {
  require is_wet(river, cell.x, cell.y), other.is_watertight(), is_within(other, river, tolerance)

  spec most = tolerance * open_sides(river, patch, cell)
  claim -most <= open_inflow(river, patch, cell) + inner_inflow(other, patch, cell) <= most

  // The other model's flows across these four sides add up to 0.
  side_is_covered(river, other, tolerance, patch, cell, :west)
  side_is_covered(river, other, tolerance, patch, cell, :east)
  side_is_covered(river, other, tolerance, patch, cell, :south)
  side_is_covered(river, other, tolerance, patch, cell, :north)
}

proof fn side_is_covered(
  river: Model,
  other: Model,
  tolerance: Int,
  patch: [Cell],
  cell: Cell,
  side: Side,
) {
  require is_wet(river, cell.x, cell.y), other.is_watertight(), is_within(other, river, tolerance)

  spec most = if edges.is_open(river, patch, cell, side) { tolerance } else { 0 }
  claim -most
    <= edges.open_flow(river, patch, cell, side)
      + inner_flow(other, patch, cell, side)
      - flow_into(other, cell, side)
    <= most
}

// What a cell gets from its neighbors in a patch.
spec fn inner_inflow(river: Model, patch: [Cell], cell: Cell) -> Int {
  opaque

  inner_flow(river, patch, cell, :west)
    + inner_flow(river, patch, cell, :east)
    + inner_flow(river, patch, cell, :south)
    + inner_flow(river, patch, cell, :north)
}

spec fn inner_flow(river: Model, patch: [Cell], cell: Cell, side: Side) -> Int {
  if includes(patch, cell.x + side.x, cell.y + side.y) { flow_into(river, cell, side) } else { 0 }
}

spec fn flow_between(river: Model, from: Cell, to: Cell) -> Int {
  opaque

  match (from.x - to.x, from.y - to.y) {
    (-1, 0) => flow_into(river, to, :west)
    (1, 0) => flow_into(river, to, :east)
    (0, -1) => flow_into(river, to, :south)
    (0, 1) => flow_into(river, to, :north)
    else => 0
  }
}

// Each flow between two of the cells is one's inflow and the other's outflow.
proof fn inner_flows_cancel(river: Model, patch: [Cell]) {
  require are_in_order(patch), are_wet(river, patch), river.has_right_shape()
  claim patch.sum(cell => inner_inflow(river, patch, cell)) == 0

  prove every cell in patch {
    inner_inflow(river, patch, cell) == patch.sum(from => flow_between(river, from, cell))
      and -inner_inflow(river, patch, cell) == patch.sum(to => flow_between(river, cell, to))
  } by {
    inner_inflow_is_a_sum(river, patch, cell)
  }

  sum_by_rows_or_columns(
    patch,
    patch,
    (to, from) => flow_between(river, from, to),
    cell => inner_inflow(river, patch, cell),
    cell => -inner_inflow(river, patch, cell),
  )
}

proof fn inner_inflow_is_a_sum(river: Model, patch: [Cell], cell: Cell) {
  require are_in_order(patch),
    are_wet(river, patch),
    river.has_right_shape(),
    river.has(cell.x, cell.y)
  decreases patch.size
  claim inner_inflow(river, patch, cell) == patch.sum(from => flow_between(river, from, cell))
  claim -inner_inflow(river, patch, cell) == patch.sum(to => flow_between(river, cell, to))

  if patch.last() is some(last) {
    rest = patch[..patch.size - 1]
    inner_inflow_is_a_sum(river, rest, cell)

    // Any of the four neighbors may be the last cell, and then isn't among the rest.
    includes_once(patch, cell.x - 1, cell.y)
    includes_once(patch, cell.x + 1, cell.y)
    includes_once(patch, cell.x, cell.y - 1)
    includes_once(patch, cell.x, cell.y + 1)
  }
}

proof fn includes_once(patch: [Cell], x: Int, y: Int) {
  require are_in_order(patch), patch.size > 0

  spec last = patch[patch.size - 1]
  claim Int(includes(patch, x, y))
    == Int(includes(patch[..patch.size - 1], x, y)) + Int(last.x == x and last.y == y)
}
