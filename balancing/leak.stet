// A patch of water that shows why a model can't be balanced.

part proofs/leak

import ../flow/model { Cell, Model }
import ./edges {
  Side, flow_into, has_small_flows, includes, inflow, is_land, is_wet, open_inflow, open_sides,
  own_surplus,
}
import ./report { is_within }

// Wet cells that are joined by edges. Their open edges are those that lead out of the patch, to
// another wet cell or across the rim.
pub data Leak {
  // From west to east, and then from south to north.
  cells: List<Cell>,
  // Inflow minus outflow, across the open edges.
  surplus: i128,
  open_edges: Int,
  // The first cell whose own surplus is the greatest, or the lowest if the patch's is negative.
  worst_cell: Cell,
}

pub Leak is Shown {
  fn text(self) -> Text {
    counts = "cells: {@cells.size}, open edges: {@open_edges}"
    "the water around {@worst_cell} can't be balanced: inflow minus outflow is {@surplus} ({counts})"
  }
}

// Whether a leak's cells are a patch of this model, and its other fields are right for them.
pub spec fn describes(leak: Leak, river: Model) -> Bool {
  are_wet(river, leak.cells)
    and are_in_order(leak.cells)
    and are_joined(leak.cells)
    and leak.surplus == leak.cells.sum(cell => open_inflow(river, leak.cells, cell))
    and leak.open_edges == leak.cells.sum(cell => open_sides(river, leak.cells, cell))
    and is_worst(river, leak.cells, leak.surplus < 0, leak.worst_cell)
}

// Whether the surplus is more than the open edges could carry away, each within the tolerance.
pub spec fn exceeds(leak: Leak, tolerance: Int) -> Bool {
  max(leak.surplus, -leak.surplus) > tolerance * leak.open_edges
}

spec fn are_wet(river: Model, cells: [Cell]) -> Bool {
  every cell in cells { is_wet(river, cell.x, cell.y) }
}

// This also says that no cell is listed twice.
spec fn are_in_order(cells: [Cell]) -> Bool {
  opaque

  every at, cell in cells {
    every before in 0..at { (cells[before].y, cells[before].x) < (cell.y, cell.x) }
  }
}

// Whether the cells could be laid one by one, so that each shares an edge with an earlier one.
spec fn are_joined(cells: [Cell]) -> Bool {
  opaque

  any order: List<Cell> { is_permutation(order, cells) and spreads(order) }
}

spec fn spreads(cells: [Cell]) -> Bool {
  opaque

  every at in 1..cells.size {
    any before in 0..at { share_an_edge(cells[before], cells[at]) }
  }
}

spec fn share_an_edge(a: Cell, b: Cell) -> Bool {
  (a.y == b.y and (a.x == b.x + 1 or b.x == a.x + 1))
    or (a.x == b.x and (a.y == b.y + 1 or b.y == a.y + 1))
}

spec fn is_worst(river: Model, cells: [Cell], is_short: Bool, named: Cell) -> Bool {
  opaque

  any at in 0..cells.size {
    cells[at] == named
      and (every cell in cells {
        severity(river, is_short, cell) <= severity(river, is_short, named)
      })
      and every before in 0..at {
        severity(river, is_short, cells[before]) < severity(river, is_short, named)
      }
  }
}

spec fn severity(river: Model, is_short: Bool, cell: Cell) -> Int {
  if is_short { -open_inflow(river, [cell], cell) } else { open_inflow(river, [cell], cell) }
}

// Describes the patch that spreads from `start`, across each side of a cell that `may_leave`
// allows.
pub fn around(river: Model, start: Cell, may_leave: pure fn(Cell, Side) -> Bool) -> Leak {
  proved require has_small_flows(river), is_wet(river, start.x, start.y)
  claim describes(result, river)

  cells = in_order(spread(river, start, may_leave))
  (surplus, open_edges) = cross_open_edges(river, cells)
  worst_cell = find_worst(river, cells, surplus < 0)
  Leak { cells, surplus, open_edges, worst_cell }
}

fn spread(river: Model, start: Cell, may_leave: pure fn(Cell, Side) -> Bool) -> List<Cell> {
  proved require is_wet(river, start.x, start.y)
  claim result.size > 0
    and are_wet(river, result)
    and spreads(result)
    and result.all_distinct(cell => cell)

  var cells: List<Cell> = [start], members = Set.of(cells), done = 0
  while done < cells.size {
    invariant cells.size > 0 and are_wet(river, cells) and spreads(cells)
    invariant cells.all_distinct(each => each) and every each in cells { members.has(each) }

    cell = cells[done]
    for side in Side.all {
      invariant done < cells.size
        and cells[done] == cell
        and are_wet(river, cells)
        and spreads(cells)
      invariant cells.all_distinct(each => each) and every each in cells { members.has(each) }

      next = Cell { x: cell.x + side.x, y: cell.y + side.y }
      if is_wet(river, next.x, next.y) and may_leave(cell, side) and members.add(next) {
        proof spreads_further(cells, done, next)
        cells.push(next)
      }
    }

    done += 1
  }

  cells
}

fn in_order(cells: List<Cell>) -> List<Cell> {
  proved require cells.all_distinct(cell => cell), spreads(cells)
  claim is_permutation(cells, result) and are_in_order(result) and are_joined(result)

  cells.sorted_by(cell => (cell.y, cell.x))
}

// Returns a patch's surplus, and its number of open edges.
fn cross_open_edges(river: Model, cells: [Cell]) -> (i128, Int) {
  proved require has_small_flows(river), are_wet(river, cells)
  claim result.0 == cells.sum(cell => open_inflow(river, cells, cell))
  claim result.1 == cells.sum(cell => open_sides(river, cells, cell))

  members = Set.of(cells)
  var surplus: i128 = 0, count = 0
  for at, cell in cells {
    invariant surplus == cells[..at].sum(each => open_inflow(river, cells, each))
    invariant count == cells[..at].sum(each => open_sides(river, cells, each))
    invariant 0 <= count <= 4 * at and -count * model.max_flow <= surplus <= count * model.max_flow

    for side in Side.all {
      next = Cell { x: cell.x + side.x, y: cell.y + side.y }
      prove members.has(next) == includes(cells, next.x, next.y)
      if not (is_land(river, next.x, next.y) or members.has(next)) {
        surplus += inflow(river, cell.x, cell.y, side)
        count += 1
      }
    }
  }

  (surplus, count)
}

fn find_worst(river: Model, cells: [Cell], is_short: Bool) -> Cell {
  proved require has_small_flows(river), are_wet(river, cells), cells.size > 0
  claim is_worst(river, cells, is_short, result)

  var worst = 0, surplus = own_surplus(river, cells[0].x, cells[0].y)
  for at, cell in cells {
    invariant 0 <= worst < cells.size
      and worst <= at
      and surplus == open_inflow(river, [cells[worst]], cells[worst])
    invariant every before in 0..at {
      severity(river, is_short, cells[before]) + Int(before < worst)
        <= severity(river, is_short, cells[worst])
    }

    own = own_surplus(river, cell.x, cell.y)
    if (if is_short { own < surplus } else { own > surplus }) { (worst, surplus) = (at, own) }
  }

  cells[worst]
}
