// A patch of water that shows why a model can't be balanced.

import ../flow/model { Cell, Model }
import ./edges { Side, has_small_flows, inflow, is_land, is_wet, own_surplus }

// Wet cells that are joined by edges. Their open edges are those that lead out of the patch, to
// another wet cell or across the rim.
pub data Leak {
  // From west to east, and then from south to north.
  cells: List<Cell>,
  // Inflow minus outflow, across the open edges.
  surplus: i128,
  open_edges: Int,
  // The first cell whose own surplus is the greatest, or the lowest if the patch's is negative.
  worst_cell: Cell,
}

pub Leak is Shown {
  fn text(self) -> Text {
    counts = "cells: {@cells.size}, open edges: {@open_edges}"
    "the water around {@worst_cell} can't be balanced: inflow minus outflow is {@surplus} ({counts})"
  }
}

// Describes the patch that spreads from `start`, across each side of a cell that `may_leave`
// allows.
pub fn around(river: Model, start: Cell, may_leave: pure fn(Cell, Side) -> Bool) -> Leak {
  proved require has_small_flows(river), is_wet(river, start.x, start.y)

  var cells: List<Cell> = [start], members = Set.of(cells), done = 0
  while cells.get(done) is some(cell) {
    done += 1
    for side in Side.all {
      next = Cell { x: cell.x + side.x, y: cell.y + side.y }
      if is_wet(river, next.x, next.y) and may_leave(cell, side) and members.add(next) {
        cells.push(next)
      }
    }
  }

  cells.sort_by(cell => (cell.y, cell.x))
  (surplus, open_edges) = cross_open_edges(river, cells, members)
  worst_cell = find_worst(river, cells, surplus < 0)
  Leak { cells, surplus, open_edges, worst_cell }
}

// Returns a patch's surplus, and its number of open edges.
fn cross_open_edges(river: Model, cells: [Cell], members: Set<Cell>) -> (i128, Int) {
  var surplus: i128 = 0, count = 0
  for cell in cells {
    for side in Side.all {
      next = Cell { x: cell.x + side.x, y: cell.y + side.y }
      if is_land(river, next.x, next.y) or members.has(next) { continue }
      surplus += inflow(river, cell.x, cell.y, side)
      count += 1
    }
  }

  (surplus, count)
}

fn find_worst(river: Model, cells: [Cell], is_short: Bool) -> Cell {
  sign = if is_short { -1 } else { 1 }
  cells.max_by(cell => sign * own_surplus(river, cell.x, cell.y)) else panic("a patch has a cell")
}
