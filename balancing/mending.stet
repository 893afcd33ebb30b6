// Balances a model within a tolerance. The search in network.stet only proposes an answer, which is
// checked here before it's given.

import ../flow/model { Cell, Current, Model, Refusal, is_in_range }
import ./cut { Cut }
import ./edges { Tolerance, has_small_flows, is_wet }
import ./leak { Leak }
import ./network { Network }
import ./pushing { Graph, Trap }
import ./report { Report }

pub data Balanced { model: Model, report: Report }

// Whether `balanced` has the river's terrain, is watertight, and has no flow that's further than
// the tolerance from the river's.
pub spec fn is_balancing(balanced: Model, river: Model, tolerance: Int) -> Bool {
  balanced.is_watertight() and report.is_within(balanced, river, tolerance)
}

pub spec fn has_least_rim_change(balanced: Model, river: Model, tolerance: Int) -> Bool {
  every other: Model {
    if is_balancing(other, river, tolerance) {
      report.rim_change_of(balanced, river) <= report.rim_change_of(other, river)
    }
  }
}

// Whether a cell is land, and has a flow that's larger than the tolerance.
pub spec fn floods_beyond(river: Model, cell: Cell, tolerance: Int) -> Bool {
  if not river.floods(cell) { return false }
  Current { west, east, south, north } = river.current_at(cell.x, cell.y)
  max(max(west, east), max(south, north)) > tolerance
    or min(min(west, east), min(south, north)) < -tolerance
}

pub spec fn has_bad_flow(river: Model, cell: Cell, tolerance: Int) -> Bool {
  river.has_large_flow(cell) or floods_beyond(river, cell, tolerance)
}

pub spec fn has_no_bad_flow(river: Model, tolerance: Int) -> Bool {
  every y in 0..river.height() {
    every x in 0..river.width() { not has_bad_flow(river, Cell { x, y }, tolerance) }
  }
}

// Whether no flow is bad in the rows to a cell's south, or to its west in its own row.
pub spec fn has_no_bad_flow_before(river: Model, cell: Cell, tolerance: Int) -> Bool {
  river.has(cell.x, cell.y) and every y in 0..cell.y + 1 {
    every x in 0..(if y < cell.y { river.width() } else { cell.x }) {
      not has_bad_flow(river, Cell { x, y }, tolerance)
    }
  }
}

// Refuses a model at the first cell that has a flow over max_flow, or is land and has a flow that's
// larger than the tolerance.
pub fn validate_flows(river: Model, tolerance: Tolerance) fails Refusal {
  proved require river.has_right_shape()
  claim succeeds == has_no_bad_flow(river, tolerance)
  claim succeeds or fails :too_large(_) or fails :crosses_bank(_)
  claim if fails :too_large(cell) {
    river.has_large_flow(cell) and has_no_bad_flow_before(river, cell, tolerance)
  }

  claim if fails :crosses_bank(cell) {
    floods_beyond(river, cell, tolerance)
      and not river.has_large_flow(cell)
      and has_no_bad_flow_before(river, cell, tolerance)
  }

  for y, row in river.terrain {
    for x, terrain in row {
      flows = flows_at(river, x, y)
      if not flows.all(flow => is_in_range(flow)) { fail :too_large(Cell { x, y }) }
      if terrain is :land and not flows.all(flow => -tolerance <= flow <= tolerance) {
        fail :crosses_bank(Cell { x, y })
      }
    }
  }
}

pub fn mend(river: Model, tolerance: Tolerance) -> Balanced fails Leak {
  proved require has_small_flows(river)
  claim if succeeds { is_balancing(result.model, river, tolerance) }
  claim if succeeds { report.describes(result.report, result.model, river) }
  claim if succeeds { has_least_rim_change(result.model, river, tolerance) }
  claim if fails Leak(found) {
    leak.describes(found, river) and leak.exceeds(found, tolerance)
  }

  var search = Network.new(river, tolerance)
  evidence = search.run() catch Trap(trap) { fail checked_leak(river, tolerance, search, trap) }
  checked_model(river, tolerance, search, evidence)
}

// Returns the leak at a search's trap, or panics if it isn't one.
pub fn checked_leak(river: Model, tolerance: Tolerance, search: Network, trap: Trap) -> Leak {
  proved require has_small_flows(river)
  claim leak.describes(result, river) and leak.exceeds(result, tolerance)

  stuck = search.cells.spot(trap.at)
  if not is_wet(river, stuck.x, stuck.y) { search_is_wrong() }

  // Every edge out of this patch is used to the full, and still some of the load is left in it.
  found = leak.around(river, stuck, (cell, side) => search.has_room(cell, side, trap.load))
  covered = i128(tolerance) * found.open_edges
  if -covered <= found.surplus <= covered { search_is_wrong() }
  found
}

// Returns the model that a search found, or panics if it breaks a rule.
pub fn checked_model(
  river: Model,
  tolerance: Tolerance,
  search: Network,
  evidence: Cut,
) -> Balanced {
  proved require has_small_flows(river)
  claim is_balancing(result.model, river, tolerance)
  claim report.describes(result.report, result.model, river)
  claim has_least_rim_change(result.model, river, tolerance)

  mended = search.cells.apply_to(river)
  changes = report.compare(mended, river)
  if not holds_water(mended) or changes.largest_change > tolerance { search_is_wrong() }
  if not evidence.shows_least(mended, river, tolerance) { search_is_wrong() }
  prove every other: Model {
    if is_balancing(other, river, tolerance) {
      report.rim_change_of(mended, river) <= report.rim_change_of(other, river)
    }
  } by {
    cut.none_is_better(evidence, mended, other, river, tolerance)
  }

  Balanced { model: mended, report: changes }
}

fn search_is_wrong() -> never {
  panic("the search finds the best balanced model, or a real leak")
}

// Unlike `validate`, this allows flows of any size.
fn holds_water(river: Model) -> Bool {
  proved require river.has_right_shape()
  claim result == river.is_watertight()

  for y, row in river.terrain {
    for x, terrain in row {
      [west, east, south, north] = flows_at(river, x, y)
      if i128(west) + south != i128(east) + north { return false }
      if terrain is :land and not Current { west, east, south, north }.is_still() { return false }
    }
  }

  true
}

inline fn flows_at(river: Model, x: Size, y: Size) -> [Int; 4] {
  proved require river.has_right_shape(), river.has(x, y)

  [river.eastward[y][x], river.eastward[y][x + 1], river.northward[y][x], river.northward[y + 1][x]]
}
