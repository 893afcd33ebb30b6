// Balances a model within a tolerance. The search in network.stet only proposes an answer, which is
// checked here before it's given.

import ../flow/model { Cell, Current, Model, Refusal, is_in_range }
import ./edges { has_small_flows, is_wet }
import ./leak { Leak }
import ./network { Load, Network, Tolerance }
import ./report { Report }

pub data Balanced { model: Model, report: Report }

// Refuses a model at the first cell that has a flow over max_flow, or is land and has a flow that's
// larger than the tolerance.
pub fn validate_flows(river: Model, tolerance: Tolerance) fails Refusal {
  proved require river.has_right_shape()

  for y, row in river.terrain {
    for x, terrain in row {
      flows = flows_at(river, x, y)
      if not flows.all(flow => is_in_range(flow)) { fail :too_large(Cell { x, y }) }
      if terrain is :land and not flows.all(flow => -tolerance <= flow <= tolerance) {
        fail :crosses_bank(Cell { x, y })
      }
    }
  }
}

pub fn mend(river: Model, tolerance: Tolerance) -> Balanced fails Leak {
  proved require has_small_flows(river)

  var search = Network.new(river, tolerance)
  search.settle()
  for load in Load.all {
    stuck = search.drain(load) else continue
    if not is_wet(river, stuck.x, stuck.y) { search_is_wrong() }

    // Every edge out of this patch is used to the full, and still some of the load is left in it.
    found = leak.around(river, stuck, (cell, side) => search.has_room(cell, side, load))
    covered = i128(tolerance) * found.open_edges
    if -covered <= found.surplus <= covered { search_is_wrong() }
    fail found
  }

  mended = search.apply_to(river)
  changes = report.compare(mended, river)
  if not holds_water(mended) or changes.largest_change > tolerance { search_is_wrong() }
  Balanced { model: mended, report: changes }
}

fn search_is_wrong() -> never {
  panic("the search finds the best balanced model, or a real leak")
}

// Unlike `validate`, this allows flows of any size.
fn holds_water(river: Model) -> Bool {
  proved require river.has_right_shape()

  for y, row in river.terrain {
    for x, terrain in row {
      [west, east, south, north] = flows_at(river, x, y)
      if i128(west) + south != i128(east) + north { return false }
      if terrain is :land and not Current { west, east, south, north }.is_still() { return false }
    }
  }

  true
}

inline fn flows_at(river: Model, x: Size, y: Size) -> [Int; 4] {
  proved require river.has_right_shape(), river.has(x, y)

  [river.eastward[y][x], river.eastward[y][x + 1], river.northward[y][x], river.northward[y + 1][x]]
}
