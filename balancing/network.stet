// Searches for the changes that balance a model, as a maximum flow. Each edge that isn't a bank can
// carry up to the tolerance, either way, from cells with a surplus to cells with a shortfall.

import ../flow/model { Cell, Model }
import ./cells { Cells }
import ./cut { Cut }
import ./edges { Side, Tolerance, has_small_flows }
import ./lone
import ./pushing { Graph, Load, unreached }

// Between calls, the limit on the cells is the tolerance.
pub type Network { tolerance: Tolerance, pub readonly cells: Cells, wet: List<Size> }

// It starts with any lone wrong flows put back.
pub fn Network.new(river: Model, tolerance: Tolerance) -> Network {
  proved require has_small_flows(river)

  var (grid, wet) = Cells.of(river, tolerance)
  lone.put_back(edit grid, wet)
  Network { tolerance, cells: grid, wet }
}

// With room to spare, loads merge as they travel, and make changes far larger than the noise. So
// the limit on a change starts at 1, and is only raised after this many rounds.
const rounds_per_limit = 4

// The turns stop in the end, as the method's bound on its work is for one direction.
const alternating_rounds = 64

// Cancels all the surplus against shortfall that it can without changing a flow across the rim.
pub fn Network.settle(edit self) {
  var limit: Tolerance = 1
  while limit < @tolerance and @can_settle_more() {
    @cells.limit = limit
    _ = @cells.alternate(@wet, rounds_per_limit)
    @cells.limit = @tolerance
    limit = min(max(4 * limit, @median_load() / 2), @tolerance)
  }

  if @cells.alternate(@wet, alternating_rounds) { return }
  while @cells.advance(@wet, :surplus, :cells) {}
}

fn Network.can_settle_more(edit self) -> Bool {
  @cells.measure(@wet, :surplus, :cells, :to_last_load).any(at => @cells.surplus(at) > 0)
}

// How far off a typical cell is, of those that don't yet balance.
fn Network.median_load(self) -> Int {
  var loads = @wet.map(at => @cells.surplus(at).abs()).filter(load => load > 0)
  loads.sort_by_int(load => load)
  if loads.is_empty() { 0 } else { loads[loads.size / 2] }
}

// Just after `settle`, the cells that are short are those from which water could still reach a
// shortfall.
pub fn Network.find_cut(edit self, river: Model) -> Cut {
  _ = @cells.measure(@wet, :surplus, :cells, :everywhere)
  Cut {
    is_short: List.filled_by(river.height(), y => {
      List.filled_by(river.width(), x => @cells.distance(@cells.position(x, y)) < unreached)
    }),
  }
}

// Sends what `settle` left of a load across the rim. If some can't get there, it returns the cell
// that's left with the most.
pub fn Network.drain(edit self, load: Load) -> Cell? {
  loop {
    at = try @wet.max_by(each => @cells.held(each, load))
    if @cells.held(at, load) <= 0 { return none }
    if not @cells.advance(@wet, load, :rim) { return @cells.cell_at(at) }
  }
}

// Whether the tolerance would let more of a load leave a cell by that side.
pub fn Network.has_room(self, cell: Cell, side: Side, load: Load) -> Bool {
  @cells.link(@cells.position(cell.x, cell.y), Int(side)).room(load) > 0
}
