// Searches for the changes that balance a model, as a maximum flow. Each edge that isn't a bank can
// carry up to the tolerance, either way, from cells with a surplus to cells with a shortfall.

import ../flow/model { Cell, Model }
import ./cells { Cells }
import ./coarse
import ./cut { Cut }
import ./edges { Side, Tolerance, has_small_flows }
import ./haul
import ./lone
import ./patches
import ./rim
import ./pushing { Graph, Load, Trap, unreached }

// Between calls, the limit on the cells is the tolerance.
pub type Network {
  tolerance: Tolerance,
  pub readonly cells: Cells,
  wet: List<Size>,
  rim_edges: List<rim.Edge>,
  first_limit: Tolerance = 1,
}

// It starts with any lone wrong flows put back.
pub fn Network.new(river: Model, tolerance: Tolerance) -> Network {
  proved require has_small_flows(river)

  var (grid, wet) = Cells.of(river, tolerance)
  lone.put_back(edit grid, edit wet)
  Network {
    tolerance,
    rim_edges: rim.edges_of(grid, river.width(), river.height()),
    cells: grid,
    wet,
  }
}

// Tests ask for an estimate `always`, so that a small grid is searched as a large one is.
pub type Estimating = if_needed | always

// Balances every cell, or fails at a load that can't get out. After an estimate, it may have
// changed the rim more than it had to.
pub fn Network.clear(edit self, estimating: Estimating) fails Trap {
  if @wet.all(at => @cells.surplus(at) == 0) { return }
  exits = @rim_edges.count(edge => @cells.place(edge.at) is :wet)
  may_estimate = @tolerance > 0 and haul.is_modest(@cells, @wet)
  if may_estimate and (estimating is :always or haul.is_long(@cells, @wet, exits)) { @estimate() }

  @settle()
  for load in Load.all { @drain(load) }
}

// The estimate leaves loads that cancel nearby. Working in small squares first keeps them from
// being canceled against other such loads, which would leave the rest to travel far.
const square_sides = [64, 512]

fn Network.estimate(edit self) fails Trap {
  @check_for_pumps()
  coarse.estimate(edit @cells, @wet)
  @first_limit = @cells.limit
  for side in square_sides {
    @cells.limit = @first_limit
    patches.settle_within(edit @cells, @wet, side)
    @cells.limit = @tolerance
    @cells.check_for_traps(@wet)
  }
}

// A coarse graph would blame a whole patch for a cell that's off by more than its edges can carry.
fn Network.check_for_pumps(edit self) fails Trap {
  at = @wet.first_where(each => @cells.surplus(each).abs() > 4 * @tolerance) else return
  load = if @cells.surplus(at) > 0 { Load.surplus } else { :shortfall }
  for side in Side.all {
    if @cells.place(@cells.beside(at, side)) is :land { continue }
    @cells.send(at, Int(side), load.signed(@tolerance))
  }

  fail Trap { at, load }
}

// With room to spare, loads merge as they travel, and make changes far larger than the noise. So
// the limit on a change starts low, and is only raised after this many rounds.
const rounds_per_limit = 4

// The turns stop in the end, as the method's bound on its work is for one direction.
const alternating_rounds = 64

// Cancels all the surplus against shortfall that it can without changing a flow across the rim.
fn Network.settle(edit self) {
  var limit = @first_limit
  while limit < @tolerance and @can_settle_more() {
    @cells.limit = limit
    _ = @cells.alternate(@wet, rounds_per_limit)
    @cells.limit = @tolerance
    limit = min(max(4 * limit, @median_load() / 2), @tolerance)
  }

  if @cells.alternate(@wet, alternating_rounds) { return }
  while @cells.advance(@wet, :surplus, :cells) {}
}

fn Network.can_settle_more(edit self) -> Bool {
  @cells.measure(@wet, :surplus, :cells, :to_last_load).any(at => @cells.surplus(at) > 0)
}

// How far off a typical cell is, of those that don't yet balance.
fn Network.median_load(self) -> Int {
  var loads = @wet.map(at => @cells.surplus(at).abs()).filter(load => load > 0)
  loads.sort_by_int(load => load)
  if loads.is_empty() { 0 } else { loads[loads.size / 2] }
}

// Once every cell balances, this takes back all the change to the rim that it can. The cells that
// are short are then those from which water could still reach an edge where more is brought in.
pub fn Network.lessen_rim_change(edit self, river: Model) -> Cut {
  if @wastes_rim() {
    rim.take_back(edit @cells, @rim_edges, @wet.size)
    if @wastes_rim() { @redo_rim() }
  }

  Cut {
    is_short: List.filled_by(river.height(), y => {
      List.filled_by(river.width(), x => @cells.distance(@cells.position(x, y)) < unreached)
    }),
  }
}

fn Network.wastes_rim(edit self) -> Bool {
  _ = @cells.measure(@wet, :surplus, :rim_gains, :everywhere)
  @rim_edges.any(edge => edge.is_wasteful(@cells))
}

// This leaves no waste, however many stretches of the rim have some, but it can be slow.
fn Network.redo_rim(edit self) {
  for edge in @rim_edges {
    @cells.send(edge.at, Int(edge.side), @cells.gain(edge.at, edge.side))
  }

  @settle()
  for load in Load.all {
    @drain(load) catch _ { panic("the loads got out before") }
  }

  _ = @cells.measure(@wet, :surplus, :rim_gains, :everywhere)
}

// Sends what `settle` left of a load across the rim. If some can't get there, it fails at the cell
// that's left with the most.
fn Network.drain(edit self, load: Load) fails Trap {
  loop {
    at = @wet.max_by(each => @cells.held(each, load)) else return
    if @cells.held(at, load) <= 0 { return }
    if not @cells.advance(@wet, load, :rim) { fail Trap { at, load } }
  }
}

// Whether the tolerance would let more of a load leave a cell by that side.
pub fn Network.has_room(self, cell: Cell, side: Side, load: Load) -> Bool {
  @cells.link(@cells.position(cell.x, cell.y), Int(side)).room(load) > 0
}
