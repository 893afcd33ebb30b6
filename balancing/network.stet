// Searches for the changes that balance a model. Each edge that isn't a bank can carry up to the
// tolerance, either way, from cells with a surplus to cells with a shortfall. Either is a load.
//
// These are the stages, in order:
//   1. `Network.new` puts back lone wrong flows (lone.stet).
//   2. If the loads have far to go (haul.stet), `estimate` carries them most of the way, by
//      balancing coarser graphs (coarse.stet).
//   3. `cancel_loads` cancels surplus against shortfall, as a maximum flow (pushing.stet).
//   4. `drain` sends what's left across the rim.
//   5. `lessen_rim_change` takes back any needless change to the rim (rim.stet).
//
// Stages 2 and 4 may end the search with a Trap, which is a load that can't get out. Each stage
// leaves its changes to the flows in the cells. Anything else that a later one needs is returned.

import ../flow/model { Cell, Model }
import ./cells { Cells }
import ./coarse
import ./cut { Cut }
import ./edges { Side, Tolerance, has_small_flows }
import ./haul
import ./lone
import ./patches
import ./pushing { Graph, Load, Trap }
import ./rim { Reach }

// `wet` has the positions of the cells that are to be searched.
pub type Network { pub readonly cells: Cells, wet: List<Size>, rim_edges: List<rim.Edge> }

// It starts with any lone wrong flows put back.
pub fn Network.new(river: Model, tolerance: Tolerance) -> Network {
  proved require has_small_flows(river)

  var (grid, wet) = Cells.of(river, tolerance)
  lone.put_back(edit grid, edit wet)
  Network { rim_edges: rim.edges_of(grid), cells: grid, wet }
}

// Where the limit on a change starts, if there's no estimate.
pub const least_limit = 1

// Balances every cell with the least change to the rim, and returns the evidence that it's the
// least.
pub fn Network.run(edit self) -> Cut fails Trap {
  if @wet.all(at => @cells.surplus(at) == 0) { return @lessen_rim_change(least_limit) }
  exits = @rim_edges.count(edge => @cells.place(edge.at) is :wet)
  has_far_to_go = @can_estimate() and haul.is_long(@cells, @wet, exits)
  @finish(if has_far_to_go { @estimate() } else { least_limit })
}

// Runs the stages that come after the estimate.
pub fn Network.finish(edit self, first_limit: Tolerance) -> Cut fails Trap {
  @cancel_loads(first_limit)
  for load in Load.all { @drain(load) }
  @lessen_rim_change(first_limit)
}

pub fn Network.can_estimate(self) -> Bool { @cells.tolerance > 0 and haul.is_modest(@cells, @wet) }

// The estimate leaves loads that cancel nearby. Working in small squares first keeps them from
// being canceled against other such loads, which would leave the rest to travel far.
const square_sides = [64, 512]

// Returns where the limit on a change should start. It may change the rim more than it has to.
pub fn Network.estimate(edit self) -> Tolerance fails Trap {
  @check_for_pumps()
  limit = coarse.estimate(edit @cells, @wet)
  for side in square_sides {
    @cells.with_limit(limit, (edit limited) => patches.settle_within(edit limited, @wet, side))
    @cells.check_for_traps(@wet)
  }

  limit
}

// A coarse graph would blame a whole patch for a cell that's off by more than its edges can carry.
fn Network.check_for_pumps(edit self) fails Trap {
  at = @wet.first_where(each => @cells.surplus(each).abs() > 4 * @cells.tolerance) else return
  load = if @cells.surplus(at) > 0 { Load.surplus } else { :shortfall }
  for side in Side.all {
    if @cells.place(@cells.beside(at, side)) is :land { continue }
    @cells.send(at, Int(side), load.signed(@cells.tolerance))
  }

  fail Trap { at, load }
}

// With room to spare, loads merge as they travel, and make changes far larger than the noise. So
// the limit on a change starts low, and is only raised after this many rounds.
const rounds_per_limit = 4

// The turns stop in the end, as the method's bound on its work is for one direction.
const alternating_rounds = 64

// Cancels all the surplus against shortfall that it can without changing a flow across the rim.
fn Network.cancel_loads(edit self, first_limit: Tolerance) {
  var limit = first_limit
  while limit < @cells.tolerance and @can_cancel_more() {
    @cells.with_limit(limit, (edit limited) => { _ = limited.alternate(@wet, rounds_per_limit) })
    limit = min(max(4 * limit, @median_load() / 2), @cells.tolerance)
  }

  if @cells.alternate(@wet, alternating_rounds) { return }
  while @cells.advance(@wet, :surplus, :cells) {}
}

fn Network.can_cancel_more(edit self) -> Bool {
  @cells.measure(@wet, :surplus, :cells, :to_last_load).any(at => @cells.surplus(at) > 0)
}

// How far off a typical cell is, of those that don't yet balance.
fn Network.median_load(self) -> Int {
  var loads = @wet.map(at => @cells.surplus(at).abs()).filter(load => load > 0)
  loads.sort_by_int(load => load)
  if loads.is_empty() { 0 } else { loads[loads.size / 2] }
}

// Once every cell balances, this takes back all the change to the rim that it can. The cells that
// are short are then those from which water could still reach an edge where more is brought in.
fn Network.lessen_rim_change(edit self, first_limit: Tolerance) -> Cut {
  var reach = Reach.of(edit @cells, @wet)
  if @wastes_rim(reach) {
    rim.take_back(edit @cells, @rim_edges, reach, @wet.size)
    reach = Reach.of(edit @cells, @wet)
  }

  if @wastes_rim(reach) {
    @redo_rim(first_limit)
    reach = Reach.of(edit @cells, @wet)
  }

  Cut {
    is_short: List.filled_by(@cells.height, y => {
      List.filled_by(@cells.width, x => reach.has(@cells.position(x, y)))
    }),
  }
}

fn Network.wastes_rim(self, reach: Reach) -> Bool {
  @rim_edges.any(edge => edge.is_wasteful(@cells, reach))
}

// This leaves no waste, however many stretches of the rim have some, but it can be slow.
fn Network.redo_rim(edit self, first_limit: Tolerance) {
  for edge in @rim_edges {
    @cells.send(edge.at, Int(edge.side), @cells.gain(edge.at, edge.side))
  }

  @cancel_loads(first_limit)
  for load in Load.all {
    @drain(load) catch _ { panic("the loads got out before") }
  }
}

// Sends what `cancel_loads` left of a load across the rim. If some can't get there, it fails at the
// cell that's left with the most.
fn Network.drain(edit self, load: Load) fails Trap {
  loop {
    at = @wet.max_by(each => @cells.held(each, load)) else return
    if @cells.held(at, load) <= 0 { return }
    if not @cells.advance(@wet, load, :rim) { fail Trap { at, load } }
  }
}

// Whether the tolerance would let more of a load leave a cell by that side.
pub fn Network.has_room(self, cell: Cell, side: Side, load: Load) -> Bool {
  @cells.link(@cells.position(cell.x, cell.y), Int(side)).room(load) > 0
}
