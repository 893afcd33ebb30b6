// Estimates the changes that carry water a long way, which a search from cell to cell is slow to
// find.
//
// Each patch of a graph becomes one node of a coarser one, which is balanced first, in the same
// way. What crosses each of its links is then shared among the finer links that it stands for, and
// each patch is balanced by itself. That can leave some loads over, since a coarse graph hides the
// rocks and the noise inside a patch. So this keeps as much room on each link as it can.
//
// A number here that's called measured was only tuned for speed, as test/smooth.stet and
// slow/smooth_errors.stet time it. Another would give right answers too, though maybe not the same
// balanced models. Where a number is needed, its comment says why.

import ../flow/model { Cell }
import ./cells { Cells }
import ./edges { Tolerance }
import ./patches { Patches, settle }
import ./pushing {
  Graph, Link, Load, Place, Trap, Water, barred, no_such_node, share_of, too_much, water,
}

// With no more load than this in all, a coarse graph's sums are far from overflowing.
pub const most_load = 1_000_000_000_000_000

// A change for each of the cells' edges that a link stands for, in 256ths.
type Rate = Water

// The rate for a change of 1. It's measured, but has to leave `most_load * one` in a Water.
const one = 256

// It's measured, but has to be a power of two, and at least 2 for the graphs to get coarser.
const patch_side = 8

// A graph with no more nodes than this is quick to balance with care, and needs no coarser one.
// It's measured.
const few_nodes = 5000

// `twin` is the same link's number at its other end.
type End { link: Link, twin: Size }
type Node { spot: Cell, surplus: Water = 0, distance: Size = barred, ends: List<End> = [] }

// Node 0 is all that's outside the grid.
type Coarse { nodes: List<Node> }

Coarse is Graph {
  inline fn size(self) -> Size { @nodes.size }

  inline fn place(self, at: Size) -> Place {
    if at == 0 { :outside } else { :wet }
  }

  inline fn spot(self, at: Size) -> Cell { @node(at).spot }

  inline fn link_count(self, at: Size) -> Size { @node(at).ends.size }

  inline fn link(self, at: Size, number: Size) -> Link { @end(at, number).link }

  inline fn surplus(self, at: Size) -> Water { @node(at).surplus }

  inline fn distance(self, at: Size) -> Size { @node(at).distance }

  inline fn set_distance(edit self, at: Size, distance: Size) { @node(at).distance = distance }

  inline fn send(edit self, at: Size, number: Size, amount: Water) {
    End { link, twin } = @end(at, number)
    gain = water(link.gain - amount)
    @end(at, number).link.gain = gain
    @node(at).surplus = water(@node(at).surplus - amount)
    if link.to == 0 { return }
    @end(link.to, twin).link.gain = -gain
    @node(link.to).surplus = water(@node(link.to).surplus + amount)
  }
}

inline fn Coarse.node(self, at: Size) -> edit Node { @nodes.get(at) else no_such_node() }

inline fn Coarse.end(self, at: Size, number: Size) -> edit End {
  @node(at).ends.get(number) else no_such_node()
}

inline fn Coarse.find(self, at: Size, to: Size) -> Size? {
  @node(at).ends.find_where(end => end.link.to == to)
}

fn Coarse.wet(self) -> List<Size> { List.filled_by(max(@nodes.size - 1, 0), at => at + 1) }

// Makes the estimated changes to the cells' flows, and returns about how large a change they need.
// The tolerance has to be at least 1.
pub fn estimate(edit cells: Cells, wet: [Size]) -> Tolerance fails Trap {
  parts = Patches.of(cells, wet, patch_side)
  var coarse = Coarse.of(cells, parts)
  coarse.balance(min(cells.tolerance, most_load) * one) catch trap {
    fail coarse.share_out_trap(edit cells, parts, trap)
  }

  limit = min(limit_for(coarse.highest_rate(coarse.wet())), cells.tolerance)
  cells.with_limit(limit, (edit limited) => {
    coarse.share_out(edit limited, parts, (edit finer, members) => {
      // Where changes of 1 will do, the loads are mostly noise, which is best canceled where it is.
      if limit > 1 { parts.level(edit finer, members) }
      settle(edit finer, members)
    })
  })

  limit
}

// The cells get one part in this many more than the estimate's rate, which leaves room to go around
// a rock. It's measured.
const headroom_parts = 4

// The 1 is needed, since the search might never raise a limit of 0.
fn limit_for(rate: Rate) -> Int { (rate + rate / headroom_parts) / one + 1 }

fn Coarse.of<G: Graph>(finer: G, parts: Patches) -> Coarse {
  var coarse = Coarse { nodes: [] }
  for patch, members in parts.members {
    spot = if members.first() is some(at) { finer.spot(at) } else { Cell { x: 0, y: 0 } }
    coarse.nodes.push(Node { spot: Cell { x: spot.x / patch_side, y: spot.y / patch_side } })
    for at in members {
      coarse.node(patch).surplus = water(coarse.surplus(patch) + finer.surplus(at))
      for number in 0..finer.link_count(at) {
        link = finer.link(at, number)
        to = parts.number(link.to)
        if to != patch and finer.place(link.to) is not :land {
          coarse.join(patch, Link { ..link, to })
        }
      }
    }
  }

  coarse
}

// Adds a link from the newest node, or widens the one that it has to the same place.
fn Coarse.join(edit self, at: Size, link: Link) {
  if @find(at, link.to) is some(number) {
    edit known = @end(at, number).link
    known.width = Size.of(known.width + link.width) else too_much()
    return
  }

  twin = if link.to < at { @find(link.to, at) } else { none }
  if twin is some(number) { @end(link.to, number).twin = @link_count(at) }
  @node(at).ends.push(End { link, twin: twin else 0 })
}

// Shares each link's gain among the finer links, and calls `fill` for each patch once all the water
// that enters or leaves it has done so.
fn Coarse.share_out<G: Graph>(self, edit finer: G, parts: Patches, fill: fn(edit G, [Size])) {
  // What's left of each of a patch's links. Each share is taken from that, so they add up exactly.
  var unshared = List<Link>()
  for patch, members in parts.members {
    unshared.clear()
    for end in @node(patch).ends { unshared.push(end.link) }
    for at in members {
      for number in 0..finer.link_count(at) {
        link = finer.link(at, number)
        to = parts.number(link.to)
        if 0 < to <= patch or finer.place(link.to) is :land { continue }
        edit rest = unshared.first_where(each => each.to == to) else no_such_node()
        share = share_of(rest.gain, link.width, rest.width)
        rest.gain = water(rest.gain - share)
        rest.width = Size.of(rest.width - link.width) else no_such_node()
        finer.send(at, number, -share)
      }
    }

    fill(edit finer, members)
  }
}

// A trap's links are full, so the finer links are too, and there's no need to balance the patches.
fn Coarse.share_out_trap<G: Graph>(self, edit finer: G, parts: Patches, trap: Trap) -> Trap {
  @share_out(edit finer, parts, (edit _, _) => {})
  members = parts.members.get(trap.at) else no_such_node()
  Trap { ..trap, at: members.first() else no_such_node() }
}

// Gets rid of all the loads that it readily can, with no link over the `top` rate.
fn Coarse.balance(edit self, top: Rate) fails Trap {
  wet = @wet()
  if wet.size > few_nodes and @nodes.any(node => node.spot != Cell { x: 0, y: 0 }) {
    // allow(may-not-terminate): each level divides the spots by 8, and they start under 2^32.
    @start_from_coarser(wet, top)
  }

  @clear_loads(wet, top)
  @check_for_traps(wet)
}

// Balances a coarser graph, and makes the changes that it stands for.
fn Coarse.start_from_coarser(edit self, wet: [Size], top: Rate) fails Trap {
  parts = Patches.of(self, wet, patch_side)
  var coarser = Coarse.of(self, parts)
  coarser.balance(top) catch trap { fail coarser.share_out_trap(edit self, parts, trap) }
  coarser.share_out(edit self, parts, (edit finer, members) => {
    finer.balance_patch(parts, members, top)
  })
}

// Levels a patch, and then cancels what's left with no higher rate than leveling it took.
fn Coarse.balance_patch(edit self, parts: Patches, members: [Size], top: Rate) {
  @set_capacities(members, link => capacity_of(link, top))
  parts.level(edit self, members)
  rate = min(@highest_rate(members), top)
  @set_capacities(members, link => capacity_of(link, rate))
  settle(edit self, members)
}

// How the links' capacities are raised. The rises grow at first, and shrink again near the top.
// With `may_drain`, loads may cross the rim as well as cancel each other.
type Climb { first_rise: Rate, top: Rate, last_rise: Rate, may_drain: Bool }

// The first rise is one part in this many of the highest rate so far, or of a change of 1 if that's
// more. It's measured.
const first_rise_parts = 16

// The first two climbs keep one part in this many of each link free. Changing the rim is better
// than using that, as rim.stet soon takes it back. It's measured.
const reserve_parts = 8

// Those two make their last rise once they're within one part in this many of the top rate, and the
// third once it's within `finest_rise`. Both are measured.
const last_rise_parts = 16
const finest_rise = one / 8

// Moves the loads in three climbs, each of which allows more than the one before.
fn Coarse.clear_loads(edit self, wet: [Size], top: Rate) {
  first_rise = max(@highest_rate(wet), one) / first_rise_parts
  (low_top, last_rise) = (top - top / reserve_parts, top / last_rise_parts)
  for may_drain in [false, true] {
    @set_capacities(wet, link => link.gain.abs())
    @climb(wet, Climb { first_rise, top: low_top, last_rise, may_drain })
  }

  // This one needs to reach `top` and to drain, or a load that it left could pass for a trap.
  @climb(wet, Climb { first_rise, top, last_rise: finest_rise, may_drain: true })
}

// How hard a climb works, which is harder on a graph with few nodes. After each rise, it spends
// `rounds` on canceling loads, and `drain_rounds` on draining each kind. No rise but the last
// closes more than one part in `gap_parts` of the gap to the top. All are measured.
table Effort | rounds: Size | drain_rounds: Size | gap_parts: Size {
  careful    | 64           | 32                 | 12
  hasty      | 4            | 2                  | 4
}

// Each rise is one part in this many more than the last. It's measured.
const growth_parts = 4

// The most turns that the search gets, once the capacities can rise no further. It's measured.
const turns_at_the_top = 16

// Raises the capacities a little at a time, and moves what load it can after each rise. So the
// loads spread over all the links that could carry them, and none is filled unless it has to be.
fn Coarse.climb(edit self, wet: [Size], plan: Climb) {
  effort: Effort = if wet.size <= few_nodes { :careful } else { :hasty }
  var rise: Rate = plan.first_rise, turns_left = turns_at_the_top
  while turns_left > 0 {
    loads = Load.all.filter(load => wet.any(at => @held(at, load) > 0))
    has_work = if plan.may_drain { not loads.is_empty() } else { loads.size == Load.all.size }
    if not has_work { return }
    @set_capacities(wet, link => plan.next_capacity(link, rise, effort))
    var is_done = @alternate(wet, effort.rounds)
    for load in if plan.may_drain { loads[..] } else { [] } {
      for _ in 0..effort.drain_rounds {
        if not @advance(wet, load, :rim) { break }
        is_done = false
      }
    }

    if @is_at_the_top(plan.top) {
      turns_left = if is_done { 0 } else { turns_left - 1 }
    }

    rise = water(min(rise + rise / growth_parts + 1, plan.top))
  }
}

// The part of the gap has to be rounded up, or a link might never reach the top. The 1 lets even
// the narrowest link rise each time.
inline fn Climb.next_capacity(self, link: Link, rise: Rate, effort: Effort) -> Water {
  gap = max(capacity_of(link, @top) - link.capacity, 0)
  most = if gap <= capacity_of(link, @last_rise) { gap } else { gap.ceil_div(effort.gap_parts) }
  water(link.capacity + min(capacity_of(link, rise) + 1, most))
}

fn Coarse.is_at_the_top(self, top: Rate) -> Bool {
  @nodes.all(node => node.ends.all(end => end.link.capacity >= capacity_of(end.link, top)))
}

inline fn Coarse.set_capacities(edit self, nodes: [Size], capacity: pure fn(Link) -> Water) {
  for at in nodes {
    for edit end in @node(at).ends { end.link.capacity = capacity(end.link) }
  }
}

// No link needs to carry more than all the load that there is, so that bound never makes a trap.
inline fn capacity_of(link: Link, rate: Rate) -> Water {
  Water((i128(rate) * link.width / one).clamp(0, most_load))
}

fn Coarse.highest_rate(self, nodes: [Size]) -> Rate {
  var highest: Rate = 0
  for at in nodes {
    for end in @node(at).ends {
      rate = end.link.gain.abs().mul_div(one, end.link.width, :ceiling) else too_much()
      highest = max(highest, water(rate))
    }
  }

  highest
}
