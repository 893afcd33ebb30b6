// Estimates the changes that carry water a long way, which a search from cell to cell is slow to
// find.
//
// Each patch of a graph becomes one node of a coarser one, which is balanced first, in the same
// way. What crosses each of its links is then shared among the finer links that it stands for, and
// each patch is balanced by itself. That can leave some loads over, since a coarse graph hides the
// rocks and the noise inside a patch. So this keeps as much room on each link as it can.

import ../flow/model { Cell }
import ./cells { Cells }
import ./edges { Tolerance }
import ./patches { Patches, settle }
import ./pushing {
  Graph, Link, Load, Place, Trap, Water, barred, no_such_node, share_of, too_much, water,
}

// With no more load than this in all, a coarse graph's sums are far from overflowing.
pub const most_load = 1_000_000_000_000_000

// A change for each of the cells' edges that a link stands for, in 256ths.
type Rate = Water

const one = 256

const patch_side = 8

// A graph with no more nodes than this is quick to balance with care, and needs no coarser one.
const few_nodes = 5000

// `twin` is the same link's number at its other end.
type End { link: Link, twin: Size }
type Node { spot: Cell, surplus: Water = 0, distance: Size = barred, ends: List<End> = [] }

// Node 0 is all that's outside the grid.
type Coarse { nodes: List<Node> }

Coarse is Graph {
  inline fn size(self) -> Size { @nodes.size }

  inline fn place(self, at: Size) -> Place {
    if at == 0 { :outside } else { :wet }
  }

  inline fn spot(self, at: Size) -> Cell { @node(at).spot }

  inline fn link_count(self, at: Size) -> Size { @node(at).ends.size }

  inline fn link(self, at: Size, number: Size) -> Link { @end(at, number).link }

  inline fn surplus(self, at: Size) -> Water { @node(at).surplus }

  inline fn distance(self, at: Size) -> Size { @node(at).distance }

  inline fn set_distance(edit self, at: Size, distance: Size) { @node(at).distance = distance }

  inline fn send(edit self, at: Size, number: Size, amount: Water) {
    End { link, twin } = @end(at, number)
    gain = water(link.gain - amount)
    @end(at, number).link.gain = gain
    @node(at).surplus = water(@node(at).surplus - amount)
    if link.to == 0 { return }
    @end(link.to, twin).link.gain = -gain
    @node(link.to).surplus = water(@node(link.to).surplus + amount)
  }
}

inline fn Coarse.node(self, at: Size) -> edit Node { @nodes.get(at) else no_such_node() }

inline fn Coarse.end(self, at: Size, number: Size) -> edit End {
  @node(at).ends.get(number) else no_such_node()
}

inline fn Coarse.find(self, at: Size, to: Size) -> Size? {
  @node(at).ends.find_where(end => end.link.to == to)
}

fn Coarse.wet(self) -> List<Size> { List.filled_by(max(@nodes.size - 1, 0), at => at + 1) }

// Makes the estimated changes to the cells' flows, and returns about how large a change they need.
// The tolerance has to be at least 1.
pub fn estimate(edit cells: Cells, wet: [Size]) -> Tolerance fails Trap {
  parts = Patches.of(cells, wet, patch_side)
  var coarse = Coarse.of(cells, parts)
  coarse.balance(min(cells.tolerance, most_load) * one) catch trap {
    fail coarse.share_out_trap(edit cells, parts, trap)
  }

  // A quarter more leaves room to go around a rock.
  rate = coarse.highest_rate(coarse.wet())
  limit = min((rate + rate / 4) / one + 1, cells.tolerance)
  cells.with_limit(limit, (edit limited) => {
    coarse.share_out(edit limited, parts, (edit finer, members) => {
      // Where changes of 1 will do, the loads are mostly noise, which is best canceled where it is.
      if limit > 1 { parts.level(edit finer, members) }
      settle(edit finer, members)
    })
  })

  limit
}

fn Coarse.of<G: Graph>(finer: G, parts: Patches) -> Coarse {
  var coarse = Coarse { nodes: [] }
  for patch, members in parts.members {
    spot = if members.first() is some(at) { finer.spot(at) } else { Cell { x: 0, y: 0 } }
    coarse.nodes.push(Node { spot: Cell { x: spot.x / patch_side, y: spot.y / patch_side } })
    for at in members {
      coarse.node(patch).surplus = water(coarse.surplus(patch) + finer.surplus(at))
      for number in 0..finer.link_count(at) {
        link = finer.link(at, number)
        to = parts.number(link.to)
        if to != patch and finer.place(link.to) is not :land {
          coarse.join(patch, Link { ..link, to })
        }
      }
    }
  }

  coarse
}

// Adds a link from the newest node, or widens the one that it has to the same place.
fn Coarse.join(edit self, at: Size, link: Link) {
  if @find(at, link.to) is some(number) {
    edit known = @end(at, number).link
    known.width = Size.of(known.width + link.width) else too_much()
    return
  }

  twin = if link.to < at { @find(link.to, at) } else { none }
  if twin is some(number) { @end(link.to, number).twin = @link_count(at) }
  @node(at).ends.push(End { link, twin: twin else 0 })
}

// Shares each link's gain among the finer links, and calls `fill` for each patch once all the water
// that enters or leaves it has done so.
fn Coarse.share_out<G: Graph>(edit self, edit finer: G, parts: Patches, fill: fn(edit G, [Size])) {
  for patch, members in parts.members {
    for at in members {
      for number in 0..finer.link_count(at) {
        link = finer.link(at, number)
        to = parts.number(link.to)
        if 0 < to <= patch or finer.place(link.to) is :land { continue }
        edit rest = @end(patch, @find(patch, to) else no_such_node()).link
        share = share_of(rest.gain, link.width, rest.width)
        rest.gain = water(rest.gain - share)
        rest.width = Size.of(rest.width - link.width) else no_such_node()
        finer.send(at, number, -share)
      }
    }

    fill(edit finer, members)
  }
}

// A trap's links are full, so the finer links are too, and there's no need to balance the patches.
fn Coarse.share_out_trap<G: Graph>(edit self, edit finer: G, parts: Patches, trap: Trap) -> Trap {
  @share_out(edit finer, parts, (edit _, _) => {})
  members = parts.members.get(trap.at) else no_such_node()
  Trap { ..trap, at: members.first() else no_such_node() }
}

// Gets rid of all the loads that it readily can, with no link over the `top` rate.
fn Coarse.balance(edit self, top: Rate) fails Trap {
  wet = @wet()
  if wet.size > few_nodes and @nodes.any(node => node.spot != Cell { x: 0, y: 0 }) {
    parts = Patches.of(self, wet, patch_side)
    var coarser = Coarse.of(self, parts)

    // allow(may-not-terminate): each level divides the spots by 8, and they start under 2^32.
    coarser.balance(top) catch trap { fail coarser.share_out_trap(edit self, parts, trap) }
    coarser.share_out(edit self, parts, (edit finer, members) => {
      finer.set_capacities(members, link => capacity_of(link, top))
      parts.level(edit finer, members)
      rate = min(finer.highest_rate(members), top)
      finer.set_capacities(members, link => capacity_of(link, rate))
      settle(edit finer, members)
    })
  }

  // Changing the rim is better than using the last eighth of a link, as rim.stet soon takes it
  // back.
  first_rise = max(@highest_rate(wet) / 16, one / 16)
  for may_drain in [false, true] {
    @set_capacities(wet, link => link.gain.abs())
    @settle_gently(wet, Climb { first_rise, top: top - top / 8, last_rise: top / 16 }, may_drain)
  }

  @settle_gently(wet, Climb { first_rise, top, last_rise: one / 8 }, true)
  @check_for_traps(wet)
}

// How the links' capacities are raised. The rises grow at first, and shrink again near the top.
type Climb { first_rise: Rate, top: Rate, last_rise: Rate }

// The most turns that the search gets, once the capacities can rise no further.
const turns_at_the_top = 16

// Raises the capacities a little at a time, and moves what load it can after each rise. So the
// loads spread over all the links that could carry them, and none is filled unless it has to be.
fn Coarse.settle_gently(edit self, wet: [Size], climb: Climb, may_drain: Bool) {
  (rounds, rises_to_the_top) = if wet.size <= few_nodes { (64, 12) } else { (4, 4) }
  var rise: Rate = climb.first_rise, turns_left = turns_at_the_top
  while turns_left > 0 {
    loads = Load.all.filter(load => wet.any(at => @held(at, load) > 0))
    if loads.size < (if may_drain { 1 } else { 2 }) { return }
    @set_capacities(wet, link => {
      gap = max(capacity_of(link, climb.top) - link.capacity, 0)
      most = if gap <= capacity_of(link, climb.last_rise) {
        gap
      } else {
        gap.ceil_div(rises_to_the_top)
      }

      water(link.capacity + min(capacity_of(link, rise) + 1, most))
    })

    var is_done = @alternate(wet, rounds)
    for load in if may_drain { loads[..] } else { [] } {
      for _ in 0..rounds / 2 {
        if not @advance(wet, load, :rim) { break }
        is_done = false
      }
    }

    if @is_at_the_top(climb.top) {
      turns_left = if is_done { 0 } else { turns_left - 1 }
    }

    rise = water(min(rise + rise / 4 + 1, climb.top))
  }
}

fn Coarse.is_at_the_top(self, top: Rate) -> Bool {
  @nodes.all(node => node.ends.all(end => end.link.capacity >= capacity_of(end.link, top)))
}

inline fn Coarse.set_capacities(edit self, nodes: [Size], capacity: pure fn(Link) -> Water) {
  for at in nodes {
    for edit end in @node(at).ends { end.link.capacity = capacity(end.link) }
  }
}

// No link needs to carry more than all the load that there is, so that bound never makes a trap.
inline fn capacity_of(link: Link, rate: Rate) -> Water {
  Water((i128(rate) * link.width / one).clamp(0, most_load))
}

fn Coarse.highest_rate(self, nodes: [Size]) -> Rate {
  var highest: Rate = 0
  for at in nodes {
    for end in @node(at).ends {
      rate = end.link.gain.abs().mul_div(one, end.link.width, :ceiling) else too_much()
      highest = max(highest, water(rate))
    }
  }

  highest
}
