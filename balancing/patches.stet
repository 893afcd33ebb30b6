// Divides a graph into patches. A patch is the wet nodes in one square that are joined within it,
// so water on two sides of a bank is never in the same one.

import ./edges { Side }
import ./pushing { Graph, Link, Water, barred, no_such_node, share_of, water }

// Patch 0 is for what isn't wet, and has no members. The others' are in the order that was given.
pub type Patches { numbers: List<Size>, pub readonly members: List<List<Size>> }

// A square's side, which is a power of two.
pub type Span = Int where 1 <= it <= 1 << 16

pub fn Patches.of<G: Graph>(graph: G, nodes: [Size], side: Span) -> Patches {
  var patches = Patches { numbers: List.filled(graph.size(), 0), members: [[]] }
  var found = List<Size>()
  for at in nodes {
    if patches.number(at) == 0 {
      flood(graph, at, side, patches.members.size, edit patches.numbers, edit found)
      patches.members.push([])
      patches.list(at).reserve_exact(found.size)
    }

    patches.list(at).push(at)
  }

  patches
}

pub inline fn Patches.number(self, at: Size) -> Size { @numbers.get(at) else no_such_node() }

inline fn Patches.list(self, at: Size) -> edit List<Size> {
  @members.get(@number(at)) else no_such_node()
}

// Gives a number to each node of the patch that has `start`, and lists them in `found`.
inline fn flood<G: Graph>(
  graph: G,
  start: Size,
  side: Span,
  number: Size,
  edit numbers: [Size],
  edit found: List<Size>,
) {
  found.clear()
  add_if_new(start, number, edit numbers, edit found)
  var done = 0
  while found.get(done) is some(at) {
    done += 1
    spot = graph.spot(at)
    (x, y) = (spot.x & (side - 1), spot.y & (side - 1))
    for link_number in 0..graph.link_count(at) {
      link = graph.link(at, link_number)
      is_inside = 0 <= x + link.side.x < side and 0 <= y + link.side.y < side
      if is_inside and graph.place(link.to) is :wet {
        add_if_new(link.to, number, edit numbers, edit found)
      }
    }
  }
}

inline fn add_if_new(at: Size, number: Size, edit numbers: [Size], edit found: List<Size>) {
  edit known = numbers.get(at) else no_such_node()
  if known != 0 { return }
  known = number
  found.push(at)
}

// Cancels what it can of the loads in each patch that has any, without leaving that patch.
pub fn settle_within<G: Graph>(edit graph: G, nodes: [Size], side: Span) {
  var numbers = List.filled(graph.size(), Size(0)), found = List<Size>()
  for at in nodes {
    if graph.surplus(at) == 0 or numbers.get(at) != 0 { continue }
    flood(graph, at, side, 1, edit numbers, edit found)
    settle(edit graph, found)
  }
}

// A patch that takes more rounds than this has too little room, and is left to a wider search.
const rounds_per_patch = 16

pub fn settle<G: Graph>(edit graph: G, members: [Size]) {
  _ = graph.alternate(members, rounds_per_patch)
  for at in members { graph.set_distance(at, barred) }
}

// Carries a patch's loads across it evenly, first north from row to row, and then east along each.
// A search would take longer, and would fill some links while it left others empty.
pub fn Patches.level<G: Graph>(self, edit graph: G, members: [Size]) {
  for row in members.chunks_by(at => graph.spot(at).y) { @pass(edit graph, row, :north) }
  for one in members.chunks(1) { @pass(edit graph, one, :east) }
}

// Shares some nodes' total load among their links that lead one way within the patch.
inline fn Patches.pass<G: Graph>(self, edit graph: G, nodes: [Size], side: Side) {
  var total: Water = 0, width: Water = 0
  for at in nodes {
    total = water(total + graph.surplus(at))
    for number in 0..graph.link_count(at) {
      link = graph.link(at, number)
      if @stays_inside(at, link, side) { width = water(width + link.width) }
    }
  }

  if total == 0 { return }
  for at in nodes {
    for number in 0..graph.link_count(at) {
      link = graph.link(at, number)
      if not @stays_inside(at, link, side) { continue }
      share =
        max(-link.room(:shortfall), min(share_of(total, link.width, width), link.room(:surplus)))
      graph.send(at, number, water(share))
      (total, width) = (water(total - share), water(width - link.width))
    }
  }
}

inline fn Patches.stays_inside(self, at: Size, link: Link, side: Side) -> Bool {
  link.side == side and @number(link.to) == @number(at)
}
