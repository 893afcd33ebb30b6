// Moves loads through a graph whose links can each carry only so much.
//
// It's the push-relabel method. Each node has an estimate of its distance from a place that can
// take its load, and passes that load to a neighbor that's nearer. The library's `graph` won't do,
// since its capacities have only 32 bits.

import ../flow/model { Cell }
import ./edges { Side }

// What's being moved. To move a shortfall one way is to move water the other.
pub type Load = surplus | shortfall

pub fn Load.opposite(self) -> Load {
  if self is :surplus { :shortfall } else { :surplus }
}

// Converts an amount of water to an amount of this load, or back.
pub inline fn Load.signed(self, amount: Water) -> Water {
  if self is :surplus { amount } else { -amount }
}

// A cell's surplus and the changes to its four flows come to under half of this.
pub type Water = Int where -(1 << 61) <= it <= 1 << 61

pub inline fn water(amount: Int) -> Water { Water.of(amount) else too_much() }

pub fn too_much() -> never { panic("the search never gathers 2^61 of water in one place") }

// A part's fair share of an amount, to the nearest whole number.
pub inline fn share_of(amount: Water, part: Int, whole: Int) -> Water {
  if amount == 0 or part == whole { return amount }
  water(amount.mul_div(part, whole, :half_even) else too_much())
}

// A load goes to the nodes that have the opposite one, or out across the rim, or to where the rim
// has been changed to bring more of it in.
pub type Goal = cells | rim | rim_gains

// `finished` is a whole body of water that needs no search, so no wet node has a link to it.
pub type Place = land | wet | finished | outside

// `gain` is how much has been added to the flow in from `to`. It may go up to `capacity` either
// way.
// `width` is how many of the cells' edges it stands for.
pub data Link { to: Size, side: Side, width: Size, gain: Water, capacity: Water }

// How much more of a load may leave by the link.
pub inline fn Link.room(self, load: Load) -> Int { @capacity + load.signed(@gain) }

// These two distances stand for a node that can't reach the goal, and one that's not to be entered.
pub const unreached = (1 << 56) - 1
pub const barred = 1 << 56

// Each method below is given the wet nodes to work in. All others have to be barred.
pub trait Graph {
  size(self) -> Size
  place(self, at: Size) -> Place
  spot(self, at: Size) -> Cell
  link_count(self, at: Size) -> Size
  link(self, at: Size, number: Size) -> Link
  surplus(self, at: Size) -> Water
  distance(self, at: Size) -> Size
  set_distance(edit self, at: Size, distance: Size)

  // Sends water out by a link, which changes its gain and the surplus at each end.
  send(edit self, at: Size, number: Size, amount: Water)
}

// How much of a load a node has now. It's negative if the node has the opposite one.
pub inline fn Graph.held(self, at: Size, load: Load) -> Water { load.signed(@surplus(at)) }

// Many loads soon find one goal, but one load is slow to find many, so surpluses and shortfalls
// take turns to move. Returns true if it stopped because no more of them can meet.
pub fn Graph.alternate(edit self, nodes: [Size], most_rounds: Size) -> Bool {
  var load = Load.surplus
  for _ in 0..most_rounds {
    if not @advance(nodes, load, :cells) { return true }
    load = load.opposite()
  }

  false
}

// One round of the search. It brings some of the load to its goal, or returns false if none can get
// there.
pub fn Graph.advance(edit self, nodes: [Size], load: Load, goal: Goal) -> Bool {
  reached = @measure(nodes, load, goal, :to_last_load)

  // The farthest go first, so that loads which share a long path travel it together.
  var waiting = Deque<Size>(), has_moved = false
  for at in reverse reached {
    if @held(at, load) <= 0 { continue }
    has_moved = true
    if not @pass_on(at, load, goal, _ => {}) { waiting.push_back(at) }
  }

  // Loads that were held up look for another way. The distances grow stale as they do, so this
  // stops once it has cost about as much as measuring again.
  for _ in 0..reached.size {
    at = waiting.pop_front() else break
    if @pass_on(at, load, goal, neighbor => waiting.push_back(neighbor)) { continue }
    @relabel(at, load)
    if @distance(at) < unreached { waiting.push_back(at) }
  }

  has_moved
}

// A node with a load that can never get out. What it could reach has more of that load than of the
// opposite one, and no room to pass any across the rim.
pub data Trap { at: Size, load: Load }

// Looks for a trap where each load is largest, as that's where one would pile up.
pub fn Graph.check_for_traps(self, nodes: [Size]) fails Trap {
  for load in Load.all {
    at = nodes.max_by(each => @held(each, load)) else return
    if @held(at, load) > 0 and not @can_reach_a_goal(at, load) { fail Trap { at, load } }
  }
}

fn Graph.can_reach_a_goal(self, start: Size, load: Load) -> Bool {
  var is_seen = List.filled(@size(), false), waiting: List<Size> = [start]
  while waiting.pop() is some(at) {
    if @place(at) is :outside or @held(at, load) < 0 { return true }
    for number in 0..@link_count(at) {
      link = @link(at, number)
      if @place(link.to) is :land or link.room(load) <= 0 { continue }
      edit was_seen = is_seen.get(link.to) else no_such_node()
      if not replace(edit was_seen, true) { waiting.push(link.to) }
    }
  }

  false
}

pub fn no_such_node() -> never { panic("a link leads to one of the graph's nodes") }

pub type Range = everywhere | to_last_load

// Sets each node's distance from the goal, by links that have room. Returns the nodes that it
// reached, nearest first.
pub fn Graph.measure(edit self, nodes: [Size], load: Load, goal: Goal, range: Range) -> List<Size> {
  var reached = List<Size>(), loads_left: Size = 0
  reached.reserve(nodes.size)
  for at in nodes {
    is_last_stop = @is_last_stop(at, load, goal)
    @set_distance(at, if is_last_stop { 0 } else { unreached })
    if is_last_stop { reached.push(at) } else if @held(at, load) > 0 { loads_left += 1 }
  }

  var done = 0
  while (loads_left > 0 or range is :everywhere) and reached.get(done) is some(at) {
    done += 1
    for number in 0..@link_count(at) {
      link = @link(at, number)
      if @distance(link.to) == unreached and link.room(load.opposite()) > 0 {
        @set_distance(link.to, one_further(@distance(at)))
        reached.push(link.to)
        if @held(link.to, load) > 0 and loads_left > 0 { loads_left -= 1 }
      }
    }
  }

  reached
}

inline fn Graph.is_last_stop(self, at: Size, load: Load, goal: Goal) -> Bool {
  if goal is :cells { return @held(at, load) < 0 }
  for number in 0..@link_count(at) {
    link = @link(at, number)
    room = if goal is :rim { link.room(load) } else { load.signed(link.gain) }
    if @place(link.to) is :outside and room > 0 { return true }
  }

  false
}

// Passes a node's load toward the goal, and returns whether all of it went. It calls `loaded` for
// each neighbor that had none before, and now has some.
inline fn Graph.pass_on(edit self, at: Size, load: Load, goal: Goal, loaded: fn(Size)) -> Bool {
  for number in 0..@link_count(at) {
    link = @link(at, number)
    is_exit = goal is :rim and @place(link.to) is :outside
    amount = min(@held(at, load), link.room(load))
    if amount > 0 and (is_exit or @distance(link.to) < @distance(at)) {
      @send(at, number, load.signed(amount))
      if not is_exit and 0 < @held(link.to, load) <= amount { loaded(link.to) }
    }

    if @surplus(at) == 0 { return true }
  }

  false
}

// Puts a node one step further than the nearest neighbor that it has room to reach.
inline fn Graph.relabel(edit self, at: Size, load: Load) {
  var nearest: Size = unreached
  for number in 0..@link_count(at) {
    link = @link(at, number)
    if link.room(load) > 0 { nearest = min(nearest, @distance(link.to)) }
  }

  @set_distance(at, one_further(nearest))
}

fn one_further(distance: Size) -> Size { min(distance + 1, unreached) }
