// Searches for the changes that balance a model, as a maximum flow. Each edge that isn't a bank can
// carry up to the tolerance, either way, from cells with a surplus to cells with a shortfall.
//
// It's the push-relabel method. Each cell has an estimate of its distance from a place that can
// take its load, and passes that load to a neighbor that's nearer. The library's `graph` won't do,
// since its capacities have only 32 bits.

import ../flow/model { Cell, Model, max_flow }
import ../flow/stream { Amount }
import ./cut { Cut }
import ./edges { Side, Surplus, Tolerance, has_small_flows, is_land }

// What's being moved. To move a shortfall one way is to move water the other.
pub type Load = surplus | shortfall

fn Load.opposite(self) -> Load {
  if self is :surplus { :shortfall } else { :surplus }
}

// Converts an amount of water to an amount of this load, or back.
inline fn Load.signed(self, amount: Int) -> Int {
  proved require amount > Int.min_value()

  if self is :surplus { amount } else { -amount }
}

// A load goes either to the cells that have the opposite one, or out across the rim.
type Goal = cells | rim

// One round of the search, which leaves no flow changed by more than `limit`.
type Round { load: Load, goal: Goal, limit: Tolerance }

type Place = land | wet | outside

type Node {
  given_surplus: Surplus = 0,
  // The changes to the flows across its west and south edges.
  west: Amount = 0,
  south: Amount = 0,
  distance: Size = unreached,
}

const unreached = 1 << 56

// The grid's cells in rows of `stride`, with a border of places that are outside it.
pub type Network {
  tolerance: Tolerance,
  stride: Size where it > 0,
  places: List<Place>,
  nodes: List<Node>,
  wet: List<Size>,
}

pub fn Network.new(river: Model, tolerance: Tolerance) -> Network {
  proved require has_small_flows(river)

  stride = river.width() + 2
  size = Size.of(i128(stride) * (river.height() + 2)) else panic("a model's cells fit in memory")
  var network = Network {
    tolerance,
    stride,
    places: List.filled(size, Place.outside),
    nodes: List.filled(size, Node {}),
    wet: [],
  }

  for y, row in river.terrain {
    for x, terrain in row {
      at = network.position(x, y)
      network.place(at) = if terrain is :land { :land } else { :wet }
      if terrain is :land { continue }
      network.node(at).given_surplus = edges.own_surplus(river, x, y)
      network.wet.push(at)
    }
  }

  network
}

// A lone wrong flow leaves the cells on each side of it off by opposite amounts. In each body of
// water that has no other kind of fault, this puts those flows back, and leaves nothing to search
// for.
pub fn Network.put_back_lone_flows(edit self) {
  // Which walk reached each cell, as the position that it started from.
  var walks = List.filled(@nodes.size, Size(0))
  for number in 0..@wet.size {
    start = @wet[number]
    if walks[start] != 0 or @lone_side(start) is none { continue }
    for at in @body_of_lone_faults(start, edit walks) else [] {
      if @lone_side(at) is some(side) { @set_gain(at, side, -@node(at).given_surplus) }
    }
  }
}

// Returns the cells of a body of water, or none as soon as it finds another kind of fault there.
fn Network.body_of_lone_faults(self, start: Size, edit walks: [Size]) -> List<Size>? {
  var body: List<Size> = [start], done = 0
  walks[start] = start
  while body.get(done) is some(at) {
    done += 1
    if @node(at).given_surplus != 0 and @lone_side(at) is none { return none }
    for side in Side.all {
      next = @beside(at, side)
      if @place(next) is not :wet or walks[next] == start { continue }
      if walks[next] != 0 { return none }  // That walk gave up on this body.
      walks[next] = start
      body.push(next)
    }
  }

  body
}

// The side that a cell shares with its only neighbor that's off by the opposite amount, if the
// tolerance covers that.
inline fn Network.lone_side(self, at: Size) -> Side? {
  surplus = @node(at).given_surplus
  if surplus == 0 or surplus.abs() > @tolerance { return none }
  var found: Side? = none
  for side in Side.all {
    if @node(@beside(at, side)).given_surplus != -surplus { continue }
    if found is not none { return none }
    found = side
  }

  found
}

// With room to spare, loads merge as they travel, and make changes far larger than the noise. So
// the limit on a change starts at 1, and is only raised after this many rounds.
const rounds_per_limit = 4

// Many loads soon find one goal, but one load is slow to find many, so surpluses and shortfalls
// take turns to move. The turns stop in the end, as the method's bound on its work is for one
// direction.
const alternating_rounds = 64

// Cancels all the surplus against shortfall that it can without changing a flow across the rim.
pub fn Network.settle(edit self) {
  var limit: Tolerance = 1
  while limit < @tolerance and @can_settle_more() {
    @alternate(rounds_per_limit, limit)
    limit = min(max(4 * limit, @median_load() / 2), @tolerance)
  }

  @alternate(alternating_rounds, @tolerance)
  while @advance(Round { load: :surplus, goal: :cells, limit: @tolerance }) {}
}

fn Network.can_settle_more(edit self) -> Bool {
  reached = @measure(Round { load: :surplus, goal: :cells, limit: @tolerance })
  reached.any(at => @held(at, :surplus) > 0)
}

// How far off a typical cell is, of those that don't yet balance.
fn Network.median_load(self) -> Int {
  var loads = @wet.map(at => @held(at, :surplus).abs()).filter(load => load > 0)
  loads.sort_by_int(load => load)
  if loads.is_empty() { 0 } else { loads[loads.size / 2] }
}

fn Network.alternate(edit self, most_rounds: Size, limit: Tolerance) {
  var load = Load.surplus
  for _ in 0..most_rounds {
    if not @advance(Round { load, goal: :cells, limit }) { return }
    load = load.opposite()
  }
}

// Just after `settle`, the cells that are short are those from which water could still reach a
// shortfall.
pub fn Network.find_cut(self, river: Model) -> Cut {
  Cut {
    is_short: List.filled_by(river.height(), y => {
      List.filled_by(river.width(), x => @node(@position(x, y)).distance < unreached)
    }),
  }
}

// Sends what `settle` left of a load across the rim. If some can't get there, it returns the cell
// that's left with the most.
pub fn Network.drain(edit self, load: Load) -> Cell? {
  loop {
    at = try @wet.max_by(each => @held(each, load))
    if @held(at, load) <= 0 { return none }
    if not @advance(Round { load, goal: :rim, limit: @tolerance }) {
      return Cell { x: at % @stride - 1, y: at / @stride - 1 }
    }
  }
}

// Whether the tolerance would let more of a load leave a cell by that side.
pub fn Network.has_room(self, cell: Cell, side: Side, load: Load) -> Bool {
  load.signed(@gain(@position(cell.x, cell.y), side)) > -@tolerance
}

// Returns the model with the changes so far, and with no flow across a bank.
pub fn Network.apply_to(self, river: Model) -> Model {
  proved require has_small_flows(river)
  claim result.has_right_shape() and result.terrain == river.terrain

  (width, height) = (river.width(), river.height())
  eastward = List.filled_by(height, y => List.filled_by(width + 1, x => {
    if is_land(river, x - 1, y) or is_land(river, x, y) { return 0 }
    river.eastward[y][x] + @node(@position(x, y)).west
  }))

  northward = List.filled_by(height + 1, y => List.filled_by(width, x => {
    if is_land(river, x, y - 1) or is_land(river, x, y) { return 0 }
    river.northward[y][x] + @node(@position(x, y)).south
  }))

  Model { terrain: river.terrain, eastward, northward }
}

// Brings some of the load to its goal, or returns false if none can get there.
fn Network.advance(edit self, round: Round) -> Bool {
  reached = @measure(round)

  // The farthest go first, so that loads which share a long path travel it together.
  var waiting = Deque<Size>(), has_moved = false
  for at in reverse reached {
    if @held(at, round.load) <= 0 { continue }
    has_moved = true
    if not @pass_on(at, round, _ => {}) { waiting.push_back(at) }
  }

  // Loads that were held up look for another way. The distances grow stale as they do, so this
  // stops once it has cost about as much as measuring again.
  for _ in 0..reached.size {
    at = waiting.pop_front() else break
    if @pass_on(at, round, neighbor => waiting.push_back(neighbor)) { continue }
    @relabel(at, round)
    if @node(at).distance < unreached { waiting.push_back(at) }
  }

  has_moved
}

// Sets each wet cell's distance from the goal, by edges that have room. Returns the cells that can
// reach it, nearest first.
fn Network.measure(edit self, round: Round) -> List<Size> {
  var reached = List<Size>()
  reached.reserve(@wet.size)
  for number in 0..@wet.size {
    at = @wet[number]
    is_last_stop = @is_last_stop(at, round)
    @node(at).distance = if is_last_stop { 0 } else { unreached }
    if is_last_stop { reached.push(at) }
  }

  backward = Round { ..round, load: round.load.opposite() }
  var done = 0
  while reached.get(done) is some(at) {
    done += 1
    for side in Side.all {
      from = @beside(at, side)
      is_new = @node(from).distance == unreached and @place(from) is :wet
      if is_new and @room(at, side, backward) > 0 {
        @node(from).distance = one_further(@node(at).distance)
        reached.push(from)
      }
    }
  }

  reached
}

inline fn Network.is_last_stop(self, at: Size, round: Round) -> Bool {
  match round.goal {
    :cells => @held(at, round.load) < 0
    :rim =>
      Side.all.any(side => @place(@beside(at, side)) is :outside and @room(at, side, round) > 0)
  }
}

// Passes a cell's load toward the goal, and returns whether all of it went. It calls `loaded` for
// each neighbor that had none before, and now has some.
inline fn Network.pass_on(edit self, at: Size, round: Round, loaded: fn(Size)) -> Bool {
  var left = @held(at, round.load)
  for side in Side.all {
    to = @beside(at, side)
    is_exit = round.goal is :rim and @place(to) is :outside
    amount = min(left, @room(at, side, round))
    if amount > 0 and (is_exit or @node(to).distance < @node(at).distance) {
      @set_gain(at, side, @gain(at, side) - round.load.signed(amount))
      if not is_exit and 0 < @held(to, round.load) <= amount { loaded(to) }
      left -= amount
    }

    if left == 0 { return true }
  }

  false
}

// Puts a cell one step further than the nearest neighbor that it has room to reach.
inline fn Network.relabel(edit self, at: Size, round: Round) {
  var nearest: Size = unreached
  for side in Side.all {
    if @room(at, side, round) > 0 { nearest = min(nearest, @node(@beside(at, side)).distance) }
  }

  @node(at).distance = one_further(nearest)
}

fn one_further(distance: Size) -> Size {
  if distance == unreached { unreached } else { distance + 1 }
}

// How much of a load a wet cell has now. It's negative if the cell has the opposite one.
inline fn Network.held(self, at: Size, load: Load) -> Int {
  gains = @gain(at, :west) + @gain(at, :east) + @gain(at, :south) + @gain(at, :north)
  load.signed(@node(at).given_surplus + gains)
}

// How much more of the load may leave a cell by that side.
inline fn Network.room(self, at: Size, side: Side, round: Round) -> Int {
  round.limit + round.load.signed(@gain(at, side))
}

// How much has been added to the flow into a cell by that side.
inline fn Network.gain(self, at: Size, side: Side) -> Amount {
  match side {
    :west => @node(at).west
    :east => -@node(@beside(at, :east)).west
    :south => @node(at).south
    :north => -@node(@beside(at, :north)).south
  }
}

inline fn Network.set_gain(edit self, at: Size, side: Side, gain: Amount) {
  match side {
    :west => @node(at).west = gain
    :east => @node(@beside(at, :east)).west = -gain
    :south => @node(at).south = gain
    :north => @node(@beside(at, :north)).south = -gain
  }
}

inline fn Network.position(self, x: Int, y: Int) -> Size {
  Size.of((i128(y) + 1) * @stride + x + 1) else past_the_border()
}

inline fn Network.beside(self, at: Size, side: Side) -> Size {
  Size.of(at + side.y * @stride + side.x) else past_the_border()
}

inline fn Network.node(self, at: Size) -> edit Node { @nodes.get(at) else past_the_border() }

inline fn Network.place(self, at: Size) -> edit Place { @places.get(at) else past_the_border() }

fn past_the_border() -> never {
  panic("the search only visits the grid's cells and their neighbors")
}
