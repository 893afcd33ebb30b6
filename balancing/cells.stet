// A model's cells as a graph, with the changes that have been made to its flows so far.

import ../flow/model { Cell, Model }
import ../flow/stream { Amount }
import ./edges { Side, Tolerance, has_small_flows, is_land }
import ./pushing { Graph, Link, Place, Water, barred, water }

type Node {
  surplus: Water = 0,
  // The changes to the flows across its west and south edges.
  west: Amount = 0,
  south: Amount = 0,
  distance: Size = barred,
}

// The grid's cells in rows of `stride`, with a border of places that are outside it.
pub type Cells {
  pub readonly width: Size,
  pub readonly height: Size,
  pub readonly tolerance: Tolerance,
  // Each link's capacity. It's the tolerance, except inside `with_limit`.
  capacity: Tolerance,
  stride: Size where it > 0,
  places: List<Place>,
  nodes: List<Node>,
}

// Returns the positions of the wet ones too, in rows from the south.
pub fn Cells.of(river: Model, tolerance: Tolerance) -> (Cells, List<Size>) {
  proved require has_small_flows(river)

  stride = river.width() + 2
  size = Size.of(i128(stride) * (river.height() + 2)) else panic("a model's cells fit in memory")
  var cells = Cells {
    width: river.width(),
    height: river.height(),
    tolerance,
    capacity: tolerance,
    stride,
    places: List.filled(size, Place.outside),
    nodes: List.filled(size, Node {}),
  }

  var wet = List<Size>()
  for y, row in river.terrain {
    for x, terrain in row {
      at = cells.position(x, y)
      cells.set_place(at, if terrain is :land { :land } else { :wet })
      if terrain is :land { continue }
      cells.node(at).surplus = edges.own_surplus(river, x, y)
      wet.push(at)
    }
  }

  (cells, wet)
}

// A cell's links are numbered as its sides are.
pub Cells is Graph {
  inline fn size(self) -> Size { @nodes.size }

  inline fn spot(self, at: Size) -> Cell { Cell { x: at % @stride - 1, y: at / @stride - 1 } }

  inline fn place(self, at: Size) -> Place { @places.get(at) else past_the_border() }

  inline fn link_count(self, _at: Size) -> Size { Side.all.size }

  inline fn link(self, at: Size, number: Size) -> Link {
    side = side_of(number)
    Link { to: @beside(at, side), side, width: 1, gain: @gain(at, side), capacity: @capacity }
  }

  inline fn surplus(self, at: Size) -> Water { @node(at).surplus }

  inline fn distance(self, at: Size) -> Size { @node(at).distance }

  inline fn set_distance(edit self, at: Size, distance: Size) { @node(at).distance = distance }

  inline fn send(edit self, at: Size, number: Size, amount: Water) {
    side = side_of(number)
    to = @beside(at, side)
    gain = Amount.of(@gain(at, side) - amount) else panic("no change is over the tolerance")
    match side {
      :west => @node(at).west = gain
      :east => @node(to).west = -gain
      :south => @node(at).south = gain
      :north => @node(to).south = -gain
    }

    @node(at).surplus = water(@node(at).surplus - amount)
    @node(to).surplus = water(@node(to).surplus + amount)
  }
}

// Runs a search whose links only have room for changes of up to `limit`.
pub inline fn Cells.with_limit(edit self, limit: Tolerance, search: fn(edit Cells)) {
  @capacity = limit
  search(edit self)
  @capacity = @tolerance
}

pub inline fn Cells.set_place(edit self, at: Size, place: Place) {
  edit known = @places.get(at) else past_the_border()
  known = place
}

inline fn side_of(number: Size) -> Side { Side.all.get(number) else panic("a cell has four sides") }

// How much has been added to the flow into a cell by that side.
pub inline fn Cells.gain(self, at: Size, side: Side) -> Amount {
  match side {
    :west => @node(at).west
    :east => -@node(@beside(at, :east)).west
    :south => @node(at).south
    :north => -@node(@beside(at, :north)).south
  }
}

// Returns the model with the changes so far, and with no flow across a bank.
pub fn Cells.apply_to(self, river: Model) -> Model {
  proved require has_small_flows(river)
  claim result.has_right_shape() and result.terrain == river.terrain

  (width, height) = (river.width(), river.height())
  eastward = List.filled_by(height, y => List.filled_by(width + 1, x => {
    if is_land(river, x - 1, y) or is_land(river, x, y) { return 0 }
    river.eastward[y][x] + @node(@position(x, y)).west
  }))

  northward = List.filled_by(height + 1, y => List.filled_by(width, x => {
    if is_land(river, x, y - 1) or is_land(river, x, y) { return 0 }
    river.northward[y][x] + @node(@position(x, y)).south
  }))

  Model { terrain: river.terrain, eastward, northward }
}

pub inline fn Cells.position(self, x: Int, y: Int) -> Size {
  Size.of((i128(y) + 1) * @stride + x + 1) else past_the_border()
}

pub inline fn Cells.beside(self, at: Size, side: Side) -> Size {
  Size.of(at + side.y * @stride + side.x) else past_the_border()
}

inline fn Cells.node(self, at: Size) -> edit Node { @nodes.get(at) else past_the_border() }

pub fn past_the_border() -> never {
  panic("the search only visits the grid's cells and their neighbors")
}
