// Takes back changes to the flows across the rim. Where one stretch of it lets more water out and
// another brings more in, that water should cross the grid instead, as far as there's room.
//
// Pushing it from cell to cell is slow, since it ends by filling a whole cross-section. But raising
// the corners' levels moves water and leaves every cell in balance, and the most that each corner
// can be raised is the length of a shortest path to it (Hassin, "Maximum flow in (s, t) planar
// networks"). So one search from corner to corner takes back all that a stretch can.
//
// A corner has the position of the cell to its northeast.

import ./cells { Cells, past_the_border }
import ./edges { Side }
import ./pushing { Graph, Water, water }

// One side of a cell.
pub data Edge { at: Size, side: Side }

// Returns the rim's edges counterclockwise, whether they're wet or not.
pub fn edges_of(grid: Cells) -> List<Edge> {
  (width, height) = (grid.width, grid.height)
  (east, north) = (width - 1, height - 1)
  List.filled_by(width, x => Edge { at: grid.position(x, 0), side: :south })
    + List.filled_by(height, y => Edge { at: grid.position(east, y), side: :east })
    + List.filled_by(width, x => Edge { at: grid.position(east - x, north), side: :north })
    + List.filled_by(height, y => Edge { at: grid.position(0, north - y), side: :west })
}

// The cells from which more water could get to an edge where the rim has been changed to bring more
// in. It's out of date once a flow changes.
pub type Reach { is_inside: List<Bool> }

// It changes no flow, and only edits the cells to measure their distances.
pub fn Reach.of(edit grid: Cells, wet: [Size]) -> Reach {
  var is_inside = List.filled(grid.size(), false)
  for at in grid.measure(wet, :surplus, :rim_gains, :everywhere) {
    edit known = is_inside.get(at) else past_the_border()
    known = true
  }

  Reach { is_inside }
}

pub inline fn Reach.has(self, at: Size) -> Bool { @is_inside.get(at) else past_the_border() }

// Whether the edge has been changed to let out more water, which could instead have gone to one
// that's been changed to bring more in.
pub fn Edge.is_wasteful(self, grid: Cells, reach: Reach) -> Bool {
  grid.gain(@at, @side) < 0 and reach.has(@at)
}

// Noise can make many stretches, each with a long search, and pushing from cell to cell is then the
// quicker way. So this does nothing if there are more than `most_stretches`, and stops after about
// `most_visits` to each corner. The largest stretches go first.
const most_stretches = 200
const most_visits = 8

// It only changes the water that's in `reach`.
pub fn take_back(edit grid: Cells, rim: [Edge], reach: Reach, wet_count: Size) {
  var stretches = stretches_of(grid, rim, reach)
  if stretches.size > most_stretches { return }
  stretches.sort_by_int(stretch => total_gain(grid, stretch))
  var search = Search { levels: List.filled(grid.size(), 0) }, visits: i128 = 0
  for stretch in stretches {
    visits += search.take_back(edit grid, reach, stretch)
    if visits > most_visits * (i128(wet_count) + rim.size) { return }
  }
}

// Groups the wasteful edges that have no gain between them.
fn stretches_of(grid: Cells, rim: [Edge], reach: Reach) -> List<List<Edge>> {
  first = rim.find_where(edge => grid.gain(edge.at, edge.side) > 0) else return []
  var stretches = List<List<Edge>>(), stretch = List<Edge>()
  for edge in rim[first + 1..] + rim[..first + 1] {
    if edge.is_wasteful(grid, reach) { stretch.push(edge) }
    if grid.gain(edge.at, edge.side) > 0 and not stretch.is_empty() {
      stretches.push(replace(edit stretch, []))
    }
  }

  stretches
}

fn total_gain(grid: Cells, stretch: [Edge]) -> Water {
  var total: Water = 0
  for edge in stretch { total = water(total + grid.gain(edge.at, edge.side)) }
  total
}

// How far each corner's level is to be lowered, as a negative number. All are 0 between searches.
type Search { levels: List<Water> }

// Returns how many corners it reached.
fn Search.take_back(edit self, edit grid: Cells, reach: Reach, stretch: [Edge]) -> Size {
  (first, last) = (stretch.first() else return 0, stretch.last() else return 0)
  (start, target) = (last.corners(grid).1, first.corners(grid).0)
  members = Set.of(stretch)
  var waiting = Heap<(Water, Size)>(), corners: List<Size> = [start]
  @level(start) = total_gain(grid, stretch)
  waiting.push((@level(start), start), is_lower)
  while waiting.pop(is_lower) is some((level, corner)) and level < @level(target) {
    if level > @level(corner) { continue }
    for way in Side.all {
      rise = most_rise(grid, reach, left_of(grid, corner, way), members) else continue
      next = grid.beside(corner, way)
      if level + rise >= @level(next) { continue }
      if @level(next) == 0 { corners.push(next) }
      @level(next) = water(level + rise)
      waiting.push((@level(next), next), is_lower)
    }
  }

  @apply(edit grid, reach, corners, @level(target))
  corners.size
}

fn is_lower(a: (Water, Size), b: (Water, Size)) -> Bool { a.0 < b.0 }

// Changes the flows by the levels' differences, where any level over `top` counts as that.
fn Search.apply(edit self, edit grid: Cells, reach: Reach, corners: [Size], top: Water) {
  for corner in corners {
    for way in Side.all {
      Edge { at, side } = left_of(grid, corner, way)
      if not (reach.has(at) or reach.has(grid.beside(at, side))) { continue }
      rise = min(@level(grid.beside(corner, way)), top) - @level(corner)
      if rise > 0 { grid.send(at, Int(side), water(rise)) }
    }
  }

  for corner in corners { @level(corner) = 0 }
}

inline fn Search.level(self, corner: Size) -> edit Water {
  @levels.get(corner) else past_the_border()
}

// How much more water may leave a cell by an edge, or none if the search needn't follow that edge.
// On the rim, that's only as much as takes a change back.
inline fn most_rise(grid: Cells, reach: Reach, edge: Edge, stretch: Set<Edge>) -> Water? {
  (left, right) = (edge.at, grid.beside(edge.at, edge.side))
  gain = grid.gain(left, edge.side)
  if reach.has(left) and reach.has(right) { return grid.tolerance + gain }
  (is_left_out, is_right_out) = (grid.place(left) is :outside, grid.place(right) is :outside)
  if is_right_out and reach.has(left) { return max(gain, 0) }
  if is_left_out and stretch.has(Edge { at: right, side: edge.side.opposite() }) { return gain }
  if is_left_out != is_right_out or reach.has(left) or reach.has(right) { 0 } else { none }
}

// The edge that leads one way from a corner, as a side of the cell on its left. A rise in level
// along it takes that much more water out of that cell.
inline fn left_of(grid: Cells, corner: Size, way: Side) -> Edge {
  match way {
    :east => Edge { at: corner, side: :south }
    :north => Edge { at: grid.beside(corner, :west), side: :east }
    :west => Edge { at: grid.beside(grid.beside(corner, :west), :south), side: :north }
    :south => Edge { at: grid.beside(corner, :south), side: :west }
  }
}

// Where an edge starts and ends, going counterclockwise around its cell.
fn Edge.corners(self, grid: Cells) -> (Size, Size) {
  (southeast, northwest) = (grid.beside(@at, :east), grid.beside(@at, :north))
  northeast = grid.beside(southeast, :north)
  match @side {
    :south => (@at, southeast)
    :east => (southeast, northeast)
    :north => (northeast, northwest)
    :west => (northwest, @at)
  }
}
