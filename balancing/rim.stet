// Takes back changes to the flows across the rim.

import ./cells { Cells }
import ./edges { Side }
import ./pushing { Graph, Link, unreached }

// One of a cell's edges that's on the rim.
pub data Edge { at: Size, side: Side }

// Returns them counterclockwise, whether they're wet or not.
pub fn edges_of(grid: Cells, width: Size, height: Size) -> List<Edge> {
  (east, north) = (width - 1, height - 1)
  List.filled_by(width, x => Edge { at: grid.position(x, 0), side: :south })
    + List.filled_by(height, y => Edge { at: grid.position(east, y), side: :east })
    + List.filled_by(width, x => Edge { at: grid.position(east - x, north), side: :north })
    + List.filled_by(height, y => Edge { at: grid.position(0, north - y), side: :west })
}

// Whether the edge has been changed to let out more water, which could instead have gone to one
// that's been changed to bring more in. The distances have to be from those.
pub fn Edge.is_wasteful(self, grid: Cells) -> Bool {
  grid.gain(@at, @side) < 0 and grid.distance(@at) < unreached
}
