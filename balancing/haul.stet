// Gauges how far the loads have to be carried, by adding them up in larger and larger squares.

import ../flow/model { Cell }
import ./cells { Cells }
import ./coarse { most_load }
import ./pushing { Graph, Load, Water, water }

const first_side = 64

// Whether modest loads need an estimate from coarser graphs. Rounding
// noise and a few wrong flows mostly cancel within a small square, and the search alone is then as
// quick, and changes fewer flows. `exits` is the number of wet edges on the rim.
pub fn is_long(grid: Cells, wet: [Size], exits: Size) -> Bool {
  var squares = Map<Cell, Water>()
  for at in wet {
    if grid.surplus(at) != 0 {
      add(edit squares, square_of(grid.spot(at), first_side), grid.surplus(at))
    }
  }

  // Would what can't cancel take over a quarter of the room on the rim?
  net = total(squares, :surplus) - total(squares, :shortfall)
  if 4 * i128(net.abs()) > i128(exits) * grid.tolerance { return true }

  // Would carrying the rest from square to square change the average flow by over a quarter?
  // Rounding alone can come to more than that, and it's all that a tolerance of 1 is meant for.
  quarters = if grid.tolerance == 1 { 3 } else { 1 }
  for doublings in 0..32 {
    carried = min(total(squares, :surplus), total(squares, :shortfall))
    if 4 * (i128(first_side) << doublings) * carried > quarters * wet.size { return true }
    var larger = Map<Cell, Water>()
    for square, surplus in squares { add(edit larger, square_of(square, 2), surplus) }
    squares = larger
  }

  false
}

// Whether the loads are small enough for an estimate.
pub fn is_modest(grid: Cells, wet: [Size]) -> Bool {
  var left: Water = most_load
  for at in wet {
    left = water(left - grid.surplus(at).abs())
    if left < 0 { return false }
  }

  true
}

fn total(squares: Map<Cell, Water>, load: Load) -> Water {
  var sum: Water = 0
  for _, surplus in squares { sum = water(sum + max(load.signed(surplus), 0)) }
  sum
}

inline fn add(edit squares: Map<Cell, Water>, square: Cell, surplus: Water) {
  edit sum = squares.get_or_insert(square, 0)
  sum = water(sum + surplus)
}

inline fn square_of(cell: Cell, side: Int) -> Cell {
  require side > 0

  Cell { x: cell.x / side, y: cell.y / side }
}
