// Gauges how far the loads have to be carried, by adding them up in larger and larger squares.

import ../flow/model { Cell }
import ./cells { Cells }
import ./coarse { most_load }
import ./edges { Tolerance }
import ./pushing { Graph, Load, Water, water }

// The side of the smallest squares. Like the quarters below, it was only measured. Those numbers
// decide when there's an estimate, and no rule depends on that.
const first_side = 64

// This is enough for one square to cover any grid, since a side is under 2^32.
const most_doublings = 32

const quarters_in_one = 4

// How much of the room on the rim the loads that can't cancel may take, without an estimate.
const rim_quarters = 1

// How much carrying the rest may change the average flow by, without an estimate. Rounding alone
// can come to more than a quarter, and it's all that a tolerance of 1 is meant for.
fn change_quarters(tolerance: Tolerance) -> u8 {
  if tolerance == 1 { 3 } else { 1 }
}

// Whether modest loads need an estimate from coarser graphs. Rounding noise and a few wrong flows
// mostly cancel within a small square, and the search alone is then as quick, and changes fewer
// flows. `exits` is the number of wet edges on the rim.
pub fn is_long(grid: Cells, wet: [Size], exits: Size) -> Bool {
  var squares = Map<Cell, Water>()
  for at in wet {
    if grid.surplus(at) != 0 {
      add(edit squares, square_of(grid.spot(at), first_side), grid.surplus(at))
    }
  }

  crowds_the_rim(squares, exits, grid.tolerance) or goes_far(squares, wet.size, grid.tolerance)
}

fn crowds_the_rim(squares: Map<Cell, Water>, exits: Size, tolerance: Tolerance) -> Bool {
  net = total(squares, :surplus) - total(squares, :shortfall)
  quarters_in_one * i128(net.abs()) > rim_quarters * i128(exits) * tolerance
}

// A load that only cancels outside its square crosses about as many edges as the square's side.
fn goes_far(take squares: Map<Cell, Water>, wet_count: Size, tolerance: Tolerance) -> Bool {
  for doublings in 0..most_doublings {
    carried = min(total(squares, :surplus), total(squares, :shortfall))
    change = (i128(first_side) << doublings) * carried
    if quarters_in_one * change > Int(change_quarters(tolerance)) * wet_count { return true }
    var larger = Map<Cell, Water>()
    for square, surplus in squares { add(edit larger, square_of(square, 2), surplus) }
    squares = larger
  }

  false
}

// Whether the loads are small enough for an estimate.
pub fn is_modest(grid: Cells, wet: [Size]) -> Bool {
  var left: Water = most_load
  for at in wet {
    left = water(left - grid.surplus(at).abs())
    if left < 0 { return false }
  }

  true
}

fn total(squares: Map<Cell, Water>, load: Load) -> Water {
  var sum: Water = 0
  for _, surplus in squares { sum = water(sum + max(load.signed(surplus), 0)) }
  sum
}

inline fn add(edit squares: Map<Cell, Water>, square: Cell, surplus: Water) {
  edit sum = squares.get_or_insert(square, 0)
  sum = water(sum + surplus)
}

inline fn square_of(cell: Cell, side: Int) -> Cell {
  require side > 0

  Cell { x: cell.x / side, y: cell.y / side }
}
