// Checks that a balanced model's rim change is the least that there can be.
//
// The evidence is a cut, which divides the cells into those with water to spare and those that are
// short. If every edge between the two carries all that the tolerance allows, then the rest of the
// spare water can only leave across the rim, and the rest of the shortfall can only come in there.

part proofs/cut

import ../flow/model { Cell, Model }
import ./edges { Side, Tolerance, flow_into, inflow, is_land }
import ./report { change_at, has_same_grid, is_within, magnitude, rim_change_of }

// It's indexed as [y][x].
pub data Cut { is_short: List<List<Bool>> }

// Changes should only send water downhill. Cells with some to spare are highest, and the outside of
// the grid is between them and the cells that are short.
type Height = Int where -1 <= it <= 1

inline fn Cut.height(self, river: Model, x: Int, y: Int) -> Height {
  if not (0 <= x < river.width() and 0 <= y < river.height()) { return 0 }
  if @is_short.get(y) is some(row) and row.get(x) == true { -1 } else { 1 }
}

pub spec fn Cut.is_tight(self, changed: Model, given: Model, tolerance: Tolerance) -> Bool {
  has_same_grid(changed, given) and every y in 0..given.height() {
    every x in 0..given.width() { @fits_cell(changed, given, tolerance, x, y) }
  }
}

pub fn Cut.shows_least(self, changed: Model, given: Model, tolerance: Tolerance) -> Bool {
  proved require has_same_grid(changed, given)
  claim result == @is_tight(changed, given, tolerance)

  for y in 0..given.height() {
    for x in 0..given.width() {
      if not @fits_cell(changed, given, tolerance, x, y) { return false }
    }
  }

  true
}

inline fn Cut.fits_cell(
  self,
  changed: Model,
  given: Model,
  tolerance: Tolerance,
  x: Size,
  y: Size,
) -> Bool {
  proved require has_same_grid(changed, given), given.has(x, y)

  is_land(given, x, y) or Side.all.all(side => {
    if is_land(given, x + side.x, y + side.y) { return true }
    gain = inflow(changed, x, y, side) - inflow(given, x, y, side)
    match @height(given, x + side.x, y + side.y) - @height(given, x, y) {
      2 => gain == tolerance
      1 => gain >= 0
      0 => true
      -1 => gain <= 0
      else => gain == -tolerance
    }
  })
}
