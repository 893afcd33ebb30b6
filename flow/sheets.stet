// A map sheet, the reasons for refusing one, and how its model is drawn.

import ./excerpt { Excerpt, Region }
import ./grid { Extent, Grid, Position }
import ./model { Cell, Current, Model }

// A rectangle of cells, which may hang over the grid on any side.
pub data Sheet { southwest: Cell, width: Int, height: Int }

// `flooded_overhang` has a cell just outside the rim, by the grid's x and y.
pub type SheetRefusal = empty | off_grid | too_many_cells | flooded_overhang(Cell)

pub SheetRefusal is Shown {
  fn text(self) -> Text {
    match self {
      :empty => "a sheet's width and height must each be at least 1"
      :off_grid => "the sheet has none of the grid's cells"
      :too_many_cells => "the sheet has more than 2^122 cells, so it's over any limit on memory"
      :flooded_overhang(cell) =>
        "water crosses the grid's rim at {cell}, where the sheet's overhang would be dry land"
    }
  }
}

// Returns the grid's cells that are on the sheet.
pub fn region_of(sheet: Sheet, grid: Grid) -> Region fails SheetRefusal {
  Sheet { southwest, width, height } = sheet
  if width < 1 or height < 1 { fail :empty }
  (west, east) = overlap(southwest.x, width, grid.width) else fail :off_grid
  (south, north) = overlap(southwest.y, height, grid.height) else fail :off_grid
  Region { grid, west, south, east, north }
}

// Where the columns or rows that a sheet shares with the grid start and end.
fn overlap(first: Int, count: Int, extent: Extent) -> (Position, Position)? {
  (start, end) = (max(first, 0), min(i128(first) + count, extent))
  if start < end { (start, Int(end)) } else { none }
}

// Returns the sheet's model, with dry land around the excerpt. If water would reach any land, it
// fails with the first such cell.
pub fn draw(sheet: Sheet, excerpt: Excerpt) -> Model fails Cell {
  Sheet { southwest: Cell { x: west, y: south }, width, height } = sheet
  drawn = Model {
    terrain: rows_of(width, height, (x, y) => excerpt.terrain_at(west + x, south + y)),
    eastward: rows_of(width + 1, height, (x, y) => excerpt.eastward_at(west + x, south + y)),
    northward: rows_of(width, height + 1, (x, y) => excerpt.northward_at(west + x, south + y)),
  }

  if first_flooded(drawn) is some(cell) { fail Cell { x: west + cell.x, y: south + cell.y } }
  drawn
}

inline fn rows_of<T: Owned>(width: Int, height: Int, item_at: fn(Int, Int) -> T) -> List<List<T>> {
  List.filled_by(height, y => List.filled_by(width, x => item_at(x, y)))
}

fn first_flooded(drawn: Model) -> Cell? {
  proved require drawn.has_right_shape()

  for y, row in drawn.terrain {
    across = drawn.eastward[y]
    below = drawn.northward[y]
    above = drawn.northward[y + 1]
    for x, terrain in row {
      current = Current { west: across[x], east: across[x + 1], south: below[x], north: above[x] }
      if terrain is :land and not current.is_still() { return Cell { x, y } }
    }
  }

  none
}
