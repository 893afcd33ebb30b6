// A map sheet, the reasons for refusing one, and how its model is drawn.

part proofs/sheets

import ./excerpt { Excerpt, Region }
import ./grid { Extent, Grid, Position }
import ./model { Cell, Current, Model, Terrain }
import ./stream

// A rectangle of cells, which may hang over the grid on any side.
pub data Sheet { southwest: Cell, width: Int, height: Int }

// `flooded_overhang` has a cell just outside the rim, by the grid's x and y.
pub type SheetRefusal = empty | off_grid | too_many_cells | flooded_overhang(Cell)

pub SheetRefusal is Shown {
  fn text(self) -> Text {
    match self {
      :empty => "a sheet's width and height must each be at least 1"
      :off_grid => "the sheet has none of the grid's cells"
      :too_many_cells => "the sheet has more than 2^122 cells, so it's over any limit on memory"
      :flooded_overhang(cell) =>
        "water crosses the grid's rim at {cell}, where the sheet's overhang would be dry land"
    }
  }
}

pub spec fn is_empty(sheet: Sheet) -> Bool { sheet.width < 1 or sheet.height < 1 }

// Whether it's wholly to one side of the grid.
pub spec fn is_off(sheet: Sheet, grid: Grid) -> Bool {
  Cell { x, y } = sheet.southwest
  x >= grid.width or y >= grid.height or x + sheet.width <= 0 or y + sheet.height <= 0
}

pub spec fn has(sheet: Sheet, x: Int, y: Int) -> Bool {
  0 <= x - sheet.southwest.x < sheet.width and 0 <= y - sheet.southwest.y < sheet.height
}

pub spec fn is_region_of(region: Region, sheet: Sheet) -> Bool {
  Cell { x, y } = sheet.southwest
  region.west == max(x, 0)
    and region.south == max(y, 0)
    and region.east == min(x + sheet.width, region.grid.width)
    and region.north == min(y + sheet.height, region.grid.height)
}

// Returns the grid's cells that are on the sheet.
pub fn region_of(sheet: Sheet, grid: Grid) -> Region fails SheetRefusal {
  claim if is_empty(sheet) {
    fails :empty
  } else if is_off(sheet, grid) {
    fails :off_grid
  } else {
    succeeds and result.grid == grid and is_region_of(result, sheet)
  }

  Sheet { southwest, width, height } = sheet
  if width < 1 or height < 1 { fail :empty }
  (west, east) = overlap(southwest.x, width, grid.width) else fail :off_grid
  (south, north) = overlap(southwest.y, height, grid.height) else fail :off_grid
  Region { grid, west, south, east, north }
}

// Where the columns or rows that a sheet shares with the grid start and end.
fn overlap(first: Int, count: Int, extent: Extent) -> (Position, Position)? {
  (start, end) = (max(first, 0), min(i128(first) + count, extent))
  if start < end { (start, Int(end)) } else { none }
}

// Where a sheet can start, if it reaches the grid and its model fits in memory.
type Origin = Int where -(1 << 56) < it < 1 << 32

// Returns the sheet's model, with dry land around the excerpt. If water would reach any land, it
// fails with the first such cell.
pub fn draw(sheet: Sheet, excerpt: Excerpt) -> Model fails Cell {
  proved require is_region_of(excerpt.region, sheet)
  proved require sheet.width < Size.largest() and sheet.height < Size.largest()
  claim if succeeds { result.is_watertight() and shows(result, sheet, excerpt) }
  claim if fails Cell(cell) {
    has(sheet, cell.x, cell.y) and excerpt.floods(cell.x, cell.y)
  }

  Sheet { southwest, width, height } = sheet
  (west, south) = (Origin(southwest.x), Origin(southwest.y))
  drawn = Model {
    terrain: rows_of(width, height, (x, y) => excerpt.terrain_at(west + x, south + y)),
    eastward: rows_of(width + 1, height, (x, y) => excerpt.eastward_at(west + x, south + y)),
    northward: rows_of(width, height + 1, (x, y) => excerpt.northward_at(west + x, south + y)),
  }

  if first_flooded(drawn) is some(cell) { fail Cell { x: west + cell.x, y: south + cell.y } }

  drawn
}

pub spec fn shows(drawn: Model, sheet: Sheet, excerpt: Excerpt) -> Bool {
  Cell { x: west, y: south } = sheet.southwest
  has_size_of(drawn, sheet) and every y in 0..sheet.height {
    every x in 0..sheet.width {
      excerpt.has_cell(west + x, south + y, drawn.terrain[y][x], drawn.current_at(x, y))
    }
  }
}

// Whether each of the grid's cells on the sheet is as it is in `whole`, and the rest are dry land.
pub spec fn is_cut_from(drawn: Model, sheet: Sheet, whole: Model) -> Bool {
  has_size_of(drawn, sheet) and whole.has_right_shape() and every y in 0..sheet.height {
    every x in 0..sheet.width {
      is_cell_of(
        whole,
        sheet.southwest.x + x,
        sheet.southwest.y + y,
        drawn.terrain[y][x],
        drawn.current_at(x, y),
      )
    }
  }
}

spec fn is_cell_of(whole: Model, x: Int, y: Int, terrain: Terrain, current: Current) -> Bool {
  require whole.has_right_shape()

  if whole.has(x, y) {
    terrain == whole.terrain[y][x] and current == whole.current_at(x, y)
  } else {
    terrain is :land and current.is_still()
  }
}

// Whether a cell is outside the grid, and water crosses an edge that it shares with the grid.
pub spec fn spills_into(whole: Model, x: Int, y: Int) -> Bool {
  whole.has_right_shape()
    and not whole.has(x, y)
    and ((whole.has(x + 1, y) and whole.current_at(x + 1, y).west != 0)
      or (whole.has(x - 1, y) and whole.current_at(x - 1, y).east != 0)
      or (whole.has(x, y + 1) and whole.current_at(x, y + 1).south != 0)
      or (whole.has(x, y - 1) and whole.current_at(x, y - 1).north != 0))
}

pub spec fn has_size_of(drawn: Model, sheet: Sheet) -> Bool {
  drawn.has_right_shape() and drawn.width() == sheet.width and drawn.height() == sheet.height
}

inline fn rows_of<T: Owned>(
  width: Size,
  height: Size,
  item_at: fn(Size, Size) -> T,
) -> List<List<T>> {
  List.filled_by(height, y => row_of(width, y, item_at))
}

inline fn row_of<T: Owned>(width: Size, y: Size, item_at: fn(Size, Size) -> T) -> List<T> {
  List.filled_by(width, x => item_at(x, y))
}

fn first_flooded(drawn: Model) -> Cell? {
  proved require drawn.has_right_shape()
  claim if result is some(cell) { drawn.floods(cell) }
  claim if result is none {
    every y in 0..drawn.height() {
      every x in 0..drawn.width() {
        drawn.terrain[y][x] is not :land or drawn.current_at(x, y).is_still()
      }
    }
  }

  for y, row in drawn.terrain {
    across = drawn.eastward[y]
    below = drawn.northward[y]
    above = drawn.northward[y + 1]
    for x, terrain in row {
      current = Current { west: across[x], east: across[x + 1], south: below[x], north: above[x] }
      if terrain is :land and not current.is_still() { return Cell { x, y } }
    }
  }

  none
}
