// A rectangle of a file's cells, pieced together from the tiles that it touches. Every x and y here
// is the grid's.

import ./grid { Grid, Position, tile_side }
import ./model { Current, Model, Terrain }
import ./square { Square }
import ./stream { Level, level_of }

// The cells between two corners. There's at least one.
pub data Region { grid: Grid, west: Position, south: Position, east: Position, north: Position }
  where west < east <= grid.width and south < north <= grid.height

pub inline fn Region.has(self, x: Int, y: Int) -> Bool {
  @west <= x < @east and @south <= y < @north
}

// The terrain of a region's cells and the levels of its corners, from its southwest.
pub type Excerpt {
  pub readonly region: Region,
  terrain: List<List<Terrain>>,
  levels: List<List<Level>>,
}
  claim @terrain.size == @region.north - @region.south and @levels.size == @terrain.size + 1
  claim every row in @terrain { row.size == @region.east - @region.west }
  claim every row in @levels { row.size == @region.east - @region.west + 1 }

// Whether it has a model's terrain and levels, in the tiles before the one in that column and band.
pub spec fn Excerpt.has_tiles(self, whole: Model, datum: Int, column: Int, band: Int) -> Bool {
  opaque

  Region { west, south, .. } = @region
  (every y, row in @terrain {
    every x, cell in row {
      not is_before(west + x, south + y, column, band)
        or cell == whole.ground_at(west + x, south + y)
    }
  })
    and every y, row in @levels {
      every x, level in row {
        not is_before(west + x, south + y, column, band)
          or level == datum + level_of(whole, west + x, south + y)
      }
    }
}

spec fn is_before(x: Int, y: Int, column: Int, band: Int) -> Bool {
  y < band * tile_side or (y < (band + 1) * tile_side and x < column * tile_side)
}

pub spec fn Excerpt.is_from(self, whole: Model, datum: Int) -> Bool {
  @has_tiles(whole, datum, 0, @region.north / tile_side + 1)
}

// It's still land until its squares are added.
pub fn Excerpt.new(region: Region) -> Excerpt {
  claim result.region == region

  (width, height) = (region.east - region.west, region.north - region.south)
  Excerpt {
    region,
    terrain: List.filled_by(height, _ => List.filled(width, Terrain.land)),
    levels: List.filled_by(height + 1, _ => List.filled(width + 1, Level(0))),
  }
}

// Copies in as much of a square as is in the region.
pub fn Excerpt.add(edit self, square: Square) {
  proved require square.tile.grid == @region.grid and square.tile.is_aligned()

  spec column = square.tile.x / tile_side
  spec band = square.tile.y / tile_side
  claim every whole: Model {
    every datum: Int {
      if (old self).has_tiles(whole, datum, column, band) and square.is_from(whole, datum) {
        @has_tiles(whole, datum, column + 1, band)
      }
    }
  }

  (x, y) = (square.tile.x - @region.west, square.tile.y - @region.south)
  paste(square.terrain, x, y, edit @terrain)
  paste(square.levels, x, y, edit @levels)
}

// How far one corner of a grid may be from another.
type Shift = Int where -(1 << 32) < it < 1 << 32

inline fn paste<T: Plain>(
  items: [[T; tile_side]; tile_side],
  first_x: Shift,
  first_y: Shift,
  edit rows: [List<T>],
) {
  claim every y, row in rows {
    row.size == (old rows)[y].size and every x, item in row {
      identical(
        item,
        if 0 <= x - first_x < tile_side and 0 <= y - first_y < tile_side {
          items[y - first_y][x - first_x]
        } else {
          (old rows)[y][x]
        },
      )
    }
  }

  for y in max(first_y, 0)..min(first_y + tile_side, rows.size) {
    paste_row(items[y - first_y], first_x, edit rows[y])
  }
}

inline fn paste_row<T: Plain>(items: [T; tile_side], first_x: Shift, edit row: [T]) {
  for x in max(first_x, 0)..min(first_x + tile_side, row.size) { row[x] = items[x - first_x] }
}

// Everything outside the region is dry land.
pub inline fn Excerpt.terrain_at(self, x: Int, y: Int) -> Terrain {
  if @region.has(x, y) { @terrain[y - @region.south][x - @region.west] } else { :land }
}

// The flow across a cell's west edge, which is 0 if the region has no cell on either side.
pub inline fn Excerpt.eastward_at(self, x: Int, y: Int) -> Int {
  Region { west, south, east, north, .. } = @region
  if west <= x <= east and south <= y < north { @level(x, y + 1) - @level(x, y) } else { 0 }
}

// The same, for its south edge.
pub inline fn Excerpt.northward_at(self, x: Int, y: Int) -> Int {
  Region { west, south, east, north, .. } = @region
  if west <= x < east and south <= y <= north { @level(x, y) - @level(x + 1, y) } else { 0 }
}

pub spec fn Excerpt.has_cell(self, x: Int, y: Int, terrain: Terrain, current: Current) -> Bool {
  Int.min_value() <= x < Int.max_value()
    and Int.min_value() <= y < Int.max_value()
    and terrain == @terrain_at(x, y)
    and current.west == @eastward_at(x, y)
    and current.east == @eastward_at(x + 1, y)
    and current.south == @northward_at(x, y)
    and current.north == @northward_at(x, y + 1)
}

pub spec fn Excerpt.floods(self, x: Int, y: Int) -> Bool {
  any current: Current { @has_cell(x, y, :land, current) and not current.is_still() }
}

inline fn Excerpt.level(self, x: Position, y: Position) -> Level {
  proved require @region.west <= x <= @region.east and @region.south <= y <= @region.north

  @levels[y - @region.south][x - @region.west]
}
