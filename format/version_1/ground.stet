// The terrain of the 17 by 17 cells that touch a tile's corners, as rows of bits. Past the grid's
// rim, the nearest cell is repeated.
//
// It's written as two bits: 0 for all land, 1 for all water, 2 for all habitat, or 3 for a mix. A
// mix goes on with where the land is, and then the habitat. Each starts with a bit that says
// whether there's any. If so, each row lists the runs of cells in which it differs from the row
// before: a one, the run's start in 5 bits and a code of order 0 for its length minus 1. A zero
// ends the row.

import cursor/low_bits { Writer }
import ../../flow/grid { Offset, Position, Tile, has_bit, tile_side }
import ../../flow/model { Model, Terrain }
import ../codes { Damaged, Reader }

pub const ground_side = tile_side + 1
const whole_row: u32 = (1 << ground_side) - 1
pub const mixed = 3

// Bit 0 of row 0 is the cell to the southwest of the tile's first corner.
pub type Plane = [u32; ground_side]

// `uniform` is the terrain of all the cells, if it's the same.
pub data Ground { land: Plane, habitat: Plane, uniform: Terrain? }

// What the terrain means for one row of a tile's corners, with a bit for each.
pub data CornerRow {
  on_land: u32,
  // It shares a land cell with the corner to its west in this tile, so it has the same level.
  tied_west: u32,
  tied_south: u32,
  // It's on land or on the rim, and so is never rounded.
  held: u32,
  on_habitat: u32,
}

pub simd fn Ground.of(model: Model, tile: Tile) -> Ground {
  proved require tile.grid.fits(model)

  var land: Plane = [0; ground_side], habitat: Plane = [0; ground_side]
  for y in 0..ground_side {
    cells = cells_around(model.terrain[(tile.y + y - 1).clamp(0, tile.grid.height - 1)], tile.x)
    land[y] = bits_where(cells, :land)
    habitat[y] = bits_where(cells, :habitat)
  }

  found = Ground { land, habitat, uniform: none }
  filled = Ground.filled(found.terrain(0, 0))
  if land == filled.land and habitat == filled.habitat { filled } else { found }
}

inline fn cells_around(row: [Terrain], first_x: Position) -> [Terrain; ground_side] {
  proved require row.size > 0

  var cells = [Terrain.land; ground_side]
  if row.slice(first_x - 1, first_x + tile_side) is some(inside) {
    cells.copy_from(inside)
  } else {
    for x in 0..ground_side { cells[x] = row[(first_x + x - 1).clamp(0, row.size - 1)] }
  }

  cells
}

inline fn bits_where(cells: [Terrain; ground_side], terrain: Terrain) -> u32 {
  // The last cell is left out of the loop, so that the loop is a single vector comparison.
  var bits = u32(0)
  for x in 0..tile_side {
    bits |= if cells[x] == terrain { u32(1) << x } else { 0 }
  }

  bits | (u32(cells[tile_side] == terrain) << tile_side)
}

pub inline fn Ground.filled(terrain: Terrain) -> Ground {
  Ground {
    land: [if terrain is :land { whole_row } else { 0 }; ground_side],
    habitat: [if terrain is :habitat { whole_row } else { 0 }; ground_side],
    uniform: terrain,
  }
}

// Returns the terrain of the cell to the southeast of one of the tile's corners.
pub inline fn Ground.terrain(self, x: Offset, y: Offset) -> Terrain {
  if has_bit(@land[y] >> 1, x) { return :land }
  if has_bit(@habitat[y] >> 1, x) { :habitat } else { :water }
}

// Does the same for a row of corners.
pub inline fn Ground.copy_row(self, y: Offset, edit cells: [Terrain]) {
  require cells.size <= tile_side

  if @uniform is some(terrain) {
    cells.fill(terrain)
  } else {
    for x in 0..cells.size { cells[x] = @terrain(x, y) }
  }
}

pub inline fn Ground.corner_row(self, tile: Tile, y: Offset) -> CornerRow {
  land = @land[y] | @land[y + 1]
  CornerRow {
    on_land: corners_of(land),
    tied_west: land & ~u32(1),
    tied_south: if y == 0 { 0 } else { corners_of(@land[y]) },
    held: corners_of(land) | rim_corners(tile, y),
    on_habitat: corners_of(@habitat[y] | @habitat[y + 1]),
  }
}

inline fn corners_of(cells: u32) -> u32 { cells | (cells >> 1) }

inline fn rim_corners(tile: Tile, y: Offset) -> u32 {
  if tile.y + y == 0 or tile.y + y == tile.grid.height { return whole_row }
  east = tile.grid.width - tile.x
  u32(tile.x == 0) | (if east < tile_side { u32(1) << east } else { 0 })
}

pub fn Ground.write(self, edit writer: Writer) {
  if @uniform is some(terrain) {
    writer.put(Int(terrain), 2)
  } else {
    writer.put(mixed, 2)
    write_plane(edit writer, @land)
    write_plane(edit writer, @habitat)
  }
}

fn write_plane(edit writer: Writer, plane: Plane) {
  has_any = plane.any(row => row != 0)
  writer.put(Int(has_any), 1)
  if not has_any { return }
  for y in 0..ground_side { write_runs(edit writer, changes_in(plane, y)) }
}

// The cells in which a row differs from the one before.
inline fn changes_in(plane: Plane, y: Size) -> u32 {
  require y < ground_side

  if y == 0 { plane[0] } else { plane[y] ^ plane[y - 1] }
}

fn write_runs(edit writer: Writer, cells: u32) {
  var left = cells
  while left != 0 {
    decreases left

    (start, length) = first_run(left)
    writer.put(1, 1)
    writer.put(start, 5)
    codes.write(edit writer, length - 1, 0)
    left ^= run_of(start, length)
  }

  writer.put(0, 1)
}

// Returns the start and the length of the westernmost run of cells.
inline fn first_run(cells: u32) -> (Size, Size) {
  start = cells.trailing_zeros()
  (start, (~(cells >> start)).trailing_zeros())
}

pub fn Ground.read(edit reader: Reader) -> Ground fails Damaged {
  kind = codes.read_bits(edit reader, 2)
  if kind < mixed { return Ground.filled(Terrain.all[kind]) }
  land = read_plane(edit reader)
  Ground { land, habitat: read_plane(edit reader), uniform: none }
}

fn read_plane(edit reader: Reader) -> Plane fails Damaged {
  var plane = [u32(0); ground_side], row = u32(0)
  if not codes.read_flag(edit reader) { return plane }
  for y in 0..ground_side {
    var end = 0
    while codes.read_flag(edit reader) {
      start = Int(codes.read_bits(edit reader, 5))
      length = codes.read(edit reader, 0) + 1
      if start < end or start + length > ground_side { fail :malformed }
      row ^= run_of(start, length)
      end = start + length
    }

    plane[y] = row
  }

  plane
}

inline fn run_of(start: Size, length: Size) -> u32 {
  require start + length <= ground_side

  u32((1 << (start + length)) - (1 << start))
}
