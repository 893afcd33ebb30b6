// The terrain of the 17 by 17 cells that touch a tile's corners, as rows of bits. Past the grid's
// rim, the nearest cell is repeated.
//
// It's written as two bits: 0 for all land, 1 for all water, 2 for all habitat, or 3 for a mix. A
// mix goes on with where the land is, and then the habitat. Each starts with a bit that says
// whether there's any. If so, each row lists the runs of cells in which it differs from the row
// before: a one, the run's start in 5 bits and a code of order 0 for its length minus 1. A zero
// ends the row.

part proofs/ground

import cursor/low_bits { Writer }
import ../../flow/grid { Offset, Position, Tile, bits_where, has_bit, tile_side }
import ../../flow/model { Model, Terrain }
import ../codes { Damaged, Reader, after_bits, after_code, has_bits_of, max_code_length }

pub const ground_side = tile_side + 1
const whole_row: u32 = (1 << ground_side) - 1
pub const mixed = 3

// Bit 0 of row 0 is the cell to the southwest of the tile's first corner.
pub type Plane = [u32; ground_side]

// The number of a row of cells in a plane.
pub type Row = Int where 0 <= it < ground_side

const empty_plane: Plane = [0; ground_side]

// `uniform` is the terrain of all the cells, if it's the same.
pub data Ground { land: Plane, habitat: Plane, uniform: Terrain? }

// What the terrain means for one row of a tile's corners, with a bit for each.
pub data CornerRow {
  on_land: u32,
  // It shares a land cell with the corner to its west in this tile, so it has the same level.
  tied_west: u32,
  tied_south: u32,
  // It's on land or on the rim, and so is never rounded.
  held: u32,
  on_habitat: u32,
}

spec fn has_cell(cells: u32, x: Int) -> Bool { 0 <= x < ground_side and (cells >> x) & 1 == 1 }

spec fn is_plane(plane: Plane) -> Bool {
  every row in plane { row <= whole_row }
}

pub spec fn Ground.is_valid(self) -> Bool {
  is_plane(@land)
    and is_plane(@habitat)
    and (@uniform is not some(terrain) or self == Ground.filled(terrain))
}

pub spec fn nearest_cell(model: Model, x: Int, y: Int) -> Terrain {
  model.ground_at(max(min(x, model.width() - 1), 0), max(min(y, model.height() - 1), 0))
}

// Whether this is the ground around one of a model's tiles.
pub spec fn Ground.shows(self, model: Model, tile: Tile) -> Bool {
  opaque

  claim if result { @is_valid() and tile.grid.fits(model) }

  @is_valid() and tile.grid.fits(model) and every y in 0..ground_side {
    marks(@land[y], model, tile, y, :land) and marks(@habitat[y], model, tile, y, :habitat)
  }
}

spec fn marks(cells: u32, model: Model, tile: Tile, y: Int, terrain: Terrain) -> Bool {
  opaque

  claim if result { cells <= whole_row }

  cells <= whole_row and every x in 0..ground_side {
    has_cell(cells, x) == (nearest_cell(model, tile.x + x - 1, tile.y + y - 1) == terrain)
  }
}

pub simd fn Ground.of(model: Model, tile: Tile) -> Ground {
  proved require tile.grid.fits(model)
  claim result.shows(model, tile)

  var land = empty_plane, habitat = empty_plane
  for y in 0..ground_side {
    invariant every row in 0..y {
      marks(land[row], model, tile, row, :land) and marks(habitat[row], model, tile, row, :habitat)
    }

    cells = cells_around(model.terrain[(tile.y + y - 1).clamp(0, tile.grid.height - 1)], tile.x)
    land[y] = bits_where(cells, :land)
    habitat[y] = bits_where(cells, :habitat)
  }

  found = Ground { land, habitat, uniform: none }
  filled = Ground.filled(found.terrain(0, 0))
  if land == filled.land and habitat == filled.habitat { filled } else { found }
}

inline fn cells_around(row: [Terrain], first_x: Position) -> [Terrain; ground_side] {
  proved require row.size > 0
  claim every x, cell in result { cell == row[max(min(first_x + x - 1, row.size - 1), 0)] }

  var cells = [Terrain.land; ground_side]
  if row.slice(first_x - 1, first_x + tile_side) is some(inside) {
    cells.copy_from(inside)
  } else {
    for x in 0..ground_side { cells[x] = row[(first_x + x - 1).clamp(0, row.size - 1)] }
  }

  cells
}

pub inline fn Ground.filled(terrain: Terrain) -> Ground {
  Ground {
    land: [if terrain is :land { whole_row } else { 0 }; ground_side],
    habitat: [if terrain is :habitat { whole_row } else { 0 }; ground_side],
    uniform: terrain,
  }
}

// Returns the terrain of the cell to the southeast of one of the tile's corners.
pub inline fn Ground.terrain(self, x: Offset, y: Row) -> Terrain {
  if has_bit(@land[y] >> 1, x) { return :land }
  if has_bit(@habitat[y] >> 1, x) { :habitat } else { :water }
}

// Does the same for a row of corners.
pub inline fn Ground.copy_row(self, y: Row, edit cells: [Terrain]) {
  require cells.size <= tile_side

  if @uniform is some(terrain) {
    cells.fill(terrain)
  } else {
    for x in 0..cells.size { cells[x] = @terrain(x, y) }
  }
}

// Takes its last row from the ground of the tile to its north, which starts with the same cells.
pub inline fn Ground.with_last_row_of(self, north: Ground) -> Ground {
  claim every model: Model {
    every tile: Tile {
      if tile.y + tile_side <= tile.grid.height
          and @shows(model, tile)
          and north.shows(model, Tile { ..tile, y: tile.y + tile_side }) {
        result.shows(model, tile)
      }
    }
  }

  if (@land[tile_side], @habitat[tile_side]) == (north.land[0], north.habitat[0]) { return self }
  var land = @land, habitat = @habitat
  (land[tile_side], habitat[tile_side]) = (north.land[0], north.habitat[0])
  Ground { land, habitat, uniform: none }
}

pub inline fn Ground.corner_row(self, tile: Tile, y: Offset) -> CornerRow {
  land = @land[y] | @land[y + 1]
  CornerRow {
    on_land: corners_of(land),
    tied_west: land & ~u32(1),
    tied_south: if y == 0 { 0 } else { corners_of(@land[y]) },
    held: corners_of(land) | rim_corners(tile, y),
    on_habitat: corners_of(@habitat[y] | @habitat[y + 1]),
  }
}

inline fn corners_of(cells: u32) -> u32 { cells | (cells >> 1) }

inline fn rim_corners(tile: Tile, y: Offset) -> u32 {
  if tile.y + y == 0 or tile.y + y == tile.grid.height { return whole_row }
  east = tile.grid.width - tile.x
  u32(tile.x == 0) | (if east < tile_side { u32(1) << east } else { 0 })
}

pub spec fn after_ground(bytes: [u8], start: Int?, ground: Ground) -> Int? {
  opaque

  if not ground.is_valid() { return none }
  if ground.uniform is some(terrain) { return after_bits(bytes, start, Int(terrain), 2) }
  after_land = after_plane(bytes, after_bits(bytes, start, mixed, 2), ground.land)
  after_plane(bytes, after_land, ground.habitat)
}

spec fn after_plane(bytes: [u8], start: Int?, plane: Plane) -> Int? {
  opaque

  claim result is none or start is not none

  if plane == empty_plane { return after_bits(bytes, start, 0, 1) }
  after_rows(bytes, after_bits(bytes, start, 1, 1), plane, 0)
}

// The rows from y on.
spec fn after_rows(bytes: [u8], start: Int?, plane: Plane, y: Size) -> Int? {
  decreases max(ground_side - y, 0)
  claim result is none or start is not none

  if y >= ground_side { return start }
  after_rows(bytes, after_runs(bytes, start, changes_in(plane, y)), plane, y + 1)
}

spec fn after_runs(bytes: [u8], start: Int?, cells: u32) -> Int? {
  decreases cells
  claim result is none or (start is not none and cells <= whole_row)

  if cells > whole_row { return none }
  if cells == 0 { return after_bits(bytes, start, 0, 1) }
  run = first_run(cells)
  after_runs(bytes, after_run(bytes, after_bits(bytes, start, 1, 1), run), cells ^ run.cells())
}

spec fn after_run(bytes: [u8], start: Int?, run: Run) -> Int? {
  opaque

  claim result is none or start is not none

  after_code(bytes, after_bits(bytes, start, run.start, 5), run.end - run.start - 1, 0)
}

// These are loose, but show that a tile's size fits in the directory.
const max_run_bits = 6 + max_code_length
const max_row_bits = 1 + 32 * max_run_bits
const max_plane_bits = 1 + ground_side * max_row_bits
pub const max_ground_bits = 2 + 2 * max_plane_bits

pub fn Ground.write(self, edit writer: Writer) {
  proved require @is_valid()

  spec start = (old writer).position()
  claim start < writer.position() <= start + max_ground_bits
  claim every bytes: List<u8> {
    if has_bits_of(bytes, writer) {
      has_bits_of(bytes, old writer) and after_ground(bytes, start, self) == writer.position()
    }
  }

  if @uniform is some(terrain) {
    codes.write_bits(edit writer, Int(terrain), 2)
  } else {
    codes.write_bits(edit writer, mixed, 2)
    write_plane(edit writer, @land)
    write_plane(edit writer, @habitat)
  }
}

fn write_plane(edit writer: Writer, plane: Plane) {
  proved require is_plane(plane)

  spec start = (old writer).position()
  claim start < writer.position() <= start + max_plane_bits
  claim every bytes: List<u8> {
    if has_bits_of(bytes, writer) {
      has_bits_of(bytes, old writer) and after_plane(bytes, start, plane) == writer.position()
    }
  }

  codes.write_bits(edit writer, Int(plane != empty_plane), 1)
  if plane == empty_plane { return }
  for y in 0..ground_side {
    invariant start < writer.position() <= start + 1 + y * max_row_bits
    invariant every bytes: List<u8> {
      if has_bits_of(bytes, writer) {
        has_bits_of(bytes, old writer)
          and after_plane(bytes, start, plane) == after_rows(bytes, writer.position(), plane, y)
      }
    }

    write_runs(edit writer, changes_in(plane, y))
  }
}

// The cells in which a row differs from the one before.
inline fn changes_in(plane: Plane, y: Size) -> u32 {
  require y < ground_side

  if y == 0 { plane[0] } else { plane[y] ^ plane[y - 1] }
}

fn write_runs(edit writer: Writer, cells: u32) {
  require cells <= whole_row

  spec start = (old writer).position()
  claim start < writer.position() <= start + max_row_bits
  claim every bytes: List<u8> {
    if has_bits_of(bytes, writer) {
      has_bits_of(bytes, old writer) and after_runs(bytes, start, cells) == writer.position()
    }
  }

  var left = cells
  while left != 0 {
    invariant start <= writer.position() <= start + left.trailing_zeros() * max_run_bits
    invariant every bytes: List<u8> {
      if has_bits_of(bytes, writer) {
        has_bits_of(bytes, old writer)
          and after_runs(bytes, start, cells) == after_runs(bytes, writer.position(), left)
      }
    }

    decreases left

    run = first_run(left)
    codes.write_bits(edit writer, 1, 1)
    codes.write_bits(edit writer, run.start, 5)
    codes.write(edit writer, run.end - run.start - 1, 0)
    left ^= run.cells()
  }

  codes.write_bits(edit writer, 0, 1)
}

pub fn Ground.read(edit reader: Reader) -> Ground fails Damaged {
  claim every ground: Ground {
    if after_ground(reader.bytes, old reader.position, ground) is some(end) {
      succeeds and result == ground and reader.position == end
    }
  }

  kind = codes.read_bits(edit reader, 2)
  if kind < mixed { return Ground.filled(Terrain.all[kind]) }
  land = read_plane(edit reader)
  Ground { land, habitat: read_plane(edit reader), uniform: none }
}

fn read_plane(edit reader: Reader) -> Plane fails Damaged {
  spec bytes = old reader.bytes
  spec start = old reader.position
  claim every written: Plane {
    if after_plane(bytes, start, written) is some(end) {
      succeeds and result == written and reader.position == end
    }
  }

  var plane = empty_plane, row = u32(0)
  if not codes.read_flag(edit reader) { return plane }
  for y in 0..ground_side {
    invariant row == if y == 0 { 0 } else { plane[y - 1] }
    invariant every written: Plane {
      if after_plane(bytes, start, written) is some(end) {
        after_rows(bytes, reader.position, written, y) == end
          and every done in 0..y { plane[done] == written[done] }
      }
    }

    row ^= read_runs(edit reader)
    plane[y] = row
  }

  plane
}

inline fn read_runs(edit reader: Reader) -> u32 fails Damaged {
  spec bytes = old reader.bytes
  spec first = old reader.position
  claim every written: u32 {
    if after_runs(bytes, first, written) is some(last) {
      succeeds and result == written and reader.position == last
    }
  }

  var cells = u32(0), end = 0
  loop {
    invariant every written: u32 {
      if after_runs(bytes, first, written) is some(last) {
        after_runs(bytes, reader.position, written ^ cells) == last
          and (written ^ cells).trailing_zeros() >= end
      }
    }

    decreases ground_side - end

    if not codes.read_flag(edit reader) { return cells }
    run = Run.read(edit reader)
    if run.start < end { fail :malformed }
    prove every written: u32 {
      written ^ (cells ^ run.cells()) == (written ^ cells) ^ run.cells()
    }

    (cells, end) = (cells ^ run.cells(), run.end)
  }
}

inline fn Run.read(edit reader: Reader) -> Run fails Damaged {
  claim every run: Run {
    if after_run(reader.bytes, old reader.position, run) is some(end) {
      succeeds and result == run and reader.position == end
    }
  }

  start = Int(codes.read_bits(edit reader, 5))
  end = start + codes.read(edit reader, 0) + 1
  if end > ground_side { fail :malformed }
  Run { start, end }
}

// Some cells that are side by side in a row.
data Run { start: Size, end: Size } where start < end <= ground_side

inline fn Run.cells(self) -> u32 { u32((1 << @end) - (1 << @start)) }

inline fn first_run(cells: u32) -> Run {
  require 0 < cells <= whole_row

  spec rest = cells ^ result.cells()
  claim rest < cells
    and result.start == cells.trailing_zeros()
    and result.end <= rest.trailing_zeros()

  start = cells.trailing_zeros()
  Run { start, end: start + (~(cells >> start)).trailing_zeros() }
}
