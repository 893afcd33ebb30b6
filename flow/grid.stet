// Divides a grid's corners into square tiles. Each corner belongs to just one tile, so the cells on
// either side of a seam can never disagree about it.

import parallel
import ./model { Corner, Model, Terrain }

// Larger tiles would pack a little better, but a query has to decode a tile.
pub const tile_side = 16

// A number of cells, which the format stores in 32 bits.
pub type Extent = Int where 1 <= it < 1 << 32
pub type Position = Int where 0 <= it < 1 << 32
pub type Span = Int where 1 <= it <= tile_side

// A row or a column of a tile.
pub type Offset = Int where 0 <= it < tile_side

// Some of a tile's corners or cells, as a row of bits for each y.
pub type Marks = [u16; tile_side]

// With a table, a loop over x tests a whole vector in one instruction.
const bit_at = [1, 2, 4, 8, 16, 32, 64, 128, 256, 512, 1024, 2048, 4096, 8192, 16_384, 32_768]

pub inline fn has_bit(bits: Int, x: Offset) -> Bool {
  claim result == ((bits >> x) & 1 == 1)

  bits & bit_at[x] != 0
}

pub inline fn with_bit(bits: u16, x: Offset, is_set: Bool) -> u16 {
  claim every at in 0..tile_side {
    has_bit(result, at) == (has_bit(bits, at) or (is_set and at == x))
  }

  bits | if is_set { u16(1) << x } else { 0 }
}

pub inline fn first_bit(bits: u16) -> Offset {
  require bits != 0
  claim has_bit(bits, result) and every at in 0..result { not has_bit(bits, at) }

  bits.trailing_zeros()
}

// Marks the cells that have some terrain, of the 17 in a row that touch a tile's corners.
pub inline fn bits_where(cells: [Terrain], terrain: Terrain) -> u32 {
  require cells.size == tile_side + 1
  claim result < 1 << (tile_side + 1)
  claim every x in 0..tile_side + 1 { has_bit32(result, x) == (cells[x] == terrain) }

  // The last cell is left out of the loop, so that the loop is a single vector comparison.
  var bits = u32(0)
  for x in 0..tile_side {
    invariant every at in 0..tile_side + 1 {
      has_bit32(bits, at) == (at < x and cells[at] == terrain)
    }

    bits |= if cells[x] == terrain { u32(1) << x } else { 0 }
  }

  bits | (u32(cells[tile_side] == terrain) << tile_side)
}

// The bytes in a line of the processor's cache.
pub const line_size = 64

// Starts to load a tile's width of flows into the cache.
pub inline fn prefetch_tile(flows: [Int], at: Size) {
  flows.prefetch(at)
  flows.prefetch(at + tile_side / 2)
}

pub data Grid { width: Extent, height: Extent }

// x and y are those of its southwest corner.
pub data Tile { grid: Grid, x: Position, y: Position } where x <= grid.width and y <= grid.height

pub spec fn Grid.fits(self, model: Model) -> Bool {
  model.has_right_shape() and model.width() == @width and model.height() == @height
}

pub fn Grid.has(self, corner: Corner) -> Bool {
  0 <= corner.x <= @width and 0 <= corner.y <= @height
}

pub fn Grid.tile_of(self, corner: Corner) -> Tile {
  require @has(corner)

  Tile { grid: self, x: corner.x / tile_side * tile_side, y: corner.y / tile_side * tile_side }
}

pub fn Grid.tiles_across(self) -> Extent { @width / tile_side + 1 }

pub fn Grid.tile_count(self) -> Int { @tiles_across() * (@height / tile_side + 1) }

// Fewer tiles than this aren't worth handing to another core.
const tiles_per_job = 256

// A band is a row of tiles.
pub fn Grid.band_count(self) -> Extent { @height / tile_side + 1 }

fn Grid.bands_per_job(self) -> Int {
  claim 1 <= result <= tiles_per_job

  tiles_per_job.ceil_div(@tiles_across())
}

pub fn Grid.job_count(self) -> Extent { @band_count().ceil_div(@bands_per_job()) }

// A job ends where the next one starts.
pub spec fn Grid.first_band(self, job: Int) -> Int {
  opaque

  claim result <= @band_count()
  claim if job >= 0 { result >= 0 }
  claim if job == 0 { result == 0 }
  claim (result == @band_count()) == (job >= @job_count())

  min(job * @bands_per_job(), @band_count())
}

// The job that has row y of the corners.
pub spec fn Grid.job_of(self, y: Int) -> Int {
  opaque

  require 0 <= y <= @height
  claim 0 <= result < @job_count()
  claim @first_band(result) * tile_side <= y < @first_band(result + 1) * tile_side

  y / tile_side / @bands_per_job()
}

fn Grid.bands_of(self, job: Position) -> (Size, Size) {
  claim result.0 == @first_band(job) and result.1 == @first_band(job + 1)
  claim if job < @job_count() { result.0 < result.1 }

  size = @bands_per_job()
  (min(job * size, @band_count()), min((job + 1) * size, @band_count()))
}

// Divides the bands into jobs. It runs those on all the cores, and returns their results in order.
// A job is given the number of its first band, and of the one after its last.
pub inline fn Grid.map_jobs<T, E>(self, job: pure fn(Size, Size) -> T fails E) -> List<T> fails E {
  parallel.filled_by(@job_count(), number => {
    (first, end) = @bands_of(number)
    job(first, end)
  })
}

// Tiles are numbered from west to east, and then from south to north.
pub inline fn Grid.tile_number(self, x: Position, y: Position) -> Size {
  require x <= @width and y <= @height
  claim result < @tile_count()

  y / tile_side * @tiles_across() + x / tile_side
}

pub spec fn Tile.is_aligned(self) -> Bool { @x % tile_side == 0 and @y % tile_side == 0 }

pub fn Tile.number(self) -> Int {
  claim 0 <= result < @grid.tile_count()

  @grid.tile_number(@x, @y)
}

pub fn Tile.columns(self) -> Span { min(@grid.width + 1 - @x, tile_side) }

pub fn Tile.rows(self) -> Span { min(@grid.height + 1 - @y, tile_side) }

// Whether any of its corners is on the grid's rim. If not, it has its full size.
pub fn Tile.touches_rim(self) -> Bool {
  @x == 0 or @y == 0 or @x + tile_side > @grid.width or @y + tile_side > @grid.height
}

// Whether a tile, and the three that share its cells' corners, have the same entries as the four
// that are one tile to the west, or one to the south. Bytes can mean something else on the rim, so
// a tile there is only compared with one that's along the same rim.
pub inline fn Tile.is_repeat<T: Equal>(self, entries: [T]) -> Bool {
  proved require entries.size == @grid.tile_count()

  (is_clear_of_rim(@x, @grid.width) and @matches(entries, tile_side, 0))
    or (is_clear_of_rim(@y, @grid.height) and @matches(entries, 0, tile_side))
}

inline fn is_clear_of_rim(at: Position, extent: Extent) -> Bool {
  2 * tile_side <= at <= extent - 2 * tile_side
}

pub inline fn Tile.matches<T: Equal>(self, entries: [T], west: Size, south: Size) -> Bool {
  proved require entries.size == @grid.tile_count() and west <= @x and south <= @y

  (far_x, far_y) = (min(@x + tile_side, @grid.width), min(@y + tile_side, @grid.height))
  @grid.matches(entries, @x, @y, west, south)
    and @grid.matches(entries, far_x, @y, west, south)
    and @grid.matches(entries, @x, far_y, west, south)
    and @grid.matches(entries, far_x, far_y, west, south)
}

// Whether a corner's tile has the same entry as that of the corner which is so far west and south.
inline fn Grid.matches<T: Equal>(
  self,
  entries: [T],
  x: Position,
  y: Position,
  west: Size,
  south: Size,
) -> Bool {
  proved require entries.size == @tile_count() and west <= x <= @width and south <= y <= @height

  entries[@tile_number(x, y)] == entries[@tile_number(x - west, y - south)]
}

expect Grid { width: 15, height: 16 }.tile_count() == 2
expect Grid { width: 40, height: 16 }.tile_of(Corner { x: 33, y: 16 }).number() == 5
expect Grid { width: 40, height: 16 }.tile_of(Corner { x: 33, y: 16 }).columns() == 9
