// Decompresses a file in the second format. The bands are shared among the cores, and in each one,
// only the stretches that have water are decoded.

part proofs/unpacking

import ../flow/grid { Grid, Position, Tile, prefetch_tile, tile_side }
import ../flow/model { Model, Terrain }
import ../flow/stream { Level }
import ./codes { Damaged }
import ./cover { Cover }
import ./decoding {
  eastward_at, has_bands, has_rows, is_decoding, is_eastward, is_northward, is_terrain,
  northward_at, starts_eastward, starts_northward,
}
import ./index { Index }

pub fn decompress(source: Index) -> Model fails Damaged {
  claim if succeeds { is_decoding(source, result) }
  claim if source.is_readable() { succeeds }

  joined(
    source,
    source.grid.map_jobs((first_band, end_band) => decode_bands(source, first_band, end_band)),
  )
}

fn decode_bands(source: Index, first: Size, end: Size) -> Model fails Damaged {
  require first < end <= source.grid.band_count()
  claim if succeeds { has_bands(source, result, first, end) }
  claim if source.is_readable() { succeeds }

  var part = Model { terrain: [], eastward: [], northward: [] }
  for band in first..end {
    add_band(source, proof_only(first * tile_side), band * tile_side, edit part)
  }

  part
}

fn joined(source: Index, take parts: List<Model>) -> Model {
  spec grid = source.grid
  proved require parts.size == grid.job_count()
  proved require every job in 0..parts.size {
    has_bands(source, parts[job], grid.first_band(job), grid.first_band(job + 1))
  }

  claim is_decoding(source, result)

  height = source.grid.height
  var whole = Model { terrain: [], eastward: [], northward: [] }
  whole.terrain.reserve_exact(height)
  whole.eastward.reserve_exact(height)
  whole.northward.reserve_exact(height + 1)
  for job, part in take parts {
    invariant has_rows(source, whole, 0, grid.first_band(job) * tile_side)

    Model { terrain, eastward, northward } = take part
    whole.terrain.append(terrain)
    whole.eastward.append(eastward)
    whole.northward.append(northward)
  }

  whole
}

// Some tiles side by side, whose first corner is at x.
type Stretch { x: Position, covers: List<Cover> }
  claim @x % tile_side == 0 and @covers.size > 0

spec fn Stretch.end(self) -> Int { @x + @covers.size * tile_side }

// Where the dry land before a stretch starts.
spec fn end_before(stretches: [Stretch], number: Int) -> Int {
  if 0 < number <= stretches.size { stretches[number - 1].end() } else { 0 }
}

spec fn Stretch.is_in_band(self, source: Index, first_y: Int) -> Bool {
  @end() - tile_side <= source.grid.width
    and every column, cover in @covers { source.has_cover(@x + column * tile_side, first_y, cover) }
}

// Whether the stretches are in order, and there's only still land around them, as far as `end`.
spec fn has_all_water(stretches: [Stretch], source: Index, first_y: Int, end: Int) -> Bool {
  is_still(source, first_y, end_before(stretches, stretches.size), end)
    and every number, stretch in stretches {
      stretch.is_in_band(source, first_y)
        and is_still(source, first_y, end_before(stretches, number), stretch.x)
    }
}

// The levels on each side of the row of a stretch's cells that's being decoded. They go on to the
// next tile's first corner.
data Sides { south: List<Level>, north: List<Level> }

spec fn Sides.have_reached(self, source: Index, stretch: Stretch, y: Int) -> Bool {
  opaque

  @north.size == stretch.covers.size * tile_side + 1
    and @south.size == @north.size
    and has_levels(source, @north, @north.size, stretch.x, y)
}

// Whether the first `count` levels are those from corner (x, y) eastward, as far as the grid goes.
spec fn has_levels(source: Index, levels: [Level], count: Int, x: Int, y: Int) -> Bool {
  count <= levels.size and every at in 0..min(count, source.grid.width + 1 - x) {
    source.level_at(x + at, y) == levels[at]
  }
}

// A row of cells, with their west and south edges. Writing its flows takes most of the time, so
// each is written just once, in order.
type Row { terrain: List<Terrain>, eastward: List<Int>, northward: List<Int> }

// Whether it has row y's flows, as far east as `end`.
spec fn Row.has_flows(self, source: Index, y: Int, end: Int) -> Bool {
  @eastward.size == min(end, source.grid.width + 1)
    and @northward.size == min(end, source.grid.width)
    and starts_eastward(source, @eastward, y)
    and starts_northward(source, @northward, y)
}

spec fn Row.is_blank(self) -> Bool {
  @terrain.size == 0 and @eastward.size == 0 and @northward.size == 0
}

// How many flows ahead to load the memory that they'll be written to.
const lookahead = 256

fn Row.new(grid: Grid) -> Row {
  claim result.is_blank()

  var row = Row { terrain: [], eastward: [], northward: [] }
  row.eastward.reserve_exact(grid.width + 1)
  row.northward.reserve_exact(grid.width)
  row.terrain.reserve_exact(grid.width)
  row
}

// Adds the cells that are northeast of a band's corners, with their west and south edges.
fn add_band(source: Index, part_y: ProofOnly<Int>, first_y: Position, edit part: Model)
    fails Damaged {
  proved require first_y <= source.grid.height and first_y % tile_side == 0
  proved require has_rows(source, part, part_y, first_y)
  claim if succeeds { has_rows(source, part, part_y, first_y + tile_side) }
  claim if source.is_readable() { succeeds }

  height = source.grid.height
  source.prefetch_band(first_y)
  stretches = find_stretches(source, first_y)
  var sides = List<Sides>()
  for stretch in stretches { sides.push(Sides.start(source, stretch, first_y)) }

  // Cores wait for each other less if each one allocates many rows at once.
  rows = List.filled_by(min(tile_side, height + 1 - first_y), _ => Row.new(source.grid))
  for offset, blank in take rows {
    invariant has_rows(source, part, part_y, first_y + offset)

    y = first_y + offset
    var row = blank
    row.fill(source, stretches, edit sides, y)
    part.northward.push(take row.northward)
    if y == height { break }  // The north rim has edges, but no cells.
    part.eastward.push(take row.eastward)
    part.terrain.push(take row.terrain)
  }
}

spec fn band_start(y: Int) -> Int { y - y % tile_side }

spec fn have_all_reached(sides: [Sides], source: Index, stretches: [Stretch], y: Int) -> Bool {
  sides.size == stretches.size
    and every number, stretch in stretches { sides[number].have_reached(source, stretch, y) }
}

inline fn Row.fill(edit self, source: Index, stretches: [Stretch], edit sides: [Sides], y: Position)
    fails Damaged {
  proved require y <= source.grid.height and @is_blank()
  proved require has_all_water(
    stretches,
    source,
    band_start(y),
    source.grid.tiles_across() * tile_side,
  )
  proved require have_all_reached(sides, source, stretches, y)
  claim if succeeds {
    have_all_reached(sides, source, stretches, min(y + 1, source.grid.height))
  }

  claim if succeeds {
    is_eastward(source, @eastward, y)
      and is_northward(source, @northward, y)
      and is_terrain(source, @terrain, y)
  }

  claim if source.is_readable() { succeeds }

  fill_terrain(source, stretches, y, edit @terrain)
  for number, stretch in stretches {
    // The row is finished as far as the end of the last stretch.
    invariant @has_flows(source, y, end_before(stretches, number))

    @add_still(source, y, proof_only(end_before(stretches, number)), stretch.x)
    @add_flows(source, stretch, edit sides[number], y)
  }

  @add_still(
    source,
    y,
    proof_only(end_before(stretches, stretches.size)),
    source.grid.tiles_across() * tile_side,
  )
}

// Returns the tiles of the band that starts at y, but for those that are still.
fn find_stretches(source: Index, y: Position) -> List<Stretch> fails Damaged {
  proved require y <= source.grid.height and y % tile_side == 0
  claim if succeeds {
    has_all_water(result, source, y, source.grid.tiles_across() * tile_side)
  }

  claim if source.is_readable() { succeeds }

  grid = source.grid
  is_left_out = find_still_tiles(source, y)
  var stretches = List<Stretch>(), column = 0
  while column < is_left_out.size {
    invariant 0 <= column <= is_left_out.size
      and has_all_water(stretches, source, y, column * tile_side)

    if is_left_out[column] {
      column += 1
    } else {
      count = is_left_out[column..].find(true) else (is_left_out.size - column)
      stretches.push(Stretch.read(source, Tile { grid, x: column * tile_side, y }, count))
      column += count
    }
  }

  stretches
}

// A tile is still if it's dry, and so are the three that share its cells' corners, all at one
// level. Then all its flows are zero.
fn find_still_tiles(source: Index, y: Position) -> List<Bool> fails Damaged {
  proved require y <= source.grid.height and y % tile_side == 0
  claim if succeeds { result.size == source.grid.tiles_across() }
  claim if succeeds {
    every column in 0..result.size {
      not result[column] or is_still(source, y, column * tile_side, (column + 1) * tile_side)
    }
  }

  claim if source.is_readable() { succeeds }

  next_y = if y + tile_side <= source.grid.height { y + tile_side } else { y }
  (own, next) = (source.dry_levels(y), source.dry_levels(next_y))
  var found = List.filled(own.size, false)
  for column in 0..own.size {
    east = min(column + 1, own.size - 1)
    if own[column] is some(level)
        and own[east] == level
        and next[column] == level
        and next[east] == level {
      proof dry_block_is_still(source, column, east, y, next_y, level)
      found[column] = true
    }
  }

  found
}

fn Stretch.read(source: Index, first: Tile, count: Size) -> Stretch fails Damaged {
  proved require first.grid == source.grid and first.is_aligned()
  proved require count > 0 and first.x + (count - 1) * tile_side <= source.grid.width
  claim if succeeds {
    result.x == first.x and result.covers.size == count and result.is_in_band(source, first.y)
  }

  claim if source.is_readable() { succeeds }

  var covers = List<Cover>()
  covers.reserve_exact(count)
  for column in 0..count {
    covers.push(source.cover(Tile { ..first, x: first.x + column * tile_side }))
  }

  Stretch { x: first.x, covers }
}

// Reads the band's first row of corners, which is row y.
simd fn Sides.start(source: Index, stretch: Stretch, y: Position) -> Sides fails Damaged {
  proved require stretch.end() - tile_side <= source.grid.width and y <= source.grid.height
  claim if succeeds { result.have_reached(source, stretch, y) }
  claim if source.is_readable() { succeeds }

  size = stretch.covers.size * tile_side + 1
  var north = List.filled(size, Level(0))
  for column in 0..stretch.covers.size {
    read_tile_levels(source, stretch.x, y, column * tile_side, edit north)
  }

  read_last_level(source, stretch.x, y, edit north)
  Sides { south: List.filled(size, Level(0)), north }
}

inline fn read_tile_levels(source: Index, x: Position, y: Position, at: Size, edit levels: [Level])
    fails Damaged {
  proved require x + at <= source.grid.width
    and y <= source.grid.height
    and (x + at) % tile_side == 0
  proved require at + tile_side <= levels.size and has_levels(source, levels, at, x, y)
  claim if succeeds { has_levels(source, levels, at + tile_side, x, y) }
  claim if source.is_readable() { succeeds }

  source.read_row(x + at, y, edit levels[at..at + tile_side])
}

inline fn read_last_level(source: Index, x: Position, y: Position, edit levels: [Level])
    fails Damaged {
  proved require y <= source.grid.height
    and levels.size > 0
    and has_levels(source, levels, levels.size - 1, x, y)
  claim if succeeds { has_levels(source, levels, levels.size, x, y) }
  claim if source.is_readable() { succeeds }

  last = levels.size - 1
  if x + last <= source.grid.width { levels[last] = source.level(x + last, y) }
}

// Passes over still land, as far as `end`.
inline fn Row.add_still(edit self, source: Index, y: Position, start: ProofOnly<Int>, end: Size) {
  proved require @has_flows(source, y, start) and is_still(source, band_start(y), start, end)
  proved require y <= source.grid.height
  claim @has_flows(source, y, end) and @terrain == old @terrain

  @eastward.grow_to(min(end, source.grid.width + 1), 0)
  @northward.grow_to(min(end, source.grid.width), 0)
}

// Adds a stretch's flows, and moves its sides on by a row. Decoding and writing take turns, so that
// the decoding is done while the writes wait for memory.
simd fn Row.add_flows(edit self, source: Index, stretch: Stretch, edit sides: Sides, y: Position)
    fails Damaged {
  proved require stretch.end() - tile_side <= source.grid.width and y <= source.grid.height
  proved require @has_flows(source, y, stretch.x) and sides.have_reached(source, stretch, y)
  claim if succeeds {
    @has_flows(source, y, stretch.end()) and @terrain == old @terrain
  }

  claim if succeeds {
    sides.have_reached(source, stretch, min(y + 1, source.grid.height))
  }

  claim if source.is_readable() { succeeds }

  swap(edit sides.south, edit sides.north)
  (x, north_y) = (stretch.x, min(y + 1, source.grid.height))
  for column in 0..stretch.covers.size {
    at = column * tile_side
    prefetch_tile(@eastward, x + at + lookahead)
    prefetch_tile(@northward, x + at + lookahead)
    read_tile_levels(source, x, north_y, at, edit sides.north)
    @add_tile(
      source,
      x + at,
      y,
      sides.south[at..at + tile_side + 1],
      sides.north[at..at + tile_side],
    )
  }

  read_last_level(source, x, north_y, edit sides.north)
}

inline fn Row.add_tile(
  edit self,
  source: Index,
  first_x: Size,
  y: Position,
  south: [Level],
  north: [Level],
) {
  require south.size == tile_side + 1 and north.size == tile_side
  proved require first_x <= source.grid.width and @has_flows(source, y, first_x)
  proved require has_levels(source, south, south.size, first_x, y)
  proved require has_levels(source, north, north.size, first_x, min(y + 1, source.grid.height))
  claim @has_flows(source, y, first_x + tile_side) and @terrain == old @terrain

  var across = [0; tile_side], below = [0; tile_side]
  for x in 0..tile_side {
    (across[x], below[x]) = (north[x] - south[x], south[x] - south[x + 1])
  }

  cells_left = source.grid.width - first_x

  prove every x in 0..min(cells_left, tile_side) {
    northward_at(source, first_x + x, y) == below[x]
  }

  if cells_left >= tile_side {
    @eastward.extend(across)
    @northward.extend(below)
  } else {
    @eastward.extend(across[..cells_left + 1])
    @northward.extend(below[..cells_left])
  }
}

simd fn fill_terrain(
  source: Index,
  stretches: [Stretch],
  y: Position,
  edit terrain: List<Terrain>,
) {
  proved require y <= source.grid.height and terrain.size == 0
  proved require has_all_water(
    stretches,
    source,
    band_start(y),
    source.grid.tiles_across() * tile_side,
  )
  claim is_terrain(source, terrain, y)

  terrain.grow_to(source.grid.width, :land)
  for number, stretch in stretches {
    // The row is finished as far as the end of the last stretch, and is land from there on.
    invariant is_filled(source, terrain, y, end_before(stretches, number))

    proof still_land_is_filled(source, terrain, y, end_before(stretches, number), stretch.x)
    for column, cover in stretch.covers {
      spec before = terrain
      cover.copy_row(y % tile_side, edit terrain[stretch.x + column * tile_side..])
      proof cover_is_filled(source, cover, before, terrain, stretch.x + column * tile_side, y)
    }
  }
}

// Whether a row has its terrain as far east as `end`, and is land from there on.
spec fn is_filled(source: Index, terrain: [Terrain], y: Int, end: Int) -> Bool {
  terrain.size == source.grid.width and every x, cell in terrain {
    if x < end { source.terrain_at(x, y) == cell } else { cell is :land }
  }
}

// Whether a band is all land from `start` to `end`, with no flows.
spec fn is_still(source: Index, first_y: Int, start: Int, end: Int) -> Bool {
  opaque

  claim if result { start <= end }

  start <= end and every y in first_y..min(first_y + tile_side, source.grid.height + 1) {
    every x in start..min(end, source.grid.width + 1) { is_still_at(source, x, y) }
  }
}

spec fn is_still_at(source: Index, x: Int, y: Int) -> Bool {
  source.terrain_at(x, y) == :land
    and eastward_at(source, x, y) == 0
    and (x == source.grid.width or northward_at(source, x, y) == 0)
}
