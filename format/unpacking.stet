// Decompresses a file in the second format. The bands are shared among the cores, and in each one,
// only the stretches that have water are decoded.

import ../flow/grid { Grid, Offset, Position, Tile, prefetch_tile, tile_side }
import ../flow/model { Model, Terrain }
import ../flow/stream { Level }
import ./codes { Damaged }
import ./cover { Cover }
import ./index { Index }

pub fn decompress(source: Index) -> Model fails Damaged {
  parts = source.grid.map_jobs((first_band, end_band) => {
    var part = Model { terrain: [], eastward: [], northward: [] }
    for band in first_band..end_band { add_band(source, band * tile_side, edit part) }
    part
  })

  height = source.grid.height
  var whole = Model { terrain: [], eastward: [], northward: [] }
  whole.terrain.reserve_exact(height)
  whole.eastward.reserve_exact(height)
  whole.northward.reserve_exact(height + 1)
  for part in take parts {
    Model { terrain, eastward, northward } = take part
    whole.terrain.append(terrain)
    whole.eastward.append(eastward)
    whole.northward.append(northward)
  }

  whole
}

// Some tiles side by side, whose first corner is at x. `south` and `north` are the levels on each
// side of the row of cells that's being decoded, and go on to the next tile's first corner.
type Stretch { x: Position, covers: List<Cover>, south: List<Level>, north: List<Level> }
  claim @x % tile_side == 0
  claim @south.size == @covers.size * tile_side + 1 and @north.size == @south.size

spec fn Stretch.last_x(self) -> Int { @x + (@covers.size - 1) * tile_side }

// A row of cells, with their west and south edges. Writing its flows takes most of the time, so
// each is written just once, in order.
type Row { terrain: List<Terrain>, eastward: List<Int>, northward: List<Int> }

// How many flows ahead to load the memory that they'll be written to.
const lookahead = 256

fn Row.new(grid: Grid) -> Row {
  var row = Row { terrain: [], eastward: [], northward: [] }
  row.eastward.reserve_exact(grid.width + 1)
  row.northward.reserve_exact(grid.width)
  row.terrain.reserve_exact(grid.width)
  row
}

// Adds the cells that are northeast of a band's corners, with their west and south edges.
fn add_band(source: Index, first_y: Position, edit part: Model) fails Damaged {
  proved require first_y <= source.grid.height and first_y % tile_side == 0

  Grid { width, height } = source.grid
  source.prefetch_band(first_y)
  var stretches = find_stretches(source, first_y)
  for edit stretch in stretches { stretch.start(source, first_y) }

  // Cores wait for each other less if each one allocates many rows at once.
  rows = List.filled_by(min(tile_side, height + 1 - first_y), _ => Row.new(source.grid))
  for offset, blank in take rows {
    y = first_y + offset
    var row = blank
    row.terrain.grow_to(width, :land)
    for edit stretch in stretches {
      stretch.add_flows(source, min(y + 1, height), edit row)
      if y < height { stretch.fill_terrain(y % tile_side, edit row.terrain) }
    }

    row.northward.grow_to(width, 0)
    part.northward.push(take row.northward)
    if y == height { break }  // The north rim has edges, but no cells.
    row.eastward.grow_to(width + 1, 0)
    part.eastward.push(take row.eastward)
    part.terrain.push(take row.terrain)
  }
}

// A tile is left out if it's dry, and so are the three that share its cells' corners, all at one
// level. Then all its flows are zero.
fn find_stretches(source: Index, y: Position) -> List<Stretch> fails Damaged {
  proved require y <= source.grid.height and y % tile_side == 0
  claim if succeeds { result.all(stretch => stretch.last_x() <= source.grid.width) }

  grid = source.grid
  own = source.dry_levels(y)
  next = source.dry_levels(if y + tile_side <= grid.height { y + tile_side } else { y })
  var stretches = List<Stretch>(), covers = List<Cover>()
  for column in 0..own.size + 1 {
    east = min(column + 1, own.size - 1)
    is_left_out = own.get(column) is not some(level)
      or (level is not none
        and level == own[east]
        and level == next[column]
        and level == next[east])
    if not is_left_out {
      covers.push(source.cover(Tile { grid, x: column * tile_side, y }))
    } else if not covers.is_empty() {
      levels = List.filled(covers.size * tile_side + 1, Level(0))
      x = (column - covers.size) * tile_side
      stretches.push(Stretch { x, covers: covers.take(), south: levels, north: levels })
    }
  }

  stretches
}

// Reads the band's first row of corners, which is row y.
simd fn Stretch.start(edit self, source: Index, y: Position) fails Damaged {
  proved require @last_x() <= source.grid.width and y <= source.grid.height
  claim @last_x() == (old self).last_x()

  for column in 0..@covers.size {
    source.read_row(@x + column * tile_side, y, edit @north.chunk(column, tile_side))
  }

  @read_last_level(source, y)
}

// Moves on to the cells that have row y of corners on their north side. Decoding and writing take
// turns, so that the decoding is done while the writes wait for memory.
simd fn Stretch.add_flows(edit self, source: Index, y: Position, edit row: Row) fails Damaged {
  proved require @last_x() <= source.grid.width and y <= source.grid.height
  claim @last_x() == (old self).last_x() and row.terrain.size == old row.terrain.size

  swap(edit @south, edit @north)
  row.eastward.grow_to(@x, 0)
  row.northward.grow_to(@x, 0)
  for column in 0..@covers.size {
    at = column * tile_side
    prefetch_tile(row.eastward, @x + at + lookahead)
    prefetch_tile(row.northward, @x + at + lookahead)
    south = @south[at..at + tile_side + 1]
    edit north = @north[at..at + tile_side]
    source.read_row(@x + at, y, edit north)
    var across = [0; tile_side], below = [0; tile_side]
    for x in 0..tile_side {
      (across[x], below[x]) = (north[x] - south[x], south[x] - south[x + 1])
    }

    cells_left = source.grid.width - (@x + at)
    if cells_left >= tile_side {
      row.eastward.extend(across)
      row.northward.extend(below)
    } else {
      row.eastward.extend(across[..cells_left + 1])
      row.northward.extend(below[..cells_left])
    }
  }

  @read_last_level(source, y)
}

inline fn Stretch.read_last_level(edit self, source: Index, y: Position) fails Damaged {
  proved require y <= source.grid.height

  last = @covers.size * tile_side
  if @x + last <= source.grid.width { @north[last] = source.level(@x + last, y) }
}

simd fn Stretch.fill_terrain(self, y: Offset, edit terrain: [Terrain]) {
  proved require @last_x() <= terrain.size

  for column, cover in @covers {
    edit rest = terrain[@x + column * tile_side..]
    if rest.size >= tile_side {
      cover.copy_row(y, edit rest[..tile_side])
    } else {
      for x in 0..rest.size { rest[x] = cover.terrain(x, y) }
    }
  }
}
