// Decompresses a file in the second format. The bands are shared among the cores, and in each one,
// only the stretches that have water are decoded.

import ../flow/grid { Offset, Position, Tile, has_bit, tile_side }
import ../flow/model { Model, Terrain }
import ../flow/stream { Level }
import ./codes { Damaged }
import ./cover { Cover }
import ./index { Index }

pub fn decompress(source: Index) -> Model fails Damaged {
  parts = source.grid.map_jobs(bands => {
    var part = Model { terrain: [], eastward: [], northward: [] }
    for band in bands.start..bands.end { add_band(source, band * tile_side, edit part) }
    part
  })

  height = source.grid.height
  var whole = Model { terrain: [], eastward: [], northward: [] }
  whole.terrain.reserve_exact(height)
  whole.eastward.reserve_exact(height)
  whole.northward.reserve_exact(height + 1)
  for part in take parts {
    Model { terrain, eastward, northward } = take part
    whole.terrain.append(terrain)
    whole.eastward.append(eastward)
    whole.northward.append(northward)
  }

  whole
}

// Some tiles side by side, whose first corner is at x. `south` and `north` are the levels on each
// side of the row of cells that's being decoded, and go on to the next tile's first corner.
type Stretch { x: Position, covers: List<Cover>, south: List<Level>, north: List<Level> }

// Adds the cells that are northeast of a band's corners, with their west and south edges.
fn add_band(source: Index, first_y: Position, edit part: Model) fails Damaged {
  (width, height) = (source.grid.width, source.grid.height)
  var stretches = find_stretches(source, first_y)
  for edit stretch in stretches { stretch.go_north(source, first_y) }
  for y in first_y..min(first_y + tile_side, height + 1) {
    var northward = List.filled(width, 0)
    for stretch in stretches { stretch.fill_northward(edit northward) }
    part.northward.push(northward)
    if y == height { break }

    var eastward = List.filled(width + 1, 0), terrain = List.filled(width, Terrain.land)
    for edit stretch in stretches {
      stretch.go_north(source, y + 1)
      stretch.fill_eastward(edit eastward)
      stretch.fill_terrain(y % tile_side, edit terrain)
    }

    part.eastward.push(eastward)
    part.terrain.push(terrain)
  }
}

// A tile is left out if it's dry, and so are the three that share its cells' corners, all at one
// level. Then all its flows are zero.
fn find_stretches(source: Index, y: Position) -> List<Stretch> fails Damaged {
  grid = source.grid
  own = dry_levels(source, y)
  next = dry_levels(source, if y + tile_side <= grid.height { y + tile_side } else { y })
  rows = Tile { grid, x: 0, y }.rows()
  var stretches = List<Stretch>(), covers = List<Cover>()
  for column in 0..own.size + 1 {
    east = min(column + 1, own.size - 1)
    is_left_out = own.get(column) is not some(level)
      or (level is not none
        and level == own[east]
        and level == next[column]
        and level == next[east])
    if not is_left_out {
      covers.push(source.cover(grid.tile_number(column * tile_side, y), rows))
    } else if not covers.is_empty() {
      levels = List.filled(covers.size * tile_side + 1, Level(0))
      x = (column - covers.size) * tile_side
      stretches.push(Stretch { x, covers: covers.take(), south: levels, north: levels })
    }
  }

  stretches
}

// Returns the level of each tile in a band, for those that are dry.
fn dry_levels(source: Index, y: Position) -> List<Level?> fails Damaged {
  first = Tile { grid: source.grid, x: 0, y }
  var level: Level? = none
  List.filled_by(source.grid.tiles_across(), column => {
    number = first.number() + column
    if column == 0 or not source.repeats_last(number) {
      level = source.dry_level(number, first.rows())
    }

    level
  })
}

// Moves on to the cells that have row y of corners on their north side.
simd fn Stretch.go_north(edit self, source: Index, y: Position) fails Damaged {
  swap(edit @south, edit @north)
  (first, row) = (source.grid.tile_number(@x, y), y % tile_side)
  for column in 0..@covers.size {
    source.read_row(first + column, row, edit @north.chunk(column, tile_side))
  }

  last = @covers.size * tile_side
  if @x + last <= source.grid.width { @north[last] = source.level(@x + last, y) }
}

simd fn Stretch.fill_northward(self, edit flows: [Int]) {
  count = min(@north.size - 1, flows.size - @x)
  subtract(@north[..count], @north[1..count + 1], edit flows[@x..@x + count])
}

simd fn Stretch.fill_eastward(self, edit flows: [Int]) {
  count = min(@north.size - 1, flows.size - @x)
  subtract(@north[..count], @south[..count], edit flows[@x..@x + count])
}

inline fn subtract(left: [Level], right: [Level], edit flows: [Int]) {
  require left.size == flows.size and right.size == flows.size

  for x in 0..flows.size { flows[x] = left[x] - right[x] }
}

// Refuses levels that would send water over land.
simd fn Stretch.fill_terrain(self, y: Offset, edit terrain: [Terrain]) fails Damaged {
  for column, cover in @covers {
    start = column * tile_side
    var cells = [Terrain.land; tile_side]
    for x in 0..tile_side { cells[x] = cover.terrain(x, y) }
    var land = cover.land[y]
    edit rest = terrain[@x + start..]
    if rest.size >= tile_side {
      rest[..tile_side].copy_from(cells)
    } else {
      rest.copy_from(cells[..rest.size])
      land &= (u16(1) << rest.size) - 1
    }

    if land == 0 { continue }
    (south, north) = (@south[start..start + tile_side + 1], @north[start..start + tile_side + 1])
    var leaks = 0
    for x in 0..tile_side {
      uneven = (south[x] ^ south[x + 1]) | (south[x] ^ north[x]) | (south[x] ^ north[x + 1])
      leaks |= if has_bit(land, x) { uneven } else { 0 }
    }

    if leaks != 0 { fail :malformed }
  }
}
