// Checks that no water crosses a bank in a file in the second format. That's done once, as it's
// opened, since a query can't tell from its own corners whether a whole island has one level.

part proofs/banks

import ../flow/grid { Offset, Position, Tile, has_bit, tile_side }
import ../flow/stream { Level }
import ./codes { Damaged }
import ./index { Index }

pub fn check(source: Index) fails Damaged {
  claim if succeeds { source.holds_banks() }
  claim if source.is_readable() and source.holds_banks() { succeeds }

  grid = source.grid
  _ = grid.map_jobs((first_band, end_band) => check_bands(source, first_band, end_band))
  proof jobs_cover_the_grid(source)
}

spec fn has_no_first_leak(source: Index, y: Int) -> Bool {
  every x in 0..source.grid.width { not source.first_leaks_at(x, y) }
}

spec fn are_checked(source: Index, first_band: Int, end_band: Int) -> Bool {
  opaque

  every y in first_band * tile_side..end_band * tile_side { has_no_first_leak(source, y) }
}

fn check_bands(source: Index, first: Size, end: Size) fails Damaged {
  require end <= source.grid.band_count()
  claim if succeeds { are_checked(source, first, end) }
  claim if source.is_readable() and source.holds_banks() { succeeds }

  for band in first..end { check_band(source, band * tile_side) }
}

simd fn check_band(source: Index, y: Position) fails Damaged {
  proved require y <= source.grid.height and y % tile_side == 0
  claim if succeeds {
    every row in y..y + tile_side { has_no_first_leak(source, row) }
  }

  claim if source.is_readable() and source.holds_banks() { succeeds }

  for column in 0..source.grid.tiles_across() {
    invariant every row in y..y + tile_side {
      every x in 0..column * tile_side { not source.first_leaks_at(x, row) }
    }

    tile = Tile { grid: source.grid, x: column * tile_side, y }
    if not source.is_repeat(tile) { check_tile(source, tile) }
  }
}

// The levels along one side of a tile's row of cells. The last is from the next tile.
type Side = [Level; tile_side + 1]

spec fn is_side(source: Index, x: Int, y: Int, side: Side) -> Bool {
  every at in x..min(x + tile_side, source.grid.width) + 1 {
    source.level_at(at, y) == side[at - x]
  }
}

// One row's north side is the next one's south side, so it's kept. At first, y is -1.
data LastRead { y: Int, side: Side }

spec fn LastRead.is_right(self, source: Index, x: Int) -> Bool {
  @y < 0 or is_side(source, x, @y, @side)
}

inline fn check_tile(source: Index, tile: Tile) fails Damaged {
  proved require tile.grid == source.grid and tile.is_aligned()
  claim if succeeds { source.has_no_first_leak(tile) }
  claim if source.is_readable() and source.holds_banks() { succeeds }

  cover = source.cover(tile)
  var last = LastRead { y: -1, side: [0; tile_side + 1] }
  for y in 0..min(source.grid.height - tile.y, tile_side) {
    invariant every row in tile.y..tile.y + y {
      every x in tile.x..tile.x + tile_side { not source.leaks_at(x, row) }
    }

    check_row(source, tile.x, tile.y + y, cover.land[y], edit last)
  }
}

inline fn check_row(source: Index, x: Position, y: Position, land: u16, edit last: LastRead)
    fails Damaged {
  spec count = min(source.grid.width - x, tile_side)
  proved require x <= source.grid.width and y < source.grid.height and x % tile_side == 0
  proved require last.is_right(source, x)
  proved require every at in 0..count {
    has_bit(land, at) == (source.terrain_at(x + at, y) == :land)
  }

  claim if succeeds {
    every at in x..x + tile_side { not source.leaks_at(at, y) }
  }

  claim if source.is_readable() and source.holds_banks() { succeeds }
  claim if succeeds { last.is_right(source, x) }

  in_grid = land & u16((1 << min(source.grid.width - x, tile_side)) - 1)
  prove every at in 0..tile_side { has_bit(in_grid, at) == (at < count and has_bit(land, at)) }
  if in_grid == 0 { return }

  south = if last.y == y { last.side } else { read_side(source, x, y) }
  north = read_side(source, x, y + 1)
  last = LastRead { y: y + 1, side: north }
  prove every at in 0..tile_side {
    source.leaks_at(x + at, y) == leaks_at(in_grid, south, north, at)
  }

  if not is_tight(in_grid, south, north) { fail :malformed }
}

inline fn read_side(source: Index, x: Position, y: Position) -> Side fails Damaged {
  proved require x <= source.grid.width and y <= source.grid.height and x % tile_side == 0
  claim if succeeds { is_side(source, x, y, result) }
  claim if source.is_readable() { succeeds }

  var side: Side = [0; tile_side + 1]
  source.read_row(x, y, edit side[..tile_side])
  if x + tile_side <= source.grid.width { side[tile_side] = source.level(x + tile_side, y) }
  side
}

spec fn leaks_at(land: u16, south: Side, north: Side, x: Offset) -> Bool {
  opaque

  has_bit(land, x)
    and not (south[x] == south[x + 1] and south[x] == north[x] and south[x] == north[x + 1])
}

inline fn is_tight(land: u16, south: Side, north: Side) -> Bool {
  claim result == every x in 0..tile_side { not leaks_at(land, south, north, x) }

  var leaks = 0
  for x in 0..tile_side {
    invariant (leaks == 0) == every done in 0..x { not leaks_at(land, south, north, done) }

    leaks |= leak(land, south, north, x)
  }

  leaks == 0
}

inline fn leak(land: u16, south: Side, north: Side, x: Offset) -> Int {
  claim (result != 0) == leaks_at(land, south, north, x)

  uneven = (south[x] ^ south[x + 1]) | (south[x] ^ north[x]) | (south[x] ^ north[x + 1])
  if has_bit(land, x) { uneven } else { 0 }
}
