// Checks that no water crosses a bank in a file in the second format. That's done once, as it's
// opened, since a query can't tell from its own corners whether a whole island has one level.

import ../flow/grid { Position, Tile, has_bit, tile_side }
import ../flow/stream { Level }
import ./codes { Damaged }
import ./index { Index }

pub fn check(source: Index) fails Damaged {
  _ = source.grid.map_jobs((first_band, end_band) => {
    for band in first_band..end_band { check_band(source, band * tile_side) }
  })
}

simd fn check_band(source: Index, y: Position) fails Damaged {
  proved require y <= source.grid.height

  for column in 0..source.grid.tiles_across() {
    tile = Tile { grid: source.grid, x: column * tile_side, y }
    if not source.is_repeat(tile) { check_tile(source, tile) }
  }
}

// The levels along one side of a tile's row of cells. The last is from the next tile.
type Side = [Level; tile_side + 1]

inline fn check_tile(source: Index, tile: Tile) fails Damaged {
  proved require tile.grid == source.grid

  cover = source.cover(tile)
  in_grid = u16((1 << min(source.grid.width - tile.x, tile_side)) - 1)
  for y in 0..min(source.grid.height - tile.y, tile_side) {
    land = cover.land[y] & in_grid
    if land == 0 { continue }
    south = read_side(source, tile.x, tile.y + y)
    north = read_side(source, tile.x, tile.y + y + 1)
    if leaks(land, south, north) { fail :malformed }
  }
}

inline fn read_side(source: Index, x: Position, y: Position) -> Side fails Damaged {
  proved require x <= source.grid.width and y <= source.grid.height

  var side: Side = [0; tile_side + 1]
  source.read_row(x, y, edit side[..tile_side])
  if x + tile_side <= source.grid.width { side[tile_side] = source.level(x + tile_side, y) }
  side
}

inline fn leaks(land: u16, south: Side, north: Side) -> Bool {
  var found = 0
  for x in 0..tile_side {
    uneven = (south[x] ^ south[x + 1]) | (south[x] ^ north[x]) | (south[x] ^ north[x + 1])
    found |= if has_bit(land, x) { uneven } else { 0 }
  }

  found != 0
}
