// Checks that no water crosses a bank in a file in the first format, as it's opened. A tile gives a
// land cell's corners one level, but only those of them that it holds.

import ../../flow/grid { Tile, tile_side }
import ../../flow/model { Corner }
import ../../flow/stream { Level, Levels }
import ../codes { Damaged }
import ./reading { Index, read_tile }

pub fn check(source: Index) fails Damaged {
  grid = source.grid
  _ = grid.map_jobs((first_band, end_band) => {
    for band in first_band..end_band {
      for column in 0..grid.tiles_across() {
        tile = Tile { grid, x: column * tile_side, y: band * tile_side }
        if not source.is_repeat(tile) { check_tile(source, tile) }
      }
    }
  })
}

// Checks the cells that are northeast of a tile's corners.
fn check_tile(source: Index, tile: Tile) fails Damaged {
  proved require tile.grid == source.grid

  columns = min(tile.grid.width - tile.x, tile_side)
  rows = min(tile.grid.height - tile.y, tile_side)

  // A cell's terrain comes from the tile that has its northwest corner, as it does in `decompress`.
  grounds = [source.ground(tile), source.ground(Tile { ..tile, y: tile.y + rows })]
  if grounds.all(around => around.land.all(row => row == 0)) { return }

  block = read_block(source, tile)
  for y in 0..rows {
    for x in 0..columns {
      if grounds[(y + 1) / tile_side].terrain(x, (y + 1) % tile_side) is not :land { continue }
      level = level_in(block, x, y)
      is_flat = level_in(block, x + 1, y) == level
        and level_in(block, x, y + 1) == level
        and level_in(block, x + 1, y + 1) == level
      if not is_flat { fail :malformed }
    }
  }
}

// The levels of a tile, and of those to its east, north and northeast.
type Block = [[Levels; 2]; 2]

fn read_block(source: Index, first: Tile) -> Block fails Damaged {
  var block: Block = [[[[0; tile_side]; tile_side]; 2]; 2]
  for north in 0..2 {
    for east in 0..2 {
      corner = Corner { x: first.x + east * tile_side, y: first.y + north * tile_side }
      if not source.grid.has(corner) { continue }
      tile = source.grid.tile_of(corner)
      _ = read_tile(source, tile, tile.rows(), edit block[north][east])
    }
  }

  block
}

inline fn level_in(block: Block, x: Size, y: Size) -> Level {
  block[y / tile_side][x / tile_side][y % tile_side][x % tile_side]
}
