// Checks that no water crosses a bank in a file in the first format, as it's opened.

import ../../flow/grid { Marks, Tile, has_bit, tile_side }
import ../../flow/model { Corner }
import ../../flow/stream { Level, Levels }
import ../codes { Damaged }
import ./reading { Index, read_tile }

pub fn check(source: Index) fails Damaged {
  grid = source.grid
  _ = grid.map_jobs((first_band, end_band) => {
    for band in first_band..end_band {
      for column in 0..grid.tiles_across() {
        tile = Tile { grid, x: column * tile_side, y: band * tile_side }
        if not source.is_repeat(tile) { check_tile(source, tile) }
      }
    }
  })
}

// Checks the cells that are northeast of a tile's corners.
fn check_tile(source: Index, tile: Tile) fails Damaged {
  proved require tile.grid == source.grid

  land = land_of(source, tile)
  if land.all(row => row == 0) { return }

  block = read_block(source, tile, with_east: land.any(row => has_bit(row, tile_side - 1)))
  for y, row in land {
    for x in 0..tile_side {
      if not has_bit(row, x) { continue }
      level = level_in(block, x, y)
      is_flat = level_in(block, x + 1, y) == level
        and level_in(block, x, y + 1) == level
        and level_in(block, x + 1, y + 1) == level
      if not is_flat { fail :malformed }
    }
  }
}

// A cell's terrain comes from the tile that has its northwest corner, as it does in `decompress`.
fn land_of(source: Index, tile: Tile) -> Marks fails Damaged {
  proved require tile.grid == source.grid

  in_grid = u16((1 << min(tile.grid.width - tile.x, tile_side)) - 1)
  rows = min(tile.grid.height - tile.y, tile_side)
  grounds = [source.ground(tile), source.ground(Tile { ..tile, y: tile.y + rows })]
  var land: Marks = [0; tile_side]
  for y in 0..rows {
    land[y] = u16.wrap(grounds[(y + 1) / tile_side].land[(y + 1) % tile_side] >> 1) & in_grid
  }

  land
}

// The levels of a tile, of the one to its east, and of the first row of those to their north.
type Block = [[Levels; 2]; 2]

fn read_block(source: Index, first: Tile, with_east: Bool) -> Block fails Damaged {
  var block: Block = [[[[0; tile_side]; tile_side]; 2]; 2]
  for north in 0..2 {
    for east in 0..1 + Int(with_east) {
      corner = Corner { x: first.x + east * tile_side, y: first.y + north * tile_side }
      if not source.grid.has(corner) { continue }
      tile = source.grid.tile_of(corner)
      _ = read_tile(source, tile, if north == 0 { tile.rows() } else { 1 }, edit block[north][east])
    }
  }

  block
}

inline fn level_in(block: Block, x: Size, y: Size) -> Level {
  block[y / tile_side][x / tile_side][y % tile_side][x % tile_side]
}
