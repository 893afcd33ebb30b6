// Checks that no water crosses a bank in a file in the first format, as it's opened.

part proofs/banks

import ../../flow/grid { Marks, Offset, Tile, has_bit, tile_side }
import ../../flow/model { Corner, Model }
import ../../flow/rounded_model { land_stays_level, rounded_level }
import ../../flow/stream { Level, Levels, Steps, has_levels }
import ../codes { Damaged }
import ./ground { Ground, Row, cell_is_shown }
import ./reading { Index, read_tile }
import ./round_trip { are_rounded }

pub fn check(source: Index) fails Damaged {
  claim if source.is_any_rounding() { succeeds }

  _ = source.grid.map_jobs((first_band, end_band) => check_bands(source, first_band, end_band))
}

fn check_bands(source: Index, first: Size, end: Size) fails Damaged {
  require end <= source.grid.band_count()
  claim if source.is_any_rounding() { succeeds }

  grid = source.grid
  for band in first..end {
    for column in 0..grid.tiles_across() {
      tile = Tile { grid, x: column * tile_side, y: band * tile_side }
      if not source.is_repeat(tile) { check_tile(source, tile) }
    }
  }
}

// Checks the cells that are northeast of a tile's corners.
fn check_tile(source: Index, tile: Tile) fails Damaged {
  proved require tile.grid == source.grid and tile.is_aligned()
  claim if source.is_any_rounding() { succeeds }

  land = land_of(source, tile)
  if land.all(row => row == 0) { return }

  block = read_block(source, tile, with_east: reaches_east(land))
  prove every model: Model {
    if source.is_rounding(model) { is_tight(land, block) }
  } by {
    rounded_block_is_tight(model, source.steps, tile, land, block)
  }

  for y, row in land {
    for x in 0..tile_side {
      if has_bit(row, x) and not is_flat(block, x, y) { fail :malformed }
    }
  }
}

inline fn reaches_east(land: Marks) -> Bool { land.any(row => has_bit(row, tile_side - 1)) }

spec fn is_tight(land: Marks, block: Block) -> Bool {
  every y in 0..tile_side {
    every x in 0..tile_side { not has_bit(land[y], x) or is_flat(block, x, y) }
  }
}

inline fn is_flat(block: Block, x: Offset, y: Offset) -> Bool {
  level = level_in(block, x, y)
  level_in(block, x + 1, y) == level
    and level_in(block, x, y + 1) == level
    and level_in(block, x + 1, y + 1) == level
}

// Whether each cell that's marked is land in the model.
spec fn are_land(land: Marks, model: Model, tile: Tile) -> Bool {
  every y in 0..tile_side { is_land(land[y], model, tile.x, tile.y + y) }
}

spec fn is_land(cells: u16, model: Model, first_x: Int, y: Int) -> Bool {
  opaque

  every x in 0..tile_side {
    not has_bit(cells, x)
      or (model.has(first_x + x, y) and model.ground_at(first_x + x, y) == :land)
  }
}

// Marks the land among the cells that are northeast of a tile's corners.
fn land_of(source: Index, tile: Tile) -> Marks fails Damaged {
  proved require tile.grid == source.grid and tile.is_aligned()
  claim every model: Model {
    if source.is_rounding(model) { succeeds and are_land(result, model, tile) }
  }

  in_grid = u16((1 << min(tile.grid.width - tile.x, tile_side)) - 1)
  around = source.decoded_ground(tile, source.ground(tile))
  var land: Marks = [0; tile_side]
  for y in 0..min(tile.grid.height - tile.y, tile_side) {
    land[y] = u16.wrap(around.land[y + 1] >> 1) & in_grid
    prove every model: Model {
      if source.is_rounding(model) { is_land(land[y], model, tile.x, tile.y + y) }
    } by {
      shown_land_is_land(around, model, tile, y + 1, land[y])
    }
  }

  land
}

// The levels of a tile, of the one to its east, and of the first row of those to their north.
type Block = [[Levels; 2]; 2]

// Whether a block has a model's rounded levels in the tiles before that one.
spec fn has_tiles(
  block: Block,
  model: Model,
  steps: Steps,
  first: Tile,
  with_east: Bool,
  end: (Int, Int),
) -> Bool {
  every north in 0..2 {
    every east in 0..1 + Int(with_east) {
      (north, east) >= end or has_tile(block[north][east], model, steps, first, east, north)
    }
  }
}

spec fn has_tile(
  levels: Levels,
  model: Model,
  steps: Steps,
  first: Tile,
  east: Offset,
  north: Offset,
) -> Bool {
  opaque

  corner = Corner { x: first.x + east * tile_side, y: first.y + north * tile_side }
  if not first.grid.has(corner) { return true }
  tile = first.grid.tile_of(corner)
  are_rounded(levels, model, steps, tile, if north == 0 { tile.rows() } else { 1 })
}

fn read_block(source: Index, first: Tile, with_east: Bool) -> Block fails Damaged {
  proved require first.grid == source.grid
  claim every model: Model {
    if source.is_rounding(model) {
      succeeds and has_tiles(result, model, source.steps, first, with_east, (2, 0))
    }
  }

  var block: Block = [[[[0; tile_side]; tile_side]; 2]; 2]
  for north in 0..2 {
    for east in 0..1 + Int(with_east) {
      invariant every model: Model {
        if source.is_rounding(model) {
          has_tiles(block, model, source.steps, first, with_east, (north, east))
        }
      }

      corner = Corner { x: first.x + east * tile_side, y: first.y + north * tile_side }
      if not source.grid.has(corner) { continue }
      tile = source.grid.tile_of(corner)
      _ = read_tile(source, tile, if north == 0 { tile.rows() } else { 1 }, edit block[north][east])
    }
  }

  block
}

inline fn level_in(block: Block, x: Size, y: Size) -> Level {
  block[y / tile_side][x / tile_side][y % tile_side][x % tile_side]
}
