// Writes a file in the first format. It takes the levels from the model's file in the second, where
// they have been checked and rounded.

import ../../flow/grid { Tile, tile_side }
import ../../flow/model { Model }
import ../../flow/stream { Levels, Steps }
import ../container { Batch, Container }
import ../index { Index }
import ./ground { Ground }
import ./packing

pub fn write(model: Model, steps: Steps, quick: [u8]) -> List<u8> {
  rounded = Index.of(Container.open(quick) catch _ { unreadable() })
  batches = rounded.grid.map_jobs(
    (first_band, end_band) => write_bands(model, steps, rounded, first_band, end_band)
  )
  container.join(:first, rounded.grid, steps, [container.merged(batches)])
}

fn write_bands(model: Model, steps: Steps, rounded: Index, first: Size, end: Size) -> Batch {
  grid = rounded.grid
  var batch = Batch.new()
  for band in first..end {
    for column in 0..grid.tiles_across() {
      tile = Tile { grid, x: column * tile_side, y: band * tile_side }
      batch.add(1, write_tile(model, steps, rounded, tile))
    }
  }

  batch
}

simd fn write_tile(model: Model, steps: Steps, rounded: Index, tile: Tile) -> List<u8> {
  ground = Ground.of(model, tile)
  var levels: Levels =
    [[rounded.level(tile.x, tile.y) catch _ { unreadable() }; tile_side]; tile_side]
  if ground.uniform != :land {
    for y in 0..tile.rows() {
      rounded.read_row(tile.x, tile.y + y, edit levels[y]) catch _ { unreadable() }
    }
  }

  packing.pack(tile, ground, steps, levels)
}

fn unreadable() -> never { panic("a file that was just written can be read") }
