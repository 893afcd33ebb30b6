// Writes a file in the first format. It takes the levels from the model's file in the second, where
// they have been checked and rounded.

part proofs/writing

import ../../flow/grid { Grid, Tile, tile_side }
import ../../flow/model { Model }
import ../../flow/rounded_model { rounded_level }
import ../../flow/stream { Levels, Steps }
import ../container { Batch, Container, all_tiles }
import ../index { Index }
import ../round_trip as second { is_rounding }
import ./ground { Ground }
import ./packing
import ./round_trip { are_tiles, is_packing, is_tile }

pub fn write(model: Model, steps: Steps, quick: [u8]) -> List<u8> {
  proved require second.is_packing(quick, model, steps)
  claim is_packing(result, model, steps)

  file = Container.open(quick) catch _ { unreadable() }
  rounded = Index.of(file)
  proof second.any_model_is_found(file, rounded)
  write_from(model, steps, rounded)
}

fn write_from(model: Model, steps: Steps, rounded: Index) -> List<u8> {
  proved require is_rounding(rounded, model, steps)
  claim is_packing(result, model, steps)

  grid = rounded.grid
  batches = grid.map_jobs(
    (first_band, end_band) => write_bands(model, steps, rounded, first_band, end_band)
  )
  proof batches_have_the_tiles(model, steps, grid, batches, batches.size)
  container.join(:first, grid, steps, [container.merged(batches)])
}

// Whether a batch has the tiles whose numbers are from `first` up to `end`.
spec fn has_tiles(
  batch: Batch,
  model: Model,
  steps: Steps,
  grid: Grid,
  first: Int,
  end: Int,
) -> Bool {
  opaque

  batch.tile_list().size == end - first and are_tiles(batch.tile_list(), model, steps, grid, first)
}

fn write_bands(model: Model, steps: Steps, rounded: Index, first: Size, end: Size) -> Batch {
  proved require is_rounding(rounded, model, steps) and first <= end <= rounded.grid.band_count()

  spec across = rounded.grid.tiles_across()
  claim has_tiles(result, model, steps, rounded.grid, first * across, end * across)

  grid = rounded.grid
  var batch = Batch.new()
  for band in first..end {
    for column in 0..grid.tiles_across() {
      invariant has_tiles(batch, model, steps, grid, first * across, band * across + column)

      tile = Tile { grid, x: column * tile_side, y: band * tile_side }
      batch.add(1, write_tile(model, steps, rounded, tile))
    }
  }

  batch
}

simd fn write_tile(model: Model, steps: Steps, rounded: Index, tile: Tile) -> List<u8> {
  proved require is_rounding(rounded, model, steps)
    and tile.grid == rounded.grid
    and tile.is_aligned()
  claim 0 < result.size < 1 << 16 and is_tile(result, model, steps, tile.grid, tile.number())

  // The quick file has this corner, so reading it can't fail.
  proof second.corner_is_rounded(rounded, model, steps, tile.x, tile.y)
  ground = Ground.of(model, tile)
  first_level = rounded.level(tile.x, tile.y) catch _ { unreadable() }
  var levels: Levels = [[first_level; tile_side]; tile_side]
  if ground.uniform == :land {
    prove every y in 0..tile.rows() {
      every x in 0..tile.columns() {
        rounded_level(model, steps, tile.x + x, tile.y + y) == first_level
      }
    } by {
      round_trip.dry_tile_is_level(model, steps, tile, ground, x, y)
    }
  } else {
    for y in 0..tile.rows() {
      rounded.read_row(tile.x, tile.y + y, edit levels[y]) catch _ { unreadable() }
    }
  }

  proof round_trip.rounded_levels_suit(model, steps, tile, ground, levels)
  packed = packing.pack(tile, ground, steps, levels)
  proof round_trip.stored_levels_are_the_tile(packed, model, steps, tile, ground, levels)
  packed
}

// No caller can meet this condition, so it's proved that the quick file can always be read.
fn unreadable() -> never {
  proved require false

  panic("a file that was just written can be read")
}
