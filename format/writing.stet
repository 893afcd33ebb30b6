// Writes a file in the second format. Each band, or row of tiles, is checked and packed by itself,
// so the bands are shared among the cores.

import ../flow/grid { Grid, Position, Tile, tile_side }
import ../flow/model { Model }
import ../flow/stream { Steps }
import ./container { Batch }
import ./packing { Packer, Sketch, write_dry }
import ./survey { Amount, Unsound, amount, blank_sketch, check_still, find_dry_tiles }

// How many wet tiles are surveyed together. Their sketches have to fit in the cache.
const sketch_count = 64

pub fn write(model: Model, grid: Grid, steps: Steps) -> List<u8> fails Unsound {
  proved require grid.fits(model)

  first_levels = first_levels_of(model)
  batches = grid.map_jobs((first_band, end_band) => {
    var batch = Batch.new()
    var packer = Packer.new(steps)
    var sketches = List.filled(min(grid.tiles_across(), sketch_count), blank_sketch())
    for band in first_band..end_band {
      write_band(
        model,
        grid,
        band * tile_side,
        first_levels.get(band) else panic("each band has a first level"),
        edit packer,
        edit sketches,
        edit batch,
      )
    }

    batch
  })

  container.join(:second, grid, steps, batches)
}

// Returns the level of each band's first corner, on the west rim.
fn first_levels_of(model: Model) -> List<Amount> fails Unsound {
  proved require model.has_right_shape()
  claim if succeeds { result.size == model.height() / tile_side + 1 }

  var levels: List<Amount> = [0], level: Amount = 0
  for y, flows in model.eastward {
    invariant levels.size == y / tile_side + 1

    level = amount(level + amount(flows[0]))
    if y % tile_side == tile_side - 1 { levels.push(level) }
  }

  levels
}

fn write_band(
  model: Model,
  grid: Grid,
  y: Position,
  first_level: Amount,
  edit packer: Packer,
  edit sketches: [Sketch],
  edit batch: Batch,
) fails Unsound {
  proved require grid.fits(model) and y <= grid.height and sketches.size > 0

  north = min(y + tile_side, grid.height)
  is_dry = find_dry_tiles(model.terrain[y..north], grid.width)
  var column = 0, level = first_level
  while column < grid.tiles_across() {
    x = column * tile_side
    dry_count = is_dry[column..].find(false) else (is_dry.size - column)
    if dry_count > 0 {
      check_still(model, Tile { grid, x, y }, dry_count)
      batch.add(dry_count, (edit out) => write_dry(edit out, level))
      column += dry_count
    } else {
      count = min(is_dry[column..].find(true) else (grid.tiles_across() - column), sketches.size)
      level = survey.survey(model, Tile { grid, x, y }, level, edit sketches[..count])
      for sketch in sketches[..count] { batch.add(1, (edit out) => packer.write(edit out, sketch)) }
      column += count
    }
  }
}
