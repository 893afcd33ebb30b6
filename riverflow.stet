// Compresses modeled river currents, so that the decoded flow never creates or loses water.
//
// Rounding each flow would leave cells that don't balance. So this rounds the stream function,
// which has one level for each corner, and whose differences balance whatever the levels are.
// Corners on land and on the grid's rim aren't rounded.

pub module

must only panic explicitly

import system
import cursor/low_bits { Writer }
import ./flow/grid { Grid, Tile, tile_side }
import ./flow/model
import ./flow/rebuild { Rebuilder }
import ./flow/stream { Level, Levels }
import ./format/codes
import ./format/container { Builder, Container }
import ./format/ground { Ground }
import ./format/tiles

pub type Step = stream.Step

pub const max_flow = model.max_flow

pub type Model = model.Model
pub type Terrain = model.Terrain
pub type Cell = model.Cell
pub type Corner = model.Corner
pub type Current = model.Current
pub type Steps = stream.Steps
pub type Refusal = model.Refusal
pub type Damaged = codes.Damaged

// Packs a model into bytes for `Packed.open`, or refuses it and names a cell that's at fault.
pub fn compress(river: Model, steps: Steps) -> List<u8> fails Refusal {
  river.validate()
  width = grid.Extent.of(river.width()) else fail :wrong_shape
  height = grid.Extent.of(river.height()) else fail :wrong_shape
  size = Grid { width, height }

  var builder = Builder.new(size, steps), levels: Levels = [[0; tile_side]; tile_side]
  west_rim = stream.west_rim_levels(river)
  for y in 0..=height by tile_side {
    row = stream.row_levels(river, y, west_rim[y])
    for x in 0..=width by tile_side {
      tile = Tile { grid: size, x, y }
      stream.fill_tile(river, tile, row, edit levels)
      var writer = Writer.new()
      tiles.write(edit writer, tile, Ground.of(river, tile), steps, levels)
      builder.add(writer.finish())
    }
  }

  builder.finish()
}

// A compressed model, which answers questions without being decompressed.
pub type Packed { container: Container }

// Tests the checksum and reads the directory, but decodes no flows.
pub fn Packed.open(bytes: [u8]) -> Packed fails Damaged {
  Packed { container: Container.open(bytes) }
}

pub fn Packed.width(self) -> Int { @container.grid.width }

pub fn Packed.height(self) -> Int { @container.grid.height }

pub fn Packed.steps(self) -> Steps { @container.steps }

// The model would take `needed` bytes.
pub data OverLimit { needed: i128, limit: Size }

pub OverLimit is Shown {
  fn text(self) -> Text {
    "the model would take {@needed} bytes, and decompress's limit is {@limit}"
  }
}

// A cell has a terrain and two flows, and a row has three lists and the flow across the east rim.
const bytes_per_cell = 17
const bytes_per_row = 80

// Decodes the whole model. One bit can stand for 256 cells, so for bytes that you don't trust, pass
// a `limit` on the model's size in bytes.
pub fn Packed.decompress(self, limit: Size = system.default_decode_limit) -> Model
    fails Damaged | OverLimit {
  size = @container.grid
  needed = i128(size.width * bytes_per_cell + bytes_per_row) * size.height
  if needed > limit { fail OverLimit { needed, limit } }

  var band = Band.new(size)
  band.read(@container, 0)
  var rebuilder = Rebuilder.new(band.levels[0])
  for y in 1..size.height + 1 {
    row = y % tile_side
    if row == 0 { band.read(@container, y) }
    rebuilder.add_row(band.terrain[row][..size.width], band.levels[row]) catch _ {
      fail Damaged.malformed
    }
  }

  rebuilder.finish()
}

// One row of tiles, with each corner's level and the terrain to its southeast.
type Band { levels: List<List<Level>>, terrain: List<List<Terrain>> }

fn Band.new(size: Grid) -> Band {
  rows = min(size.height + 1, tile_side)
  Band {
    levels: List.filled(rows, List.filled(size.width + 1, Level(0))),
    terrain: List.filled(rows, List.filled(size.width + 1, Terrain.land)),
  }
}

fn Band.read(edit self, source: Container, first_y: Int) fails Damaged {
  var levels: Levels = [[0; tile_side]; tile_side]
  for first_x in 0..=source.grid.width by tile_side {
    tile = Tile { grid: source.grid, x: first_x, y: first_y }
    around = tiles.read(source.bytes_from(tile), tile, source.steps, tile.rows(), edit levels)
    end = first_x + tile.columns()
    for y in 0..tile.rows() {
      @levels[y][first_x..end].copy_from(levels[y][..tile.columns()])
      for x, edit terrain in @terrain[y][first_x..end] { terrain = around.terrain(x, y) }
    }
  }
}
