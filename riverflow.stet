// Compresses modeled river currents, so that the decoded flow never creates or loses water.
//
// Rounding each flow would leave cells that don't balance. So this rounds the stream function,
// which has one level for each corner, and whose differences balance whatever the levels are.
// Corners on land and on the grid's rim aren't rounded.

pub module

must only panic explicitly

import system
import cursor/low_bits { Writer }
import ./flow/grid { Grid, Span, Tile, tile_side }
import ./flow/model
import ./flow/stream { Level, Levels }
import ./format/codes
import ./format/container { Batch, Container }
import ./format/queries
import ./format/version_1/ground { Ground }
import ./format/version_1/tiles
import ./format/version_1/reading as version_1

pub const max_flow = model.max_flow

pub type Model = model.Model
pub type Terrain = model.Terrain
pub type Cell = model.Cell
pub type Corner = model.Corner
pub type Current = model.Current
pub type Step = stream.Step
pub type Steps = stream.Steps
pub type Refusal = model.Refusal
pub type Damaged = codes.Damaged

// Packs a model into bytes for `Packed.open`, or refuses it and names a cell that's at fault.
pub fn compress(river: Model, steps: Steps) -> List<u8> fails Refusal {
  claim if succeeds { river.is_watertight() }

  // Nobody is sent to mend a cell that has nothing wrong with it.
  claim if fails :unbalanced(cell, _) { river.is_unbalanced_at(cell) }
  claim if fails :crosses_bank(cell) { river.floods(cell) }

  river.validate()
  width = grid.Extent.of(river.width()) else fail :wrong_shape
  height = grid.Extent.of(river.height()) else fail :wrong_shape
  size = Grid { width, height }

  var batch = Batch.new(), levels: Levels = [[0; tile_side]; tile_side]
  west_rim = stream.west_rim_levels(river)
  for y in 0..=height by tile_side {
    row = stream.row_levels(river, y, west_rim[y])
    for x in 0..=width by tile_side {
      tile = Tile { grid: size, x, y }
      around = Ground.of(river.terrain, tile)
      var writer = Writer.new()
      if around.uniform == :land {
        tiles.write_dry(edit writer, row[x])
      } else {
        stream.fill_tile(river, tile, row, edit levels)
        tiles.write(edit writer, tile, around, steps, levels)
      }

      bytes = writer.finish()
      batch.add(1, (edit out) => out.extend(bytes))
    }
  }

  container.join(:first, size, steps, [batch])
}

// A compressed model, which answers questions without being decompressed.
pub type Packed { container: Container }

// Tests the checksum and reads the directory, but decodes no flows.
pub fn Packed.open(bytes: [u8]) -> Packed fails Damaged {
  claim never panics

  Packed { container: Container.open(bytes) }
}

pub fn Packed.width(self) -> Int { @container.grid.width }

pub fn Packed.height(self) -> Int { @container.grid.height }

pub fn Packed.steps(self) -> Steps { @container.steps }

// A cell or a corner that the grid doesn't have.
pub data OutsideGrid { x: Int, y: Int }

pub OutsideGrid is Shown {
  fn text(self) -> Text { "({@x}, {@y}) is outside the grid" }
}

// Returns the flows across a cell's four edges. It decodes only the tiles that hold its corners.
pub fn Packed.current(self, cell: Cell) -> Current fails OutsideGrid | Damaged {
  claim if succeeds { result.balances() }
  claim never panics

  size = @container.grid
  Cell { x, y } = cell
  if not (0 <= x < size.width and 0 <= y < size.height) { fail OutsideGrid { x, y } }

  match @container.version {
    :first => version_1.current(@container, Corner { x, y })
    :second => queries.current(@container, x, y)
  }
}

// Returns how much water passes between two corners, by any path that joins them. It's positive if,
// as you look downstream, `left` is on your left. Its cost doesn't depend on how far apart they
// are.
pub fn Packed.discharge(self, left: Corner, right: Corner) -> Int fails OutsideGrid | Damaged {
  claim never panics

  @level(left) - @level(right)
}

fn Packed.level(self, corner: Corner) -> Level fails OutsideGrid | Damaged {
  Corner { x, y } = corner
  if not @container.grid.has(corner) { fail OutsideGrid { x, y } }

  match @container.version {
    :first => version_1.level(@container, corner)
    :second => queries.level(@container, x, y)
  }
}

// The model would take `needed` bytes.
pub data OverLimit { needed: i128, limit: Size }

pub OverLimit is Shown {
  fn text(self) -> Text {
    "the model would take {@needed} bytes, and decompress's limit is {@limit}"
  }
}

// A cell has a terrain and two flows, and a row has three lists and the flow across the east rim.
const bytes_per_cell = 17
const bytes_per_row = 80

// Decodes the whole model. One bit can stand for 256 cells, so for bytes that you don't trust, pass
// a `limit` on the model's size in bytes.
pub fn Packed.decompress(self, limit: Size = system.default_decode_limit) -> Model
    fails Damaged | OverLimit {
  claim if succeeds { result.is_watertight() }
  claim never panics

  size = @container.grid
  needed = i128(size.width * bytes_per_cell + bytes_per_row) * size.height
  if needed > limit { fail OverLimit { needed, limit } }

  version_1.decompress(@container)
}
