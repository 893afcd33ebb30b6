// Compresses modeled river currents, so that the decoded flow never creates or loses water.
//
// Rounding each flow would leave cells that don't balance. So this rounds the stream function,
// which has one level for each corner, and whose differences balance whatever the levels are.
// Corners on land and on the grid's rim aren't rounded.

pub module

must only panic explicitly

part laws, proofs/answers, proofs/closeness

import system
import ./balancing/edges
import ./balancing/leak
import ./balancing/mending { is_balancing }
import ./balancing/report
import ./flow/grid { Grid }
import ./flow/memory {
  decoded_size, model_size, most_cells, opened_size, sheet_size, size_in_bytes, size_of_a_model,
  size_when_open,
}
import ./flow/model
import ./flow/sheets
import ./flow/rounded_model {
  is_rounded, is_rounded_current, is_rounded_eastward, is_rounded_northward, level_is_rounded,
  only_one_is_rounded, rounded_level,
}
import ./flow/stream { Level }
import ./format/banks
import ./format/codes
import ./format/container { Envelope }
import ./format/contents { Contents }
import ./format/decoding
import ./format/index { Index }
import ./format/round_trip
import ./format/unpacking
import ./format/version_1/banks as version_1_banks
import ./format/version_1/reading as version_1
import ./format/version_1/round_trip as version_1_round_trip
import ./format/version_1/writing as version_1_writing
import ./format/writing

pub const max_flow = model.max_flow

pub type Model = model.Model
pub type Terrain = model.Terrain
pub type Cell = model.Cell
pub type Corner = model.Corner
pub type Current = model.Current
pub type Step = stream.Step
pub type Steps = stream.Steps
pub type Refusal = model.Refusal
pub type Damaged = codes.Damaged
pub type Tolerance = edges.Tolerance
pub type Balanced = mending.Balanced
pub type Report = report.Report
pub type Leak = leak.Leak
pub type Sheet = sheets.Sheet
pub type SheetRefusal = sheets.SheetRefusal

// Returns a model that `compress` accepts, in which no flow is further than `tolerance` from the
// given one. Flows across the rim change as little as they can. If there's no such model, it fails
// with a `Leak` that shows why.
pub fn balance(river: Model, tolerance: Tolerance) -> Balanced fails Refusal | Leak {
  claim if succeeds { is_balancing(result.model, river, tolerance) }
  claim if succeeds { report.describes(result.report, result.model, river) }
  claim if succeeds { mending.has_least_rim_change(result.model, river, tolerance) }

  // This is just when `compress` succeeds.
  claim if succeeds {
    has_usable_shape(result.model) and stream.is_acceptable(result.model)
  }

  // Each refusal is true, and is only given if there's no earlier one to give.
  claim (fails :wrong_shape) == not has_usable_shape(river)
  claim if fails :crosses_bank(cell) {
    mending.floods_beyond(river, cell, tolerance)
      and mending.has_no_bad_flow_before(river, cell, tolerance)
  }

  claim if succeeds or fails Leak(_) { mending.has_no_bad_flow(river, tolerance) }
  claim if fails Leak(found) {
    leak.describes(found, river) and leak.exceeds(found, tolerance)
  }

  claim if fails :too_large(cell) {
    if mending.has_no_bad_flow(river, tolerance) {
      any found: Model {
        is_balancing(found, river, tolerance) and is_too_large_at(found, cell)
      }
    } else {
      river.has_large_flow(cell) and mending.has_no_bad_flow_before(river, cell, tolerance)
    }
  }

  claim never (fails :unbalanced(_, _))

  _ = grid_of(river)
  mending.validate_flows(river, tolerance)
  balanced = mending.mend(river, tolerance)
  balanced.model.validate()
  stream.validate_levels(balanced.model)
  balanced
}

// Both kinds of file give the same answers. A small one is never larger than a quick one, but is
// slower to write, and usually to read.
pub type Preference = quick | small

// Packs a model into bytes for `Packed.open`, or refuses it and names a cell that's at fault.
pub fn compress(river: Model, steps: Steps, prefer: Preference = :quick) -> List<u8> fails Refusal {
  claim if succeeds { river.is_watertight() and is_packing(result, river, steps) }
  claim if succeeds and prefer is :quick { round_trip.is_packing(result, river, steps) }

  // A watertight model is only refused if it's too large.
  claim succeeds == (has_usable_shape(river) and stream.is_acceptable(river))

  // Nobody is sent to mend a cell that has nothing wrong with it.
  claim if fails :unbalanced(cell, surplus) {
    river.is_unbalanced_at(cell)
      and river.has_surplus(cell, surplus)
      and river.is_sound_before(cell)
  }

  claim if fails :crosses_bank(cell) { river.floods(cell) and river.is_sound_before(cell) }
  claim if fails :too_large(cell) { is_too_large_at(river, cell) }
  claim (fails :wrong_shape) == not has_usable_shape(river)

  size = grid_of(river)
  quick = writing.write(river, size, steps) catch _ {
    river.validate()
    stream.validate_levels(river)
    checks_disagree()
  }

  match prefer {
    :quick => quick
    :small => smallest(river, steps, quick)
  }
}

// A compressed model, which answers questions without being decompressed.
pub type Packed { grid: Grid, rounded_by: Steps, contents: Contents }
  claim @grid == @contents.grid()
  // No water crosses a bank, so neither a query nor `decompress` has to check that.
  claim @contents is not :second(tiles) or tiles.holds_banks()

// The result of `open`, `decompress` or `decompress_sheet` would take `needed` bytes.
pub data OverLimit { needed: i128, limit: Size }

pub OverLimit is Shown {
  fn text(self) -> Text {
    "this river flow would take {@needed} bytes of memory, and `limit` is {@limit}"
  }
}

// Tests the checksum, reads the directory, and checks that no water crosses a bank. A tile can take
// just one bit of a file, so for bytes that you don't trust, pass a `limit` on the result's size in
// bytes.
pub fn Packed.open(bytes: [u8], limit: Size = system.default_decode_limit) -> Packed
    fails Damaged | OverLimit {
  claim if succeeds { container.has_checksum(bytes) }
  claim every river: Model {
    every steps: Steps {
      if is_packing(bytes, river, steps) {
        if size_when_open(bytes, river) > limit {
          fails OverLimit
        } else {
          succeeds
            and result.is_rounding_of(river, steps)
            and (result.contents is :second(_)) == round_trip.is_packing(bytes, river, steps)
        }
      }
    }
  }

  claim never panics
  claim terminates

  envelope = Envelope.of(bytes)
  needed = opened_size(bytes.size, envelope.grid)
  if needed > limit { fail OverLimit { needed, limit } }

  file = envelope.open()
  contents: Contents = match file.version {
    :first => {
      tiles = version_1.Index.of(file)
      version_1_banks.check(tiles)
      :first(tiles)
    }
    :second => {
      tiles = Index.of(file)
      proof round_trip.any_model_is_found(file, tiles)
      banks.check(tiles)
      :second(tiles)
    }
  }

  Packed { grid: file.grid, rounded_by: file.steps, contents }
}

pub fn Packed.width(self) -> Int { @grid.width }

pub fn Packed.height(self) -> Int { @grid.height }

pub fn Packed.steps(self) -> Steps { @rounded_by }

// A cell or a corner that the grid doesn't have.
pub data OutsideGrid { x: Int, y: Int }

pub OutsideGrid is Shown {
  fn text(self) -> Text { "({@x}, {@y}) is outside the grid" }
}

// Returns the flows across a cell's four edges.
pub inline fn Packed.current(self, cell: Cell) -> Current fails OutsideGrid | Damaged {
  claim if succeeds { result.balances() }

  // No water crosses a bank, even in a forged file that `decompress` would refuse.
  claim if succeeds and @contents is :second(tiles) and tiles.terrain_at(cell.x, cell.y) == :land {
    result.is_still()
  }

  claim never panics

  size = @grid
  Cell { x, y } = cell
  if not (0 <= x < size.width and 0 <= y < size.height) { fail OutsideGrid { x, y } }

  match @contents {
    :first(tiles) => version_1.current(tiles, Corner { x, y })
    :second(tiles) => tiles.current(x, y)
  }
}

// Returns how much water passes between two corners, by any path that joins them. It's positive if,
// as you look downstream, `left` is on your left. Its cost doesn't depend on how far apart they
// are.
pub inline fn Packed.discharge(self, left: Corner, right: Corner) -> Int
    fails OutsideGrid | Damaged {
  claim never panics

  @level(left) - @level(right)
}

// Decodes the whole model. One bit can stand for 256 cells, so for bytes that you don't trust, pass
// a `limit` on the model's size in bytes.
pub fn Packed.decompress(self, limit: Size = system.default_decode_limit) -> Model
    fails Damaged | OverLimit {
  claim if succeeds { result.is_watertight() }
  claim if succeeds { decoded_size(@grid) == size_in_bytes(result) <= limit } by {
    size_of_a_model(result)
  }

  claim if succeeds and @contents is :second(tiles) { decoding.is_decoding(tiles, result) }
  claim every river: Model {
    if @is_rounding_of(river, @rounded_by) {
      fails OverLimit or (succeeds and is_rounded(result, river, @rounded_by))
    }
  } by {
    if succeeds and @contents is :second(tiles) {
      decoding_is_rounded(tiles, result, river, @rounded_by)
    }
  }

  claim if @contents is :second(tiles) and tiles.is_readable() { succeeds or fails OverLimit }
  claim (fails OverLimit) == (decoded_size(@grid) > limit)
  claim never panics

  needed = decoded_size(@grid)
  if needed > limit { fail OverLimit { needed, limit } }

  match @contents {
    :first(tiles) => version_1.decompress(tiles)
    :second(tiles) => {
      decoded = unpacking.decompress(tiles)
      proof decoding.decoding_is_watertight(tiles, decoded)
      decoded
    }
  }
}

// Decodes one sheet, as a model whose cell (0, 0) is the sheet's southwest cell. What hangs over
// the grid is dry land, so the sheet is refused if water crosses the rim there. It only reads the
// tiles that the sheet touches. `limit` is on the model's size in bytes, overhang included.
pub fn Packed.decompress_sheet(
  self,
  sheet: Sheet,
  limit: Size = system.default_decode_limit,
) -> Model fails SheetRefusal | OverLimit | Damaged {
  claim if succeeds { result.is_watertight() and sheets.has_size_of(result, sheet) }
  claim if succeeds { sheet_size(sheet) == size_in_bytes(result) <= limit } by {
    size_of_a_model(result)
  }

  // Each of these refusals is given just when it applies, and there's no earlier one to give.
  spec is_on_grid = not sheets.is_empty(sheet) and not sheets.is_off(sheet, @grid)
  claim (fails :empty) == sheets.is_empty(sheet)
  claim (fails :empty or fails :off_grid) == not is_on_grid
  claim (fails :too_many_cells) == (is_on_grid and sheet.width * sheet.height > 1 << 122)
  claim (fails :too_many_cells or fails OverLimit) == (is_on_grid and sheet_size(sheet) > limit)
  claim if fails OverLimit(over) { over.needed == sheet_size(sheet) and over.limit == limit }

  claim every whole: Model {
    if @contents.decodes_to(whole) {
      (if succeeds { sheets.is_cut_from(result, sheet, whole) })
        and (if @contents.is_readable() { not (fails Damaged) })
        and if fails :flooded_overhang(cell) {
          sheets.has(sheet, cell.x, cell.y) and sheets.spills_into(whole, cell.x, cell.y)
        }
    }
  }

  claim never panics

  region = sheets.region_of(sheet, @grid)
  if i128(sheet.width) * sheet.height > most_cells { fail SheetRefusal.too_many_cells }
  needed = model_size(sheet.width, sheet.height)
  if needed > limit { fail OverLimit { needed, limit } }

  found = @contents.excerpt(region)
  drawn = sheets.draw(sheet, found) catch Cell(flooded) {
    prove every whole: Model {
      if @contents.decodes_to(whole) { sheets.spills_into(whole, flooded.x, flooded.y) }
    } by {
      sheets.flood_is_a_spill(flooded, sheet, found, whole, @contents.datum())
    }

    // `open` has checked the file's own banks, but that's only proved for version 2.
    if region.has(flooded.x, flooded.y) { fail Damaged.malformed }
    fail SheetRefusal.flooded_overhang(flooded)
  }

  prove every whole: Model {
    if @contents.decodes_to(whole) { sheets.is_cut_from(drawn, sheet, whole) }
  } by {
    sheets.drawing_is_cut(drawn, sheet, found, whole, @contents.datum())
  }

  drawn
}

// The rest of this file is private.

// The first format is usually the smaller, but not for a broad and smooth river.
fn smallest(river: Model, steps: Steps, take quick: List<u8>) -> List<u8> {
  proved require round_trip.is_packing(quick, river, steps)
  claim is_packing(result, river, steps) and result.size <= quick.size

  rewritten = version_1_writing.write(river, steps, quick)
  if rewritten.size < quick.size { rewritten } else { quick }
}

spec fn is_packing(bytes: [u8], river: Model, steps: Steps) -> Bool {
  version_1_round_trip.is_packing(bytes, river, steps) or round_trip.is_packing(bytes, river, steps)
}

spec fn has_usable_shape(river: Model) -> Bool {
  river.has_right_shape() and river.width() < 1 << 32 and river.height() < 1 << 32
}

// Whether that's the first cell with a flow over max_flow, or else with such a discharge.
spec fn is_too_large_at(river: Model, cell: Cell) -> Bool {
  (river.has_large_flow(cell) and river.is_sound_before(cell))
    or (river.has_sound_cells() and stream.is_first_with_large_level(river, cell))
}

fn grid_of(river: Model) -> Grid fails Refusal {
  if not river.has_right_shape() { fail :wrong_shape }
  width = grid.Extent.of(river.width()) else fail :wrong_shape
  height = grid.Extent.of(river.height()) else fail :wrong_shape
  Grid { width, height }
}

// No caller can meet this condition, so it's proved that the plain checks find a fault whenever the
// quick ones do.
fn checks_disagree() -> never {
  proved require false

  panic("a model that's unsound has a fault")
}

inline fn Packed.level(self, corner: Corner) -> Level fails OutsideGrid | Damaged {
  Corner { x, y } = corner
  if not @grid.has(corner) { fail OutsideGrid { x, y } }

  match @contents {
    :first(tiles) => version_1.level(tiles, corner)
    :second(tiles) => tiles.level(x, y)
  }
}

spec fn Packed.is_rounding_of(self, river: Model, steps: Steps) -> Bool {
  @rounded_by == steps and match @contents {
    :first(tiles) => tiles.is_rounding(river) and tiles.steps == steps
    :second(tiles) => round_trip.is_rounding(tiles, river, steps)
  }
}
