// How much memory an open file and a decoded model take, for comparing with a caller's limit.

part proofs/memory

import ./grid { Grid, tile_side }
import ./model { Model }
import ./sheets { Sheet }

// An open file keeps this much for each tile, as well as its bytes. Version 1 keeps less.
const bytes_per_tile = 32

pub spec fn size_when_open(bytes: [u8], river: Model) -> Int {
  bytes.size + bytes_per_tile * (river.width() / tile_side + 1) * (river.height() / tile_side + 1)
}

pub inline fn opened_size(file_size: Size, size: Grid) -> i128 {
  i128(file_size + bytes_per_tile * size.tile_count())
}

// The memory that a model's rows take. A list takes 24 bytes, a terrain 1 and a flow 8.
pub spec fn size_in_bytes(river: Model) -> Int {
  size_of_rows(river.terrain, 1)
    + size_of_rows(river.eastward, 8)
    + size_of_rows(river.northward, 8)
}

spec fn size_of_rows<T>(rows: [List<T>], item_size: Int) -> Int {
  rows.sum(row => 24 + item_size * row.size)
}

// A cell has a terrain and two flows, and a row has three lists and the flow across the east rim.
const bytes_per_cell = 17
const bytes_per_row = 80

// With many more cells than this, a model's size in bytes wouldn't fit in an i128.
pub const most_cells = i128(1) << 122

// What a decoded model will take. The north rim has no cells, but has one more list of flows.
pub fn model_size(width: Int, height: Int) -> i128 {
  proved require width > 0 and height > 0 and i128(width) * height <= most_cells

  i128(width) * height * bytes_per_cell + i128(height) * bytes_per_row + 24 + 8 * i128(width)
}

pub fn decoded_size(size: Grid) -> i128 { model_size(size.width, size.height) }

pub spec fn sheet_size(sheet: Sheet) -> Int {
  Sheet { width, height, .. } = sheet
  height * (24 + width) + height * (24 + 8 * (width + 1)) + (height + 1) * (24 + 8 * width)
}
