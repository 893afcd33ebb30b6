// Reads a tile of the second format. Its codes all have the same width, so any corner's level can
// be read without reading the others. Its numbers are little-endian, and have these sizes in bytes:
//
//   narrow  wide
//   1       1     the width of a code in bits, plus 128 if the tile is wide
//   1       1     how many exact levels it has
//   2       8     the unit
//   none    8     the base, which is signed, as are the numbers below
//   2 each  6     the Surface's terms xx, xy and yy
//   3 each  6     its terms x and y
//   5       6     its term one
//   4 each  8     the exact levels, which are those of its land and of the grid's rim
//
// Then come 16 codes for each of its rows of corners, lowest bit first, and then its Cover. The
// first codes stand for the exact levels. Any other means (base + surface + code) units.

import ../flow/grid { Offset, Span, tile_side }
import ../flow/stream { Level, Step }
import ./codes { Damaged }
import ./cover { Cover, all_land }
import ./surface { Surface, Term }

pub const wide_flag = 128
pub const max_narrow_width = 16
const narrow_header_size = 21
const wide_header_size = 54

// A tile is read through a window of this many bytes from its start. That has room for any header,
// exact levels and codes, so nothing in a tile can send a reader outside it.
pub const window_size = wide_header_size + 8 * 255 + 8 * tile_side * tile_side + 8

pub inline fn level(window: [u8], x: Offset, y: Offset) -> Level fails Damaged {
  require window.size == window_size

  if is_narrow(window) { Narrow.of(window).level(x, y) } else { Wide.of(window).level(x, y) }
}

// Reads the levels of a whole row of corners.
pub inline fn read_row(window: [u8], y: Offset, edit levels: [Level]) fails Damaged {
  require window.size == window_size and levels.size == tile_side

  if is_narrow(window) {
    Narrow.of(window).read_row(y, edit levels)
  } else {
    Wide.of(window).read_row(y, edit levels)
  }
}

// Returns a tile's level if it's written as dry land is, with one level and no water.
pub fn dry_level(window: [u8], rows: Span) -> Level? fails Damaged {
  require window.size == window_size

  if window[0] % wide_flag != 0 or window[1] == 0 { return none }
  if cover_of(window, rows).land == all_land.land { level(window, 0, 0) } else { none }
}

pub inline fn cover_of(window: [u8], rows: Span) -> Cover fails Damaged {
  require window.size == window_size

  start = if is_narrow(window) {
    Narrow.of(window).row_start(rows)
  } else {
    Wide.of(window).row_start(rows)
  }

  Cover.read(window, start)
}

pub inline fn is_narrow(window: [u8]) -> Bool {
  require window.size == window_size

  window[0] <= max_narrow_width
}

type NarrowCode = Int where 0 <= it < 1 << max_narrow_width

// A tile whose numbers are too small for any level to be out of range.
pub data Narrow { window: [u8], width: Size, exact_count: u8, unit: u16, surface: Surface }

pub inline fn Narrow.of(window: [u8]) -> Narrow {
  require window.size == window_size and is_narrow(window)

  Narrow {
    window,
    width: window[0],
    exact_count: window[1],
    unit: window.load_le16(2),
    surface: Surface {
      xx: i16.wrap(window.load_le16(4)),
      xy: i16.wrap(window.load_le16(6)),
      yy: i16.wrap(window.load_le16(8)),
      x: i32.wrap(window.load_le32(9)) >> 8,
      y: i32.wrap(window.load_le32(12)) >> 8,
      one: Int.wrap(window.load_le64(13)) >> 24,
    },
  }
}

inline fn Narrow.row_start(self, y: Size) -> Size {
  narrow_header_size + 4 * Int(@exact_count) + 2 * @width * y
}

inline fn Narrow.exact(self, code: Size) -> i32 {
  i32.wrap(@window.load_le32(narrow_header_size + 4 * code))
}

inline fn Narrow.code(self, x: Offset, y: Offset) -> Size {
  bit = @width * (tile_side * y + x)
  Int(@window.load_le32(@row_start(0) + (bit >> 3)) >> (bit & 7)) & ((1 << @width) - 1)
}

pub inline fn Narrow.level(self, x: Offset, y: Offset) -> Level {
  code = @code(x, y)
  rounded = (@surface.at(x, y) + code) * @unit
  exact = @exact(min(code, @exact_count))
  if code < @exact_count { exact } else { rounded }
}

inline fn Narrow.read_row(self, y: Offset, edit levels: [Level]) {
  require levels.size == tile_side

  var codes: [NarrowCode; tile_side] = [0; tile_side]
  if @width <= 8 {
    // Eight codes make a whole number of bytes.
    mask = u64((1 << @width) - 1)
    for half in 0..2 {
      word = @window.load_le64(@row_start(y) + half * @width)
      for k in 0..8 { codes[8 * half + k] = Int((word >> (@width * k)) & mask) }
    }
  } else {
    for x in 0..tile_side { codes[x] = @code(x, y) }
  }

  var row: [Level; tile_side] = [0; tile_side]
  for x in 0..tile_side { row[x] = (@surface.at(x, y) + codes[x]) * @unit }
  for code in 0..Int(@exact_count) {
    exact = Int(@exact(code))
    for x in 0..tile_side {
      row[x] = if codes[x] == code { exact } else { row[x] }
    }
  }

  for x in 0..tile_side { levels[x] = row[x] }
}

// Any other tile.
data Wide {
  window: [u8],
  width: Int where 0 <= it <= 64,
  exact_count: u8,
  unit: Step,
  base: Int,
  surface: Surface,
} where window.size == window_size

fn Wide.of(window: [u8]) -> Wide fails Damaged {
  require window.size == window_size

  width = Int(window[0]) - wide_flag
  if not (0 <= width <= 64) { fail :malformed }
  Wide {
    window,
    width,
    exact_count: window[1],
    unit: Step.of(window.load_le64(2)) else fail :malformed,
    base: Int.wrap(window.load_le64(10)),
    surface: Surface {
      xx: wide_term(window, 0),
      xy: wide_term(window, 1),
      yy: wide_term(window, 2),
      x: wide_term(window, 3),
      y: wide_term(window, 4),
      one: wide_term(window, 5),
    },
  }
}

inline fn wide_term(window: [u8], number: Size) -> Term {
  Int.wrap(window.load_le64(16 + 6 * number)) >> 16
}

inline fn Wide.row_start(self, y: Size) -> Size {
  wide_header_size + 8 * Int(@exact_count) + 2 * @width * y
}

// A code is read in one word, so a width that's over 56 has to be 64.
fn Wide.level(self, x: Offset, y: Offset) -> Level fails Damaged {
  bit = @width * (tile_side * y + x)
  word = @window.load_le64(@row_start(0) + (bit >> 3)) >> (bit & 7)
  code = if @width == 64 { word } else { word & ((u64(1) << @width) - 1) }
  if code < @exact_count {
    return Level.of(Int.wrap(@window.load_le64(wide_header_size + 8 * Int(code))))
      else fail :malformed
  }

  count = Level.of(i128(@base) + @surface.at(x, y) + code) else fail :malformed
  Level.of(i128(count) * @unit) else fail :malformed
}

fn Wide.read_row(self, y: Offset, edit levels: [Level]) fails Damaged {
  require levels.size == tile_side

  for x in 0..tile_side { levels[x] = @level(x, y) }
}
