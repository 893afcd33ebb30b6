// Reads a tile of the second format. Its codes all have the same width, so any corner's level can
// be read without reading the others. Its numbers are little-endian, and have these sizes in bytes:
//
//   narrow  wide
//   1       1     the width of a code in bits, plus 128 if the tile is wide
//   1       1     how many exact levels it has
//   2       8     the unit
//   none    8     the base, which is signed, as are the numbers below
//   2 each  6     the Surface's terms xx, xy and yy
//   3 each  6     its terms x and y
//   5       6     its term one
//   4 each  8     the exact levels, which are those of its land and of the grid's rim
//
// Then come 16 codes for each of its rows of corners, lowest bit first, and then its Cover. The
// first codes stand for the exact levels. Any other means (base + surface + code) units.

import ../flow/grid { Offset, Span, tile_side }
import ../flow/model { Current }
import ../flow/stream { Level, Step, current_between }
import ./codes { Damaged }
import ./cover { Cover, all_land }
import ./surface { Surface, Term, fraction_bits }

pub const wide_flag = 128
pub const max_narrow_width = 16
pub const narrow_header_size = 21
const wide_header_size = 54

// A tile is read through a window of this many bytes. That has room for any header, exact levels
// and codes, so nothing in a tile can send a reader outside it.
pub const window_size = wide_header_size + 8 * 255 + 8 * tile_side * tile_side + 8

// A tile's header, in 32 bytes that are quick to use. A narrow tile's window starts after its
// header, and its numbers are too small for any level to be out of range. A wide tile's window
// includes its header, and only `start` and `width` mean anything.
pub type Head {
  pub readonly start: Size,
  whole: i32,
  x: i32,
  y: i32,
  xx: i16,
  xy: i16,
  yy: i16,
  unit: u16,
  fraction: u8,
  width: u8,
  exact_count: u8,
}

// `header` is the first bytes of the tile at `start`.
pub inline fn Head.read(header: [u8], start: Size) -> Head {
  require header.size >= narrow_header_size and start <= 1 << 48

  Head {
    start: if header[0] <= max_narrow_width { start + narrow_header_size } else { start },
    width: header[0],
    exact_count: header[1],
    unit: header.load_le16(2),
    xx: i16.wrap(header.load_le16(4)),
    xy: i16.wrap(header.load_le16(6)),
    yy: i16.wrap(header.load_le16(8)),
    x: i32.wrap(header.load_le32(9)) >> 8,
    y: i32.wrap(header.load_le32(12)) >> 8,
    fraction: header[16],
    whole: i32.wrap(header.load_le32(17)),
  }
}

pub inline fn Head.level(self, window: [u8], x: Offset, y: Offset) -> Level fails Damaged {
  require window.size == window_size

  if not @is_narrow() { return wide_level(window, x, y) }
  window.prefetch(0)  // Otherwise the exact level would only start to load once the code had.
  code = @code(window, x, y)
  rounded = (@surface().at(x, y) + code) * @unit
  exact = narrow_exact(window, min(code, @exact_count))
  if code < @exact_count { exact } else { rounded }
}

// Returns the flows around a cell in the usual case, which is that the tile is narrow, and has all
// four corners, and none of them is exact.
pub inline fn Head.usual_current(self, window: [u8], x: Offset, y: Offset) -> Current? {
  require window.size == window_size

  if x == tile_side - 1 or y == tile_side - 1 or not @is_narrow() { return none }
  width = Int(@width)
  bit = width * (tile_side * y + x)
  at = @row_start(0) + (bit >> 3)
  south = window.load_le64(at) >> (bit & 7)
  north = window.load_le64(at + 2 * width) >> (bit & 7)
  mask = (u64(1) << width) - 1
  (southwest, southeast) = (Int(south & mask), Int((south >> width) & mask))
  (northwest, northeast) = (Int(north & mask), Int((north >> width) & mask))
  if min(min(southwest, southeast), min(northwest, northeast)) < @exact_count { return none }

  guesses = @surface().around(x, y)
  current_between(
    (guesses[0] + southwest) * @unit,
    (guesses[1] + southeast) * @unit,
    (guesses[2] + northwest) * @unit,
    (guesses[3] + northeast) * @unit,
  )
}

type NarrowCode = Int where 0 <= it < 1 << max_narrow_width

// Reads the levels of a row of corners. Any after the first `columns` are outside the grid, so
// they're left with any value, and can't make it fail.
pub inline fn Head.read_row(self, window: [u8], y: Offset, columns: Span, edit levels: [Level])
    fails Damaged {
  require window.size == window_size and levels.size == tile_side

  if not @is_narrow() { return Wide.of(window).read_row(y, edit levels[..columns]) }
  var codes: [NarrowCode; tile_side] = [0; tile_side]
  width = Int(@width)
  if width <= 8 {
    // Eight codes make a whole number of bytes.
    mask = u64((1 << width) - 1)
    for half in 0..2 {
      word = window.load_le64(@row_start(y) + half * width)
      for k in 0..8 { codes[8 * half + k] = Int((word >> (width * k)) & mask) }
    }
  } else {
    for x in 0..tile_side { codes[x] = @code(window, x, y) }
  }

  var row: [Level; tile_side] = [0; tile_side]
  terms = @surface()
  for x in 0..tile_side { row[x] = (terms.at(x, y) + codes[x]) * @unit }
  for code in 0..Int(@exact_count) {
    exact = Int(narrow_exact(window, code))
    for x in 0..tile_side {
      row[x] = if codes[x] == code { exact } else { row[x] }
    }
  }

  for x in 0..tile_side { levels[x] = row[x] }
}

// Returns a tile's level if it's written as dry land is, with one level and no water.
pub inline fn Head.dry_level(self, window: [u8], rows: Span) -> Level? fails Damaged {
  require window.size == window_size

  if @width % wide_flag != 0 or @exact_count == 0 { return none }
  if @cover(window, rows).land == all_land.land { @level(window, 0, 0) } else { none }
}

pub inline fn Head.cover(self, window: [u8], rows: Span) -> Cover fails Damaged {
  require window.size == window_size

  Cover.read(window, if @is_narrow() { @row_start(rows) } else { Wide.of(window).row_start(rows) })
}

// A narrow tile's window can start where the next tile's does, but only if that one is wide.
pub inline fn Head.is_same_tile(self, other: Head) -> Bool {
  @start == other.start and @width == other.width
}

inline fn Head.is_narrow(self) -> Bool { @width <= max_narrow_width }

inline fn Head.surface(self) -> Surface {
  one = Int(@whole) * (1 << fraction_bits) + @fraction
  Surface { one, x: @x, y: @y, xx: @xx, xy: @xy, yy: @yy }
}

inline fn Head.row_start(self, y: Size) -> Size { 4 * Int(@exact_count) + 2 * Int(@width) * y }

inline fn Head.code(self, window: [u8], x: Offset, y: Offset) -> NarrowCode {
  bit = Int(@width) * (tile_side * y + x)
  Int(window.load_le32(@row_start(0) + (bit >> 3)) >> (bit & 7)) & ((1 << @width) - 1)
}

inline fn narrow_exact(window: [u8], code: Size) -> i32 { i32.wrap(window.load_le32(4 * code)) }

fn wide_level(window: [u8], x: Offset, y: Offset) -> Level fails Damaged {
  require window.size == window_size

  Wide.of(window).level(x, y)
}

// A tile with room for any numbers, whose levels are checked as they're read.
data Wide {
  window: [u8],
  width: Int where 0 <= it <= 64,
  exact_count: u8,
  unit: Step,
  base: Int,
  surface: Surface,
} where window.size == window_size

fn Wide.of(window: [u8]) -> Wide fails Damaged {
  require window.size == window_size

  width = Int(window[0]) - wide_flag
  if not (0 <= width <= 64) { fail :malformed }
  Wide {
    window,
    width,
    exact_count: window[1],
    unit: Step.of(window.load_le64(2)) else fail :malformed,
    base: Int.wrap(window.load_le64(10)),
    surface: Surface {
      xx: wide_term(window, 0),
      xy: wide_term(window, 1),
      yy: wide_term(window, 2),
      x: wide_term(window, 3),
      y: wide_term(window, 4),
      one: wide_term(window, 5),
    },
  }
}

inline fn wide_term(window: [u8], number: Size) -> Term {
  Int.wrap(window.load_le64(16 + 6 * number)) >> 16
}

inline fn Wide.row_start(self, y: Size) -> Size {
  wide_header_size + 8 * Int(@exact_count) + 2 * @width * y
}

// A code is read in one word, so a width that's over 56 has to be 64.
fn Wide.level(self, x: Offset, y: Offset) -> Level fails Damaged {
  bit = @width * (tile_side * y + x)
  word = @window.load_le64(@row_start(0) + (bit >> 3)) >> (bit & 7)
  code = if @width == 64 { word } else { word & ((u64(1) << @width) - 1) }
  if code < @exact_count {
    return Level.of(Int.wrap(@window.load_le64(wide_header_size + 8 * Int(code))))
      else fail :malformed
  }

  count = Level.of(i128(@base) + @surface.at(x, y) + code) else fail :malformed
  Level.of(i128(count) * @unit) else fail :malformed
}

fn Wide.read_row(self, y: Offset, edit levels: [Level]) fails Damaged {
  require levels.size <= tile_side

  for x in 0..levels.size { levels[x] = @level(x, y) }
}
