// Reads a tile of the second format. Its codes all have the same width, so any corner's level can
// be read without reading the others. Its numbers are little-endian, and have these sizes in bytes:
//
//   narrow  wide
//   1       1     the width of a code in bits, plus 128 if the tile is wide
//   1       1     how many exact levels it has
//   2       8     the unit
//   none    8     the base, which is signed, as are the numbers below
//   2 each  6     the Surface's terms xx, xy and yy
//   3 each  6     its terms x and y
//   5       6     its term one
//   4 each  8     the exact levels, which are those of its land and of the grid's rim
//
// Then come 16 codes for each of its rows of corners, lowest bit first, and then its Cover. The
// first codes stand for the exact levels. Any other means (base + surface + code) units. The
// base belongs to one tile, and isn't the file's datum, which every level here already includes.

part proofs/tiles

import cursor/low_bits { number_at }
import ../flow/grid { Offset, Span, tile_side }
import ../flow/model { Current, max_flow }
import ../flow/stream { Level, Step, current_between, is_between }
import ./codes { Damaged }
import ./cover { Cover, all_land, max_cover_size }
import ./header { Header }
import ./surface { Surface, Term, fraction_bits }

pub const wide_flag = 128
pub const max_narrow_width = 16
pub const narrow_header_size = 21
pub const wide_header_size = 54

// A tile is read through a window of this many bytes. That has room for any header, exact levels,
// codes and cover, so nothing in a tile can send a reader outside it.
pub const window_size = wide_header_size + 8 * 255 + 8 * tile_side * tile_side + max_cover_size

// A tile's header, in 32 bytes that are quick to use. A narrow tile's window starts after its
// header, and its numbers are too small for any level to be out of range. A wide tile's window
// includes its header, and only `start` and `width` mean anything.
pub type Head {
  pub readonly start: Size,
  whole: i32,
  x: i32,
  y: i32,
  xx: i16,
  xy: i16,
  yy: i16,
  unit: u16,
  fraction: u8,
  width: u8,
  exact_count: u8,
}

// `header` is the first bytes of the tile at `start`.
pub inline fn Head.read(header: [u8], start: Size) -> Head {
  require header.size >= narrow_header_size and start <= 1 << 48

  Head {
    start: if header[0] <= max_narrow_width { start + narrow_header_size } else { start },
    width: header[0],
    exact_count: header[1],
    unit: header.load_le16(2),
    xx: i16.wrap(header.load_le16(4)),
    xy: i16.wrap(header.load_le16(6)),
    yy: i16.wrap(header.load_le16(8)),
    x: i32.wrap(header.load_le32(9)) >> 8,
    y: i32.wrap(header.load_le32(12)) >> 8,
    fraction: header[16],
    whole: i32.wrap(header.load_le32(17)),
  }
}

// What a corner's level is, or none if it can't be read. Each way of reading is proved to give
// this.
pub spec fn Head.level_at(self, window: [u8], x: Int, y: Int) -> Int? {
  opaque

  require window.size == window_size, 0 <= x < tile_side, 0 <= y < tile_side

  if not @is_narrow() {
    return if Wide.of(window) returns wide { wide.level_at(x, y) } else { none }
  }

  code = @code_at(window, x, y)
  if 0 <= code < @exact_count {
    Int(narrow_exact(window, code))
  } else {
    (@surface().at(x, y) + code) * @unit
  }
}

spec fn Head.code_at(self, window: [u8], x: Int, y: Int) -> Int {
  opaque

  require window.size == window_size, 0 <= x < tile_side, 0 <= y < tile_side, @is_narrow()

  number_at(window, 8 * @row_start(0) + Int(@width) * (tile_side * y + x), @width)
}

pub inline fn Head.level(self, window: [u8], x: Offset, y: Offset) -> Level fails Damaged {
  require window.size == window_size
  claim if succeeds { @level_at(window, x, y) == result } else { @level_at(window, x, y) is none }

  if not @is_narrow() { return wide_level(window, x, y) }
  window.prefetch(0)  // Otherwise the exact level would only start to load once the code had.
  code = @code(window, x, y)
  rounded = (@surface().at(x, y) + code) * @unit
  exact = narrow_exact(window, min(code, @exact_count))
  if code < @exact_count { exact } else { rounded }
}

// Returns the flows around a cell in the usual case, which is that the tile is narrow, and has all
// four corners, and none of them is exact.
pub inline fn Head.usual_current(self, window: [u8], x: Offset, y: Offset) -> Current? {
  require window.size == window_size
  claim if result is some(current) {
    x < tile_side - 1
      and y < tile_side - 1
      and is_between(
        current,
        @level_at(window, x, y),
        @level_at(window, x + 1, y),
        @level_at(window, x, y + 1),
        @level_at(window, x + 1, y + 1),
      )
  }

  if x == tile_side - 1 or y == tile_side - 1 or not @is_narrow() { return none }
  width = Int(@width)
  bit = width * (tile_side * y + x)
  at = @row_start(0) + (bit >> 3)
  south = window.load_le64(at) >> (bit & 7)
  north = window.load_le64(at + 2 * width) >> (bit & 7)
  mask = (u64(1) << width) - 1
  (southwest, southeast) = (Int(south & mask), Int((south >> width) & mask))
  (northwest, northeast) = (Int(north & mask), Int((north >> width) & mask))
  proof {
    codes_in_word(window, at, bit & 7, width)
    codes_in_word(window, at + 2 * width, bit & 7, width)
  }

  prove southwest == @code_at(window, x, y)
  prove southeast == @code_at(window, x + 1, y)
  prove northwest == @code_at(window, x, y + 1)
  prove northeast == @code_at(window, x + 1, y + 1)
  if min(min(southwest, southeast), min(northwest, northeast)) < @exact_count { return none }

  guesses = @surface().around(x, y)
  current_between(
    (guesses[0] + southwest) * @unit,
    (guesses[1] + southeast) * @unit,
    (guesses[2] + northwest) * @unit,
    (guesses[3] + northeast) * @unit,
  )
}

type NarrowCode = Int where 0 <= it < 1 << max_narrow_width

// Reads the levels of a row of corners. Any after the first `columns` are outside the grid, so
// they're left with any value, and can't make it fail.
pub inline fn Head.read_row(self, window: [u8], y: Offset, columns: Span, edit levels: [Level])
    fails Damaged {
  require window.size == window_size and levels.size == tile_side
  claim if succeeds {
    every x in 0..columns { @level_at(window, x, y) == levels[x] }
  }

  claim if every x in 0..columns { @level_at(window, x, y) is not none } { succeeds }

  if not @is_narrow() { return @read_wide_row(window, y, columns, edit levels) }
  codes = @row_codes(window, y)
  var row: [Level; tile_side] = [0; tile_side]
  terms = @surface()
  for x in 0..tile_side { row[x] = (terms.at(x, y) + codes[x]) * @unit }
  spec rounded = row
  for code in 0..Int(@exact_count) {
    invariant every x in 0..tile_side {
      row[x] == if codes[x] < code { Int(narrow_exact(window, codes[x])) } else { rounded[x] }
    }

    exact = Int(narrow_exact(window, code))
    for x in 0..tile_side {
      row[x] = if codes[x] == code { exact } else { row[x] }
    }
  }

  for x in 0..tile_side { levels[x] = row[x] }
}

inline fn Head.row_codes(self, window: [u8], y: Offset) -> [NarrowCode; tile_side] {
  require window.size == window_size and @is_narrow()
  claim every x in 0..tile_side { result[x] == @code_at(window, x, y) }

  var codes: [NarrowCode; tile_side] = [0; tile_side]
  width = Int(@width)
  if width <= 8 {
    // Eight codes make a whole number of bytes.
    mask = u64((1 << width) - 1)
    for half in 0..2 {
      word = window.load_le64(@row_start(y) + half * width)
      for k in 0..8 {
        codes[8 * half + k] = Int((word >> (width * k)) & mask)
        prove codes[8 * half + k] == @code_at(window, 8 * half + k, y) by {
          code_in_word(window, @row_start(y) + half * width, width * k, width)
        }
      }
    }
  } else {
    for x in 0..tile_side { codes[x] = @code(window, x, y) }
  }

  codes
}

fn Head.read_wide_row(self, window: [u8], y: Offset, columns: Span, edit levels: [Level])
    fails Damaged {
  require window.size == window_size and levels.size == tile_side and not @is_narrow()
  claim if succeeds {
    every x in 0..columns { @level_at(window, x, y) == levels[x] }
  }

  claim if every x in 0..columns { @level_at(window, x, y) is not none } { succeeds }

  wide = Wide.of(window)
  for x in 0..columns {
    proof unfold @level_at(window, x, y)
    levels[x] = wide.level(x, y)
  }
}

pub spec fn Head.is_dry(self, window: [u8], rows: Span, level: Int) -> Bool {
  require window.size == window_size

  @cover_in(window, rows) is some(cover)
    and cover.land == all_land.land
    and every y in 0..tile_side {
      every x in 0..tile_side { @level_at(window, x, y) == level }
    }
}

// Returns a tile's level if it's written as dry land is, with one level and no water.
pub inline fn Head.dry_level(self, window: [u8], rows: Span) -> Level? fails Damaged {
  require window.size == window_size
  proved require @is_of(window)
  claim if succeeds and result is some(level) { @is_dry(window, rows, level) }
  claim if @cover_in(window, rows) is not none and @level_at(window, 0, 0) is not none { succeeds }

  if @width % wide_flag != 0 or @exact_count == 0 { return none }

  if @cover(window, rows).land == all_land.land { @level(window, 0, 0) } else { none }
}

pub spec fn Head.cover_in(self, window: [u8], rows: Int) -> Cover? {
  opaque

  require window.size == window_size, 1 <= rows <= tile_side

  start = try @cover_start(window, rows)
  if Cover.read(window, start) returns cover { cover } else { none }
}

pub spec fn Head.cover_start(self, window: [u8], rows: Span) -> Size? {
  require window.size == window_size

  if @is_narrow() { return @row_start(rows) }
  if Wide.of(window) returns wide { wide.row_start(rows) } else { none }
}

pub inline fn Head.cover(self, window: [u8], rows: Span) -> Cover fails Damaged {
  require window.size == window_size
  claim if succeeds { @cover_in(window, rows) == result } else { @cover_in(window, rows) is none }

  Cover.read(window, if @is_narrow() { @row_start(rows) } else { Wide.of(window).row_start(rows) })
}

// A narrow tile's window can start where the next tile's does, but only if that one is wide.
pub inline fn Head.is_same_tile(self, other: Head) -> Bool {
  @start == other.start and @width == other.width
}

// Whether a wide tile's window starts with the same header.
pub spec fn Head.is_of(self, window: [u8]) -> Bool {
  @is_narrow() or (window.get(0) == @width and window.get(1) == @exact_count)
}

// Where the tile starts, with its header.
pub spec fn Head.origin(self) -> Int {
  if @is_narrow() { @start - narrow_header_size } else { @start }
}

// Whether it's what `Head.read` gives for a tile in those bytes.
pub spec fn Head.is_from(self, bytes: [u8]) -> Bool {
  opaque

  0 <= @origin() <= min(bytes.size - narrow_header_size, 1 << 48)
    and self == Head.read(bytes[@origin()..@origin() + narrow_header_size], @origin())
}

pub spec fn Head.is_in(self, file: [u8]) -> Bool {
  @is_from(file) and @start + window_size <= file.size
}

pub spec fn Head.window_in(self, file: [u8]) -> [u8] {
  require @start + window_size <= file.size

  file[@start..@start + window_size]
}

inline fn Head.is_narrow(self) -> Bool { @width <= max_narrow_width }

inline fn Head.surface(self) -> Surface {
  one = Int(@whole) * (1 << fraction_bits) + @fraction
  Surface { one, x: @x, y: @y, xx: @xx, xy: @xy, yy: @yy }
}

type RowCount = Int where 0 <= it <= tile_side

inline fn Head.row_start(self, y: RowCount) -> Size { 4 * Int(@exact_count) + 2 * Int(@width) * y }

inline fn Head.code(self, window: [u8], x: Offset, y: Offset) -> NarrowCode {
  require window.size == window_size and @is_narrow()
  claim result == @code_at(window, x, y)

  bit = Int(@width) * (tile_side * y + x)
  proof codes_in_word(window, @row_start(0) + (bit >> 3), bit & 7, @width)
  Int(window.load_le32(@row_start(0) + (bit >> 3)) >> (bit & 7)) & ((1 << @width) - 1)
}

inline fn narrow_exact(window: [u8], code: Size) -> i32 {
  require 4 * code + 4 <= window.size

  i32.wrap(window.load_le32(4 * code))
}

fn wide_level(window: [u8], x: Offset, y: Offset) -> Level fails Damaged {
  require window.size == window_size

  Wide.of(window).level(x, y)
}

// A tile with room for any numbers, whose levels are checked as they're read.
data Wide {
  window: [u8],
  width: Int where 0 <= it <= 64,
  exact_count: u8,
  unit: Step,
  base: Int,
  surface: Surface,
} where window.size == window_size and (width <= 56 or width == 64)

fn Wide.of(window: [u8]) -> Wide fails Damaged {
  require window.size == window_size

  width = Int(window[0]) - wide_flag
  if not (0 <= width <= 56 or width == 64) { fail :malformed }
  Wide {
    window,
    width,
    exact_count: window[1],
    unit: Step.of(window.load_le64(2)) else fail :malformed,
    base: Int.wrap(window.load_le64(10)),
    surface: Surface {
      xx: wide_term(window, 0),
      xy: wide_term(window, 1),
      yy: wide_term(window, 2),
      x: wide_term(window, 3),
      y: wide_term(window, 4),
      one: wide_term(window, 5),
    },
  }
}

pub inline fn wide_term(window: [u8], number: Size) -> Term {
  require 24 + 6 * number <= window.size

  Int.wrap(window.load_le64(16 + 6 * number)) >> 16
}

inline fn Wide.row_start(self, y: RowCount) -> Size {
  wide_header_size + 8 * Int(@exact_count) + 2 * @width * y
}

spec fn Wide.level_at(self, x: Int, y: Int) -> Int? {
  require 0 <= x < tile_side, 0 <= y < tile_side

  code = number_at(@window, 8 * @row_start(0) + @width * (tile_side * y + x), @width)
  level = if code < @exact_count {
    Int.wrap(@window.load_le64(wide_header_size + 8 * code))
  } else {
    (@base + @surface.at(x, y) + code) * @unit
  }

  if -2 * max_flow <= level <= 2 * max_flow { level } else { none }
}

// A code is read in one word, so a width that's over 56 has to be 64.
fn Wide.level(self, x: Offset, y: Offset) -> Level fails Damaged {
  claim if succeeds { @level_at(x, y) == result } else { @level_at(x, y) is none }

  bit = @width * (tile_side * y + x)
  word = @window.load_le64(@row_start(0) + (bit >> 3)) >> (bit & 7)
  code = if @width == 64 { word } else { word & ((u64(1) << @width) - 1) }
  prove code == number_at(@window, 8 * @row_start(0) + bit, @width) by {
    if @width == 64 {
      code_is_word(@window, @row_start(0) + (bit >> 3))
    } else {
      code_in_word(@window, @row_start(0) + (bit >> 3), bit & 7, @width)
    }
  }

  if code < @exact_count {
    return Level.of(Int.wrap(@window.load_le64(wide_header_size + 8 * Int(code))))
      else fail :malformed
  }

  count = Level.of(i128(@base) + @surface.at(x, y) + code) else fail :malformed
  Level.of(i128(count) * @unit) else fail :malformed
}
