// Lemmas about the ways to read a tile's codes.

part of tiles

// A load, a shift and a mask give the number that's in some bits.
proof fn code_in_word(bytes: [u8], at: Int, skipped: Int, width: Int) {
  require 0 <= at <= bytes.size - 8, 0 <= skipped < 64, 0 <= width < 64, skipped + width <= 64
  claim (bytes.load_le64(at) >> skipped) & u64((1 << width) - 1)
    == number_at(bytes, 8 * at + skipped, width)

  low_bits.field_is_number(bytes.load_le64(at), bytes, 8 * at, skipped, width)
}

pub proof fn code_is_word(bytes: [u8], at: Int) {
  require 0 <= at <= bytes.size - 8
  claim bytes.load_le64(at) == number_at(bytes, 8 * at, 64)

  code_in_word(bytes, at, 0, 32)
  code_in_word(bytes, at, 32, 32)
  low_bits.number_splits(bytes, 8 * at, 32, 32)
}

proof fn codes_in_word(bytes: [u8], at: Int, skipped: Int, width: Int) {
  require 0 <= at <= bytes.size - 8, 0 <= skipped < 8, 0 <= width <= max_narrow_width

  spec word = bytes.load_le64(at) >> skipped
  claim word & u64((1 << width) - 1) == number_at(bytes, 8 * at + skipped, width)
  claim (word >> width) & u64((1 << width) - 1) == number_at(bytes, 8 * at + skipped + width, width)
  claim Int(bytes.load_le32(at) >> skipped) & ((1 << width) - 1) == word & u64((1 << width) - 1)

  code_in_word(bytes, at, skipped, width)
  code_in_word(bytes, at, skipped + width, width)
  prove word >> width == bytes.load_le64(at) >> (skipped + width)
}

// A reader finds the header that was written, so it gives each code the same meaning.
pub proof fn header_reads_back(
  file: [u8],
  head: Head,
  written: Header,
  exact: [Level],
  bytes: [u8],
  rows: Span,
  x: Offset,
  y: Offset,
) {
  require head.is_in(file),
    written.is_stored_in(exact, bytes),
    appears_at(file, bytes, head.origin())

  spec codes_start = head.origin() + bytes.size
  spec code = number_at(file, 8 * codes_start + written.width * (tile_side * y + x), written.width)
  spec level = written.level(exact, code, x, y)
  claim if -2 * max_flow <= level <= 2 * max_flow {
    head.level_at(head.window_in(file), x, y) == level
  }

  claim head.cover_start(head.window_in(file), rows) is some(start)
    and head.start + start == codes_start + 2 * written.width * rows

  window = head.window_in(file)
  low_bits.slice_has_same_number(
    file,
    head.start,
    head.start + window_size,
    8 * (codes_start - head.start) + written.width * (tile_side * y + x),
    written.width,
  )
  if written.is_narrow_in(exact, bytes) {
    narrow_level_is_right(head, window, written, exact, x, y)
  } else {
    wide_reads_back(file, head, written, exact, bytes)
    wide_level_is_right(head, window, written, exact, x, y)
  }
}

spec fn is_narrow_form(head: Head, window: [u8], written: Header, exact: [Level]) -> Bool {
  terms = written.surface
  window.size == window_size
    and head.is_narrow()
    and head.width == written.width
    and head.exact_count == exact.size
    and head.unit == written.unit
    and head.xx == terms.xx
    and head.xy == terms.xy
    and head.yy == terms.yy
    and head.x == terms.x
    and head.y == terms.y
    and head.surface().one == terms.one + written.base * 256
    and every code, level in exact { narrow_exact(window, code) == level }
}

proof fn narrow_level_is_right(
  head: Head,
  window: [u8],
  written: Header,
  exact: [Level],
  x: Offset,
  y: Offset,
) {
  require is_narrow_form(head, window, written, exact)

  spec code =
    number_at(window, 32 * exact.size + written.width * (tile_side * y + x), written.width)
  claim head.level_at(window, x, y) == written.level(exact, code, x, y)

  prove head.code_at(window, x, y) == code
}

spec fn is_wide_form(head: Head, window: [u8], written: Header, exact: [Level]) -> Bool {
  window.size == window_size
    and not head.is_narrow()
    and Wide.of(window) returns wide
    and wide.width == written.width
    and wide.exact_count == exact.size
    and wide.unit == written.unit
    and wide.base == written.base
    and wide.surface == written.surface
    and every code, level in exact {
      Int.wrap(window.load_le64(wide_header_size + 8 * code)) == level
    }
}

proof fn wide_reads_back(file: [u8], head: Head, written: Header, exact: [Level], bytes: [u8]) {
  require head.is_in(file), written.is_wide_in(exact, bytes), appears_at(file, bytes, head.origin())
  claim is_wide_form(head, head.window_in(file), written, exact)

  window = head.window_in(file)
  prove not head.is_narrow()
  prove window[..bytes.size] == bytes
}

proof fn wide_level_is_right(
  head: Head,
  window: [u8],
  written: Header,
  exact: [Level],
  x: Offset,
  y: Offset,
) {
  require is_wide_form(head, window, written, exact)

  spec code = number_at(
    window,
    8 * (wide_header_size + 8 * exact.size) + written.width * (tile_side * y + x),
    written.width,
  )
  spec level = written.level(exact, code, x, y)
  claim if -2 * max_flow <= level <= 2 * max_flow { head.level_at(window, x, y) == level }
}
