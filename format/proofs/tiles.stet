// Lemmas about the ways to read a tile's codes.

part of tiles

// A load, a shift and a mask give the number that's in some bits.
proof fn code_in_word(bytes: [u8], at: Int, skipped: Int, width: Int) {
  require 0 <= at <= bytes.size - 8, 0 <= skipped < 64, 0 <= width < 64, skipped + width <= 64
  claim (bytes.load_le64(at) >> skipped) & u64((1 << width) - 1)
    == number_at(bytes, 8 * at + skipped, width)

  low_bits.load_matches(bytes, at)
  low_bits.field_is_number(bytes.load_le64(at), bytes, 8 * at, skipped, width)
}

pub proof fn code_is_word(bytes: [u8], at: Int) {
  require 0 <= at <= bytes.size - 8
  claim bytes.load_le64(at) == number_at(bytes, 8 * at, 64)

  code_in_word(bytes, at, 0, 32)
  code_in_word(bytes, at, 32, 32)
  low_bits.number_splits(bytes, 8 * at, 32, 32)
}

proof fn codes_in_word(bytes: [u8], at: Int, skipped: Int, width: Int) {
  require 0 <= at <= bytes.size - 8, 0 <= skipped < 8, 0 <= width <= max_narrow_width

  spec word = bytes.load_le64(at) >> skipped
  claim word & u64((1 << width) - 1) == number_at(bytes, 8 * at + skipped, width)
  claim (word >> width) & u64((1 << width) - 1) == number_at(bytes, 8 * at + skipped + width, width)
  claim Int(bytes.load_le32(at) >> skipped) & ((1 << width) - 1) == word & u64((1 << width) - 1)

  code_in_word(bytes, at, skipped, width)
  code_in_word(bytes, at, skipped + width, width)
  prove word >> width == bytes.load_le64(at) >> (skipped + width)
  prove bytes.load_le32(at) == u32.wrap(bytes.load_le64(at))
}

// Codes of no bits are all 0, which stands for the first exact level.
proof fn one_level(head: Head, window: [u8], x: Offset, y: Offset) {
  require window.size == window_size,
    head.is_of(window),
    head.width % wide_flag == 0,
    head.exact_count > 0
  claim head.level_at(window, x, y) == head.level_at(window, 0, 0)

  unfold head.level_at(window, x, y)
  unfold head.level_at(window, 0, 0)
  if head.is_narrow() {
    prove head.code_at(window, x, y) == 0 and head.code_at(window, 0, 0) == 0
  } else {
    if Wide.of(window) returns wide { prove wide.width == 0 }
  }
}
