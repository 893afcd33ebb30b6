// Writes a tile's codes, each of which is a corner's miss minus the tile's base.

part proofs/misses

import cursor/low_bits { bit_at, is_clean_word, low_mask, number_at, word_with_bits }
import ../flow/grid { Offset, Span, tile_side }
import ./tiles

// How far a corner is from its prediction, in units.
pub type Miss = Int where -(1 << 59) <= it <= 1 << 59
pub type Misses = [[Miss; tile_side]; tile_side]
pub type Base = Int where -(1 << 60) <= it <= 1 << 60

// A code is read in one word, so a width that's over 56 has to be 64.
pub type Width = Int where 0 <= it <= 64 and (it <= 56 or it == 64)

// Corners are counted along the rows.
pub spec fn code_of(misses: Misses, base: Int, corner: Int) -> Int {
  opaque

  if 0 <= corner < tile_side * tile_side {
    misses[corner / tile_side][corner % tile_side] - base
  } else {
    0
  }
}

pub spec fn codes_fit(misses: Misses, rows: Int, base: Int, width: Width) -> Bool {
  every corner in 0..tile_side * rows { 0 <= code_of(misses, base, corner) < 1 << width }
}

// Whether the first `count` codes are in the bytes from `start` on.
pub spec fn has_codes(
  bytes: [u8],
  start: Int,
  misses: Misses,
  base: Int,
  width: Int,
  count: Int,
) -> Bool {
  opaque

  every corner in 0..count {
    number_at(bytes, 8 * start + width * corner, width) == code_of(misses, base, corner)
  }
}

pub inline fn write_codes(
  edit out: List<u8>,
  misses: Misses,
  rows: Span,
  base: Base,
  width: Width,
) {
  proved require codes_fit(misses, rows, base, width)
  claim (old out).is_prefix_of(out) and out.size == old out.size + 2 * width * rows
  claim has_codes(out, old out.size, misses, base, width, tile_side * rows)

  start = out.size
  end = start + 2 * width * rows
  out.grow_to(end + 8, 0)
  if width <= 8 {
    write_short_codes(edit out[start..], misses, rows, base, width)
  } else if width <= 56 {
    write_long_codes(edit out[start..], misses, rows, base, width)
  } else {
    write_whole_words(edit out[start..], misses, rows, base)
  }

  spec padded = out[start..]
  out.truncate(end)
  proof codes_move(padded, 0, out, start, misses, base, width, tile_side * rows, end - start)
}

// Eight codes make a whole number of bytes.
inline fn write_short_codes(edit out: [u8], misses: Misses, rows: Span, base: Base, width: Width) {
  require width <= 8 and out.size == 2 * width * rows + 8
  proved require codes_fit(misses, rows, base, width)
  claim has_codes(out, 0, misses, base, width, tile_side * rows)

  var at = 0
  for y in 0..rows {
    invariant at == 2 * width * y
    invariant has_codes(out, 0, misses, base, width, tile_side * y)

    for half in 0..2 {
      invariant at == 2 * width * y + width * half
      invariant has_codes(out, 0, misses, base, width, tile_side * y + 8 * half)

      word = eight_codes(misses, base, width, y, half)
      spec before = out
      out.store_le64(at, word)
      proof word_adds_codes(before, out, at, word, misses, base, width, tile_side * y + 8 * half)
      at += width
    }
  }
}

spec fn field(word: u64, start: Int, width: Int) -> Int {
  opaque

  if 0 <= start < 64 { (word >> start) & low_mask(width) } else { 0 }
}

spec fn is_under(word: u64, bits: Int) -> Bool {
  opaque

  bits >= 64 or is_clean_word(word, bits)
}

inline fn eight_codes(misses: Misses, base: Base, width: Width, y: Offset, half: Size) -> u64 {
  spec first = tile_side * y + 8 * half
  require width <= 8 and half < 2
  proved require codes_fit(misses, y + 1, base, width)
  claim every k in 0..8 {
    field(result, width * k, width) == code_of(misses, base, first + k)
  }

  var word = u64(0)
  for k in 0..8 {
    prove misses[y][8 * half + k] - base == code_of(misses, base, first + k)
    code = u64.wrap(misses[y][8 * half + k] - base)
    proof adds_field(word, code, width * k, width)
    prove every done in 0..k {
      field(word | (code <<% (width * k)), width * done, width) == field(word, width * done, width)
    } by {
      keeps_field(word, code, width * k, width * done, width)
    }

    word |= code <<% (width * k)
  }

  word
}

inline fn write_long_codes(edit out: [u8], misses: Misses, rows: Span, base: Base, width: Width) {
  require width <= 56 and out.size == 2 * width * rows + 8
  proved require codes_fit(misses, rows, base, width)
  claim has_codes(out, 0, misses, base, width, tile_side * rows)

  var at = 0, word = u64(0), count = 0
  for corner in 0..tile_side * rows {
    invariant 0 <= count < 8 and 8 * at + count == width * corner

    code = u64.wrap(misses[corner / tile_side][corner % tile_side] - base)
    spec before = out
    put_code(edit out, edit at, edit word, edit count, code, width)
    proof one_more_code(before, out, misses, base, width, corner)
  }
}

// Whether `word` has the first `count` bits of the byte at `at`, and no others.
spec fn is_waiting(bytes: [u8], at: Int, word: u64, count: Int) -> Bool {
  opaque

  is_clean_word(word, count) and low_bits.word_matches(word, bytes, 8 * at, 0, count)
}

spec fn start_alike(left: [u8], right: [u8], bits: Int) -> Bool {
  opaque

  every bit in 0..bits { bit_at(left, bit) == bit_at(right, bit) }
}

inline fn put_code(
  edit out: [u8],
  edit at: Int,
  edit word: u64,
  edit count: Int,
  code: u64,
  width: Width,
) {
  spec position = 8 * old at + old count
  require 0 <= at <= out.size - 8 and 0 <= count < 8 and width <= 56
  proved require is_waiting(out, at, word, count) and code < 1 << width
  claim 0 <= count < 8 and 8 * at + count == position + width
  claim is_waiting(out, at, word, count)
  claim start_alike(old out, out, position) and number_at(out, position, width) == code

  low_bits.add_bits(edit word, edit count, code, width)
  low_bits.flush_bytes(edit out, edit at, edit word, edit count)
  proof stored_word_has_code(old out, out, old at, old word, old count, code, width)
}

inline fn write_whole_words(edit out: [u8], misses: Misses, rows: Span, base: Base) {
  require out.size >= 8 * tile_side * rows
  proved require codes_fit(misses, rows, base, 64)
  claim has_codes(out, 0, misses, base, 64, tile_side * rows)

  for corner in 0..tile_side * rows {
    invariant has_codes(out, 0, misses, base, 64, corner)

    out.store_le64(8 * corner, u64.wrap(misses[corner / tile_side][corner % tile_side] - base))
    proof { tiles.code_is_word(out, 8 * corner) }
  }
}
