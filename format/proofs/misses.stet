// Lemmas about codes of one width in a stream of bits.

part of misses

proof fn adds_field(word: u64, code: u64, start: Int, width: Int) {
  require 0 <= start <= 56, 0 <= width <= 8, is_under(word, start), code < 1 << width

  spec sum = word | (code <<% start)
  claim field(sum, start, width) == code and is_under(sum, start + width)

  fields_of_a_sum(word, code, start, 0, width)
}

proof fn keeps_field(word: u64, code: u64, shift: Int, start: Int, width: Int) {
  require 0 <= start, 0 <= width <= 8, start + width <= shift <= 56
  claim field(word | (code <<% shift), start, width) == field(word, start, width)

  fields_of_a_sum(word, code, shift, start, width)
}

proof fn fields_of_a_sum(word: u64, code: u64, shift: Int, start: Int, width: Int) {
  require 0 <= start <= 56, 0 <= shift <= 56, 0 <= width <= 8

  spec sum = word | (code <<% shift)
  spec mask = (u64(1) <<% width) -% 1
  claim if word >> shift == 0 and code < 1 << width { (sum >> shift) & mask == code } by bits
  claim if word >> shift == 0 and code < 1 << width and shift + width < 64 {
    sum >> (shift + width) == 0
  } by bits

  claim if start + width <= shift { (sum >> start) & mask == (word >> start) & mask } by bits
}

proof fn same_bytes_start_alike(before: [u8], after: [u8], size: Int) {
  require 0 <= size <= before.size, size <= after.size, before[..size] == after[..size]
  claim start_alike(before, after, 8 * size)
}

pub proof fn codes_move(
  source: [u8],
  from: Int,
  target: [u8],
  to: Int,
  misses: Misses,
  base: Int,
  width: Width,
  count: Int,
  size: Int,
) {
  require has_codes(source, from, misses, base, width, count), 8 * size == width * count, size >= 0
  require 0 <= from <= source.size - size, 0 <= to <= target.size - size
  require source[from..from + size] == target[to..to + size]
  claim has_codes(target, to, misses, base, width, count)

  prove every corner in 0..count {
    number_at(source, 8 * from + width * corner, width)
      == number_at(target, 8 * to + width * corner, width)
  } by {
    low_bits.slice_has_same_number(source, from, from + size, width * corner, width)
    low_bits.slice_has_same_number(target, to, to + size, width * corner, width)
  }
}

proof fn one_more_code(
  before: [u8],
  after: [u8],
  misses: Misses,
  base: Int,
  width: Width,
  count: Int,
) {
  require has_codes(before, 0, misses, base, width, count),
    start_alike(before, after, width * count)
  require number_at(after, width * count, width) == code_of(misses, base, count)
  claim has_codes(after, 0, misses, base, width, count + 1)
}

proof fn word_adds_codes(
  before: [u8],
  after: [u8],
  at: Int,
  word: u64,
  misses: Misses,
  base: Int,
  width: Width,
  count: Int,
) {
  require has_codes(before, 0, misses, base, width, count), 8 * at == width * count, width <= 8
  require 0 <= at <= after.size - 8,
    at <= before.size,
    before[..at] == after[..at],
    after.load_le64(at) == word
  require every k in 0..8 {
    field(word, width * k, width) == code_of(misses, base, count + k)
  }

  claim has_codes(after, 0, misses, base, width, count + 8)

  same_bytes_start_alike(before, after, at)
  low_bits.load_matches(after, at)
  prove every corner in count..count + 8 {
    number_at(after, width * corner, width) == code_of(misses, base, corner)
  } by {
    start = width * (corner - count)
    low_bits.field_is_number(word, after, 8 * at, start, width)
  }
}

proof fn stored_word_has_code(
  before: [u8],
  after: [u8],
  at: Int,
  waiting: u64,
  count: Int,
  code: u64,
  width: Int,
) {
  require 0 <= at <= after.size - 8, after.size == before.size, 0 <= count < 8, 0 <= width <= 56

  spec word = word_with_bits(waiting, count, code, width)
  spec moved = (count + width) / 8

  require is_waiting(before, at, waiting, count), code < 1 << width
  require after[..at] == before[..at], every k in 0..8 { after[at + k] == byte_of(word, k) }

  claim is_waiting(after, at + moved, word >> (8 * moved), (count + width) % 8)
  claim start_alike(before, after, 8 * at + count)
  claim number_at(after, 8 * at + count, width) == code

  low_bits.same_bytes_match(word, after, at)
  low_bits.append_keeps_bits(before, at, waiting, count, code, width)
  low_bits.flush_keeps_bits(after, before, at, word, count + width, moved)

  prove code % pow2(width) == code by { cases width }
  low_bits.written_number_reads_back(after, before, at, word, 8 * at + count, width)
}
