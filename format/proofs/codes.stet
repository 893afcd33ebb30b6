// Lemmas about the bits of a code, and why it reads back.

part of codes

proof fn top_bit_is_dropped(sum: Int, width: Int, zeros: Int) {
  require 0 <= zeros < 32,
    0 <= width < 32,
    zeros + 1 + width <= 32,
    1 << width <= sum < 2 << width,
    sum < 1 << 32

  spec bits = u64.wrap((2 * sum + 1) << zeros)
  claim bits % pow2(zeros + 1 + width) == (2 * (sum - (1 << width)) + 1) << zeros

  remainder_is_mask(bits, zeros + 1 + width)
  prove bits & ((u64(1) <<% (zeros + 1 + width)) -% 1)
    == (2 * (sum - (1 << width)) + 1) << zeros by bits
}

proof fn remainder_is_mask(bits: u64, length: Int) {
  require 0 <= length <= 32
  claim bits % pow2(length) == bits & ((u64(1) <<% length) -% 1) by { cases length }
}

pub proof fn number_reads_back(bytes: [u8], before: Writer, after: Writer) {
  spec size = after.position() - before.position()

  require has_bits_of(bytes, after), after.extends(before)

  claim has_bits_of(bytes, before)
  claim number_at(bytes, before.position(), size) == after.number_at(before.position(), size)

  low_bits.written_number_reads_back(
    bytes,
    after.out,
    after.out.size,
    after.buffer,
    before.position(),
    size,
  )
}

proof fn bits_read_back(before: Writer, after: Writer, number: Int, count: Int) {
  require after.extends(before), after.position() == before.position() + count
  require after.number_at(before.position(), count) == number
  claim every bytes: List<u8> {
    if has_bits_of(bytes, after) {
      has_bits_of(bytes, before)
        and after_bits(bytes, before.position(), number, count) == after.position()
    }
  } by {
    number_reads_back(bytes, before, after)
  }
}

proof fn bits_join(bytes: [u8], start: Int, low: Int, low_count: Int, high: Int, high_count: Int) {
  require low_count >= 0, high_count >= 0, 0 <= low < pow2(low_count)
  claim after_bits(bytes, start, low + pow2(low_count) * high, low_count + high_count)
    == after_bits(bytes, after_bits(bytes, start, low, low_count), high, high_count)

  low_bits.number_splits(bytes, start, low_count, high_count)
}

proof fn halves_join(bytes: [u8], start: Int, number: Int, count: Int) {
  require 0 <= count < 64, 0 <= number < 1 << count

  spec middle = after_bits(bytes, start, number % (1 << 32), min(count, 32))
  claim after_bits(bytes, start, number, count)
    == after_bits(bytes, middle, number / (1 << 32), max(count - 32, 0))

  bits_join(
    bytes,
    start,
    number % (1 << 32),
    min(count, 32),
    number / (1 << 32),
    max(count - 32, 0),
  )
}

// How many bits follow the first one in a number's code.
spec fn width_of(number: Unsigned, order: Order) -> Int {
  claim order <= result <= max_order and 1 << result <= number + (1 << order) < 2 << result

  u64(number + (1 << order)).bit_width() - 1
}

spec fn lower_bits(number: Unsigned, order: Order) -> Int {
  number + (1 << order) - (1 << width_of(number, order))
}

proof fn code_has_two_parts(bytes: [u8], start: Int, number: Unsigned, order: Order) {
  spec width = width_of(number, order)
  spec zeros = width - order
  spec middle = after_bits(bytes, start, 1 << zeros, zeros + 1)
  claim after_code(bytes, start, number, order)
    == after_bits(bytes, middle, lower_bits(number, order), width)

  pow2_is_shift(zeros)
  bits_join(bytes, start, 1 << zeros, zeros + 1, lower_bits(number, order), width)
}

proof fn zeros_are_in_the_word(
  word: u64,
  bytes: [u8],
  start: Int,
  ready: Int,
  number: Unsigned,
  order: Order,
) {
  require is_buffer_at(word, bytes, start, ready),
    after_code(bytes, start, number, order) is not none
  require ready == 64 or word.trailing_zeros() < ready

  spec width = width_of(number, order)
  spec zeros = width - order
  spec end = start + zeros + 1 + width
  claim word.trailing_zeros() == zeros
  claim number_at(bytes, start + zeros + 1, width) == lower_bits(number, order)
  claim after_code(bytes, start, number, order) == end and end <= 8 * bytes.size

  code_has_two_parts(bytes, start, number, order)
  low_bits.number_is_in_word(bytes, start, 0, zeros + 1)
  low_bits.buffer_has_number(word, bytes, start, ready, min(ready, 63))
  same_start_has_same_zeros(word, low_bits.word_at(bytes, start), min(ready, 63), zeros)
}

proof fn same_start_has_same_zeros(word: u64, whole: u64, count: Int, zeros: Int) {
  require 0 <= count < 64, 0 <= zeros < 63, zeros < count or word.trailing_zeros() < count
  require word & low_bits.low_mask(count) == whole & low_bits.low_mask(count)
  require whole & low_bits.low_mask(zeros + 1) == u64(1) <<% zeros
  claim word.trailing_zeros() == zeros by bits
}

proof fn code_is_in_the_word(reader: Reader, number: Unsigned, order: Order) {
  spec end = reader.position + code_size(reader.word, order)

  require code_size(reader.word, order) <= reader.ready
  require after_code(reader.bytes, reader.position, number, order) is not none

  claim after_code(reader.bytes, reader.position, number, order) == end
    and end <= 8 * reader.bytes.size
  claim code_number(reader.word, order) == number

  Reader { bytes, position, word, ready } = reader
  used = word.trailing_zeros() + 1
  zeros_are_in_the_word(word, bytes, position, ready, number, order)
  low_bits.shift_keeps_buffer(word, bytes, position, ready, used)
  low_bits.buffer_has_number(
    word >> used,
    bytes,
    position + used,
    ready - used,
    width_of(number, order),
  )
}
