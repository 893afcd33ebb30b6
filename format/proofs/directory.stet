// Why a directory reads back as the runs that were written.

part of directory

proof fn zero_is_all_zeros(bytes: [u8], start: Int, size: Int) {
  require number_at(bytes, start, size) == 0
  decreases size
  claim are_zeros(bytes, start, start + size)

  if size > 0 { zero_is_all_zeros(bytes, start + 1, size - 1) }
}

proof fn next_run_is_there(bytes: [u8], listed: [Run], done: [Run], tile_count: Int) {
  require is_body(bytes, listed, tile_count), done.is_prefix_of(listed), count_of(done) < tile_count
  claim done.size < listed.size
  claim listed[done.size].is_next(bytes, bits_of(done), tile_count - count_of(done))
  claim size_of(done) + listed[done.size].size <= bytes.size

  next = done.size + 1
  if next < listed.size { prove listed[next].is_at(bytes, bits_of(listed[..next])) }
}

proof fn no_run_is_left(bytes: [u8], listed: [Run], done: [Run], tile_count: Int) {
  require is_body(bytes, listed, tile_count),
    done.is_prefix_of(listed),
    count_of(done) == tile_count
  claim done == listed and bytes.size == (bits_of(done) + 7) / 8 + size_of(done)
}

proof fn only_one_count(bytes: [u8], start: Int, limit: Int, first: Int, second: Int) {
  require is_zero_count(bytes, start, limit, first), is_zero_count(bytes, start, limit, second)
  claim first == second
}

proof fn zeros_of_a_word(bytes: [u8], position: Int, word: u64) {
  require position >= 0, low_bits.is_buffer_at(word, bytes, position, 64 - position % 8)

  spec zeros = word.trailing_zeros()
  claim are_zeros(bytes, position, position + min(zeros, peek_size))
  claim zeros >= peek_size or bit_at(bytes, position + zeros) == 1
}

proof fn run_starts_the_word(bytes: [u8], position: Size, left: Int, run: Run, word: u64) {
  require run.is_next(bytes, position, left),
    low_bits.is_buffer_at(word, bytes, position, 64 - position % 8)

  spec length = code_length(run.size, size_order)
  spec start = position + 1 + length
  claim word & 1 == 1 and length <= 32 and position + run.bits() <= 8 * bytes.size
  claim code_size(word >> 1, size_order) == length
    and code_number(word >> 1, size_order) == run.size
  claim is_zero_count(bytes, start, min(left - 1, 8 * bytes.size - start), run.count - 1)

  unfold run.is_next(bytes, position, left)
  prove low_bits.word_matches(word, bytes, position, 0, peek_size)

  low_bits.field_is_number(word, bytes, position, 1, length)
  size_reads_back(word >> 1, run.size)
}

proof fn size_reads_back(word: u64, size: TileSize) {
  require word & low_bits.low_mask(code_length(size, size_order)) == code_word(size, size_order)
  claim code_size(word, size_order) == code_length(size, size_order)
    and code_number(word, size_order) == size

  sum_reads_back(word, size + 32, u64(size + 32).bit_width() - 1)
}

proof fn sum_reads_back(word: u64, sum: Int, width: Int) {
  spec zeros = width - size_order

  require size_order <= width <= 16, 0 <= sum < 1 << 17, 1 << width <= sum < 2 << width
  require word & ((u64(1) <<% (zeros + 1 + width)) -% 1) == (2 * (sum - (1 << width)) + 1) << zeros

  claim word.trailing_zeros() == zeros by bits
  claim Int(word >> (zeros + 1)) & ((1 << width) - 1) == sum - (1 << width) by bits
}
