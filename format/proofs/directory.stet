// Why a directory reads back as the runs that were written.

part of directory

proof fn sizes_have_short_codes(size: TileSize) { claim code_length(size, size_order) <= 32 }

proof fn padding_keeps_bits(bytes: [u8], before: Writer, after: Writer) {
  require after.is_padding_of(before),
    after.out.size == (before.position() + 7) / 8,
    after.out.is_prefix_of(bytes)
  claim has_bits_of(bytes, before)
}

proof fn number_reads_back(bytes: [u8], before: Writer, after: Writer) {
  spec size = after.position() - before.position()

  require has_bits_of(bytes, after), after.extends(before)

  claim has_bits_of(bytes, before)
  claim number_at(bytes, before.position(), size) == after.number_at(before.position(), size)

  unfold has_bits_of(bytes, after)
  low_bits.written_number_reads_back(
    bytes,
    after.out,
    after.out.size,
    after.buffer,
    before.position(),
    size,
  )
}

proof fn zero_is_all_zeros(bytes: [u8], start: Int, size: Int) {
  require number_at(bytes, start, size) == 0
  decreases size
  claim are_zeros(bytes, start, start + size)

  if size > 0 { zero_is_all_zeros(bytes, start + 1, size - 1) }
}

pub proof fn directory_starts_a_body(directory: [u8], runs: [Run], bytes: List<u8>) {
  require is_directory(directory, runs),
    directory.is_prefix_of(bytes),
    bytes.size == directory.size + size_of(runs)
  require bytes.size <= 1 << 48
  claim is_body(bytes, runs, count_of(runs))

  unfold is_directory(directory, runs)
}

proof fn next_run_is_there(bytes: [u8], listed: [Run], done: [Run], tile_count: Int) {
  require is_body(bytes, listed, tile_count), done.is_prefix_of(listed), count_of(done) < tile_count
  claim done.size < listed.size
  claim listed[done.size].is_next(bytes, bits_of(done), tile_count - count_of(done))
  claim size_of(done) + listed[done.size].size <= bytes.size

  unfold is_body(bytes, listed, tile_count)
  prove done == listed[..done.size] and done.size < listed.size
  next = done.size + 1
  sums_split(listed, next)
  prove listed[..next] == done + [listed[done.size]]
  prove listed[done.size].is_at(bytes, bits_of(done))
  if next < listed.size { prove listed[next].is_at(bytes, bits_of(listed[..next])) }
}

proof fn no_run_is_left(bytes: [u8], listed: [Run], done: [Run], tile_count: Int) {
  require is_body(bytes, listed, tile_count),
    done.is_prefix_of(listed),
    count_of(done) == tile_count
  claim done == listed and bytes.size == (bits_of(done) + 7) / 8 + size_of(done)

  unfold is_body(bytes, listed, tile_count)
  prove done == listed[..done.size]
  sums_split(listed, done.size)
}

proof fn sums_split(runs: [Run], at: Int) {
  require 0 <= at <= runs.size
  claim size_of(runs[..at]) <= size_of(runs) and bits_of(runs) >= 0
  claim if at < runs.size { count_of(runs[..at]) < count_of(runs) } else { runs[..at] == runs }
}

proof fn only_one_count(bytes: [u8], start: Int, limit: Int, first: Int, second: Int) {
  require is_zero_count(bytes, start, limit, first), is_zero_count(bytes, start, limit, second)
  claim first == second

  unfold is_zero_count(bytes, start, limit, first)
  unfold is_zero_count(bytes, start, limit, second)
}

proof fn zeros_of_a_word(bytes: [u8], position: Int, word: u64) {
  require position >= 0, low_bits.is_buffer_at(word, bytes, position, 64 - position % 8)

  spec zeros = word.trailing_zeros()
  claim are_zeros(bytes, position, position + min(zeros, peek_size))
  claim zeros >= peek_size or bit_at(bytes, position + zeros) == 1

  unfold low_bits.is_buffer_at(word, bytes, position, 64 - position % 8)
  prove every at in position..position + peek_size {
    bit_at(bytes, at) == Int(has_bit(word, at - position))
  }

  prove every at in 0..zeros { not has_bit(word, at) }
  prove zeros >= peek_size or has_bit(word, zeros)
}

proof fn run_starts_the_word(bytes: [u8], position: Size, left: Int, run: Run, word: u64) {
  require run.is_next(bytes, position, left),
    low_bits.is_buffer_at(word, bytes, position, 64 - position % 8)

  spec length = code_length(run.size, size_order)
  spec start = position + 1 + length
  claim word & 1 == 1 and length <= 32 and position + run.bits() <= 8 * bytes.size
  claim code_size(word >> 1, size_order) == length
    and code_number(word >> 1, size_order) == run.size
  claim is_zero_count(bytes, start, min(left - 1, 8 * bytes.size - start), run.count - 1)

  unfold run.is_next(bytes, position, left)
  unfold run.is_at(bytes, position)
  sizes_have_short_codes(run.size)
  prove low_bits.word_matches(word, bytes, position, 0, peek_size) by {
    unfold low_bits.is_buffer_at(word, bytes, position, 64 - position % 8)
  }

  prove has_bit(word, 0)
  low_bits.field_is_number(word, bytes, position, 1, length)
  size_reads_back(word >> 1, run.size)
}

proof fn size_reads_back(word: u64, size: TileSize) {
  require word & low_bits.low_mask(code_length(size, size_order)) == code_word(size, size_order)
  claim code_size(word, size_order) == code_length(size, size_order)
    and code_number(word, size_order) == size

  unfold code_length(size, size_order)
  unfold code_word(size, size_order)
  sum_reads_back(word, size + 32, u64(size + 32).bit_width() - 1)
}

proof fn sum_reads_back(word: u64, sum: Int, width: Int) {
  spec zeros = width - size_order

  require size_order <= width <= 16, 0 <= sum < 1 << 17, 1 << width <= sum < 2 << width
  require word & ((u64(1) <<% (zeros + 1 + width)) -% 1) == (2 * (sum - (1 << width)) + 1) << zeros

  claim word.trailing_zeros() == zeros by bits
  claim Int(word >> (zeros + 1)) & ((1 << width) - 1) == sum - (1 << width) by bits
}
