// The directory of a file's tiles. For each tile it has a zero bit if its bytes are the same as the
// last tile's, as they are across dry land. Otherwise it has a one, and a code of order 5 for their
// number. It's padded with zeros to a whole byte.

part proofs/directory

import cursor/low_bits { Writer, bit_at, number_at, peek_at }
import ./codes {
  Damaged, code_length, code_number, code_size, code_word, has_bits_of, number_reads_back,
  peek_size,
}

const size_order = 5

// Neither version has a tile of even a tenth of this size.
pub type TileSize = Int where 1 <= it < 1 << 16

// Some tiles in a row that have the same bytes.
pub data Run { size: TileSize, count: Size } where count > 0

pub spec fn count_of(runs: [Run]) -> Int { runs.sum(run => run.count) }

pub spec fn size_of(runs: [Run]) -> Int { runs.sum(run => run.size) }

spec fn bits_of(runs: [Run]) -> Int { runs.sum(run => run.bits()) }

spec fn Run.bits(self) -> Int {
  claim result > @count

  code_length(@size, size_order) + @count
}

spec fn Run.is_at(self, bytes: [u8], position: Int) -> Bool {
  opaque

  claim if result {
    bit_at(bytes, position) == 1 and position + @bits() <= 8 * bytes.size
  }

  length = code_length(@size, size_order)
  position + @bits() <= 8 * bytes.size
    and bit_at(bytes, position) == 1
    and number_at(bytes, position + 1, length) == code_word(@size, size_order)
    and are_zeros(bytes, position + 1 + length, position + @bits())
}

spec fn are_zeros(bytes: [u8], start: Int, end: Int) -> Bool {
  every position in start..end { bit_at(bytes, position) == 0 }
}

spec fn lists(bytes: [u8], runs: [Run]) -> Bool {
  every at, run in runs { run.is_at(bytes, bits_of(runs[..at])) }
}

// Whether `directory` lists the runs, whatever follows it.
pub spec fn is_directory(directory: [u8], runs: [Run]) -> Bool {
  opaque

  directory.size == (bits_of(runs) + 7) / 8
    and every bytes: List<u8> { not directory.is_prefix_of(bytes) or lists(bytes, runs) }
}

pub fn write(runs: [Run]) -> List<u8> {
  claim is_directory(result, runs)

  var writer = Writer.new()
  for at, run in runs {
    invariant writer.position() == bits_of(runs[..at])
    invariant every bytes: List<u8> {
      if has_bits_of(bytes, writer) {
        every done in 0..at { runs[done].is_at(bytes, bits_of(runs[..done])) }
      }
    }

    run.write(edit writer)
  }

  writer.align()
  prove every bytes: List<u8> {
    if writer.out.is_prefix_of(bytes) { lists(bytes, runs) }
  }

  writer.finish()
}

inline fn Run.write(self, edit writer: Writer) {
  spec start = (old writer).position()
  claim writer.position() == start + @bits()
  claim every bytes: List<u8> {
    if has_bits_of(bytes, writer) { has_bits_of(bytes, old writer) and @is_at(bytes, start) }
  }

  writer.put(1, 1)
  spec with_flag = writer
  codes.write(edit writer, @size, size_order)
  spec with_code = writer
  write_zeros(edit writer, @count - 1)
  prove every bytes: List<u8> {
    if has_bits_of(bytes, writer) { has_bits_of(bytes, old writer) and @is_at(bytes, start) }
  } by {
    number_reads_back(bytes, with_flag, with_code)
  }
}

inline fn write_zeros(edit writer: Writer, count: Size) {
  spec start = (old writer).position()
  claim writer.position() == start + count
  claim every bytes: List<u8> {
    if has_bits_of(bytes, writer) {
      has_bits_of(bytes, old writer) and are_zeros(bytes, start, writer.position())
    }
  }

  var left = count
  while left > 0 {
    invariant writer.position() == start + count - left

    size = min(left, 32)
    spec before = writer
    writer.put(0, size)
    left -= size
    prove every bytes: List<u8> {
      if has_bits_of(bytes, writer) {
        has_bits_of(bytes, before) and are_zeros(bytes, before.position(), writer.position())
      }
    } by {
      number_reads_back(bytes, before, writer)
      zero_is_all_zeros(bytes, before.position(), size)
    }
  }
}

// Whether `bytes` are the directory of so many tiles, and then as many bytes as those take.
pub spec fn is_body(bytes: [u8], runs: [Run], tile_count: Int) -> Bool {
  opaque

  lists(bytes, runs)
    and count_of(runs) == tile_count
    and bytes.size == (bits_of(runs) + 7) / 8 + size_of(runs)
}

// Returns the runs, and the bytes that follow the directory. Each tile takes a bit of the
// directory, so a header can't claim more memory than its file backs.
pub fn read(bytes: [u8], tile_count: Size) -> (List<Run>, [u8]) fails Damaged {
  claim if succeeds {
    count_of(result.0) == tile_count and size_of(result.0) == result.1.size
  }

  claim if succeeds {
    result.1.size <= bytes.size and result.1 == bytes[bytes.size - result.1.size..]
  }

  claim every listed: List<Run> {
    if is_body(bytes, listed, tile_count) { succeeds and result.0 == listed }
  }

  claim never panics
  claim terminates

  var runs = List<Run>(), position: Size = 0, left = tile_count, end: Size = 0
  while left > 0 {
    invariant count_of(runs) == tile_count - left and size_of(runs) == end
    invariant every listed: List<Run> {
      if is_body(bytes, listed, tile_count) {
        runs.is_prefix_of(listed) and position == bits_of(runs)
      }
    }

    prove every listed: List<Run> {
      if is_body(bytes, listed, tile_count) {
        runs.size < listed.size
          and listed[runs.size].is_next(bytes, position, left)
          and end + listed[runs.size].size <= bytes.size
      }
    } by {
      next_run_is_there(bytes, listed, runs, tile_count)
    }

    run = Run.read(bytes, edit position, left)
    if run.size > bytes.size - end { fail :malformed }
    runs.push(run)
    (left, end) = (left - run.count, end + run.size)
  }

  prove every listed: List<Run> {
    if is_body(bytes, listed, tile_count) {
      runs == listed and bytes.size == (position + 7) / 8 + end
    }
  } by {
    no_run_is_left(bytes, listed, runs, tile_count)
  }

  tiles = bytes[(position + 7) / 8..]
  if tiles.size != end { fail :malformed }
  (runs, tiles)
}

// Whether a run is there, and has either all the tiles that are left or another run after it.
spec fn Run.is_next(self, bytes: [u8], position: Int, left: Int) -> Bool {
  opaque

  @is_at(bytes, position)
    and (@count == left or (@count < left and bit_at(bytes, position + @bits()) == 1))
}

inline fn Run.read(bytes: [u8], edit position: Size, left: Size) -> Run fails Damaged {
  require left > 0 and position <= 8 * bytes.size
  claim if succeeds { result.count <= left and position <= 8 * bytes.size }
  claim every run: Run {
    if run.is_next(bytes, old position, left) {
      succeeds and result == run and position == old position + run.bits()
    }
  }

  word = peek_at(bytes, position)
  length = code_size(word >> 1, size_order)
  start = position + 1 + length
  prove every run: Run {
    if run.is_next(bytes, position, left) {
      word & 1 == 1
        and length <= 32
        and code_number(word >> 1, size_order) == run.size
        and start + run.count - 1 == position + run.bits()
        and position + run.bits() <= 8 * bytes.size
        and is_zero_count(bytes, start, min(left - 1, 8 * bytes.size - start), run.count - 1)
    }
  } by {
    run_starts_the_word(bytes, position, left, run, word)
  }

  if word & 1 == 0 or length > 32 or start > 8 * bytes.size { fail :malformed }
  size = TileSize.of(code_number(word >> 1, size_order)) else fail :malformed
  zeros = count_zeros(bytes, start, min(left - 1, 8 * bytes.size - start))
  position = start + zeros
  Run { size, count: 1 + zeros }
}

spec fn is_zero_count(bytes: [u8], start: Int, limit: Int, count: Int) -> Bool {
  opaque

  0 <= count <= limit
    and are_zeros(bytes, start, start + count)
    and (count == limit or bit_at(bytes, start + count) == 1)
}

// Counts zeros until the next one, or until there have been `limit` of them.
inline fn count_zeros(bytes: [u8], start: Size, limit: Size) -> Size {
  claim result <= limit
  claim every count: Int {
    if is_zero_count(bytes, start, limit, count) { result == count }
  } by {
    only_one_count(bytes, start, limit, count, result)
  }

  var found: Size = 0
  loop {
    decreases limit - found

    word = peek_at(bytes, start + found)
    proof zeros_of_a_word(bytes, start + found, word)
    zeros = min(min(word.trailing_zeros(), peek_size), limit - found)
    found += zeros
    if zeros < peek_size { return found }
  }
}
