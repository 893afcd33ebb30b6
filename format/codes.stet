// Writes numbers in as few bits as their size calls for, using Exp-Golomb codes.
//
// To write a number with order k, add 2^k to it, and say that the sum's highest bit is bit w. The
// code is w - k zeros, a one, and then the sum's w lower bits. So a number under 2^k takes k + 1
// bits, and a rare large one takes only two more for each doubling. Bits fill a byte from its
// lowest.

part proofs/codes

import cursor/low_bits {
  Writer, bit_at, has_bits_at, is_buffer_at, number_at, peek_at, written_bit,
}

pub const max_order = 62

// A peek returns at least this many bits.
pub const peek_size = 57

pub type Order = Int where 0 <= it <= max_order
pub type Unsigned = Int where 0 <= it < 1 << max_order
pub type Signed = Int where -(1 << 61) <= it < 1 << 61

// Why bytes can't be read. They're `malformed` if their checksum is right, but `compress` can't
// have written them.
pub type Damaged = wrong_format | unknown_version(u8) | bad_checksum | malformed

pub Damaged is Shown {
  fn text(self) -> Text {
    match self {
      :wrong_format => "these bytes aren't a packed river flow"
      :unknown_version(version) => "this packed river flow has the unknown version {version}"
      :bad_checksum => "this packed river flow was damaged or cut short"
      :malformed => "this packed river flow doesn't follow the format"
    }
  }
}

// Turns 0, -1, 1, -2, 2… into 0, 1, 2, 3, 4…
pub inline fn zigzag(number: Signed) -> Unsigned { (2 * number) ^ (number >> 63) }

pub inline fn unzigzag(number: Unsigned) -> Int { (number >> 1) ^ -(number & 1) }

// How many bits a number's code has.
pub spec fn code_length(number: Unsigned, order: Order) -> Int {
  opaque

  claim result > 0

  2 * u64(number + (1 << order)).bit_width() - 1 - order
}

// A number's code, with its first bit lowest.
pub spec fn code_word(number: Unsigned, order: Order) -> Int {
  opaque

  sum = number + (1 << order)
  width = u64(sum).bit_width() - 1
  (2 * (sum - (1 << width)) + 1) << (width - order)
}

// Whether `bytes` start with all that has been written.
pub spec fn has_bits_of(bytes: [u8], writer: Writer) -> Bool {
  opaque

  claim if result { writer.position() <= 8 * bytes.size }

  writer.position() <= 8 * bytes.size and every position in 0..writer.position() {
    bit_at(bytes, position) == written_bit(writer.out, writer.out.size, writer.buffer, position)
  }
}

// Where a number of `count` bits ends, or none if it isn't at `start`. Each function whose name
// begins with `after` works in this way, so a format is described by passing one's end to the next.
pub spec fn after_bits(bytes: [u8], start: Int?, number: Int, count: Int) -> Int? {
  opaque

  claim result is not some(end) or (start == end - count and 0 <= count <= end <= 8 * bytes.size)

  at = try start
  if has_bits_at(bytes, at, count) and number_at(bytes, at, count) == number {
    at + count
  } else {
    none
  }
}

pub spec fn after_code(bytes: [u8], start: Int?, number: Unsigned, order: Order) -> Int? {
  opaque

  claim result is none or start is not none

  after_bits(bytes, start, code_word(number, order), code_length(number, order))
}

pub inline fn write_bits(edit writer: Writer, number: Int, count: Size) {
  require count <= 32
  proved require 0 <= number < 1 << count

  spec start = (old writer).position()
  claim writer.position() == start + count
  claim every bytes: List<u8> {
    if has_bits_of(bytes, writer) {
      has_bits_of(bytes, old writer)
        and after_bits(bytes, start, number, count) == writer.position()
    }
  }

  writer.put(number, count)
  proof bits_read_back(old writer, writer, number, count)
}

fn write_wide(edit writer: Writer, number: Int, count: Size) {
  proved require count < 64 and 0 <= number < 1 << count

  spec start = (old writer).position()
  claim writer.position() == start + count
  claim every bytes: List<u8> {
    if has_bits_of(bytes, writer) {
      has_bits_of(bytes, old writer)
        and after_bits(bytes, start, number, count) == writer.position()
    }
  } by {
    halves_join(bytes, start, number, count)
  }

  write_bits(edit writer, number % (1 << 32), min(count, 32))
  write_bits(edit writer, number / (1 << 32), max(count - 32, 0))
}

pub const max_code_length = 2 * max_order + 1

pub inline fn write(edit writer: Writer, number: Unsigned, order: Order) {
  spec start = (old writer).position()
  spec length = code_length(number, order)
  claim if length <= 32 {
    writer.extends(old writer)
      and writer.position() == start + length
      and writer.number_at(start, length) == code_word(number, order)
  }

  claim start < writer.position() <= start + max_code_length
  claim every bytes: List<u8> {
    if has_bits_of(bytes, writer) {
      has_bits_of(bytes, old writer)
        and after_code(bytes, start, number, order) == writer.position()
    }
  } by {
    code_has_two_parts(bytes, start, number, order)
  }

  sum = number + (1 << order)
  width = u64(sum).bit_width() - 1
  zeros = width - order
  if zeros + 1 + width <= 32 {
    prove u64.wrap((2 * sum + 1) << zeros) % pow2(length) == code_word(number, order) by {
      top_bit_is_dropped(sum, width, zeros)
    }

    writer.put((2 * sum + 1) << zeros, zeros + 1 + width)
    proof bits_read_back(old writer, writer, code_word(number, order), length)
  } else {
    write_wide(edit writer, 1 << zeros, zeros + 1)
    write_wide(edit writer, sum - (1 << width), width)
  }
}

// `word` starts with the next `ready` bits, so that several codes can be taken from one peek.
pub type Reader {
  pub readonly bytes: [u8],
  pub readonly position: Size = 0,
  word: u64 = 0,
  ready: Size = 0,
} where ready <= peek_size and position + ready <= 8 * bytes.size
  claim is_buffer_at(@word, @bytes, @position, @ready)

pub inline fn Reader.new(bytes: [u8]) -> Reader { Reader { bytes } }

// A read does this when it has to. Doing it sooner saves a branch that's hard to predict.
pub inline fn Reader.refill(edit self) {
  (@word, @ready) = (peek_at(@bytes, @position), min(8 * @bytes.size - @position, peek_size))
}

inline fn Reader.skip(edit self, count: Size) {
  require count <= @ready

  proof low_bits.shift_keeps_buffer(@word, @bytes, @position, @ready, count)
  (@word, @ready, @position) = (@word >> count, @ready - count, @position + count)
}

pub inline fn read(edit reader: Reader, order: Order) -> Unsigned fails Damaged {
  claim every number: Unsigned {
    if after_code(reader.bytes, old reader.position, number, order) is some(end) {
      succeeds and result == number and reader.position == end
    }
  }

  if code_size(reader.word, order) <= reader.ready { return take_code(edit reader, order) }
  reader.refill()
  if code_size(reader.word, order) <= reader.ready { return take_code(edit reader, order) }
  read_long(edit reader, order)
}

inline fn take_code(edit reader: Reader, order: Order) -> Unsigned {
  require code_size(reader.word, order) <= reader.ready
  claim every number: Unsigned {
    if after_code(reader.bytes, old reader.position, number, order) is some(end) {
      result == number and reader.position == end
    }
  } by {
    code_is_in_the_word(old reader, number, order)
  }

  word = reader.word
  reader.skip(code_size(word, order))
  code_number(word, order)
}

// The number of bits in the code that `word` starts with.
pub inline fn code_size(word: u64, order: Order) -> Int { 2 * word.trailing_zeros() + order + 1 }

pub inline fn code_number(word: u64, order: Order) -> Unsigned {
  require code_size(word, order) <= peek_size

  zeros = word.trailing_zeros()
  top = 1 << (zeros + order)
  top + (Int(word >> (zeros + 1)) & (top - 1)) - (1 << order)
}

// Reads a code that's too long for one peek.
inline fn read_long(edit reader: Reader, order: Order) -> Unsigned fails Damaged {
  claim every number: Unsigned {
    if after_code(reader.bytes, old reader.position, number, order) is some(end) {
      succeeds and result == number and reader.position == end
    }
  }

  (found, position) = long_code_at(reader.bytes, reader.position, order)
  if position > 8 * reader.bytes.size { fail :malformed }
  (reader.position, reader.word, reader.ready) = (position, 0, 0)
  found
}

// Returns a code's number, and where it ends.
fn long_code_at(bytes: [u8], start: Size, order: Order) -> (Unsigned, Size) fails Damaged {
  require start <= 8 * bytes.size
  claim every number: Unsigned {
    if after_code(bytes, start, number, order) is some(end) {
      succeeds and result.0 == number and result.1 == end
    }
  } by {
    zeros_are_in_the_word(whole_word(bytes, start), bytes, start, 64, number, order)
    low_bits.buffer_has_number(
      whole_word(bytes, start + width_of(number, order) - order + 1),
      bytes,
      start + width_of(number, order) - order + 1,
      64,
      width_of(number, order),
    )
  }

  zeros = whole_word(bytes, start).trailing_zeros()
  if zeros > max_order - order { fail :malformed }
  width = zeros + order
  lower = whole_word(bytes, start + zeros + 1) & ((u64(1) << width) - 1)
  found = Unsigned.of((1 << width) - (1 << order) + Int(lower)) else fail :malformed
  (found, start + zeros + 1 + width)
}

inline fn whole_word(bytes: [u8], start: Size) -> u64 {
  claim is_buffer_at(result, bytes, start, 64)

  peek_at(bytes, start) | (peek_at(bytes, start + 32) <<% 32)
}

pub inline fn read_bits(edit reader: Reader, count: Size) -> u32 fails Damaged {
  require count <= 32
  claim if succeeds { result < 1 << count }
  claim every number: Int {
    if after_bits(reader.bytes, old reader.position, number, count) is some(end) {
      succeeds and result == number and reader.position == end
    }
  }

  if count > reader.ready {
    reader.refill()
    if count > reader.ready { fail :malformed }
  }

  proof low_bits.buffer_has_number(reader.word, reader.bytes, reader.position, reader.ready, count)
  found = u32(reader.word & ((u64(1) << count) - 1))
  reader.skip(count)
  found
}

pub inline fn read_flag(edit reader: Reader) -> Bool fails Damaged {
  read_bits(edit reader, 1) == 1
}
