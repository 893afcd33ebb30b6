// Writes numbers in as few bits as their size calls for, using Exp-Golomb codes.
//
// To write a number with order k, add 2^k to it, and say that the sum's highest bit is bit w. The
// code is w - k zeros, a one, and then the sum's w lower bits. So a number under 2^k takes k + 1
// bits, and a rare large one takes only two more for each doubling. Bits fill a byte from its
// lowest.

part proofs/codes

import cursor/low_bits { Reader, Writer }

pub const max_order = 62

// A Reader's peek returns at least this many bits.
pub const peek_size = 57

pub type Order = Int where 0 <= it <= max_order
pub type Unsigned = Int where 0 <= it < 1 << max_order
pub type Signed = Int where -(1 << 61) <= it < 1 << 61

// Why bytes can't be read. They're `malformed` if their checksum is right, but `compress` can't
// have written them.
pub type Damaged = wrong_format | unknown_version(u8) | bad_checksum | malformed

pub Damaged is Shown {
  fn text(self) -> Text {
    match self {
      :wrong_format => "these bytes aren't a packed river flow"
      :unknown_version(version) => "this packed river flow has the unknown version {version}"
      :bad_checksum => "this packed river flow was damaged or cut short"
      :malformed => "this packed river flow doesn't follow the format"
    }
  }
}

// Turns 0, -1, 1, -2, 2… into 0, 1, 2, 3, 4…
pub inline fn zigzag(number: Signed) -> Unsigned { (2 * number) ^ (number >> 63) }

pub inline fn unzigzag(number: Unsigned) -> Int { (number >> 1) ^ -(number & 1) }

// How many bits a number's code has.
pub spec fn code_length(number: Unsigned, order: Order) -> Int {
  opaque

  claim result > 0

  2 * u64(number + (1 << order)).bit_width() - 1 - order
}

// A number's code, with its first bit lowest.
pub spec fn code_word(number: Unsigned, order: Order) -> Int {
  opaque

  sum = number + (1 << order)
  width = u64(sum).bit_width() - 1
  (2 * (sum - (1 << width)) + 1) << (width - order)
}

pub inline fn write(edit writer: Writer, number: Unsigned, order: Order) {
  spec start = (old writer).position()
  spec length = code_length(number, order)
  claim if length <= 32 {
    writer.extends(old writer)
      and writer.position() == start + length
      and writer.number_at(start, length) == code_word(number, order)
  }

  sum = number + (1 << order)
  width = u64(sum).bit_width() - 1
  zeros = width - order
  if zeros + 1 + width <= 32 {
    prove u64.wrap((2 * sum + 1) << zeros) % pow2(length) == code_word(number, order) by {
      top_bit_is_dropped(sum, width, zeros)
    }

    writer.put((2 * sum + 1) << zeros, zeros + 1 + width)
  } else {
    writer.unary(u32(zeros))
    writer.put(sum, width / 2)
    writer.put(sum >> (width / 2), width - width / 2)
  }
}

pub inline fn read(edit reader: Reader, order: Order) -> Unsigned fails Damaged {
  word = reader.peek()
  size = code_size(word, order)
  if size > peek_size { return read_long(edit reader, order) }
  skip(edit reader, size)
  code_number(word, order)
}

// Reads `count` codes, and calls `visit` with each one's position and number. It's faster than
// `read`, since it takes all the codes that it can from one peek.
pub inline fn read_many(
  edit reader: Reader,
  count: Size,
  order: Order,
  visit: fn(Int, Unsigned) fails Damaged,
) fails Damaged {
  var word = reader.peek(), used = 0
  for at in 0..count {
    size = code_size(word, order)
    if used + size <= peek_size {
      visit(at, code_number(word, order))
      word >>= size
      used += size
    } else {
      skip(edit reader, used)
      visit(at, read(edit reader, order))
      (word, used) = (reader.peek(), 0)
    }
  }

  skip(edit reader, used)
}

// The number of bits in the code that `word` starts with.
pub inline fn code_size(word: u64, order: Order) -> Int { 2 * word.trailing_zeros() + order + 1 }

pub inline fn code_number(word: u64, order: Order) -> Unsigned {
  require code_size(word, order) <= peek_size

  zeros = word.trailing_zeros()
  top = 1 << (zeros + order)
  top + (Int(word >> (zeros + 1)) & (top - 1)) - (1 << order)
}

inline fn skip(edit reader: Reader, count: Int) fails Damaged {
  reader.skip(count) catch _ { fail :malformed }
}

// Reads a code that's too long for one peek.
fn read_long(edit reader: Reader, order: Order) -> Unsigned fails Damaged {
  zeros = reader.unary() catch _ { fail :malformed }
  if zeros > max_order - order { fail :malformed }
  width = zeros + order
  low = read_bits(edit reader, width / 2)
  high = read_bits(edit reader, width - width / 2)
  Unsigned.of((1 << width) - (1 << order) + (Int(high) << (width / 2)) + low) else fail :malformed
}

pub inline fn read_bits(edit reader: Reader, count: Size) -> u32 fails Damaged {
  require count <= 32

  u32(reader.unsigned(count) catch _ { fail :malformed })
}

pub inline fn read_flag(edit reader: Reader) -> Bool fails Damaged {
  read_bits(edit reader, 1) == 1
}
