// Writes a tile's header and its exact levels, as tiles.stet lays them out.

part proofs/header

import ../flow/grid { Offset }
import ../flow/stream { Level, Step }
import ./misses { Base, Width }
import ./surface { Surface, Term, fraction_bits }
import ./tiles { max_narrow_width, narrow_header_size, wide_flag, wide_header_size, wide_term }

pub data Header { width: Width, unit: Step, base: Base, surface: Surface }

// The level that a code stands for at one of the tile's corners.
pub spec fn Header.level(self, exact: [Level], code: Int, x: Offset, y: Offset) -> Int {
  if 0 <= code < exact.size { exact[code] } else { (@base + @surface.at(x, y) + code) * @unit }
}

// Whether `bytes` are the header and its exact levels, in either form.
pub spec fn Header.is_stored_in(self, exact: [Level], bytes: [u8]) -> Bool {
  opaque

  claim if result {
    narrow_header_size <= bytes.size <= wide_header_size + 8 * 255
  }

  @is_narrow_in(exact, bytes) or @is_wide_in(exact, bytes)
}

pub spec fn Header.is_narrow_in(self, exact: [Level], bytes: [u8]) -> Bool {
  bytes.size == narrow_header_size + 4 * exact.size
    and @starts_narrow(exact.size, bytes[..narrow_header_size])
    and every code, level in exact {
      i32.wrap(bytes.load_le32(narrow_header_size + 4 * code)) == level
    }
}

pub spec fn Header.starts_narrow(self, exact_count: Int, bytes: [u8]) -> Bool {
  opaque

  claim if result { exact_count <= 255 }

  bytes.size == narrow_header_size
    and bytes[0] == @width
    and @width <= max_narrow_width
    and bytes[1] == exact_count
    and bytes.load_le16(2) == @unit
    and i16.wrap(bytes.load_le16(4)) == @surface.xx
    and i16.wrap(bytes.load_le16(6)) == @surface.xy
    and i16.wrap(bytes.load_le16(8)) == @surface.yy
    and i32.wrap(bytes.load_le32(9)) >> 8 == @surface.x
    and i32.wrap(bytes.load_le32(12)) >> 8 == @surface.y
    and Int(i32.wrap(bytes.load_le32(17))) * 256 + bytes[16] == @surface.one + @base * 256
}

pub spec fn Header.is_wide_in(self, exact: [Level], bytes: [u8]) -> Bool {
  bytes.size == wide_header_size + 8 * exact.size
    and @starts_wide(exact.size, bytes[..wide_header_size])
    and every code, level in exact {
      Int.wrap(bytes.load_le64(wide_header_size + 8 * code)) == level
    }
}

pub spec fn Header.starts_wide(self, exact_count: Int, bytes: [u8]) -> Bool {
  opaque

  claim if result { exact_count <= 255 }

  bytes.size == wide_header_size
    and bytes[0] == wide_flag + @width
    and bytes[1] == exact_count
    and bytes.load_le64(2) == @unit
    and Int.wrap(bytes.load_le64(10)) == @base
    and wide_term(bytes, 0) == @surface.xx
    and wide_term(bytes, 1) == @surface.xy
    and wide_term(bytes, 2) == @surface.yy
    and wide_term(bytes, 3) == @surface.x
    and wide_term(bytes, 4) == @surface.y
    and wide_term(bytes, 5) == @surface.one
}

// Starts a tile, in place of whatever `out` held.
pub inline fn Header.write(self, exact: [Level], edit out: List<u8>) {
  proved require exact.size <= 255
  claim @is_stored_in(exact, out)

  exact_count = u8(exact.size)
  out.clear()
  if @is_small() and exact.all(level => fits(level, 4)) {
    out.extend(@narrow_bytes(exact_count))
    for at, level in exact {
      invariant out.size == narrow_header_size + 4 * at
        and @starts_narrow(exact.size, out[..narrow_header_size])

      out.put_le32(u32.wrap(level))
    }
  } else {
    out.extend(@wide_bytes(exact_count))
    for at, level in exact {
      invariant out.size == wide_header_size + 8 * at
        and @starts_wide(exact.size, out[..wide_header_size])
      invariant every code in 0..at {
        Int.wrap(out.load_le64(wide_header_size + 8 * code)) == exact[code]
      }

      out.put_le64(u64.wrap(level))
    }
  }
}

inline fn Header.is_small(self) -> Bool {
  @width <= max_narrow_width
    and @unit < 1 << 16
    and fits(@surface.xx, 2)
    and fits(@surface.xy, 2)
    and fits(@surface.yy, 2)
    and fits(@surface.x, 3)
    and fits(@surface.y, 3)
    and fits(@base, 5)
    and fits(@surface.one + @base * (1 << fraction_bits), 5)
}

inline fn Header.narrow_bytes(self, exact_count: u8) -> [u8; narrow_header_size] {
  require @is_small()
  claim @starts_narrow(exact_count, result)

  one = @surface.one + @base * (1 << fraction_bits)
  var bytes = [u8(@width); narrow_header_size]
  bytes[1] = exact_count
  store(edit bytes, 2, 2, @unit)
  store(edit bytes, 4, 2, @surface.xx)
  store(edit bytes, 6, 2, @surface.xy)
  store(edit bytes, 8, 2, @surface.yy)
  store(edit bytes, 10, 3, @surface.x)
  store(edit bytes, 13, 3, @surface.y)
  store(edit bytes, 16, 5, one)

  bytes
}

fn Header.wide_bytes(self, exact_count: u8) -> [u8; wide_header_size] {
  claim @starts_wide(exact_count, result)

  var bytes = [u8(wide_flag + @width); wide_header_size]
  bytes[1] = exact_count
  bytes.store_le64(2, u64(@unit))
  bytes.store_le64(10, u64.wrap(@base))
  store(edit bytes, 18, 6, @surface.xx)
  store(edit bytes, 24, 6, @surface.xy)
  store(edit bytes, 30, 6, @surface.yy)
  store(edit bytes, 36, 6, @surface.x)
  store(edit bytes, 42, 6, @surface.y)
  store(edit bytes, 48, 6, @surface.one)
  proof {
    six_bytes_read_back(bytes, 0, @surface.xx)
    six_bytes_read_back(bytes, 1, @surface.xy)
    six_bytes_read_back(bytes, 2, @surface.yy)
    six_bytes_read_back(bytes, 3, @surface.x)
    six_bytes_read_back(bytes, 4, @surface.y)
    six_bytes_read_back(bytes, 5, @surface.one)
  }

  bytes
}

// Stores a number's low `size` bytes.
inline fn store(edit bytes: [u8], at: Size, size: Size, number: Int) {
  require size <= 8 and at + size <= bytes.size
  claim every k, byte in bytes {
    byte == if at <= k < at + size { byte_of(u64.wrap(number), k - at) } else { (old bytes)[k] }
  }

  for k in 0..size { bytes[at + k] = u8.wrap(u64.wrap(number) >> (8 * k)) }
}

spec fn holds(bytes: [u8], at: Int, size: Int, number: Int) -> Bool {
  1 <= size <= 6
    and fits(number, size)
    and 0 <= at <= bytes.size - size
    and every k in 0..size { bytes[at + k] == byte_of(u64.wrap(number), k) }
}

// Whether a signed number fits in that many bytes.
inline fn fits(number: Int, size: Size) -> Bool {
  -(1 << (8 * size - 1)) <= number < 1 << (8 * size - 1)
}
