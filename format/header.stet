// Writes a tile's header and its exact levels, as tiles.stet lays them out.

import ../flow/grid { Offset }
import ../flow/stream { Level, Step }
import ./misses { Base, Width }
import ./surface { Surface, fraction_bits }
import ./tiles { max_narrow_width, wide_flag }

pub data Header { width: Width, unit: Step, base: Base, surface: Surface }

// The level that a code stands for at one of the tile's corners.
pub spec fn Header.level(self, exact: [Level], code: Int, x: Offset, y: Offset) -> Int {
  if 0 <= code < exact.size { exact[code] } else { (@base + @surface.at(x, y) + code) * @unit }
}

pub inline fn write_header(edit out: List<u8>, header: Header, exact: [Level]) {
  Header { width, unit, base, surface: terms } = header
  exact_count = u8.of(exact.size) else panic("a tile has room for fewer than 256 pieces of land")
  is_narrow = width <= max_narrow_width
    and unit < 1 << 16
    and fits(terms.xx, 2)
    and fits(terms.xy, 2)
    and fits(terms.yy, 2)
    and fits(terms.x, 3)
    and fits(terms.y, 3)
    and fits(base, 5)
    and fits(terms.one + base * (1 << fraction_bits), 5)
    and exact.all(level => fits(level, 4))

  if is_narrow {
    var bytes = [u8(width); 24]
    bytes[1] = exact_count
    bytes.store_le16(2, u16(unit))
    bytes.store_le16(4, u16.wrap(terms.xx))
    bytes.store_le16(6, u16.wrap(terms.xy))
    bytes.store_le16(8, u16.wrap(terms.yy))
    bytes.store_le32(10, u32.wrap(terms.x))
    bytes.store_le32(13, u32.wrap(terms.y))
    bytes.store_le64(16, u64.wrap(terms.one + base * (1 << fraction_bits)))
    out.extend(bytes[..21])
    for level in exact { out.put_le32(u32.wrap(level)) }
  } else {
    out.extend([u8(wide_flag + width), exact_count])
    out.put_le_i64(unit)
    out.put_le_i64(base)
    for term in [terms.xx, terms.xy, terms.yy, terms.x, terms.y, terms.one] {
      out.extend(u64.wrap(term).le_bytes()[..6])
    }

    for level in exact { out.put_le_i64(level) }
  }
}

// Whether a signed number fits in that many bytes.
inline fn fits(number: Int, size: Size) -> Bool {
  -(1 << (8 * size - 1)) <= number < 1 << (8 * size - 1)
}
