// Writes a tile of the second format, which tiles.stet describes.

import cursor/low_bits
import ../flow/grid { Marks, Offset, Span, has_bit, tile_side }
import ../flow/rounding { Roundings }
import ../flow/stream { Level, Levels, Step, Steps }
import ./cover { Cover, all_land, whole_row }
import ./sketch { Sketch }
import ./surface { Surface, fit, fraction_bits }
import ./tiles { max_narrow_width, wide_flag }

// How far a corner is from its prediction, in units.
type Miss = Int where -(1 << 59) <= it <= 1 << 59
type Misses = [[Miss; tile_side]; tile_side]
type Width = Int where 0 <= it <= 64

data Header {
  width: Width,
  unit: Step,
  base: Int where -(1 << 60) <= it <= 1 << 60,
  surface: Surface,
}

// Holds the working space that one tile after another is packed in.
pub type Packer {
  roundings: Roundings,
  counts: Levels = [[0; tile_side]; tile_side],
  misses: Misses = [[0; tile_side]; tile_side],
  exact: List<Level> = [],
}

pub fn Packer.new(steps: Steps) -> Packer { Packer { roundings: Roundings.of(steps) } }

// Writes a tile that's all land.
pub fn write_dry(edit out: List<u8>, level: Level) {
  write_header(edit out, Header { width: 0, unit: 1, base: 0, surface: surface.flat }, [level])
  all_land.write(edit out)
}

pub simd fn Packer.write(edit self, edit out: List<u8>, sketch: Sketch) {
  var free: Marks = [0; tile_side], any_water = u16(0), any_habitat = u16(0)
  for y in 0..tile_side {
    free[y] = if y < sketch.rows { ~sketch.held[y] } else { 0 }
    any_water |= free[y] & ~sketch.on_habitat[y]
    any_habitat |= free[y] & sketch.on_habitat[y]
  }

  var unit: Step = 1, origin: Level = 0, fitted = surface.flat, least: Miss = 0, most: Miss = -1
  if free.find_where(row => row != 0) is some(first_y) {
    rounding = @roundings.choose(any_water != 0, any_habitat != 0)
    rounding.count_units(sketch.levels, sketch.rows, sketch.on_habitat, edit @counts)
    (unit, origin) = (rounding.unit, @counts[first_y][free[first_y].trailing_zeros()])
    fitted = fit(@counts, sketch.rows, free, origin)
    (least, most) = find_misses(@counts, sketch.rows, free, fitted, edit @misses)
  }

  list_exact_levels(sketch, least, edit @exact, edit @misses)
  base = least - @exact.size
  width = width_for(most - base)
  write_header(edit out, Header { width, unit, base, surface: fitted }, @exact)
  write_codes(edit out, @misses, sketch.rows, base, width)
  sketch.cover.write(edit out)
}

// Returns the least and the greatest miss among the free corners.
inline fn find_misses(
  counts: Levels,
  rows: Span,
  free: Marks,
  fitted: Surface,
  edit misses: Misses,
) -> (Miss, Miss) {
  var lows: [Miss; tile_side] = [1 << 58; tile_side]
  var highs: [Miss; tile_side] = [-(1 << 58); tile_side]
  for y in 0..rows {
    bits = free[y]
    for x in 0..tile_side {
      miss = counts[y][x] - fitted.at(x, y)
      misses[y][x] = miss
      lows[x] = if has_bit(bits, x) { min(lows[x], miss) } else { lows[x] }
      highs[x] = if has_bit(bits, x) { max(highs[x], miss) } else { highs[x] }
    }
  }

  var least: Miss = 1 << 58, most: Miss = -(1 << 58)
  for x in 0..tile_side { (least, most) = (min(least, lows[x]), max(most, highs[x])) }
  (least, most)
}

// Lists each level that a held corner has, and gives those corners the misses just under `least`.
inline fn list_exact_levels(
  sketch: Sketch,
  least: Miss,
  edit exact: List<Level>,
  edit misses: Misses,
) {
  exact.clear()
  for y in 0..sketch.rows {
    var waiting = sketch.held[y]
    while waiting != 0 {
      level = sketch.levels[y][waiting.trailing_zeros()]
      number = exact.find_last(level) else {
        exact.push(level)
        exact.size - 1
      }

      miss = Miss(least - 1 - number)
      var alike = u16(0)
      for x in 0..tile_side {
        alike |= if sketch.levels[y][x] == level { u16(1) << x } else { 0 }
      }

      alike &= waiting
      for x in 0..tile_side {
        misses[y][x] = if has_bit(alike, x) { miss } else { misses[y][x] }
      }

      waiting &= ~alike
    }
  }

  exact.reverse()
}

inline fn width_for(last_code: Int) -> Width {
  width = (u64.of(last_code) else panic("a tile has at least one corner")).bit_width()
  if width > 56 { 64 } else { width }
}

inline fn write_header(edit out: List<u8>, header: Header, exact: [Level]) {
  Header { width, unit, base, surface: terms } = header
  exact_count = u8.of(exact.size) else panic("a tile has room for fewer than 256 pieces of land")
  is_narrow = width <= max_narrow_width
    and unit < 1 << 16
    and fits(terms.xx, 2)
    and fits(terms.xy, 2)
    and fits(terms.yy, 2)
    and fits(terms.x, 3)
    and fits(terms.y, 3)
    and fits(base, 5)
    and fits(terms.one + base * (1 << fraction_bits), 5)
    and exact.all(level => fits(level, 4))

  if is_narrow {
    var bytes = [u8(width); 24]
    bytes[1] = exact_count
    bytes.store_le16(2, u16(unit))
    bytes.store_le16(4, u16.wrap(terms.xx))
    bytes.store_le16(6, u16.wrap(terms.xy))
    bytes.store_le16(8, u16.wrap(terms.yy))
    bytes.store_le32(10, u32.wrap(terms.x))
    bytes.store_le32(13, u32.wrap(terms.y))
    bytes.store_le64(16, u64.wrap(terms.one + base * (1 << fraction_bits)))
    out.extend(bytes[..21])
    for level in exact { out.put_le32(u32.wrap(level)) }
  } else {
    out.extend([u8(wide_flag + width), exact_count])
    out.put_le_i64(unit)
    out.put_le_i64(base)
    for term in [terms.xx, terms.xy, terms.yy, terms.x, terms.y, terms.one] {
      out.extend(u64.wrap(term).le_bytes()[..6])
    }

    for level in exact { out.put_le_i64(level) }
  }
}

// Whether a signed number fits in that many bytes.
inline fn fits(number: Int, size: Size) -> Bool {
  -(1 << (8 * size - 1)) <= number < 1 << (8 * size - 1)
}

inline fn write_codes(edit out: List<u8>, misses: Misses, rows: Span, base: Int, width: Width) {
  start = out.size
  var at = start
  end = start + 2 * width * rows
  out.grow_to(end + 8, 0)
  if width <= 8 {
    // Eight codes make a whole number of bytes.
    for y in 0..rows {
      for half in 0..2 {
        var word = u64(0)
        for k in 0..8 {
          word |= u64.wrap(misses[y][8 * half + k] - base) <<% (width * k)
        }

        out.store_le64(at, word)
        at += width
      }
    }
  } else if width <= 56 {
    var word = u64(0), count = 0
    for y in 0..rows {
      invariant count == 0 and at == start + 2 * width * y

      for x, miss in misses[y] {
        invariant 0 <= count < 8 and 8 * at + count == 8 * (start + 2 * width * y) + width * x

        low_bits.add_bits(edit word, edit count, u64.wrap(miss - base), width)
        low_bits.flush_bytes(edit out, edit at, edit word, edit count)
      }
    }
  } else {
    for y in 0..rows {
      for x, miss in misses[y] {
        out.store_le64(at + 8 * (tile_side * y + x), u64.wrap(miss - base))
      }
    }
  }

  out.truncate(end)
}
