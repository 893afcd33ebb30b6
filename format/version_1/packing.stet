// Writes one tile in the first format, as tiles.stet lays it out. It makes the same choices that
// version 1 did, so a small file is no larger than that version's unless it has a datum. Version 1
// had none, and would have rounded such a model to other levels.

import cursor/low_bits { Writer }
import ../../flow/grid { Tile, has_bit, tile_side }
import ../../flow/stream { Level, Levels, Steps }
import ../codes { has_bits_of, max_code_length, max_order }
import ./contexts { Orders, context_count }
import ./ground { Ground }
import ./prediction { Predictor, predict }
import ./tiles {
  Miss, Scheme, after_orders, dry_order, is_flat, open_water, rounding, stores, stores_levels,
  suits, tied_level,
}

// The levels are already rounded.
pub simd fn pack(tile: Tile, ground: Ground, steps: Steps, levels: Levels) -> List<u8> {
  proved require ground.is_valid()
  proved require if ground.uniform == :land {
    is_flat(tile, levels)
  } else {
    suits(tile, ground, steps, levels)
  }

  claim 0 < result.size < 1 << 16
  claim every bytes: List<u8> {
    if result.is_prefix_of(bytes) { stores(bytes, tile, ground, steps, levels) }
  }

  var writer = Writer.new()
  ground.write(edit writer)
  if ground.uniform == :land {
    codes.write(edit writer, codes.zigzag(levels[0][0]), dry_order)
  } else {
    predictor = choose_predictor(tile, ground, steps, levels)
    write_levels(edit writer, Scheme { tile, ground, steps, predictor }, levels)
  }

  spec unpadded = writer
  writer.align()
  prove every bytes: List<u8> {
    if writer.out.is_prefix_of(bytes) { has_bits_of(bytes, unpadded) }
  }

  writer.finish()
}

// Estimates each predictor's cost in bits from a sample of the corners. Open water is measured in
// steps, and other tiles in the model's units.
inline fn choose_predictor(tile: Tile, ground: Ground, steps: Steps, levels: Levels) -> Predictor {
  unit = open_water(tile, ground, steps)?.step else 1
  var saving = 0
  for y in 3..tile.rows() by 4 {
    row = ground.corner_row(tile, y)
    for x in 1..tile.columns() by 2 {
      if has_bit(row.on_land, x) { continue }
      (_, step) = rounding(row, x, y, steps)
      straight = (levels[y][x] - predict(:straight, levels, x, y)).abs() + step
      curved = (levels[y][x] - predict(:curved, levels, x, y)).abs() + step
      saving += u64(straight / unit).bit_width() - u64(curved / unit).bit_width()
    }
  }

  if saving > 0 { :curved } else { :straight }
}

const max_row_bits = tile_side * max_code_length
const max_level_bits = 1 + context_count * max_code_length + tile_side * max_row_bits

inline fn write_levels(edit writer: Writer, scheme: Scheme, levels: Levels) {
  proved require suits(scheme.tile, scheme.ground, scheme.steps, levels)

  spec start = (old writer).position()
  claim start <= writer.position() <= start + max_level_bits
  claim every bytes: List<u8> {
    if has_bits_of(bytes, writer) {
      has_bits_of(bytes, old writer) and stores_levels(bytes, start, scheme, levels)
    }
  }

  misses = find_misses(scheme, levels)
  orders = choose_orders(scheme.tile, misses)
  codes.write_bits(edit writer, Int(scheme.predictor), 1)
  write_orders(edit writer, orders)
  spec before = writer
  for y in 0..scheme.tile.rows() {
    for x in 0..scheme.tile.columns() {
      invariant before.position()
        <= writer.position()
        <= before.position() + y * max_row_bits + x * max_code_length
      invariant every bytes: List<u8> {
        if has_bits_of(bytes, writer) {
          has_bits_of(bytes, before)
            and scheme.has_rest(bytes, before.position(), orders, levels, 0, 0)
              == scheme.has_rest(bytes, writer.position(), orders, levels, x, y)
        }
      }

      if misses[y][x] is some(miss) {
        codes.write(edit writer, miss.code, orders[Int(miss.context)])
      }
    }
  }
}

inline fn write_orders(edit writer: Writer, orders: Orders) {
  spec start = (old writer).position()
  claim start <= writer.position() <= start + context_count * max_code_length
  claim every bytes: List<u8> {
    if has_bits_of(bytes, writer) {
      has_bits_of(bytes, old writer) and after_orders(bytes, start, orders, 0) == writer.position()
    }
  }

  for at, order in orders {
    invariant start <= writer.position() <= start + at * max_code_length
    invariant every bytes: List<u8> {
      if has_bits_of(bytes, writer) {
        has_bits_of(bytes, old writer)
          and after_orders(bytes, start, orders, 0)
            == after_orders(bytes, writer.position(), orders, at)
      }
    }

    codes.write(edit writer, order, 0)
  }
}

// A corner that's tied to another has none.
type Misses = [[Miss?; tile_side]; tile_side]

// Whether they're right for the corners before (x, y).
spec fn has_misses(misses: Misses, scheme: Scheme, levels: Levels, x: Int, y: Int) -> Bool {
  every row in 0..scheme.tile.rows() {
    every column in 0..scheme.tile.columns() {
      (row, column) >= (y, x) or misses[row][column] == scheme.miss_at(levels, column, row)
    }
  }
}

inline fn find_misses(scheme: Scheme, levels: Levels) -> Misses {
  claim has_misses(result, scheme, levels, 0, scheme.tile.rows())

  var misses: Misses = [[none; tile_side]; tile_side], last_bank: Level? = none
  for y in 0..scheme.tile.rows() {
    invariant has_misses(misses, scheme, levels, 0, y)
      and last_bank == scheme.bank_before(levels, 0, y)

    row = scheme.ground.corner_row(scheme.tile, y)
    for x in 0..scheme.tile.columns() {
      invariant has_misses(misses, scheme, levels, x, y)
        and last_bank == scheme.bank_before(levels, x, y)

      if tied_level(row, levels, x, y) is not none {
        misses[y][x] = none
      } else {
        misses[y][x] = scheme.guess(row, levels, last_bank, x, y).miss(levels[y][x])
        if has_bit(row.on_land, x) { last_bank = levels[y][x] }
      }
    }
  }

  misses
}

// Some numbers, and the sum of their widths in bits.
data Tally { count: Size = 0, widths: Size = 0 }

spec fn are_bounded(tallies: [Tally], most: Int) -> Bool {
  every tally in tallies {
    tally.count <= most and tally.widths <= max_order * tally.count
  }
}

// The best order for some numbers is close to their mean width.
inline fn choose_orders(tile: Tile, misses: Misses) -> Orders {
  var tallies = [Tally {}; context_count], orders: Orders = [0; context_count]
  for y in 0..tile.rows() {
    invariant are_bounded(tallies, y * tile_side)

    for x in 0..tile.columns() {
      invariant are_bounded(tallies, y * tile_side + x)

      if misses[y][x] is some(miss) {
        edit tally = tallies[Int(miss.context)]
        tally.count += 1
        tally.widths += u64(miss.code).bit_width()
      }
    }
  }

  for context, tally in tallies {
    if tally.count > 0 { orders[context] = tally.widths / tally.count }
  }

  orders
}
