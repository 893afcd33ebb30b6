// Writes one tile in the first format, as tiles.stet lays it out. It makes the same choices that
// version 1 did, which is why a small file is never larger than that version's.

import cursor/low_bits { Writer }
import ../../flow/grid { Tile, has_bit, tile_side }
import ../../flow/stream { Level, Levels, Steps, in_steps }
import ../codes { Order, Unsigned }
import ./contexts { Context, Orders, context_count }
import ./ground { Ground }
import ./prediction { Predictor, predict }
import ./tiles { Guess, Scheme, dry_order, open_water, rounding, tied_level }

// The levels are already rounded.
pub simd fn pack(tile: Tile, ground: Ground, steps: Steps, levels: Levels) -> List<u8> {
  proved require ground.is_valid()

  var writer = Writer.new()
  ground.write(edit writer)
  if ground.uniform == :land {
    codes.write(edit writer, codes.zigzag(levels[0][0]), dry_order)
  } else {
    predictor = choose_predictor(tile, ground, steps, levels)
    write_levels(edit writer, Scheme { tile, ground, steps, predictor }, levels)
  }

  writer.finish()
}

// Estimates each predictor's cost in bits from a sample of the corners. Open water is measured in
// steps, and other tiles in the model's units.
inline fn choose_predictor(tile: Tile, ground: Ground, steps: Steps, levels: Levels) -> Predictor {
  unit = open_water(tile, ground, steps)?.step else 1
  var saving = 0
  for y in 3..tile.rows() by 4 {
    row = ground.corner_row(tile, y)
    for x in 1..tile.columns() by 2 {
      if has_bit(row.on_land, x) { continue }
      (_, step) = rounding(row, x, y, steps)
      straight = (levels[y][x] - predict(:straight, levels, x, y)).abs() + step
      curved = (levels[y][x] - predict(:curved, levels, x, y)).abs() + step
      saving += u64(straight / unit).bit_width() - u64(curved / unit).bit_width()
    }
  }

  if saving > 0 { :curved } else { :straight }
}

inline fn write_levels(edit writer: Writer, scheme: Scheme, levels: Levels) {
  misses = find_misses(scheme, levels)
  orders = choose_orders(scheme.tile, misses)
  writer.put(Int(scheme.predictor), 1)
  for order in orders { codes.write(edit writer, order, 0) }
  for y in 0..scheme.tile.rows() {
    for x in 0..scheme.tile.columns() {
      if misses[y][x] is some(miss) {
        codes.write(edit writer, miss.code, orders[Int(miss.context)])
      }
    }
  }
}

// How far off a guess was.
data Miss { context: Context, code: Unsigned }

// A corner that's tied to another has none.
type Misses = [[Miss?; tile_side]; tile_side]

inline fn find_misses(scheme: Scheme, levels: Levels) -> Misses {
  var misses: Misses = [[none; tile_side]; tile_side], last_bank: Level? = none
  for y in 0..scheme.tile.rows() {
    row = scheme.ground.corner_row(scheme.tile, y)
    for x in 0..scheme.tile.columns() {
      if tied_level(row, levels, x, y) is none {
        misses[y][x] = miss_of(scheme.guess(row, levels, last_bank, x, y), levels[y][x])
        if has_bit(row.on_land, x) { last_bank = levels[y][x] }
      }
    }
  }

  misses
}

// The level is a whole number of steps, so one division both rounds the guess and counts the steps.
inline fn miss_of(guess: Guess, level: Level) -> Miss {
  Miss { context: guess.context, code: codes.zigzag(-in_steps(guess.level - level, guess.step)) }
}

// The best order for some numbers is close to their mean width in bits.
inline fn choose_orders(tile: Tile, misses: Misses) -> Orders {
  var widths = [0; context_count], counts = [0; context_count], orders: Orders = [0; context_count]
  for y in 0..tile.rows() {
    for x in 0..tile.columns() {
      if misses[y][x] is some(miss) {
        widths[Int(miss.context)] += u64(miss.code).bit_width()
        counts[Int(miss.context)] += 1
      }
    }
  }

  for context, count in counts {
    if count > 0 { orders[context] = widths[context] / count }
  }

  orders
}
