// Reads the levels of one tile in the first format. A tile can be read without any other. It holds:
//
//   its ground
//   a bit for its Predictor
//   the order for each Context's codes, as a code of order 0
//   a code for each corner that isn't tied to an earlier one, from west to east and south to north
//
// A corner's code is the zigzag of its level minus the prediction, both in that corner's own steps.
// A tile that's all land has just its ground, and a code of order 16 for the zigzag of its level.

import ../../flow/grid { Offset, Span, Tile, has_bit, tile_side }
import ../../flow/stream { Level, Levels, Step, Steps, in_steps }
import ../codes { Damaged, Order, Reader, Unsigned }
import ./ground { CornerRow, Ground }
import ./contexts { Context, Orders, context_count, context_of }
import ./prediction { Predictor, predict }

pub const dry_order = 16

// Reads a tile's first `rows` rows, and returns its ground.
pub simd fn read(bytes: [u8], tile: Tile, steps: Steps, rows: Span, edit levels: Levels) -> Ground
    fails Damaged {
  var reader = Reader.new(bytes), orders: Orders = [0; context_count]
  ground = Ground.read(edit reader)
  if ground.uniform == :land {
    level = corrected(0, codes.read(edit reader, dry_order), 1)
    for y in 0..rows { levels[y] = [level; tile_side] }
    return ground
  }

  predictor = Predictor.all[codes.read_bits(edit reader, 1)]
  for edit order in orders {
    order = Order.of(codes.read(edit reader, 0)) else fail :malformed
  }

  if open_water(tile, ground, steps) is some(open) {
    read_open(edit reader, open, predictor, orders, rows, edit levels)
  } else {
    read_corners(edit reader, Scheme { tile, ground, steps, predictor }, orders, rows, edit levels)
  }

  ground
}

inline fn corrected(predicted: Int, code: Unsigned, step: Step) -> Level fails Damaged {
  miss = codes.unzigzag(code).checked_mul(step) else fail :malformed
  level = miss.checked_add(predicted) else fail :malformed
  Level.of(level) else fail :malformed
}

inline fn read_corners(
  edit reader: Reader,
  scheme: Scheme,
  orders: Orders,
  rows: Span,
  edit levels: Levels,
) fails Damaged {
  var last_bank: Level? = none
  for y in 0..rows {
    row = scheme.ground.corner_row(scheme.tile, y)
    for x in 0..scheme.tile.columns() {
      if tied_level(row, levels, x, y) is some(level) {
        levels[y][x] = level
      } else {
        Guess { context, step, level } = scheme.guess(row, levels, last_bank, x, y)
        code = codes.read(edit reader, orders[Int(context)])
        levels[y][x] = corrected(in_steps(level, step) * step, code, step)
        if has_bit(row.on_land, x) { last_bank = levels[y][x] }
      }
    }
  }
}

// What decides how a tile's levels are coded. The writer and the reader both ask it for each guess.
pub data Scheme { tile: Tile, ground: Ground, steps: Steps, predictor: Predictor }

// A corner's code says how many steps it is from `level`, once that's rounded.
pub data Guess { context: Context, step: Step, level: Int }

// Returns the level of the earlier corner that this one is tied to, if there is one.
pub inline fn tied_level(row: CornerRow, levels: Levels, x: Offset, y: Offset) -> Level? {
  if has_bit(row.tied_west, x) { return levels[y][x - 1] }
  if has_bit(row.tied_south, x) { levels[y - 1][x] } else { none }
}

// `last_bank` is the level of the last corner on land that had a code.
pub inline fn Scheme.guess(
  self,
  row: CornerRow,
  levels: Levels,
  last_bank: Level?,
  x: Offset,
  y: Offset,
) -> Guess {
  (context, step) = rounding(row, x, y, @steps)

  // Land that seems to be new is nearly always more of the last bank.
  if has_bit(row.on_land, x) and last_bank is some(level) { return Guess { context, step, level } }
  Guess { context, step, level: predict(@predictor, levels, x, y) }
}

pub inline fn rounding(row: CornerRow, x: Offset, y: Offset, steps: Steps) -> (Context, Step) {
  if has_bit(row.held, x) { return (context_of(x, y, :held), 1) }
  if has_bit(row.on_habitat, x) { return (context_of(x, y, :habitat), steps.habitat) }
  (context_of(x, y, :water), steps.water)
}

// A tile whose corners are all rounded alike, as most wet ones are. Each prediction there is
// already a whole number of steps, so `read_open` gets the same levels as `read_corners` without
// dividing.
pub data OpenWater { context: Context, step: Step }

pub fn open_water(tile: Tile, ground: Ground, steps: Steps) -> OpenWater? {
  if tile.touches_rim() { return none }
  match try ground.uniform {
    :land => none
    :water => OpenWater { context: :water, step: steps.water }
    :habitat => OpenWater { context: :habitat, step: steps.habitat }
  }
}

inline fn read_open(
  edit reader: Reader,
  open: OpenWater,
  predictor: Predictor,
  orders: Orders,
  rows: Span,
  edit levels: Levels,
) fails Damaged {
  for y in 0..rows {
    for x in 0..(if y == 0 { tile_side } else { 1 }) {
      code = codes.read(edit reader, orders[Int(context_of(x, y, open.context))])
      levels[y][x] = corrected(predict(predictor, levels, x, y), code, open.step)
    }

    if y == 0 { continue }
    for x in 1..tile_side {
      code = codes.read(edit reader, orders[Int(open.context)])
      levels[y][x] = corrected(predict(predictor, levels, x, y), code, open.step)
    }
  }
}
