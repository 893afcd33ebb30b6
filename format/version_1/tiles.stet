// Reads the levels of one tile in the first format. A tile can be read without any other. It holds:
//
//   its ground
//   a bit for its Predictor
//   the order for each Context's codes, as a code of order 0
//   a code for each corner that isn't tied to an earlier one, from west to east and south to north
//
// A corner's code is the zigzag of its level minus the prediction, both in that corner's own steps.
// A tile that's all land has just its ground, and a code of order 16 for the zigzag of its level.

part proofs/tiles

import ../../flow/grid { Offset, Span, Tile, has_bit, tile_side }
import ../../flow/stream { Level, Levels, Step, Steps, in_steps }
import ../codes { Damaged, Order, Reader, Unsigned, after_bits, after_code }
import ./ground { CornerRow, Ground, after_ground }
import ./contexts { Context, Orders, context_count, context_of }
import ./prediction { Predicted, Predictor, predict }

pub const dry_order = 16

// Whether `bytes` start with a tile that has that ground and those levels.
pub spec fn stores(bytes: [u8], tile: Tile, ground: Ground, steps: Steps, levels: Levels) -> Bool {
  opaque

  start = after_ground(bytes, 0, ground) else return false
  if ground.uniform == :land {
    is_flat(tile, levels)
      and after_code(bytes, start, codes.zigzag(levels[0][0]), dry_order) is not none
  } else {
    stores_levels(bytes, start, Scheme { tile, ground, steps, predictor: :straight }, levels)
      or stores_levels(bytes, start, Scheme { tile, ground, steps, predictor: :curved }, levels)
  }
}

pub spec fn stores_levels(bytes: [u8], start: Int, scheme: Scheme, levels: Levels) -> Bool {
  opaque

  any orders: Orders { scheme.is_stored(bytes, start, orders, levels) }
}

spec fn Scheme.is_stored(self, bytes: [u8], start: Int, orders: Orders, levels: Levels) -> Bool {
  opaque

  after_predictor = after_bits(bytes, start, Int(@predictor), 1)
  suits(@tile, @ground, @steps, levels)
    and @has_rest(bytes, after_orders(bytes, after_predictor, orders, 0), orders, levels, 0, 0)
}

// The orders from `first` on.
pub spec fn after_orders(bytes: [u8], start: Int?, orders: Orders, first: Size) -> Int? {
  decreases max(context_count - first, 0)
  claim result is none or start is not none

  if first >= context_count { return start }
  after_orders(bytes, after_code(bytes, start, orders[first], 0), orders, first + 1)
}

// Whether the codes of corner (x, y), and of those after it, are at `start`.
pub spec fn Scheme.has_rest(
  self,
  bytes: [u8],
  start: Int?,
  orders: Orders,
  levels: Levels,
  x: Size,
  y: Size,
) -> Bool {
  decreases (max(tile_side - y, 0), max(tile_side - x, 0))
  claim if result { start is not none }

  if y >= @tile.rows() { return start is not none }
  if x >= @tile.columns() { return @has_rest(bytes, start, orders, levels, 0, y + 1) }
  end = if @miss_at(levels, x, y) is some(miss) {
    after_code(bytes, start, miss.code, orders[Int(miss.context)])
  } else {
    start
  }

  @has_rest(bytes, end, orders, levels, x + 1, y)
}

pub spec fn Scheme.miss_at(self, levels: Levels, x: Offset, y: Offset) -> Miss? {
  opaque

  row = @ground.corner_row(@tile, y)
  if tied_level(row, levels, x, y) is not none { return none }
  @guess(row, levels, @bank_before(levels, x, y), x, y).miss(levels[y][x])
}

pub spec fn Scheme.bank_before(self, levels: Levels, x: Int, y: Int) -> Level? {
  decreases (max(y, 0), max(x, 0))

  if x == 0 and y > 0 { return @bank_before(levels, @tile.columns(), y - 1) }
  if not (0 < x <= tile_side and 0 <= y < tile_side) { return none }
  row = @ground.corner_row(@tile, y)
  is_bank = has_bit(row.on_land, x - 1) and tied_level(row, levels, x - 1, y) is none
  if is_bank { levels[y][x - 1] } else { @bank_before(levels, x - 1, y) }
}

// Whether corners that are tied have the same level, and each is a whole number of its steps.
pub spec fn suits(tile: Tile, ground: Ground, steps: Steps, levels: Levels) -> Bool {
  opaque

  ground.is_valid() and every y in 0..tile.rows() {
    every x in 0..tile.columns() { suits_at(tile, ground, steps, levels, x, y) }
  }
}

pub spec fn suits_at(
  tile: Tile,
  ground: Ground,
  steps: Steps,
  levels: Levels,
  x: Offset,
  y: Offset,
) -> Bool {
  opaque

  row = ground.corner_row(tile, y)
  (tied_level(row, levels, x, y) is not some(level) or level == levels[y][x])
    and levels[y][x] % rounding(row, x, y, steps).1 == 0
}

pub spec fn is_flat(tile: Tile, levels: Levels) -> Bool {
  every y in 0..tile.rows() {
    every x in 0..tile.columns() { levels[y][x] == levels[0][0] }
  }
}

// Whether they're the same at each of the tile's corners before (x, y).
pub spec fn agree(tile: Tile, found: Levels, written: Levels, x: Int, y: Int) -> Bool {
  every row in 0..tile.rows() {
    every column in 0..tile.columns() {
      (row, column) >= (y, x) or found[row][column] == written[row][column]
    }
  }
}

// Reads a tile's first `rows` rows, and returns its ground.
pub simd fn read(bytes: [u8], tile: Tile, steps: Steps, rows: Span, edit levels: Levels) -> Ground
    fails Damaged {
  proved require rows <= tile.rows()
  claim every around: Ground {
    every written: Levels {
      if stores(bytes, tile, around, steps, written) {
        succeeds and result == around and agree(tile, levels, written, 0, rows)
      }
    }
  }

  var reader = Reader.new(bytes)
  ground = Ground.read(edit reader)
  if ground.uniform == :land {
    level = corrected(0, codes.read(edit reader, dry_order), 1)
    for y in 0..rows { levels[y] = [level; tile_side] }
  } else {
    // Only inline functions get this copy, so it can stay in registers.
    var rest = copy reader
    read_levels(edit rest, tile, ground, steps, rows, edit levels)
  }

  ground
}

inline fn read_levels(
  edit reader: Reader,
  tile: Tile,
  ground: Ground,
  steps: Steps,
  rows: Span,
  edit levels: Levels,
) fails Damaged {
  proved require rows <= tile.rows()
  claim every predictor: Predictor {
    every written: Levels {
      if stores_levels(
        reader.bytes,
        old reader.position,
        Scheme { tile, ground, steps, predictor },
        written,
      ) {
        succeeds and agree(tile, levels, written, 0, rows)
      }
    }
  }

  scheme = Scheme { tile, ground, steps, predictor: Predictor.all[codes.read_bits(edit reader, 1)] }
  orders = read_orders(edit reader)
  prove every predictor: Predictor {
    every stored: Orders {
      every written: Levels {
        if Scheme { tile, ground, steps, predictor }.is_stored(
          reader.bytes,
          old reader.position,
          stored,
          written,
        ) {
          predictor == scheme.predictor
            and identical(stored, orders)
            and scheme.is_next(reader, orders, written)
        }
      }
    }
  }

  if open_water(tile, ground, steps) is some(open) {
    read_open(edit reader, scheme, open, orders, rows, edit levels)
  } else {
    read_corners(edit reader, scheme, orders, rows, edit levels)
  }
}

inline fn read_orders(edit reader: Reader) -> Orders fails Damaged {
  spec bytes = old reader.bytes
  spec start = old reader.position
  claim every written: Orders {
    if after_orders(bytes, start, written, 0) is some(end) {
      succeeds and identical(result, written) and reader.position == end
    }
  }

  var orders: Orders = [0; context_count]
  for at in 0..context_count {
    invariant every written: Orders {
      if after_orders(bytes, start, written, 0) is some(end) {
        after_orders(bytes, reader.position, written, at) == end
          and every done in 0..at { orders[done] == written[done] }
      }
    }

    orders[at] = Order.of(codes.read(edit reader, 0)) else fail :malformed
  }

  orders
}

inline fn corrected(predicted: Int, code: Unsigned, step: Step) -> Level fails Damaged {
  miss = codes.unzigzag(code).checked_mul(step) else fail :malformed
  level = miss.checked_add(predicted) else fail :malformed
  Level.of(level) else fail :malformed
}

// Whether the written levels have been found as far as corner (x, y), and the rest are still to
// read.
spec fn Scheme.has_reached(
  self,
  reader: Reader,
  orders: Orders,
  found: Levels,
  written: Levels,
  x: Size,
  y: Size,
) -> Bool {
  opaque

  suits(@tile, @ground, @steps, written)
    and agree(@tile, found, written, x, y)
    and @has_rest(reader.bytes, reader.position, orders, written, x, y)
}

spec fn Scheme.is_next(self, reader: Reader, orders: Orders, written: Levels) -> Bool {
  suits(@tile, @ground, @steps, written)
    and @has_rest(reader.bytes, reader.position, orders, written, 0, 0)
}

inline fn read_corners(
  edit reader: Reader,
  scheme: Scheme,
  orders: Orders,
  rows: Span,
  edit levels: Levels,
) fails Damaged {
  proved require rows <= scheme.tile.rows()
  claim every written: Levels {
    if scheme.is_next(old reader, orders, written) {
      succeeds and agree(scheme.tile, levels, written, 0, rows)
    }
  }

  var last_bank: Level? = none
  for y in 0..rows {
    row = scheme.ground.corner_row(scheme.tile, y)
    for x in 0..scheme.tile.columns() {
      invariant every written: Levels {
        if scheme.is_next(old reader, orders, written) {
          scheme.has_reached(reader, orders, levels, written, x, y)
            and last_bank == scheme.bank_before(written, x, y)
        }
      }

      read_corner(edit reader, scheme, orders, row, x, y, edit last_bank, edit levels)
    }
  }
}

inline fn read_corner(
  edit reader: Reader,
  scheme: Scheme,
  orders: Orders,
  row: CornerRow,
  x: Offset,
  y: Offset,
  edit last_bank: Level?,
  edit levels: Levels,
) fails Damaged {
  proved require x < scheme.tile.columns() and y < scheme.tile.rows()
  proved require row == scheme.ground.corner_row(scheme.tile, y)
  claim every written: Levels {
    if scheme.has_reached(old reader, orders, old levels, written, x, y)
        and old last_bank == scheme.bank_before(written, x, y) {
      succeeds
        and scheme.has_reached(reader, orders, levels, written, x + 1, y)
        and last_bank == scheme.bank_before(written, x + 1, y)
    }
  } by {
    guesses_agree(scheme, old levels, written, x, y)
  }

  if tied_level(row, levels, x, y) is some(level) {
    levels[y][x] = level
  } else {
    Guess { context, step, level } = scheme.guess(row, levels, last_bank, x, y)
    reader.refill()
    code = codes.read(edit reader, orders[Int(context)])
    levels[y][x] = corrected(in_steps(level, step) * step, code, step)
    if has_bit(row.on_land, x) { last_bank = levels[y][x] }
  }
}

// What decides how a tile's levels are coded. The writer and the reader both ask it for each guess.
pub data Scheme { tile: Tile, ground: Ground, steps: Steps, predictor: Predictor }

// A corner's code says how many steps it is from `level`, once that's rounded.
pub data Guess { context: Context, step: Step, level: Predicted }

// How far off a guess was.
pub data Miss { context: Context, code: Unsigned }

// The level is a whole number of steps, so one division both rounds the guess and counts the steps.
pub inline fn Guess.miss(self, level: Level) -> Miss {
  Miss { context: @context, code: codes.zigzag(-in_steps(@level - level, @step)) }
}

// Returns the level of the earlier corner that this one is tied to, if there is one.
pub inline fn tied_level(row: CornerRow, levels: Levels, x: Offset, y: Offset) -> Level? {
  if x > 0 and has_bit(row.tied_west, x) { return levels[y][x - 1] }
  if y > 0 and has_bit(row.tied_south, x) { levels[y - 1][x] } else { none }
}

// `last_bank` is the level of the last corner on land that had a code.
pub inline fn Scheme.guess(
  self,
  row: CornerRow,
  levels: Levels,
  last_bank: Level?,
  x: Offset,
  y: Offset,
) -> Guess {
  (context, step) = rounding(row, x, y, @steps)

  // Land that seems to be new is nearly always more of the last bank.
  if has_bit(row.on_land, x) and last_bank is some(level) { return Guess { context, step, level } }
  Guess { context, step, level: predict(@predictor, levels, x, y) }
}

pub inline fn rounding(row: CornerRow, x: Offset, y: Offset, steps: Steps) -> (Context, Step) {
  if has_bit(row.held, x) { return (context_of(x, y, :held), 1) }
  if has_bit(row.on_habitat, x) { return (context_of(x, y, :habitat), steps.habitat) }
  (context_of(x, y, :water), steps.water)
}

// A tile whose corners are all rounded alike, as most wet ones are. Each prediction there is
// already a whole number of steps, so `read_open` gets the same levels as `read_corners` without
// dividing.
pub data OpenWater { context: Context, step: Step }

pub fn open_water(tile: Tile, ground: Ground, steps: Steps) -> OpenWater? {
  if tile.touches_rim() { return none }
  match try ground.uniform {
    :land => none
    :water => OpenWater { context: :water, step: steps.water }
    :habitat => OpenWater { context: :habitat, step: steps.habitat }
  }
}

inline fn read_open(
  edit reader: Reader,
  scheme: Scheme,
  open: OpenWater,
  orders: Orders,
  rows: Span,
  edit levels: Levels,
) fails Damaged {
  proved require open_water(scheme.tile, scheme.ground, scheme.steps) == open
  claim every written: Levels {
    if scheme.is_next(old reader, orders, written) {
      succeeds and agree(scheme.tile, levels, written, 0, rows)
    }
  }

  for y in 0..rows {
    for x in 0..(if y == 0 { tile_side } else { 1 }) {
      invariant every written: Levels {
        if scheme.is_next(old reader, orders, written) {
          scheme.has_reached(reader, orders, levels, written, x, y)
        }
      }

      order = orders[Int(context_of(x, y, open.context))]
      read_open_corner(edit reader, scheme, open, proof_only(orders), order, x, y, edit levels)
    }

    // The other corners have a loop of their own, which needn't test for the border.
    if y == 0 { continue }
    reader.refill()
    inner_order = orders[Int(open.context)]
    for at in 0..tile_side - 1 {
      invariant every written: Levels {
        if scheme.is_next(old reader, orders, written) {
          scheme.has_reached(reader, orders, levels, written, at + 1, y)
        }
      }

      read_open_corner(
        edit reader,
        scheme,
        open,
        proof_only(orders),
        inner_order,
        at + 1,
        y,
        edit levels,
      )
    }
  }
}

inline fn read_open_corner(
  edit reader: Reader,
  scheme: Scheme,
  open: OpenWater,
  orders: ProofOnly<Orders>,
  order: Order,
  x: Offset,
  y: Offset,
  edit levels: Levels,
) fails Damaged {
  proved require order == orders[Int(context_of(x, y, open.context))]
  proved require open_water(scheme.tile, scheme.ground, scheme.steps) == open
  claim every written: Levels {
    if scheme.has_reached(old reader, orders, old levels, written, x, y) {
      succeeds and scheme.has_reached(reader, orders, levels, written, x + 1, y)
    }
  } by {
    open_guess_is_whole(scheme, open, old levels, written, x, y)
  }

  code = codes.read(edit reader, order)
  levels[y][x] = corrected(predict(scheme.predictor, levels, x, y), code, open.step)
}
