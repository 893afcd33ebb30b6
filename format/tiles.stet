// Rounds, predicts and writes the levels of one tile, and reads them back. A tile can be read
// without any other. It holds:
//
//   its ground
//   the order for each Context's codes, as a code of order 0
//   a code for each corner that isn't tied to an earlier one, from west to east and south to north
//
// A corner's code is the zigzag of its level minus the prediction, both in that corner's own steps.

import cursor/low_bits { Reader, Writer }
import ../flow/grid { Span, Tile, tile_side }
import ../flow/stream { Level, Levels, Step, Steps, in_steps }
import ./codes { Damaged, Order, Unsigned }
import ./ground { CornerRow, Ground, Offset, has_bit }

// Corners whose codes tend to be of one size. The seeds are a tile's first corner and its two
// neighbors, which come before there's a slope to predict from.
type Context = seed | held | habitat | water

type Orders = [Order; 4]

pub fn write(edit writer: Writer, tile: Tile, ground: Ground, steps: Steps, exact: Levels) {
  var rounded: Levels = [[0; tile_side]; tile_side], misses = Misses {}
  walk(tile, ground, steps, tile.rows(), edit rounded, guess => {
    count = in_steps(exact[guess.y][guess.x], guess.step)
    misses.push(guess.context, count - guess.count)
    count * guess.step
  })

  ground.write(edit writer)
  misses.write(edit writer)
}

// Reads a tile's first `rows` rows, and returns its ground.
pub fn read(bytes: [u8], tile: Tile, steps: Steps, rows: Span, edit levels: Levels) -> Ground
    fails Damaged {
  var reader = low_bits.reader(bytes), orders: Orders = [0; 4]
  ground = Ground.read(edit reader)
  for edit order in orders {
    order = Order.of(codes.read(edit reader, 0)) else fail :malformed
  }

  walk(tile, ground, steps, rows, edit levels, guess => {
    miss = codes.unzigzag(codes.read(edit reader, orders[Int(guess.context)]))
    level_of(guess.count + miss, guess.step)
  })

  ground
}

inline fn level_of(count: Int, step: Step) -> Level fails Damaged {
  level = count.checked_mul(step) else fail :malformed
  Level.of(level) else fail :malformed
}

// The prediction that a corner's level is `count` steps.
data Guess { x: Offset, y: Offset, context: Context, step: Step, count: Int }

// Fills in the levels in the format's order, and calls `settle` for each one that has a code. The
// writer and the reader both go through here, so they make the same predictions.
inline fn walk<E>(
  tile: Tile,
  ground: Ground,
  steps: Steps,
  rows: Span,
  edit levels: Levels,
  settle: fn(Guess) -> Level fails E,
) fails E {
  // Land that seems to be new is nearly always more of the last bank.
  var last_bank: Level? = none
  for y in 0..rows {
    row = ground.corner_row(tile, y)
    for x in 0..tile.columns() {
      if has_bit(row.tied_west, x) {
        levels[y][x] = levels[y][x - 1]
      } else if has_bit(row.tied_south, x) {
        levels[y][x] = levels[y - 1][x]
      } else {
        (context, step) = rounding(row, x, steps)
        is_bank = has_bit(row.on_land, x)
        predicted = if is_bank and last_bank is some(bank) { bank } else { predict(levels, x, y) }
        count = in_steps(predicted, step)
        levels[y][x] =
          settle(Guess { x, y, context: if x + y < 2 { :seed } else { context }, step, count })
        if is_bank { last_bank = levels[y][x] }
      }
    }
  }
}

inline fn rounding(row: CornerRow, x: Offset, steps: Steps) -> (Context, Step) {
  if has_bit(row.held, x) { return (:held, 1) }
  if has_bit(row.on_habitat, x) { (:habitat, steps.habitat) } else { (:water, steps.water) }
}

// Predicts that an edge has the same flow as the parallel edge before it.
inline fn predict(levels: Levels, x: Offset, y: Offset) -> Int {
  if x > 0 and y > 0 {
    return levels[y][x - 1] + levels[y - 1][x] - levels[y - 1][x - 1]
  }

  if x > 1 { return 2 * levels[0][x - 1] - levels[0][x - 2] }
  if y > 1 { return 2 * levels[y - 1][0] - levels[y - 2][0] }
  if x + y == 1 { levels[0][0] } else { 0 }
}

// How far off each prediction was. They wait here until the best orders are known.
type Misses {
  numbers: [Unsigned; tile_side * tile_side] = [0; tile_side * tile_side],
  contexts: [Context; tile_side * tile_side] = [:seed; tile_side * tile_side],
  count: Size = 0,
}

inline fn Misses.push(edit self, context: Context, miss: Int) {
  @numbers[@count] = codes.zigzag(miss)
  @contexts[@count] = context
  @count += 1
}

// The best order for some numbers is close to their mean width in bits.
fn Misses.orders(self) -> Orders {
  var widths = [0; 4], counts = [0; 4], orders: Orders = [0; 4]
  for at in 0..@count {
    context = Int(@contexts[at])
    widths[context] += u64(@numbers[at]).bit_width()
    counts[context] += 1
  }

  for context, count in counts {
    if count > 0 { orders[context] = widths[context] / count }
  }

  orders
}

fn Misses.write(self, edit writer: Writer) {
  orders = @orders()
  for order in orders { codes.write(edit writer, order, 0) }
  for at in 0..@count {
    codes.write(edit writer, @numbers[at], orders[Int(@contexts[at])])
  }
}
