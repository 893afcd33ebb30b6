// Sorts a tile's corners into groups, so that each group's codes can have the order that suits it.

import cursor/low_bits { Writer }
import ../../flow/grid { Offset, tile_side }
import ../codes { Order, Signed, Unsigned }

// Corners whose codes tend to be of one size. The seeds are a tile's first corner and its two
// neighbors, which come before there's a slope to predict from. The border is the rest of its first
// row and column.
pub type Context = seed | border | held | habitat | water

pub const context_count = 5
const tile_corners = tile_side * tile_side

pub type Orders = [Order; context_count]

pub inline fn context_of(x: Offset, y: Offset, inside: Context) -> Context {
  if x + y < 2 { :seed } else if x == 0 or y == 0 { :border } else { inside }
}

// How far off each prediction was. They wait here until the best orders are known.
pub type Misses {
  numbers: [Unsigned; tile_corners] = [0; tile_corners],
  contexts: [Context; tile_corners] = [:seed; tile_corners],
  count: Size = 0,
} where count <= tile_corners

pub inline fn Misses.new() -> Misses { Misses {} }

pub inline fn Misses.push(edit self, context: Context, miss: Signed) {
  if @count == tile_corners { panic("a corner has at most one code") }
  @numbers[@count] = codes.zigzag(miss)
  @contexts[@count] = context
  @count += 1
}

// The best order for some numbers is close to their mean width in bits.
fn Misses.orders(self) -> Orders {
  var widths = [0; context_count], counts = [0; context_count], orders: Orders = [0; context_count]
  for at in 0..@count {
    context = Int(@contexts[at])
    widths[context] += u64(@numbers[at]).bit_width()
    counts[context] += 1
  }

  for context, count in counts {
    if count > 0 {
      orders[context] =
        Order.of(widths[context] / count) else panic("no number is wider than max_order")
    }
  }

  orders
}

pub fn Misses.write(self, edit writer: Writer) {
  orders = @orders()
  for order in orders { codes.write(edit writer, order, 0) }
  for at in 0..@count {
    codes.write(edit writer, @numbers[at], orders[Int(@contexts[at])])
  }
}
