// Sorts a tile's corners into groups, so that each group's codes can have the order that suits it.

import ../../flow/grid { Offset }
import ../codes { Order }

// Corners whose codes tend to be of one size. The seeds are a tile's first corner and its two
// neighbors, which come before there's a slope to predict from. The border is the rest of its first
// row and column.
pub type Context = seed | border | held | habitat | water

pub const context_count = 5

pub type Orders = [Order; context_count]

pub inline fn context_of(x: Offset, y: Offset, inside: Context) -> Context {
  if x + y < 2 { :seed } else if x == 0 or y == 0 { :border } else { inside }
}
