// Writes the first format as version 1's `compress` did. Today's reader and writer of that format
// are tested against it, so keep it apart from them.

import cursor/low_bits { Writer }
import ../../flow/grid { Grid, Offset, Span, Tile, has_bit, tile_side }
import ../../flow/model { Model, Terrain }
import ../../flow/stream { Level, Levels, Step, Steps, in_steps }
import ../../tests/plain
import ../codes { Order, Signed, Unsigned }
import ../container { Batch }
import ./contexts { Context, Orders, context_count, context_of }
import ./ground { Ground, Plane, ground_side, mixed }
import ./prediction { Predictor, predict }
import ./tiles { OpenWater, dry_order, open_water, rounding }

pub fn compress(model: Model, steps: Steps) -> List<u8> {
  grid = Grid { width: model.width(), height: model.height() }
  exact = plain.levels_of(model)
  var batch = Batch.new(), levels: Levels = [[0; tile_side]; tile_side]
  for y in 0..=grid.height by tile_side {
    for x in 0..=grid.width by tile_side {
      tile = Tile { grid, x, y }
      for row in 0..tile.rows() {
        for column in 0..tile.columns() { levels[row][column] = exact[y + row][x + column] }
      }

      around = ground_around(model.terrain, tile)
      var writer = Writer.new()
      if around.uniform == :land {
        write_dry(edit writer, levels[0][0])
      } else {
        write(edit writer, tile, around, steps, levels)
      }

      bytes = writer.finish()
      batch.add(1, bytes)
    }
  }

  container.join(:first, grid, steps, [batch])
}

// Writes a tile that's all land.
pub fn write_dry(edit writer: Writer, level: Level) {
  write_ground(Ground.filled(:land), edit writer)
  codes.write(edit writer, codes.zigzag(level), dry_order)
}

// Writes any other tile.
pub fn write(edit writer: Writer, tile: Tile, ground: Ground, steps: Steps, exact: Levels) {
  require ground.uniform != :land

  var misses = Misses.new()
  predictor = if open_water(tile, ground, steps) is some(open) {
    find_open_misses(tile, ground, open, exact, edit misses)
  } else {
    find_misses(tile, ground, steps, exact, edit misses)
  }

  write_ground(ground, edit writer)
  writer.put(Int(predictor), 1)
  misses.write(edit writer)
}

fn find_misses(
  tile: Tile,
  ground: Ground,
  steps: Steps,
  exact: Levels,
  edit misses: Misses,
) -> Predictor {
  rounded = round(tile, ground, steps, exact)
  predictor = choose_predictor(tile, ground, steps, rounded)
  var known: Levels = [[0; tile_side]; tile_side]
  walk(tile, ground, steps, predictor, tile.rows(), edit known, guess => {
    level = rounded[guess.y][guess.x]
    misses.push(guess.context, level / guess.step - guess.count)
    level
  })

  predictor
}

// The prediction that a corner's level is `count` steps.
data Guess { x: Offset, y: Offset, context: Context, step: Step, count: Int }

// Fills in the levels in the format's order, and calls `settle` for each one that has a code.
fn walk<E>(
  tile: Tile,
  ground: Ground,
  steps: Steps,
  predictor: Predictor,
  rows: Span,
  edit levels: Levels,
  settle: fn(Guess) -> Level fails E,
) fails E {
  // Land that seems to be new is nearly always more of the last bank.
  var last_bank: Level? = none
  for y in 0..rows {
    row = ground.corner_row(tile, y)
    for x in 0..tile.columns() {
      if has_bit(row.tied_west, x) {
        levels[y][x] = levels[y][x - 1]
      } else if has_bit(row.tied_south, x) {
        levels[y][x] = levels[y - 1][x]
      } else {
        (context, step) = rounding(row, x, y, steps)
        is_bank = has_bit(row.on_land, x)
        predicted = if is_bank and last_bank is some(bank) {
          bank
        } else {
          predict(predictor, levels, x, y)
        }

        count = in_steps(predicted, step)
        levels[y][x] = settle(Guess { x, y, context, step, count })
        if is_bank { last_bank = levels[y][x] }
      }
    }
  }
}

fn round(tile: Tile, ground: Ground, steps: Steps, take levels: Levels) -> Levels {
  for y in 0..tile.rows() {
    row = ground.corner_row(tile, y)
    for x in 0..tile.columns() {
      (_, step) = rounding(row, x, y, steps)
      rounded = in_steps(levels[y][x], step) * step
      levels[y][x] = Level.of(rounded) else panic("an exact level is at most max_flow")
    }
  }

  levels
}

// Estimates each predictor's cost in bits from a sample of the corners. A poor choice only costs
// space.
fn choose_predictor(tile: Tile, ground: Ground, steps: Steps, levels: Levels) -> Predictor {
  var saving = 0
  for y in 3..tile.rows() by 4 {
    row = ground.corner_row(tile, y)
    for x in 1..tile.columns() by 2 {
      if has_bit(row.on_land, x) { continue }
      (_, step) = rounding(row, x, y, steps)
      straight = (levels[y][x] - predict(:straight, levels, x, y)).abs() + step
      curved = (levels[y][x] - predict(:curved, levels, x, y)).abs() + step
      saving += u64(straight).bit_width() - u64(curved).bit_width()
    }
  }

  if saving > 0 { :curved } else { :straight }
}

fn find_open_misses(
  tile: Tile,
  ground: Ground,
  open: OpenWater,
  exact: Levels,
  edit misses: Misses,
) -> Predictor {
  var counts = exact
  for edit row in counts {
    for edit count in row { count = in_steps(count, open.step) }
  }

  predictor = choose_predictor(tile, ground, Steps { water: 1, habitat: 1 }, counts)
  for y in 0..tile_side {
    for x in 0..tile_side {
      misses.push(context_of(x, y, open.context), counts[y][x] - predict(predictor, counts, x, y))
    }
  }

  predictor
}

const tile_corners = tile_side * tile_side

// How far off each prediction was. They wait here until the best orders are known.
type Misses {
  numbers: [Unsigned; tile_corners] = [0; tile_corners],
  contexts: [Context; tile_corners] = [:seed; tile_corners],
  count: Size = 0,
} where count <= tile_corners

fn Misses.new() -> Misses { Misses {} }

fn Misses.push(edit self, context: Context, miss: Signed) {
  if @count == tile_corners { panic("a corner has at most one code") }
  @numbers[@count] = codes.zigzag(miss)
  @contexts[@count] = context
  @count += 1
}

// The best order for some numbers is close to their mean width in bits.
fn Misses.orders(self) -> Orders {
  var widths = [0; context_count], counts = [0; context_count], orders: Orders = [0; context_count]
  for at in 0..@count {
    context = Int(@contexts[at])
    widths[context] += u64(@numbers[at]).bit_width()
    counts[context] += 1
  }

  for context, count in counts {
    if count > 0 {
      orders[context] =
        Order.of(widths[context] / count) else panic("no number is wider than max_order")
    }
  }

  orders
}

fn Misses.write(self, edit writer: Writer) {
  orders = @orders()
  for order in orders { codes.write(edit writer, order, 0) }
  for at in 0..@count {
    codes.write(edit writer, @numbers[at], orders[Int(@contexts[at])])
  }
}

pub fn ground_around(terrain: [List<Terrain>], tile: Tile) -> Ground {
  var found = Ground.filled(:water)
  for y in 0..ground_side {
    for x in 0..ground_side {
      row = terrain[(tile.y + y - 1).clamp(0, tile.grid.height - 1)]
      cell = row[(tile.x + x - 1).clamp(0, tile.grid.width - 1)]
      found.land[y] |= u32(cell == :land) << x
      found.habitat[y] |= u32(cell == :habitat) << x
    }
  }

  filled = Ground.filled(found.terrain(0, 0))
  is_uniform = found.land == filled.land and found.habitat == filled.habitat
  if is_uniform { filled } else { Ground { ..found, uniform: none } }
}

pub fn write_ground(ground: Ground, edit writer: Writer) {
  if ground.uniform is some(terrain) {
    writer.put(Int(terrain), 2)
  } else {
    writer.put(mixed, 2)
    write_plane(edit writer, ground.land)
    write_plane(edit writer, ground.habitat)
  }
}

fn write_plane(edit writer: Writer, plane: Plane) {
  has_any = plane.any(row => row != 0)
  writer.put(Int(has_any), 1)
  if not has_any { return }

  var previous = u32(0)
  for row in plane {
    var changed = row ^ previous
    while changed != 0 {
      decreases changed

      start = changed.trailing_zeros()
      length = (~(changed >> start)).trailing_zeros()
      writer.put(1, 1)
      writer.put(start, 5)
      codes.write(edit writer, length - 1, 0)

      // Adding the run's lowest bit carries through the run, and so clears it.
      changed &= changed +% (u32(1) << start)
    }

    writer.put(0, 1)
    previous = row
  }
}
