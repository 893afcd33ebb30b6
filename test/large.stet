// Checks every cell of two large rivers, one with a rough bed, and of a very long one and a very
// wide one. Unlike the other tests, this runs the vector code, on several cores.

import riverflow { Cell, Corner, Current, Model, Packed, Steps }
import ../support/cells { edges }
import ../support/meander { Meander, large_river }

const steps = Steps { water: 100, habitat: 10 }

fn main() {
  check(Meander { width: 4000, height: 1000, breadth: 400, discharge: 4_000_037 }, 950_000, 519_147)
  check(large_river, 3_200_000, 2_792_295)
  check(Meander { width: 200_000, height: 12, breadth: 8, discharge: 80_021 }, 4_400_000, 1_544_348)
  check(
    Meander { width: 3, height: 200_000, breadth: 150_000, discharge: 900_000_000_007 },
    5_000_000,
    560_406,
  )
  check_broad_river()
}

// A poor prediction would pass every proof, so each size has a limit, about 5% over what it is.
fn check(river: Meander, most_bytes: Size, bytes_in_version_1: Size) {
  model = river.model()
  bytes = riverflow.compress(model, steps)
  if bytes.size > most_bytes { panic("it takes {bytes.size} bytes") }
  if bytes != riverflow.compress(model, steps) { panic("a second run gave other bytes") }
  packed = Packed.open(bytes)
  decoded = packed.decompress()
  if decoded.terrain != model.terrain { panic("the terrain changed") }
  for y in 0..river.height {
    for x in 0..river.width {
      check_cell(model, decoded, x, y)
      Current { west, east, south, north } = packed.current(Cell { x, y })
      if [west, east, south, north] != edges(decoded, x, y) {
        panic("a query is wrong at ({x}, {y})")
      }
    }
  }

  for x in 0..river.width by 97 {
    if packed.discharge(Corner { x, y: river.height }, Corner { x, y: 0 }) != river.discharge {
      panic("the discharge changed at {x}")
    }
  }

  check_small(model, decoded, min(bytes.size, bytes_in_version_1))
}

// This is the one in examples/bench.stet. Version 1 packed it less well, into 3,473,170 bytes.
fn check_broad_river() {
  model = Meander { width: 8000, height: 2000, breadth: 1800, discharge: 18_000_000 }.model()
  quick = riverflow.compress(model, steps)
  if quick.size != 3_251_714 { panic("it takes {quick.size} bytes") }
  check_small(model, Packed.open(quick).decompress(), quick.size)
}

// `decoded` is from the quick file. A small file's queries are slow, so they're only sampled.
fn check_small(model: Model, decoded: Model, most_bytes: Size) {
  bytes = riverflow.compress(model, steps, :small)
  if bytes.size > most_bytes { panic("the small file takes {bytes.size} bytes") }
  if bytes != riverflow.compress(model, steps, :small) { panic("a second run gave other bytes") }
  packed = Packed.open(bytes)
  if packed.decompress() != decoded { panic("the small file has another model") }
  for y in 0..model.height() {
    for x in y % 97..model.width() by 97 {
      Current { west, east, south, north } = packed.current(Cell { x, y })
      discharge = packed.discharge(Corner { x, y: y + 1 }, Corner { x, y })
      if [west, east, south, north] != edges(decoded, x, y) or discharge != west {
        panic("a query of the small file is wrong at ({x}, {y})")
      }
    }
  }
}

fn check_cell(model: Model, decoded: Model, x: Int, y: Int) {
  (before, after) = (edges(model, x, y), edges(decoded, x, y))
  if after[0] + after[2] != after[1] + after[3] { panic("({x}, {y}) doesn't balance") }
  step = match model.terrain[y][x] {
    :land => 1
    :habitat => steps.habitat
    :water => steps.water
  }

  for edge in 0..4 {
    if (after[edge] - before[edge]).abs() >= step { panic("({x}, {y}) is off by a step") }
  }
}
