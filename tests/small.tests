import random
import riverflow {
  Cell, Corner, Current, Damaged, OverLimit, Packed, Preference, Steps, Terrain, compress, max_flow,
}
import sim
import ../format/version_1/writer
import ./calls { refusal_of }
import ./plain
import ./samples { creek, usual }

test "a file is quick unless a small one is asked for" {
  expect compress(creek(), usual) == compress(creek(), usual, prefer: :quick)
}

test "the creek's small files are no larger than version 1's" {
  (water, habitat, quick, small) =
    each((100, 10, 24_373, 6179), (100, 7, 29_907, 6281), (1, 1, 35_535, 10_297))
  expect compress(creek(), Steps { water, habitat }, :quick).size == quick
  expect compress(creek(), Steps { water, habitat }, :small).size <= small
}

test "the creek gives the same answers from either file" {
  packed = Packed.open(compress(creek(), usual, each(Preference.all)))
  expect packed.current(Cell { x: 81, y: 5 })
    == Current { west: 10_230, east: 9920, south: -250, north: 60 }
  expect packed.current(Cell { x: 81, y: 10 })
    == Current { west: 10_000, east: 10_100, south: 100, north: 0 }
  expect packed.current(Cell { x: 81, y: 3 }) == Current { west: 0, east: 0, south: 0, north: 0 }
  expect packed.discharge(Corner { x: 81, y: 16 }, Corner { x: 81, y: 4 }) == 120_000
  expect packed.decompress() == plain.rounded(creek(), usual)
}

test "the creek's habitat is rounded alike when its step doesn't divide the water's" {
  packed = Packed.open(compress(creek(), Steps { water: 100, habitat: 7 }, each(Preference.all)))
  expect packed.current(Cell { x: 81, y: 5 })
    == Current { west: 10_220, east: 9919, south: -245, north: 56 }
}

test "with steps of 1, either file has exactly the creek" {
  bytes = compress(creek(), Steps { water: 1, habitat: 1 }, each(Preference.all))
  expect Packed.open(bytes).decompress() == creek()
}

test "a grid that's one cell wide packs to far less than its flows" {
  levels = List.filled_by(4001, y => List.filled(2, 10_007 * y))
  model = plain.model_of(List.filled(4000, [Terrain.water]), levels)
  (quick, small) = (compress(model, usual, :quick), compress(model, usual, :small))
  expect quick.size == 54_904 and small.size <= 3785
  expect Packed.open(quick).decompress() == model and Packed.open(small).decompress() == model
}

test "a creek that doesn't balance is refused with either choice" {
  var model = creek()
  model.eastward[10][82] += 5
  expect refusal_of(() => { _ = compress(model, usual, each(Preference.all)) }) is some(reason)
    and "{reason}" == "cell (81, 10) doesn't balance: inflow minus outflow is -5"
}

test "a small file is refused if any byte is changed, or the last is cut off" {
  var bytes = compress(creek(), usual, :small)
  expect Packed.open(bytes[..bytes.size - 1]) fails :bad_checksum
  for at in 0..bytes.size {
    // This change also turns version 1's number into version 2's.
    bytes[at] ^= 3
    expect Packed.open(bytes) fails Damaged(_)
    bytes[at] ^= 3
  }
}

test "a caller's limits apply to a small file" {
  bytes = compress(creek(), usual, :small)
  expect Packed.open(bytes, limit: 100) fails OverLimit { .. }
  expect Packed.open(bytes).decompress(limit: 100_000) fails OverLimit { .. }
}

// Each side is just over a power of two, where a list that grows has the most room to spare.
test "a small file that only just fits a limit is decompressed in four times as much" {
  (width, height) = each((1, 4097), (2, 2049), (4097, 1), (1025, 2), (129, 17))
  levels = List.filled_by(height + 1, y => List.filled(width + 1, 10_007 * y))
  model = plain.model_of(List.filled(height, List.filled(width, Terrain.water)), levels)
  packed = Packed.open(compress(model, usual, :small))
  limit = (17 * width + 80) * height + 24 + 8 * width
  expect packed.decompress(limit - 1) fails OverLimit { .. }
  expect sim.bytes_allocated(() => { _ = packed.decompress(limit) }) <= 4 * limit + 10_000
}

test "a small file is no larger than the quick one or version 1's" (seed: u64) {
  (model, steps) = samples.random_river(seed)
  size = compress(model, steps, :small).size
  expect size <= compress(model, steps, :quick).size

  // A sheet that version 1 would have changed may take a little more.
  if not plain.needs_a_datum(model, steps) { expect size <= writer.compress(model, steps).size }
}

test "a small file gives the quick one's answers" (seed: u64) {
  (model, steps) = samples.random_river(seed)
  quick = Packed.open(compress(model, steps, :quick))
  small = Packed.open(compress(model, steps, :small))
  expect (small.width(), small.height(), small.steps())
    == (quick.width(), quick.height(), quick.steps())
  expect small.decompress() == quick.decompress()
  var rng = random.new(seed)
  for _ in 0..50 {
    cell = Cell { x: rng.below(model.width()), y: rng.below(model.height()) }
    left = Corner { x: rng.below(model.width() + 1), y: rng.below(model.height() + 1) }
    right = Corner { x: cell.x, y: cell.y }
    expect small.current(cell) == quick.current(cell)
    expect small.discharge(left, right) == quick.discharge(left, right)
  }
}

test "the choice doesn't change whether or why a model is refused" (seed: u64) {
  (sound, steps) = samples.random_river(seed)
  var rng = random.new(seed), model = sound
  edit row = model.eastward[rng.below(model.height())]
  row[rng.below(row.size)] = [0, 1, max_flow + 1, Int.min_value()][rng.below(4)]
  if rng.below(8) == 0 { row.push(0) }
  expect refusal_of(() => { _ = compress(model, steps, :small) })
    == refusal_of(() => { _ = compress(model, steps, :quick) })
}
