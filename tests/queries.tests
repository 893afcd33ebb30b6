import crc
import random
import riverflow { Cell, Corner, Current, Damaged, Model, OutsideGrid, Packed, Steps, compress }
import ../format/version_1/writer
import ./plain
import ./samples

// Returns version 1's file or today's, and what it should decode to.
fn in_either_format(model: Model, steps: Steps) -> (List<u8>, Model) {
  if each(false, true) {
    (writer.compress(model, steps), plain.rounded(model, steps))
  } else {
    (compress(model, steps), plain.decoded(model, steps))
  }
}

// Of 1000 units, 333 pass south of an island and 667 north of it.
fn island() -> Packed {
  model = Model {
    terrain: [[:water, :water, :water], [:water, :land, :water], [:water, :water, :water]],
    eastward: [[300, 333, 333, 300], [400, 0, 0, 400], [300, 667, 667, 300]],
    northward: [[0, 0, 0], [-33, 0, 33], [367, 0, -367], [0, 0, 0]],
  }

  Packed.open(compress(model, Steps { water: 500, habitat: 500 }))
}

test "an island, worked by hand" {
  packed = island()
  expect (packed.width(), packed.height(), packed.steps().water) == (3, 3, 500)
  expect packed.current(Cell { x: 0, y: 1 })
    == Current { west: 400, east: 0, south: -33, north: 367 }
  expect packed.discharge(Corner { x: 1, y: 1 }, Corner { x: 3, y: 0 }) == 333
  expect packed.discharge(Corner { x: 0, y: 3 }, Corner { x: 2, y: 2 }) == 667
  expect packed.discharge(Corner { x: 0, y: 0 }, Corner { x: 3, y: 3 }) == -1000
}

test "a place outside the grid is refused" {
  (x, y) = each((-1, 0), (0, -1), (4, 0), (0, 4), (Int.max_value(), Int.min_value()))
  expect island().discharge(Corner { x, y }, Corner { x: 0, y: 0 }) fails OutsideGrid { x, y }
  expect island().discharge(Corner { x: 0, y: 0 }, Corner { x, y }) fails OutsideGrid { x, y }
  expect island().current(Cell { x: min(x, 3), y: min(y, 3) }) fails OutsideGrid { .. }
}

test "each cell's current is the plain version's" (seed: u64) {
  (model, steps) = samples.random_river(seed)
  (bytes, decoded) = in_either_format(model, steps)
  packed = Packed.open(bytes)
  Model { eastward, northward, .. } = decoded
  for y in 0..model.height() {
    for x in 0..model.width() {
      expect packed.current(Cell { x, y }) == Current {
        west: eastward[y][x],
        east: eastward[y][x + 1],
        south: northward[y][x],
        north: northward[y + 1][x],
      }
    }
  }
}

test "a discharge is off by less than a step, and is exact from land to land" (seed: u64) {
  (model, steps) = samples.random_river(seed)
  (bytes, decoded) = in_either_format(model, steps)
  packed = Packed.open(bytes)
  (exact, rounded) = (plain.levels_of(model), plain.levels_of(decoded))
  var rng = random.new(seed)
  for _ in 0..50 {
    left = Corner { x: rng.below(model.width() + 1), y: rng.below(model.height() + 1) }
    right = Corner { x: rng.below(model.width() + 1), y: rng.below(model.height() + 1) }
    found = packed.discharge(left, right)
    expect found == rounded[left.y][left.x] - rounded[right.y][right.x]
    error = found - (exact[left.y][left.x] - exact[right.y][right.x])
    expect error.abs() < steps.water
    if [left, right].all(end => plain.touches(model, end.x, end.y, :land)) { expect error == 0 }
  }
}

// The checksum stops ordinary damage before it reaches the decoder, so this mends the checksum.
test "forged tiles are refused, or else still balance" (seed: u64) {
  (model, steps) = samples.random_river(seed)
  (honest, _) = in_either_format(model, steps)
  var rng = random.new(seed)
  for _ in 0..20 {
    var bytes = copy honest[..honest.size - 4]
    bytes[29 + rng.below(bytes.size - 29)] = u8(rng.below(256))
    bytes.put_le32(crc.crc32c(0, bytes))
    {
      packed = Packed.open(bytes)
      found = packed.current(Cell { x: rng.below(model.width()), y: rng.below(model.height()) })
      expect found.west + found.south == found.east + found.north
      decoded = packed.decompress()
      expect decoded == plain.model_of(decoded.terrain, plain.levels_of(decoded))
    } catch Damaged(reason) {
      expect reason == :malformed
    }
  }
}

// Decompressing passes over dry tiles, and decodes each band by itself, so forge those seams.
test "a forged river is refused, or else is watertight and agrees with its queries" {
  set_time_limit(120s)
  honest = compress(samples.winding_river(36, 66, 10_000), Steps { water: 100, habitat: 10 })
  var accepted = 0
  for at in 29..honest.size - 4 {
    if at % 16 != 0 and 130 < at < honest.size - 130 { continue }
    var bytes = copy honest[..honest.size - 4]
    bytes[at] ^= 1
    bytes.put_le32(crc.crc32c(0, bytes))
    {
      packed = Packed.open(bytes)
      decoded = packed.decompress()
      expect decoded.validate() succeeds
      for y in 0..66 by 5 {
        for x in 0..36 by 5 {
          expect packed.current(Cell { x, y }).west == decoded.eastward[y][x]
        }
      }

      accepted += 1
    } catch Damaged(reason) {
      expect reason == :malformed
    }
  }

  expect accepted > 0
}
