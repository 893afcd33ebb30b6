import random
import riverflow { Model, Packed, Steps, Terrain }
import ../format/version_1/writer
import ./plain
import ./samples

// This was written by version 1 from `sample()`. The writer and the reader share their predictions,
// so a change to those would pass every round trip, and still spoil the files that people have
// kept.
const version_1: [u8] = embed "version_1.rflo"

// It has dry, mixed and open tiles, a rock, and flows that suit each predictor.
fn sample() -> Model {
  terrain = List.filled_by(66, y => List.filled_by(50, x => {
    if y < 18 or (x == 5 and y == 25) { Terrain.land } else if y < 31 { :habitat } else { :water }
  }))

  var levels = List.filled_by(
    67,
    y => List.filled_by(51, x => max(y - 18, 0) * 1013 + max(y - 48, 0) * x * 977),
  )
  for corner in 0..4 { levels[25 + corner / 2][5 + corner % 2] = 7501 }
  plain.model_of(terrain, levels)
}

test "a file from version 1 still reads the same" {
  expect Packed.open(version_1).decompress()
    == plain.rounded(sample(), Steps { water: 100, habitat: 7 })
}

test "the tests' writer of version 1 writes what compress did" {
  expect writer.compress(sample(), Steps { water: 100, habitat: 7 }) == version_1
}

test "any river in version 1 still reads the same" (seed: u64) {
  (model, steps) = samples.random_river(seed)
  expect Packed.open(writer.compress(model, steps)).decompress() == plain.rounded(model, steps)
}

// This was written by version 2 from `wide_sample()`.
const version_2: [u8] = embed "version_2.rflo"

// Its northern tiles are wide.
fn wide_sample() -> Model {
  var model = sample()
  model.eastward[60] = model.eastward[60].map(flow => flow + 5_000_000_000_003)
  model
}

test "a file from version 2 still reads the same" {
  expect Packed.open(version_2).decompress()
    == plain.rounded(wide_sample(), Steps { water: 100, habitat: 7 })
}

// The proofs only say that the reader agrees with today's writer. So this file, which version 2
// wrote from `rough_sample()`, keeps the widths of code that the other lacks: 9 to 16 bits, and 64.
const version_2_rough: [u8] = embed "version_2_rough.rflo"

// Each tile is rougher than the one to its west.
fn rough_sample() -> Model {
  var rng = random.new(2)
  noise =
    [0, 3, 7, 11, 15, 19, 40, 56].map(bits => min(1 << bits, riverflow.max_flow / 2 - 100_000))
  terrain = List.filled_by(17, y => List.filled_by(127, x => {
    if x % 32 == 5 and y == 6 { Terrain.land } else if x % 48 < 20 { :habitat } else { :water }
  }))

  var levels = List.filled_by(18, y => List.filled_by(128, x => {
    (2 * rng.below(2) - 1) * rng.below(noise[x / 16]) - 37 * y * y + 5 * x * y - 3 * x * x
  }))

  for x in 5..127 by 32 {
    for corner in 1..4 { levels[6 + corner / 2][x + corner % 2] = levels[6][x] }
  }

  plain.model_of(terrain, levels)
}

test "a rough file from version 2 still reads the same" {
  expect Packed.open(version_2_rough).decompress()
    == plain.rounded(rough_sample(), Steps { water: 3, habitat: 1 })
}
