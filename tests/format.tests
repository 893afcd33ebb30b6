import riverflow { Model, Packed, Steps, Terrain }
import ../format/version_1/writer
import ./plain

// This was written by version 1 from `sample()`. The writer and the reader share their predictions,
// so a change to those would pass every round trip, and still spoil the files that people have
// kept.
const version_1: [u8] = embed "version_1.rflo"

// It has dry, mixed and open tiles, a rock, and flows that suit each predictor.
fn sample() -> Model {
  terrain = List.filled_by(66, y => List.filled_by(50, x => {
    if y < 18 or (x == 5 and y == 25) { Terrain.land } else if y < 31 { :habitat } else { :water }
  }))

  var levels = List.filled_by(
    67,
    y => List.filled_by(51, x => max(y - 18, 0) * 1013 + max(y - 48, 0) * x * 977),
  )
  for corner in 0..4 { levels[25 + corner / 2][5 + corner % 2] = 7501 }
  plain.model_of(terrain, levels)
}

test "a file from version 1 still reads the same" {
  expect Packed.open(version_1).decompress()
    == plain.rounded(sample(), Steps { water: 100, habitat: 7 })
}

test "the tests' writer of version 1 writes what compress did" {
  expect writer.compress(sample(), Steps { water: 100, habitat: 7 }) == version_1
}

test "any river in version 1 still reads the same" (seed: u64) {
  (model, steps) = plain.random_river(seed)
  expect Packed.open(writer.compress(model, steps)).decompress() == plain.rounded(model, steps)
}

// This was written by version 2 from `wide_sample()`.
const version_2: [u8] = embed "version_2.rflo"

// Its northern tiles are wide.
fn wide_sample() -> Model {
  var model = sample()
  model.eastward[60] = model.eastward[60].map(flow => flow + 5_000_000_000_003)
  model
}

test "a file from version 2 still reads the same" {
  expect Packed.open(version_2).decompress()
    == plain.rounded(wide_sample(), Steps { water: 100, habitat: 7 })
}
