import riverflow { Cell, Model, OverLimit, Packed, Steps, Terrain, compress, max_flow }
import ./plain

fn round_trip(model: Model, steps: Steps) -> Model {
  Packed.open(compress(model, steps)).decompress()
}

fn open_water(width: Size, height: Size, level_at: fn(Int, Int) -> Int) -> Model {
  levels = List.filled_by(height + 1, y => List.filled_by(width + 1, x => level_at(x, y)))
  plain.model_of(List.filled(height, List.filled(width, Terrain.water)), levels)
}

fn edges(model: Model, x: Int, y: Int) -> [Int; 4] {
  [model.eastward[y][x], model.eastward[y][x + 1], model.northward[y][x], model.northward[y + 1][x]]
}

test "the decoded model is the plain version's" (seed: u64) {
  (model, steps) = plain.random_river(seed)
  expect round_trip(model, steps) == plain.rounded(model, steps)
}

test "each cell balances, land stays dry, and no flow is off by a step" (seed: u64) {
  (model, steps) = plain.random_river(seed)
  decoded = round_trip(model, steps)
  for y, row in model.terrain {
    for x, terrain in row {
      (before, after) = (edges(model, x, y), edges(decoded, x, y))
      expect after[0] + after[2] == after[1] + after[3]
      step = match terrain {
        :land => 1
        :habitat => steps.habitat
        :water => steps.water
      }

      for edge in 0..4 { expect (after[edge] - before[edge]).abs() < step }
    }
  }
}

test "each channel between two pieces of land carries what it did" (seed: u64) {
  (model, steps) = plain.random_river(seed)
  decoded = round_trip(model, steps)
  for x in 0..model.width() {
    var gained = 0
    for y, row in model.terrain {
      if row[x] is :land { expect gained == 0 }
      gained += decoded.eastward[y][x] - model.eastward[y][x]
    }

    expect gained == 0
  }
}

test "compressing a decoded model loses nothing more" (seed: u64) {
  (model, steps) = plain.random_river(seed)
  expect compress(round_trip(model, steps), steps) == compress(model, steps)
}

test "one wrong flow is refused at a cell beside it" (seed: u64, column: u8, row: u8) {
  (sound, steps) = plain.random_river(seed)
  (x, y) = (Int(column) % sound.width(), Int(row) % sound.height())
  var model = sound
  model.eastward[y][x + 1] += 1
  if model.terrain[y][x] is :land {
    expect compress(model, steps) fails :crosses_bank(Cell { x, y })
  } else {
    expect compress(model, steps) fails :unbalanced(Cell { x, y }, -1)
  }
}

test "the largest flows and steps work" {
  model = open_water(34, 34, (x, y) => [0, max_flow, 0, -max_flow][(x + y) % 4])
  steps = Steps { water: each(1, 3, max_flow * 2 / 3, max_flow), habitat: 1 }
  expect round_trip(model, steps) == plain.rounded(model, steps)
}

test "a discharge that's too large is refused" {
  model = open_water(3, 3, (x, y) => min(x, y) * (max_flow / 2))
  expect compress(model, Steps { water: 1, habitat: 1 }) fails :too_large(Cell { x: 2, y: 2 })
}

test "a caller can limit the memory that a model takes" {
  packed = Packed.open(compress(open_water(20, 10, (_, y) => y), Steps { water: 1, habitat: 1 }))
  expect packed.decompress(limit: 4200) succeeds
  expect packed.decompress(limit: 4199) fails OverLimit { needed: 4200, limit: 4199 }
}
