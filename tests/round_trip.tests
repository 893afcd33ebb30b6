import random
import riverflow { Cell, Model, OverLimit, Packed, Steps, Terrain, compress, max_flow }
import ../support/cells { edges }
import ./calls { refusal_of, round_trip }
import ./plain
import ./samples

fn open_water(width: Size, height: Size, level_at: fn(Int, Int) -> Int) -> Model {
  levels = List.filled_by(height + 1, y => List.filled_by(width + 1, x => level_at(x, y)))
  plain.model_of(List.filled(height, List.filled(width, Terrain.water)), levels)
}

test "the decoded model is the plain version's" (seed: u64) {
  (model, steps) = samples.random_river(seed)
  expect round_trip(model, steps) == plain.decoded(model, steps)
}

test "a river that takes several jobs and surveys is the plain version's" {
  set_time_limit(120s)
  model = samples.winding_river(1100, 80, 10_000)
  steps = Steps { water: 100, habitat: 10 }
  expect round_trip(model, steps) == plain.rounded(model, steps)
}

test "a river through dry land is the plain version's, whatever its flows and its last tile" {
  model = samples.winding_river(each(47, 48, 49), each(64, 81), each(10_000, max_flow / 30))
  steps = Steps { water: 100, habitat: 7 }
  expect round_trip(model, steps) == plain.rounded(model, steps)
}

test "each cell balances, land stays dry, and no flow is off by a step" (seed: u64) {
  (model, steps) = samples.random_river(seed)
  decoded = round_trip(model, steps)
  for y, row in model.terrain {
    for x, terrain in row {
      (before, after) = (edges(model, x, y), edges(decoded, x, y))
      expect after[0] + after[2] == after[1] + after[3]
      step = match terrain {
        :land => 1
        :habitat => steps.habitat
        :water => steps.water
      }

      for edge in 0..4 { expect (after[edge] - before[edge]).abs() < step }
    }
  }
}

test "each channel between two pieces of land carries what it did" (seed: u64) {
  (model, steps) = samples.random_river(seed)
  decoded = round_trip(model, steps)
  for x in 0..model.width() {
    var gained = 0
    for y, row in model.terrain {
      if row[x] is :land { expect gained == 0 }
      gained += decoded.eastward[y][x] - model.eastward[y][x]
    }

    expect gained == 0
  }
}

test "compressing a decoded model loses nothing more" (seed: u64) {
  (model, steps) = samples.random_river(seed)
  expect compress(round_trip(model, steps), steps) == compress(model, steps)
}

test "one wrong flow is refused at a cell beside it" (seed: u64, column: u8, row: u8) {
  (sound, steps) = samples.random_river(seed)
  (x, y) = (Int(column) % sound.width(), Int(row) % sound.height())
  var model = sound
  model.eastward[y][x + 1] += 1
  if model.terrain[y][x] is :land {
    expect compress(model, steps) fails :crosses_bank(Cell { x, y })
  } else {
    expect compress(model, steps) fails :unbalanced(Cell { x, y }, -1)
  }
}

test "any wrong flows are refused at the cell that a plain check names" (seed: u64) {
  (sound, steps) = samples.random_river(seed)
  var rng = random.new(seed)
  for _ in 0..8 {
    var model = copy sound
    for _ in 0..1 + rng.below(2) {
      edit rows = if rng.below(2) == 0 { model.eastward } else { model.northward }
      flow = [0, 1, -1, max_flow + 1, Int.min_value(), Int.max_value()][rng.below(6)]
      (x, y) = (rng.below(rows[0].size), rng.below(rows.size))
      rows[y][x] = flow
    }

    expect refusal_of(() => { _ = compress(model, steps) }) == refusal_of(() => model.validate())
  }
}

test "a flow that's too large is refused, even if every cell balances and no level is too large" {
  (x, y) = (each(0, 5, 16, 31, 32), each(1, 15, 16, 18))
  (east, north) = if x == 32 { (0, 1) } else { each((0, 1), (1, 0)) }
  model = open_water(32, 19, (column, row) => {
    if (column, row) == (x, y) {
      max_flow
    } else if (column, row) == (x + east, y + north) {
      -1
    } else {
      0
    }
  })

  expect model.validate() fails :too_large(_)
  expect compress(model, Steps { water: 1, habitat: 1 }) fails :too_large(_)
}

test "a level that's too large is refused wherever it is" {
  (x, y) = (each(0, 5, 16, 33), each(2, 15, 16, 19))
  model = open_water(33, 19, (column, row) => {
    if (column, row) == (x, y) { max_flow + 1 } else if (column, row) == (0, 0) { 0 } else { 5 }
  })

  expect model.validate() succeeds
  expect compress(model, Steps { water: 1, habitat: 1 }) fails :too_large(_)
}

test "the largest flows and steps work" {
  model = open_water(34, 34, (x, y) => [0, max_flow, 0, -max_flow][(x + y) % 4])
  steps = Steps { water: each(1, 3, max_flow * 2 / 3, max_flow), habitat: 1 }
  expect round_trip(model, steps) == plain.rounded(model, steps)
}

test "a discharge that's too large is refused" {
  model = open_water(3, 3, (x, y) => min(x, y) * (max_flow / 2))
  expect compress(model, Steps { water: 1, habitat: 1 }) fails :too_large(Cell { x: 2, y: 2 })
}

test "of two discharges that are too large, the southern one is named" {
  northern = each((0, 19), (3, 10))
  model = open_water(40, 20, (x, y) => {
    if (x, y) == (30, 2) or (x, y) == northern { max_flow + 1 } else { 5 * Int(x + y > 0) }
  })

  expect compress(model, Steps { water: 1, habitat: 1 }) fails :too_large(Cell { x: 29, y: 1 })
}

test "a caller can limit the memory that a model takes" {
  packed = Packed.open(compress(open_water(20, 10, (_, y) => y), Steps { water: 1, habitat: 1 }))
  expect packed.decompress(limit: 4384) succeeds
  expect packed.decompress(limit: 4383) fails OverLimit { needed: 4384, limit: 4383 }
}

test "a tile that's crowded with rocks, each at its own level, reads back" {
  (spacing, scale) = (each(2, 3), each(1001, max_flow / 2))
  var rng = random.new(5)
  var levels = List.filled_by(34, _ => List.filled_by(34, _ => rng.below(scale)))
  var terrain = List.filled(33, List.filled(33, Terrain.water))
  for y in 1..33 by spacing {
    for x in 1..33 by spacing {
      (terrain[y][x], terrain[y - 1][x]) = (:land, :habitat)
      for corner in 1..4 { levels[y + corner / 2][x + corner % 2] = levels[y][x] }
    }
  }

  (model, steps) = (plain.model_of(terrain, levels), Steps { water: 3, habitat: 1 })
  expect round_trip(model, steps) == plain.rounded(model, steps)
}
