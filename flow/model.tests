// Seven units enter from the west, turn left, and leave to the north.
fn bend() -> Model {
  Model {
    terrain: [[:water, :water], [:land, :habitat]],
    eastward: [[7, 7, 0], [0, 0, 0]],
    northward: [[0, 0], [0, 7], [0, 7]],
  }
}

expect bend().validate() succeeds

test "the first cell that doesn't balance is named" {
  var model = bend()
  model.northward[2][1] = 9
  expect model.validate() fails :unbalanced(Cell { x: 1, y: 1 }, -2)
  model.eastward[0][2] = -1
  expect model.validate() fails :unbalanced(Cell { x: 1, y: 0 }, 1)
}

test "water can't pass through land, even if it balances" {
  var model = bend()
  model.terrain[0][1] = :land
  expect model.validate() fails :crosses_bank(Cell { x: 1, y: 0 })
}

test "flows that only balance by overflowing are refused" {
  lowest = Int.min_value()
  model = Model { terrain: [[:water]], eastward: [[lowest, 0]], northward: [[lowest], [0]] }
  expect model.validate() fails :too_large(Cell { x: 0, y: 0 })
}

test "grids whose sizes don't go together are refused" {
  var model = bend()
  match each(0..7) {
    0 => model.terrain[1].push(:land)
    1 => model.eastward[1].truncate(2)
    2 => model.northward[2].push(0)
    3 => model.eastward.push([0, 0, 0])
    4 => model.northward.truncate(2)
    5 => model = Model { terrain: [[]], eastward: [[0]], northward: [[], []] }
    else => model = Model { terrain: [], eastward: [], northward: [[]] }
  }

  expect model.validate() fails :wrong_shape
}

expect "{Refusal.unbalanced(Cell { x: 3, y: 4 }, -2)}"
  == "cell (3, 4) doesn't balance: inflow minus outflow is -2"
